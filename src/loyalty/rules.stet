// README.md's table of claims, stated for proofs in terms of the ledger's credit. None of this
// runs.
import ./calendar { Day, Year, all_time }
import ./claims { Basis, Claim }
import ./member { Member }
import ./review

// The member's history gives them this claim, with just these dates.
pub spec fn is_backed(held: Claim, member: Member, today: Day) -> Bool {
  if not member.program.has_tier(held.tier) or held.starts.year < 1 or held.starts > today {
    return false
  }

  terms = member.program.terms_of(held.tier.level)
  calendar = member.program.calendar()
  match held.basis {
    :qualified(year) => year <= calendar.year_of(today)
      and member.ledger.first_meets(terms.yearly, calendar.period(year), today, held.starts)
      and held.ends == calendar.last_day(year + 1)
    :lifetime => terms.lifetime is some(threshold)
      and member.ledger.first_meets(threshold, all_time, today, held.starts)
      and held.ends is none
    :trial(id) => member.trials.get(id) is some(trial) and trial.lends(held, member.ledger, today)
    :won_trial(id) =>
      member.trials.get(id) is some(trial) and trial.awards(held, member.ledger, calendar, today)
    :soft_landing(_) => false
  }
}

// Each claim in the list is backed by the history, and none is a loan.
pub spec fn are_earned(claims: [Claim], member: Member, today: Day) -> Bool {
  every each in claims { each.is_earned() and is_backed(each, member, today) }
}

spec fn has_claim(claims: [Claim], level: Int, basis: Basis) -> Bool {
  any each in claims { each.tier.level == level and each.basis == basis }
}

// Each yearly threshold that the year's credit meets has its claim.
pub spec fn lists_year(claims: [Claim], member: Member, year: Year, today: Day) -> Bool {
  period = member.program.calendar().period(year)
  every level in 1..=member.program.top_level() {
    if member.ledger.meets(member.program.terms_of(level).yearly, period, today) {
      has_claim(claims, level, :qualified(year))
    }
  }
}

// Each lifetime threshold that has been met has its claim.
pub spec fn lists_lifetime(claims: [Claim], member: Member, today: Day) -> Bool {
  every level in 1..=member.program.top_level() {
    if member.program.terms_of(level).lifetime is some(threshold)
        and member.ledger.meets(threshold, all_time, today) {
      has_claim(claims, level, :lifetime)
    }
  }
}

// Each trial whose target has been met has its claim.
pub spec fn lists_won_trials(claims: [Claim], member: Member, today: Day) -> Bool {
  every id, trial in member.trials {
    if trial.is_won(member.ledger, today) { has_claim(claims, trial.tier.level, :won_trial(id)) }
  }
}

pub spec fn lists_won_trial(claims: [Claim], member: Member, id: Str, today: Day) -> Bool {
  if member.trials.get(id) is some(trial) and trial.is_won(member.ledger, today) {
    has_claim(claims, trial.tier.level, :won_trial(id))
  }
}

pub spec fn lists_loan(claims: [Claim], member: Member, id: Str, today: Day) -> Bool {
  if member.trials.get(id) is some(trial) and trial.offer.starts <= today {
    has_claim(claims, trial.tier.level, :trial(id))
  }
}

// Each trial that has started has its loan.
pub spec fn lists_loans(claims: [Claim], member: Member, today: Day) -> Bool {
  every id, trial in member.trials {
    if trial.offer.starts <= today { has_claim(claims, trial.tier.level, :trial(id)) }
  }
}

pub spec fn lists_earned(claims: [Claim], member: Member, today: Day) -> Bool {
  (every year: Year { lists_year(claims, member, year, today) })
    and lists_lifetime(claims, member, today)
    and lists_won_trials(claims, member, today)
}

// Every claim in the list is backed by the history, or is a soft landing that was due by `year`.
pub spec fn are_justified(claims: [Claim], member: Member, today: Day, year: Year) -> Bool {
  every each in claims {
    is_backed(each, member, today) or review.is_due(each, claims, member.program, year)
  }
}

// The list has all the claims that it should and no others, with the reviews before `year` done.
pub spec fn are_right(claims: [Claim], member: Member, today: Day, year: Year) -> Bool {
  lists_earned(claims, member, today)
    and lists_loans(claims, member, today)
    and are_justified(claims, member, today, year)
    and every past in 0..year { review.drops_gently(claims, member.program.calendar(), past) }
}
