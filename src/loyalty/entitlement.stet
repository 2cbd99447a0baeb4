// Which tier a member is owed, straight from their credit and with no mention of claims. It's much
// easier to compare two histories this way. None of this runs.
import time { Date }
import ./calendar { Calendar, Day, Year, all_time }
import ./claims { Claim, TierKind }
import ./member { Member }
import ./program { Tier }
import ./review { drops_gently, is_due }
import ./rules

// What has happened by `today` gives the member at least this level on `date`.
pub spec fn is_entitled(member: Member, today: Day, level: Int, date: Date) -> Bool {
  has_earned(member, today, level, member.program.calendar().year_of(date))
    or is_lent(member, today, level, date)
}

pub spec fn has_earned(member: Member, today: Day, level: Int, year: Int) -> Bool {
  by_threshold(member, today, level, year)
    or by_trial(member, today, level, year)
    or for_life(member, today, level)
}

// What has happened by `today` gives the member's held or earned tier at least this level on
// `date`.
pub spec fn is_owed(member: Member, today: Day, kind: TierKind, level: Int, date: Date) -> Bool {
  match kind {
    :held => is_entitled(member, today, level, date)
    :earned => has_earned(member, today, level, member.program.calendar().year_of(date))
  }
}

// If nothing happens after `today`, this is just the held or earned tier that's owed on `date`.
pub spec fn is_tier_owed(
  tier: Tier,
  member: Member,
  today: Day,
  kind: TierKind,
  date: Date,
) -> Bool {
  tier.level <= member.program.top_level()
    and tier == member.program.tier(tier.level)
    and every level: Size {
      if level >= 1 {
        (tier.level >= level) == is_owed(member, today, kind, level, date)
      }
    }
}

// A level holds through the year after the one that earned it, and then drops by one each year.
pub spec fn level_left(level: Int, earned_in: Int, year: Int) -> Int {
  level - max(0, year - earned_in - 1)
}

pub spec fn qualifies(member: Member, today: Day, level: Int, year: Int) -> Bool {
  calendar = member.program.calendar()
  1 <= level <= member.program.top_level()
    and 0 <= year <= calendar.year_of(today)
    and member.ledger.meets(member.program.terms_of(level).yearly, calendar.period(year), today)
}

pub spec fn by_threshold(member: Member, today: Day, level: Int, year: Int) -> Bool {
  any earned: Size, earned_in: Year {
    qualifies(member, today, earned, earned_in) and level <= level_left(earned, earned_in, year)
  }
}

pub spec fn by_trial(member: Member, today: Day, level: Int, year: Int) -> Bool {
  any _, trial in member.trials {
    trial.is_won(member.ledger, today)
      and level
        <= level_left(trial.tier.level, member.program.calendar().year_of(trial.offer.ends), year)
  }
}

pub spec fn for_life(member: Member, today: Day, level: Int) -> Bool {
  any earned in 1..=member.program.top_level() {
    level <= earned
      and member.program.terms_of(earned).lifetime is some(threshold)
      and member.ledger.meets(threshold, all_time, today)
  }
}

pub spec fn is_lent(member: Member, today: Day, level: Int, date: Date) -> Bool {
  any _, trial in member.trials {
    level <= trial.tier.level and trial.offer.starts <= today and date <= trial.offer.ends
  }
}

// The member has just this level on a day.
pub spec fn has_level(member: Member, date: Day, level: Int) -> Bool {
  every other: Size {
    if other >= 1 { (level >= other) == is_entitled(member, date, other, date) }
  }
}

pub proof fn has_one_level(member: Member, date: Day, level: Size) {
  require has_level(member, date, level)

  claim every other: Size { other == level or not has_level(member, date, other) }
}

// `other` stands on `date` as the member would without that day's refunds.
pub spec fn is_unrefunded(other: Member, member: Member, date: Day) -> Bool {
  identical(other.program, member.program)
    and identical(other.trials, member.trials)
    and other.ledger.undoes_refunds(member.ledger, date)
}

// More credit, on the same day or a later one, takes nothing away that has been earned.
pub proof fn credit_keeps_levels(member: Member, today: Day, richer: Member, later: Day) {
  require today <= later
  require identical(richer.program, member.program) and identical(richer.trials, member.trials)
  require richer.ledger.covers(later, member.ledger, today)

  claim every level: Size, year: Year, reviews: Year {
    if has_earned(member, today, level, year) {
      has_earned(richer, later, level - reviews, year + reviews)
    }
  }

  claim every level: Size {
    if for_life(member, today, level) { for_life(richer, later, level) }
  }
}

// The member's held or earned tier loses this level after `ends`, if they do nothing.
pub spec fn runs_out(member: Member, today: Day, kind: TierKind, level: Int, ends: Date) -> Bool {
  every later: Date {
    later <= ends or not is_owed(member, today, kind, level, later)
  }
}

spec fn supports(claims: [Claim], level: Int, date: Date) -> Bool {
  any each in claims { each.holds_on(date) and each.tier.level >= level }
}

spec fn earns(claims: [Claim], level: Int, date: Date) -> Bool {
  any each in claims {
    each.is_earned() and each.holds_on(date) and each.tier.level >= level
  }
}

// A list of claims that follows the rules supports just the levels that the member is entitled to.
pub proof fn claims_match(claims: [Claim], member: Member, today: Day, date: Date) {
  spec year = member.program.calendar().year_of(date)

  require today <= date and 0 <= year <= 9998
  require rules.are_right(claims, member, today, year)

  claim every level: Size {
    if level >= 1 {
      supports(claims, level, date) == is_entitled(member, today, level, date)
    }
  }

  claim every level: Size {
    if level >= 1 {
      earns(claims, level, date) == has_earned(member, today, level, year)
    }
  }

  claim every held in claims {
    if held.is_earned() and held.holds_on(date) { has_earned(member, today, held.tier.level, year) }
  }

  prove every held in claims {
    if held.is_earned() and held.holds_on(date) { has_earned(member, today, held.tier.level, year) }
  } by {
    claim_is_earned(held, claims, member, today, year, year)
  }

  prove every level: Size {
    if level >= 1 and has_earned(member, today, level, year) { earns(claims, level, date) }
  } by {
    earned_level_has_claim(level, claims, member, today, date)
  }
}

// A soft landing goes back, a year and a level at a time, to something that was earned.
proof fn claim_is_earned(
  held: Claim,
  claims: [Claim],
  member: Member,
  today: Day,
  last_year: Year,
  year: Year,
) {
  spec calendar = member.program.calendar()

  require rules.are_justified(claims, member, today, last_year)
    and claims.has(held)
    and held.is_earned()
  require calendar.year_of(held.starts) <= year and not held.ends_before(calendar.first_day(year))
  decreases year

  claim has_earned(member, today, held.tier.level, year)

  if held.basis is :soft_landing(higher) {
    prove is_due(held, claims, member.program, last_year) and year == calendar.year_of(held.starts)
    if claims.first_where(
      each => each.is_earned()
        and each.holds_on(calendar.last_day(year - 1))
        and each.tier == higher
    ) is some(before) {
      claim_is_earned(before, claims, member, today, last_year, year - 1)
    }
  }
}

proof fn earned_level_has_claim(
  level: Size,
  claims: [Claim],
  member: Member,
  today: Day,
  date: Date,
) {
  spec calendar = member.program.calendar()
  spec year = calendar.year_of(date)

  require today <= date and 0 <= year <= 9998
  require rules.are_right(claims, member, today, year)
  require level >= 1 and has_earned(member, today, level, year)

  claim earns(claims, level, date)

  prove every held in claims {
    if held.is_earned()
        and held.starts <= today
        and held.ends is some(last)
        and 1 <= calendar.year_of(last) <= 9998
        and last == calendar.last_day(calendar.year_of(last))
        and level <= level_left(held.tier.level, calendar.year_of(last) - 1, year) {
      earns(claims, level, date)
    }
  } by {
    if held.ends is some(last) and calendar.year_of(last) < year {
      lands_each_year(held, claims, calendar, calendar.year_of(last), year)
    }
  }
}

// A tier that's held at the end of one year has dropped at most a level for each year since.
proof fn lands_each_year(held: Claim, claims: [Claim], calendar: Calendar, from: Year, year: Year) {
  require from < year and held.tier.level > year - from
  require claims.has(held) and held.is_earned() and held.holds_on(calendar.last_day(from))
  require every past in 0..year { drops_gently(claims, calendar, past) }
  decreases year

  claim any next in claims {
    next.is_earned()
      and next.tier.level >= held.tier.level - (year - from)
      and next.holds_on(calendar.first_day(year))
      and next.holds_on(calendar.last_day(year))
  }

  if from < year - 1 { lands_each_year(held, claims, calendar, from, year - 1) }
}

// Once the strongest claim has ended, nothing that has happened so far gives the member its level.
pub proof fn strongest_runs_out(
  level: Size,
  ends: Date,
  claims: [Claim],
  member: Member,
  today: Day,
) {
  spec calendar = member.program.calendar()
  spec year = calendar.year_of(today)

  require rules.are_right(claims, member, today, year) and level >= 1 and today <= ends
  require every other in claims {
    if other.holds_on(today) {
      other.tier.level < level
        or (other.tier.level == level and other.ends is some(last) and last <= ends)
    }
  }

  claim runs_out(member, today, :held, level, ends)

  claims_match(claims, member, today, today)
  prove not is_entitled(member, today, level + 1, today)
  prove every each in claims { each.starts <= today }

  // For the rest of this year, the claims that are already listed decide.
  prove every later: Date {
    if later > ends and calendar.year_of(later) == year {
      not is_entitled(member, today, level, later)
    }
  } by {
    claims_match(claims, member, today, later)
    prove not supports(claims, level, later)
  }

  // Nothing above the level is held today, so no soft landing can bring it back after that.
  prove every later: Date {
    if later > ends and calendar.year_of(later) > year {
      not is_entitled(member, today, level, later)
    }
  } by {
    prove not for_life(member, today, level)
    prove not is_lent(member, today, level, later)
    prove not by_trial(member, today, level, calendar.year_of(later))
    prove if qualifies(member, today, level, year) { calendar.last_day(year + 1) <= ends }
    prove not by_threshold(member, today, level + 1, year)
    prove not by_threshold(member, today, level, calendar.year_of(later))
  }
}

// Once the strongest earned claim has ended, nothing that's been earned so far gives its level.
pub proof fn strongest_earned_runs_out(best: Claim, claims: [Claim], member: Member, today: Day) {
  spec calendar = member.program.calendar()
  spec year = calendar.year_of(today)
  spec level = best.tier.level

  require rules.are_right(claims, member, today, year)
  require claims.has(best) and best.is_earned() and best.holds_on(today)
  require every other in claims {
    if other.is_earned() and other.holds_on(today) {
      other.tier.level < level or (other.tier.level == level and best.is_as_good_as(other))
    }
  }

  claim if best.ends is some(ends) { runs_out(member, today, :earned, level, ends) }

  ends = best.ends else return
  claims_match(claims, member, today, today)
  prove level >= 1 and not has_earned(member, today, level + 1, year)
  prove every each in claims { each.starts <= today }
  prove ends == calendar.last_day(calendar.year_of(ends)) and calendar.year_of(ends) >= year
  prove every each in claims {
    if each.is_earned() and each.tier.level >= level { each.ends is some(last) and last <= ends }
  }

  prove every later: Date {
    if later > ends {
      not has_earned(member, today, level, calendar.year_of(later))
    }
  } by {
    prove calendar.year_of(later) > calendar.year_of(ends)
    prove not for_life(member, today, level)
    prove not by_trial(member, today, level, calendar.year_of(later))
    prove not by_threshold(member, today, level, calendar.year_of(later))
  }
}
