// Where a member stands on one day, and why.
import json { Json }
import time { Date }
import ./calendar { Day, Period, all_time }
import ./claims { Claim, strongest, strongest_earned }
import ./credit { Credit }
import ./entitlement {
  claims_match, has_earned, is_entitled, strongest_earned_runs_out, strongest_runs_out,
}
import ./future { are_exact_upgrades, is_exact_renewal }
import ./losses { RefundLoss, are_all_losses, refund_losses }
import ./member { Member }
import ./program { Tier }
import ./review
import ./routes { Renewal, Route }
import ./rules

pub data Standing is Json {
  date: Date,
  tier: Tier,
  held_by: Claim?,           // the claim that decides the tier, or none for the base tier
  renewal: Renewal?,         // none if the tier never ends
  earned_tier: Tier,         // the tier that the member would have without loans
  earned_renewal: Renewal?,  // none unless a loan is above the earned tier, and that tier ends
  upgrades: List<Route>,     // the routes to every tier above the earned one, lowest first
  year: Period,              // the current qualifying year
  year_credit: Credit,
  lifetime_credit: Credit,
  claims: List<Claim>,  // every claim so far, oldest first, including those that have ended
  refund_losses: List<RefundLoss>,  // every day so far on which refunds lowered the tier
}

// Anything that's dated after `today` is left out, so a past date gives the standing as it was.
pub fn Standing.new(member: Member, today: Day) -> Standing {
  // Every member has a standing on every day, so the other claims leave no case out.
  claim never panics

  // The tier is the highest that any unexpired claim supports, and otherwise the base tier.
  claim every each in result.claims {
    if each.holds_on(today) { each.tier.level <= result.tier.level }
  }

  claim match result.held_by {
    some(best) => result.claims.has(best) and best.holds_on(today) and result.tier == best.tier
    none => result.tier.level == 0
  }

  // Its basis is the claim to it that lasts longest, and then an earned one before a loan.
  claim if result.held_by is some(best) {
    every each in result.claims {
      if each.holds_on(today) and each.tier.level == best.tier.level { best.is_as_good_as(each) }
    }
  }

  // Each threshold or target that's been met has its claim, and so does each offer that's begun.
  claim rules.lists_earned(result.claims, member, today)
  claim rules.lists_loans(result.claims, member, today)

  // There's no other claim but the soft landings that were due, and each has the right dates.
  claim rules.are_justified(result.claims, member, today, member.program.calendar().year_of(today))

  // No review so far has dropped an earned tier by more than one level.
  claim every past in 0..member.program.calendar().year_of(today) {
    review.drops_gently(result.claims, member.program.calendar(), past)
  }

  // So the member has a level exactly when their credit, or an open trial, entitles them to it.
  claim every level: Size {
    if level >= 1 {
      (result.tier.level >= level) == is_entitled(member, today, level, today)
    }
  }

  claim every each in result.claims {
    if each.is_earned() and each.holds_on(today) {
      has_earned(member, today, each.tier.level, member.program.calendar().year_of(today))
    }
  }

  // A tier that ends is kept by the shortfall that's shown for it, and by nothing less.
  claim (result.renewal is not none) == (result.held_by?.ends is not none)
  claim if result.renewal is some(due) and result.held_by?.ends is some(ends) {
    ends.plus_days(1) == due.falls_on and is_exact_renewal(due, :held, result.tier, member, today)
  }

  // Doing nothing does lose it, and leaves the tier that's shown.
  claim if result.renewal is some(due) {
    due.falls_to.level < result.tier.level and every level: Size {
      if level >= 1 {
        (due.falls_to.level >= level) == is_entitled(member, today, level, due.falls_on)
      }
    }
  }

  // The earned tier is the highest that an unexpired claim other than a loan supports.
  claim result.earned_tier == member.program.tier(result.earned_tier.level)
  claim every level: Size {
    if level >= 1 {
      (result.earned_tier.level >= level) == any each in result.claims {
        each.basis is not :trial(_) and each.holds_on(today) and each.tier.level >= level
      }
    }
  }

  claim every level: Size {
    if level >= 1 {
      (result.earned_tier.level >= level)
        == has_earned(member, today, level, member.program.calendar().year_of(today))
    }
  }

  // It has its own renewal just when a loan is above it, unless it's the base or held for life.
  claim (result.earned_renewal is not none)
    == (0 < result.earned_tier.level < result.tier.level and not any each in result.claims {
      each.tier == result.earned_tier and each.basis is :lifetime
    })

  // That renewal is as exact as the other, and its day is the one after the earned tier's last.
  claim if result.earned_renewal is some(due) {
    is_exact_renewal(due, :earned, result.earned_tier, member, today)
      and any each in result.claims {
        each.is_earned()
          and each.holds_on(today)
          and each.tier == result.earned_tier
          and each.ends is some(ends)
          and ends.plus_days(1) == due.falls_on
      }
  }

  claim if result.earned_renewal is some(due) {
    due.falls_to == member.program.tier(due.falls_to.level)
      and due.falls_to.level < result.earned_tier.level
      and every level: Size {
        if level >= 1 {
          (due.falls_to.level >= level)
            == has_earned(member, today, level, member.program.calendar().year_of(due.falls_on))
        }
      }
  }

  // A tier above the earned one comes with a shortfall that's shown for it, and with nothing less.
  claim are_exact_upgrades(result.upgrades, result.earned_tier, member, today)

  // That stops at the year's end, so this says which routes stay open after it.
  claim every route in result.upgrades { route.leads_up(result.earned_tier, member, today) }

  // Each such tier's thresholds and open trials all have a route, with just what they still lack.
  claim routes.lists_upgrades(result.upgrades, result.earned_tier, member, today)

  // There's a loss for each day on which refunds lowered the tier, and for no other.
  claim are_all_losses(result.refund_losses, member, today)

  // The date and the tiers' names are right, and the credit that's shown is the ledger's.
  claim result.date == today
  claim if result.renewal is some(due) { due.falls_to == member.program.tier(due.falls_to.level) }
  claim result.tier == member.program.tier(result.tier.level)
  claim every date: Date {
    result.year.has(date)
      == (member.program.calendar().year_of(date) == member.program.calendar().year_of(today))
  }

  claim member.ledger.has_credit(result.year_credit, result.year, today)
  claim member.ledger.has_credit(result.lifetime_credit, all_time, today)

  claims = member.claims(today)
  proof claims_match(claims, member, today, today)
  held_by = strongest(claims, today)
  tier = held_by?.tier else member.program.tier(0)
  earned_by = strongest_earned(claims, today)
  earned_tier = earned_by?.tier else member.program.tier(0)
  calendar = member.program.calendar()
  year = calendar.period(calendar.year_of(today))
  Standing {
    date: today,
    tier,
    held_by,
    renewal: if held_by?.ends is some(ends) {
      proof strongest_runs_out(tier.level, ends, claims, member, today)
      routes.renewal(member, :held, tier, ends, today)
    } else {
      none
    },
    earned_tier,
    earned_renewal: if earned_tier.level < tier.level
        and earned_by is some(best)
        and best.ends is some(ends) {
      proof strongest_earned_runs_out(best, claims, member, today)
      routes.renewal(member, :earned, earned_tier, ends, today)
    } else {
      none
    },
    upgrades: routes.upgrades(member, earned_tier, today),
    year,
    year_credit: member.ledger.credit(year, today),
    lifetime_credit: member.ledger.credit(all_time, today),
    claims,
    refund_losses: refund_losses(member, today),
  }
}
