// Where a member stands on one day, and why.
import json { Json }
import time { Date }
import ./calendar { Day, Period, all_time }
import ./claims { Claim, TierKind, strongest, strongest_earned }
import ./credit { Credit }
import ./entitlement { claims_match, is_tier_owed, strongest_earned_runs_out, strongest_runs_out }
import ./future { are_exact_upgrades, is_exact_renewal }
import ./losses { RefundLoss, are_all_losses, refund_losses }
import ./member { Member }
import ./program { Tier }
import ./routes { Renewal, Route }
import ./rules

pub data Standing is Json {
  date: Date,
  tier: Tier,
  held_by: Claim?,           // the claim that decides the tier, or none for the base tier
  renewal: Renewal?,         // none if the tier never ends
  earned_tier: Tier,         // the tier that the member would have without loans
  earned_renewal: Renewal?,  // none unless a loan is above the earned tier, and that tier ends
  upgrades: List<Route>,     // the routes to every tier above the earned one, lowest first
  year: Period,              // the current qualifying year
  year_credit: Credit,
  lifetime_credit: Credit,
  claims: List<Claim>,  // every claim so far, oldest first, including those that have ended
  refund_losses: List<RefundLoss>,  // every day so far on which refunds lowered the tier
}

// Anything that's dated after `today` is left out, so a past date gives the standing as it was.
pub fn Standing.new(member: Member, today: Day) -> Standing {
  spec this_year = member.program.calendar().year_of(today)

  // Every member has a standing on every day, so the other claims leave no case out.
  claim never panics

  // The claims are just those in README.md's table, each with the right dates, and no review so far
  // has dropped an earned tier by more than one level.
  claim rules.are_right(result.claims, member, today, this_year)

  // Each tier is the highest that its claims support, and so the one that the member is owed.
  claim result.has_highest_tier(today)
  claim is_tier_owed(result.tier, member, today, :held, today)
  claim result.has_highest_earned_tier(today)
  claim is_tier_owed(result.earned_tier, member, today, :earned, today)

  // A tier that ends has a renewal, which is due on the day after.
  claim (result.renewal is not none) == (result.held_by?.ends is not none)
  claim if result.renewal is some(due) and result.held_by?.ends is some(ends) {
    ends.plus_days(1) == due.falls_on and is_right_renewal(due, :held, result.tier, member, today)
  }

  // The earned tier has its own just when a loan is above it, unless it's the base or held for
  // life.
  claim (result.earned_renewal is not none)
    == (0 < result.earned_tier.level < result.tier.level and not result.has_earned_tier_for_life())
  claim if result.earned_renewal is some(due) {
    result.has_earned_tier_until(due.falls_on, today)
      and is_right_renewal(due, :earned, result.earned_tier, member, today)
  }

  // A tier above the earned one comes with a shortfall that's shown for it, and with nothing less.
  claim are_exact_upgrades(result.upgrades, result.earned_tier, member, today)

  // That stops at the year's end, so this says which routes stay open after it.
  claim every route in result.upgrades { route.leads_up(result.earned_tier, member, today) }

  // Each such tier's thresholds and open trials all have a route, with just what they still lack.
  claim routes.lists_upgrades(result.upgrades, result.earned_tier, member, today)

  // There's a loss for each day on which refunds lowered the tier, and for no other.
  claim are_all_losses(result.refund_losses, member, today)

  // The date and the year are right, and the credit that's shown is the ledger's.
  claim result.date == today
  claim every date: Date {
    result.year.has(date) == (member.program.calendar().year_of(date) == this_year)
  }

  claim member.ledger.has_credit(result.year_credit, result.year, today)
  claim member.ledger.has_credit(result.lifetime_credit, all_time, today)

  claims = member.claims(today)
  proof claims_match(claims, member, today, today)
  held_by = strongest(claims, today)
  tier = held_by?.tier else member.program.tier(0)
  earned_by = strongest_earned(claims, today)
  earned_tier = earned_by?.tier else member.program.tier(0)
  calendar = member.program.calendar()
  year = calendar.period(calendar.year_of(today))
  Standing {
    date: today,
    tier,
    held_by,
    renewal: if held_by?.ends is some(ends) {
      proof strongest_runs_out(tier.level, ends, claims, member, today)
      routes.renewal(member, :held, tier, ends, today)
    } else {
      none
    },
    earned_tier,
    earned_renewal: if earned_tier.level < tier.level
        and earned_by is some(best)
        and best.ends is some(ends) {
      proof strongest_earned_runs_out(best, claims, member, today)
      routes.renewal(member, :earned, earned_tier, ends, today)
    } else {
      none
    },
    upgrades: routes.upgrades(member, earned_tier, today),
    year,
    year_credit: member.ledger.credit(year, today),
    lifetime_credit: member.ledger.credit(all_time, today),
    claims,
    refund_losses: refund_losses(member, today),
  }
}

// The tier is the highest that any unexpired claim supports, and otherwise the base tier. Its basis
// is the claim to it that lasts longest, and then an earned one before a loan.
spec fn Standing.has_highest_tier(self, today: Day) -> Bool {
  (every each in @claims {
    if each.holds_on(today) { each.tier.level <= @tier.level }
  })
    and match @held_by {
      some(best) => @claims.has(best)
        and best.holds_on(today)
        and @tier == best.tier
        and every each in @claims {
          if each.holds_on(today) and each.tier.level == best.tier.level {
            best.is_as_good_as(each)
          }
        }
      none => @tier.level == 0
    }
}

// The earned tier is the highest that an unexpired claim other than a loan supports.
spec fn Standing.has_highest_earned_tier(self, today: Day) -> Bool {
  every level: Size {
    if level >= 1 {
      (@earned_tier.level >= level) == any each in @claims {
        each.basis is not :trial(_) and each.holds_on(today) and each.tier.level >= level
      }
    }
  }
}

spec fn Standing.has_earned_tier_for_life(self) -> Bool {
  any each in @claims { each.tier == @earned_tier and each.basis is :lifetime }
}

// An unexpired claim to the earned tier, other than a loan, ends on the day before `falls_on`.
spec fn Standing.has_earned_tier_until(self, falls_on: Date, today: Day) -> Bool {
  any each in @claims {
    each.is_earned()
      and each.holds_on(today)
      and each.tier == @earned_tier
      and each.ends is some(ends)
      and ends.plus_days(1) == falls_on
  }
}

// The tier is kept by a shortfall that's shown for it, and by nothing less. Doing nothing does lose
// it, and leaves the tier that's shown.
spec fn is_right_renewal(
  due: Renewal,
  kind: TierKind,
  tier: Tier,
  member: Member,
  today: Day,
) -> Bool {
  is_exact_renewal(due, kind, tier, member, today)
    and due.falls_to.level < tier.level
    and is_tier_owed(due.falls_to, member, today, kind, due.falls_on)
}
