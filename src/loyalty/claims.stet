// A claim is one reason for a member to hold a tier. A member can have many at once.
import time { Date }
import ./calendar { Year }
import ./program { Tier }

pub type Basis =
  | qualified(Year)     // reached the tier's yearly threshold in this qualifying year
  | soft_landing(Tier)  // dropped one level from this tier at a yearly review
  | lifetime            // reached the tier's lifetime threshold
  | trial(Text)         // lent by the trial with this id
  | won_trial(Text)     // met the target of the trial with this id

pub data Claim {
  tier: Tier,
  basis: Basis,
  starts: Date,
  ends: Date?,  // the last day on which it holds, or none if it never ends
}

// A member has two tiers. Every claim counts toward the held one, and no loan toward the earned
// one.
pub type TierKind = held | earned

// Every claim but a loan is earned.
pub fn Claim.is_earned(self) -> Bool { @basis is not :trial(_) }

pub fn Claim.holds_on(self, date: Date) -> Bool {
  // A claim holds on its first day, on its last and on each day between.
  claim result == (@starts <= date <= (@ends else date))

  @starts <= date and not @ends_before(date)
}

pub fn Claim.ends_before(self, date: Date) -> Bool { @ends is some(last) and last < date }

fn Claim.outlasts(self, other: Claim) -> Bool {
  if @ends is some(last) { other.ends_before(last) } else { other.ends is not none }
}

fn Claim.outranks(self, other: Claim) -> Bool {
  if @tier.level != other.tier.level { return @tier.level > other.tier.level }
  if @ends != other.ends { return @outlasts(other) }
  @is_earned() and not other.is_earned()
}

// Of two claims to one tier, the basis is the one that lasts longer, and then the earned one.
pub spec fn Claim.is_as_good_as(self, other: Claim) -> Bool {
  if @ends == other.ends { return @basis is not :trial(_) or other.basis is :trial(_) }
  other.ends is some(last) and last <= (@ends else last)
}

// Returns the claim that decides the member's tier on a date, or none if no claim holds then.
pub fn strongest(claims: [Claim], date: Date) -> Claim? {
  claim (result is not none) == claims.any(each => each.holds_on(date))
  claim if result is some(best) { claims.has(best) and best.holds_on(date) }

  // No claim that holds is to a higher tier, or is a better basis for the same tier.
  claim if result is some(best) {
    every other in claims {
      if other.holds_on(date) {
        other.tier.level < best.tier.level
          or (other.tier.level == best.tier.level and best.is_as_good_as(other))
      }
    }
  }

  var leader: Claim? = none
  for candidate in claims {
    if not candidate.holds_on(date) { continue }
    if leader is some(rival) and not candidate.outranks(rival) { continue }
    leader = candidate
  }

  leader
}

// Returns the claim that decides the member's earned tier on a date, which leaves loans out.
pub fn strongest_earned(claims: [Claim], date: Date) -> Claim? {
  claim (result is not none) == claims.any(each => each.is_earned() and each.holds_on(date))
  claim if result is some(best) {
    claims.has(best) and best.is_earned() and best.holds_on(date)
  }

  claim if result is some(best) {
    every other in claims {
      if other.is_earned() and other.holds_on(date) {
        other.tier.level < best.tier.level
          or (other.tier.level == best.tier.level and best.is_as_good_as(other))
      }
    }
  }

  strongest(claims.filter(each => each.is_earned() and each.holds_on(date)), date)
}
