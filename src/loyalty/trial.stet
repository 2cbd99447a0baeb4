// Trial offers, which lend a tier until a target is met or the offer runs out.
import time { Date }
import ./calendar { Calendar, Day, Period }
import ./claims { Claim }
import ./credit { Target }
import ./program { Program, Tier }
import ./timeline { Timeline }

// Purchases from `starts` through `ends` count toward the target.
pub data Offer { tier: Text, starts: Day, ends: Day, target: Target }

pub table OfferError | message: Str {
  repeated_offer     | "the member already has a trial with this id"
  unknown_tier       | "the trial's tier isn't one of the tiers above the base"
  ends_before_start  | "the trial ends before it starts"
}

OfferError is Shown {
  fn text(self) -> Text { @message }
}

// An offer that has been checked against the program.
pub type Trial { pub readonly tier: Tier, pub readonly offer: Offer }
  claim @offer.starts <= @offer.ends

pub fn Trial.new(program: Program, take offer: Offer) -> Trial fails OfferError {
  tier = program.find_tier(offer.tier) else fail :unknown_tier
  if offer.ends < offer.starts { fail :ends_before_start }
  Trial { tier, offer }
}

pub fn Trial.period(self) -> Period { Period { first: @offer.starts, last: @offer.ends } }

fn Trial.day_won(self, timeline: Timeline) -> Day? {
  timeline.day_reached(@period(), @offer.target)
}

// Returns the claim that the offer lends.
pub fn Trial.loan(self, id: Str, timeline: Timeline) -> Claim {
  claim not result.is_earned()
  claim result.ends is some(last) and @period().has(last)

  ends = @day_won(timeline) else @offer.ends
  Claim { tier: @tier, basis: :trial(id), starts: @offer.starts, ends }
}

// Returns the claim that takes the loan's place, if the target has been met.
pub fn Trial.prize(self, id: Str, timeline: Timeline, calendar: Calendar) -> Claim? {
  starts = try @day_won(timeline)
  Claim { tier: @tier, basis: :won_trial(id), starts, ends: @prize_ends(calendar) }
}

// This counts from the offer's last day, so that winning early never shortens the claim.
pub fn Trial.prize_ends(self, calendar: Calendar) -> Date {
  calendar.last_day(calendar.year_of(@offer.ends) + 1)
}
