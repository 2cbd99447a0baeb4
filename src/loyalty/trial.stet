// Trial offers, which lend a tier until a target is met or the offer runs out.
import time { Date }
import ./calendar { Calendar, Day, Period }
import ./claims { Claim }
import ./credit { Target }
import ./ledger { Ledger }
import ./program { Program, Tier }
import ./timeline { Timeline }

// Purchases from `starts` through `ends` count toward the target.
pub data Offer { tier: Text, starts: Day, ends: Day, target: Target }

pub table OfferError | message: Str {
  repeated_offer     | "the member already has a trial with this id"
  unknown_tier       | "the trial's tier isn't one of the tiers above the base"
  ends_before_start  | "the trial ends before it starts"
}

OfferError is Shown {
  fn text(self) -> Text { @message }
}

// An offer that has been checked against the program.
pub type Trial { pub readonly tier: Tier, pub readonly offer: Offer }
  claim @offer.starts <= @offer.ends

pub fn Trial.new(program: Program, take offer: Offer) -> Trial fails OfferError {
  tier = program.find_tier(offer.tier) else fail :unknown_tier
  if offer.ends < offer.starts { fail :ends_before_start }
  Trial { tier, offer }
}

pub fn Trial.period(self) -> Period { Period { first: @offer.starts, last: @offer.ends } }

pub spec fn Trial.is_won(self, ledger: Ledger, today: Day) -> Bool {
  ledger.meets(@offer.target, Period { first: @offer.starts, last: @offer.ends }, today)
}

spec fn Trial.is_won_on(self, date: Date, ledger: Ledger, today: Day) -> Bool {
  ledger.first_meets(@offer.target, Period { first: @offer.starts, last: @offer.ends }, today, date)
}

// A loan runs from the offer's first day until it's won, or else through the offer's last day.
pub spec fn Trial.lends(self, loan: Claim, ledger: Ledger, today: Day) -> Bool {
  loan.tier == @tier
    and loan.starts == @offer.starts
    and loan.ends is some(last)
    and if @is_won(ledger, today) { @is_won_on(last, ledger, today) } else { last == @offer.ends }
}

// A won trial's claim runs from the day it's won through the year after the one in which the offer
// ends.
pub spec fn Trial.awards(self, won: Claim, ledger: Ledger, calendar: Calendar, today: Day) -> Bool {
  won.tier == @tier
    and @is_won_on(won.starts, ledger, today)
    and won.ends == calendar.last_day(calendar.year_of(@offer.ends) + 1)
}

fn Trial.day_won(self, timeline: Timeline) -> Day? {
  timeline.day_reached(@period(), @offer.target)
}

// Returns the claim that the offer lends.
pub fn Trial.loan(self, id: Str, timeline: Timeline) -> Claim {
  claim not result.is_earned()
  claim result.ends is some(last) and @period().has(last)
  claim result.basis == :trial(id) and @lends(result, timeline.ledger, timeline.today)

  ends = @day_won(timeline) else @offer.ends
  Claim { tier: @tier, basis: :trial(id), starts: @offer.starts, ends }
}

// Returns the claim that takes the loan's place, if the target has been met.
pub fn Trial.won_trial(self, id: Str, timeline: Timeline, calendar: Calendar) -> Claim? {
  claim (result is not none) == @is_won(timeline.ledger, timeline.today)
  claim if result is some(won) {
    won.basis == :won_trial(id)
      and won.starts.year >= 1
      and won.starts <= timeline.today
      and @awards(won, timeline.ledger, calendar, timeline.today)
  }

  starts = try @day_won(timeline)
  Claim { tier: @tier, basis: :won_trial(id), starts, ends: @won_trial_ends(calendar) }
}

// This counts from the offer's last day, so that winning early never shortens the claim.
fn Trial.won_trial_ends(self, calendar: Calendar) -> Date {
  calendar.last_day(calendar.year_of(@offer.ends) + 1)
}

// Returns the level that winning leaves on a date. Each review after the won trial's end takes one.
pub fn Trial.level_if_won(self, calendar: Calendar, date: Date) -> Int {
  @tier.level - max(0, calendar.year_of(date) - calendar.year_of(@won_trial_ends(calendar)))
}
