// One member's history, and the claims that follow from it. Claims are never stored. They're worked
// out afresh for each date, so that a late refund or a late record needs nothing undone.
import time { Date }
import ./calendar { Day, Year, all_time }
import ./claims { Claim, TierKind, strongest, strongest_earned }
import ./entitlement { claims_match, is_tier_owed }
import ./ledger { Ledger, LedgerError, PartRefund, Purchase }
import ./program { Program, Tier }
import ./review { drops_gently, review_years }
import ./rules
import ./timeline { Timeline }
import ./trial { Offer, OfferError, Trial }

pub type Member {
  pub readonly program: Program,
  internal readonly ledger: Ledger,
  internal readonly trials: Map<Text, Trial>,
}
  claim every _, trial in @trials { @program.has_tier(trial.tier) }

pub fn Member.new(program: Program) -> Member {
  claim identical(result.program, program) and result.ledger.is_empty() and result.trials.is_empty()

  Member { program, ledger: Ledger.new(), trials: Map() }
}

// Purchases may be recorded in any order.
pub fn Member.purchase(edit self, id: Str, purchase: Purchase) fails LedgerError {
  claim never panics
  claim succeeds == (old @ledger).can_add(id, purchase)
  claim if succeeds {
    @ledger.has_added(old @ledger, id, purchase, @program.visit_minimum())
  }

  claim if fails { identical(self, old self) }
  claim identical(self, Member { ..old self, ledger: @ledger })

  @ledger.add(id, purchase, @program.visit_minimum())
}

// Refunds all that part refunds leave of a purchase that has been recorded.
pub fn Member.refund(edit self, purchase_id: Str, date: Day, id: Str? = none) fails LedgerError {
  claim never panics
  claim succeeds == (old @ledger).can_refund(purchase_id, date, id)
  claim if succeeds { @ledger.has_refunded(old @ledger, purchase_id, date) }
  claim if succeeds { @ledger.has_used_id(old @ledger, id) }
  claim if fails { identical(self, old self) }
  claim identical(self, Member { ..old self, ledger: @ledger })

  @ledger.refund(purchase_id, date, id)
}

// Refunds some of a purchase that has been recorded. Refunds may be recorded in any order.
pub fn Member.refund_part(edit self, purchase_id: Str, part: PartRefund) fails LedgerError {
  claim never panics
  claim succeeds == (old @ledger).can_refund_part(purchase_id, part)
  claim if succeeds { @ledger.has_refunded_part(old @ledger, purchase_id, part) }
  claim if succeeds { @ledger.has_used_id(old @ledger, part.id) }
  claim if fails { identical(self, old self) }
  claim identical(self, Member { ..old self, ledger: @ledger })

  @ledger.refund_part(purchase_id, part)
}

pub fn Member.offer_trial(edit self, id: Str, take offer: Offer) fails OfferError {
  claim never panics
  claim succeeds
    == (not (old @trials).has(id)
      and offer.starts <= offer.ends
      and @program.find_tier(offer.tier) is not none)
  claim if succeeds {
    @trials.get(id) is some(trial)
      and trial.offer == offer
      and @program.find_tier(offer.tier) == trial.tier
  }

  claim every other: Text {
    other == id or @trials.get(other) == (old @trials).get(other)
  }

  claim if fails { identical(self, old self) }
  claim identical(self, Member { ..old self, trials: @trials })

  if @trials.has(id) { fail :repeated_offer }
  @trials[id] = Trial.new(@program, offer)
}

// Returns the trials' ids in byte order. Where trials tie, this decides between them, so that the
// order in which they were recorded never shows.
internal fn Member.trial_ids(self) -> List<Text> {
  claim result.is_sorted()
  claim every id in result { @trials.has(id) }
  claim every id, _ in @trials { result.has(id) }

  @trials.keys().sorted()
}

// Returns every claim that has started by `today`, oldest first, including those that have ended.
pub fn Member.claims(self, today: Day) -> List<Claim> {
  claim every year in 0..@program.calendar().year_of(today) {
    drops_gently(result, @program.calendar(), year)
  }

  claim rules.are_justified(result, self, today, @program.calendar().year_of(today))
  claim rules.lists_earned(result, self, today) and rules.lists_loans(result, self, today)

  @claims_through(@program.calendar().year_of(today), today)
}

// Returns the held or earned tier that the member will have on a later date, if nothing happens
// after `today`.
internal fn Member.tier_if_idle(self, kind: TierKind, today: Day, later: Date) -> Tier {
  proved require today <= later and @program.calendar().year_of(later) <= 9998

  claim is_tier_owed(result, self, today, kind, later)

  claims = @claims_through(@program.calendar().year_of(later), today)
  proof claims_match(claims, self, today, later)
  best = match kind {
    :held => strongest(claims, later)
    :earned => strongest_earned(claims, later)
  }

  best?.tier else @program.tier(0)
}

// Returns the claims from what has happened by `today`, with soft landings up to `last_year`.
fn Member.claims_through(self, last_year: Year, today: Day) -> List<Claim> {
  claim every year in 0..last_year { drops_gently(result, @program.calendar(), year) }
  claim rules.are_justified(result, self, today, last_year)
  claim rules.lists_earned(result, self, today) and rules.lists_loans(result, self, today)

  timeline = Timeline.new(@ledger, today)
  var claims = @earned_claims(timeline)
  review_years(edit claims, @program, last_year)
  claims += @loans(timeline, today)

  // The sort is stable, so trials that start on the same day stay in order of id.
  claims.sort_by(each => each.starts)
  claims
}

// Returns the claims that purchases have earned, before any review.
fn Member.earned_claims(self, timeline: Timeline) -> List<Claim> {
  proved require identical(timeline.ledger, @ledger)

  claim rules.are_earned(result, self, timeline.today)
  claim rules.lists_earned(result, self, timeline.today)

  @yearly_claims(timeline) + @lifetime_claims(timeline) + @won_trials(timeline)
}

fn Member.yearly_claims(self, timeline: Timeline) -> List<Claim> {
  proved require identical(timeline.ledger, @ledger)

  claim rules.are_earned(result, self, timeline.today)
  claim every year: Year { rules.lists_year(result, self, year, timeline.today) }

  years = timeline.years(@program.calendar())
  var found = List<Claim>()
  for at, year in years {
    invariant every done in years[..at] { rules.lists_year(found, self, done, timeline.today) }

    found += @claims_of_year(timeline, year)
  }

  found
}

// A tier holds from the day that its threshold is reached to the end of the following year.
fn Member.claims_of_year(self, timeline: Timeline, year: Year) -> List<Claim> {
  proved require identical(timeline.ledger, @ledger)
  proved require year <= @program.calendar().year_of(timeline.today)

  claim rules.are_earned(result, self, timeline.today)
  claim rules.lists_year(result, self, year, timeline.today)

  calendar = @program.calendar()
  var found = List<Claim>()
  for level in 1..=@program.top_level() {
    starts = timeline.day_reached(calendar.period(year), @program.terms_of(level).yearly) else break
    ends = calendar.last_day(year + 1)
    found.push(Claim { tier: @program.tier(level), basis: :qualified(year), starts, ends })
  }

  found
}

fn Member.lifetime_claims(self, timeline: Timeline) -> List<Claim> {
  proved require identical(timeline.ledger, @ledger)

  claim rules.are_earned(result, self, timeline.today)
  claim rules.lists_lifetime(result, self, timeline.today)

  var found = List<Claim>()
  for level in 1..=@program.top_level() {
    threshold = @program.terms_of(level).lifetime else continue
    starts = timeline.day_reached(all_time, threshold) else continue
    found.push(Claim { tier: @program.tier(level), basis: :lifetime, starts, ends: none })
  }

  found
}

fn Member.won_trials(self, timeline: Timeline) -> List<Claim> {
  proved require identical(timeline.ledger, @ledger)

  claim rules.are_earned(result, self, timeline.today)
  claim rules.lists_won_trials(result, self, timeline.today)

  ids = @trial_ids()
  var found = List<Claim>()
  for at, id in ids {
    invariant rules.are_earned(found, self, timeline.today)
    invariant every done in ids[..at] { rules.lists_won_trial(found, self, done, timeline.today) }

    if @trials[id].won_trial(id, timeline, @program.calendar()) is some(won) { found.push(won) }
  }

  found
}

fn Member.loans(self, timeline: Timeline, today: Day) -> List<Claim> {
  proved require identical(timeline.ledger, @ledger) and timeline.today == today

  claim every each in result { not each.is_earned() and rules.is_backed(each, self, today) }
  claim rules.lists_loans(result, self, today)

  ids = @trial_ids()
  var found = List<Claim>()
  for at, id in ids {
    invariant every done in ids[..at] { rules.lists_loan(found, self, done, today) }

    trial = @trials[id]
    if trial.offer.starts <= today { found.push(trial.loan(id, timeline)) }
  }

  found
}
