// One purchase, and what refunds have left of it on each day.
part proofs/entry

import time { Date }
import ./calendar { Day, Period, is_eve }
import ./credit { Amount, PartAmount }
import ./ledger { KeptPurchase, LedgerError, Purchase }
import ./postings { Posting, cents_in_all_postings, cents_posted_by, visits_posted_by }

// The total of each day's part refunds.
type Parts = Map<Day, PartAmount>

const no_parts: Parts = Map()

pub type Entry {
  pub readonly purchase: Purchase,
  pub readonly is_visit: Bool,  // goes by the original amount, whatever part refunds leave
  boxed_parts: Box<Parts>?,     // most purchases have none, and even an empty Map is large
  pub readonly rest: Amount,    // what the part refunds leave
  pub readonly refunded: Day?,  // the day of the refund that takes the rest
}
  // Part refunds never take more than the purchase, and leave something for a refund of the rest.
  claim @rest.units == @purchase.amount.units - cents_in_all_parts(unboxed(@boxed_parts))
  claim if @refunded is not none and @purchase.amount > 0 { @rest > 0 }
  claim @purchase.date <= (@refunded else @purchase.date)
  claim every day, _ in unboxed(@boxed_parts) { @purchase.date <= day <= (@refunded else day) }

pub fn Entry.new(purchase: Purchase, visit_minimum: Amount) -> Entry {
  claim result.is_new(purchase, visit_minimum)

  is_visit = purchase.amount >= visit_minimum
  Entry { purchase, is_visit, boxed_parts: none, rest: purchase.amount, refunded: none }
}

fn unboxed(boxed: Box<Parts>?) -> read Parts {
  if boxed is some(parts) { parts.value } else { no_parts }
}

fn Entry.parts(self) -> read Parts { unboxed(@boxed_parts) }

spec fn cents_in_all_parts(parts: Parts) -> Int { parts.entry_list().sum(part => part.value.units) }

spec fn cents_on(parts: Parts, date: Day) -> Int { parts.get(date)?.units else 0 }

spec fn cents_through(parts: Parts, today: Date) -> Int {
  claim 0 <= result <= cents_in_all_parts(parts)

  parts.entry_list().sum(part => if part.key <= today { part.value.units } else { 0 })
}

// What's left of the purchase on `today`.
pub spec fn Entry.cents(self, today: Date) -> Int {
  claim 0 <= result <= @purchase.amount.units

  if today < @purchase.date or (@refunded is some(date) and date <= today) { return 0 }
  @purchase.amount.units - cents_through(@parts(), today)
}

// A purchase counts, with any visit, while some of it is left. One of 0 counts until it's refunded.
pub spec fn Entry.counts_on(self, today: Date) -> Bool {
  @purchase.date <= today
    and not (@refunded is some(date) and date <= today)
    and (@purchase.amount == 0 or @cents(today) > 0)
}

// The purchase was made before `date`, and has a refund on it.
pub spec fn Entry.is_taken_back_on(self, date: Day) -> Bool {
  @purchase.date < date and (@refunded == date or @parts().has(date))
}

// What that day's refunds took, unless it's the purchase's own.
pub spec fn Entry.cents_taken_on(self, date: Day) -> Int {
  if date <= @purchase.date { return 0 }
  cents_on(@parts(), date) + if @refunded == date { @rest.units } else { 0 }
}

pub spec fn Entry.is_new(self, purchase: Purchase, visit_minimum: Amount) -> Bool {
  @purchase == purchase
    and @is_visit == (purchase.amount >= visit_minimum)
    and @parts().is_empty()
    and @rest == purchase.amount
    and @refunded is none
}

// A refund is dated after `today`, and no later than `later`.
pub spec fn Entry.has_refund_between(self, today: Date, later: Date) -> Bool {
  (@refunded is some(date) and today < date <= later)
    or any day, _ in @parts() { today < day <= later }
}

// Neither the purchase nor any of its refunds is dated after `today`.
pub spec fn Entry.ends_by(self, today: Date) -> Bool {
  @purchase.date <= today
    and (@refunded else today) <= today
    and every day, _ in @parts() { day <= today }
}

pub spec fn Entry.can_refund(self, date: Day) -> Bool {
  @refunded is none and @ends_by(date) and (@rest > 0 or @purchase.amount == 0)
}

pub spec fn Entry.can_refund_part(self, date: Day, amount: PartAmount) -> Bool {
  @purchase.date <= date
    and if @refunded is some(last) { date <= last and amount < @rest } else { amount <= @rest }
}

// This is `before` with a refund of the rest, which takes that and any visit from its date on.
pub spec fn Entry.has_refunded(self, before: Entry, date: Day) -> Bool {
  @purchase == before.purchase
    and @is_visit == before.is_visit
    and identical(@boxed_parts, before.boxed_parts)
    and @rest == before.rest
    and @refunded == date
    and every today: Date {
      @cents(today) == before.cents(today) - (if date <= today { @rest.units } else { 0 })
        and before.counts_on(today) == (@counts_on(today) or date <= today)
    }
}

// This is `before` with one more part refund, which takes its amount until the rest goes too.
pub spec fn Entry.has_refunded_part(self, before: Entry, date: Day, amount: PartAmount) -> Bool {
  @purchase == before.purchase
    and @is_visit == before.is_visit
    and @rest.units == before.rest.units - amount.units
    and @refunded == before.refunded
    and cents_on(@parts(), date) == cents_on(before.parts(), date) + amount.units
    and (every day: Day { day == date or @parts().get(day) == before.parts().get(day) })
    and every today: Date {
      @cents(today)
        == before.cents(today)
          - if date <= today and before.counts_on(today) { amount.units } else { 0 }
    }
}

// Takes all that the part refunds leave.
pub fn Entry.refund(edit self, date: Day) fails LedgerError {
  claim succeeds == (old self).can_refund(date)
  claim if succeeds { @has_refunded(old self, date) } else { identical(self, old self) }

  if @refunded is not none { fail :already_refunded }
  if date < @purchase.date { fail :refund_before_purchase }
  if @parts().any((day, _) => day > date) { fail :part_after_refund }
  if @rest == 0 and @purchase.amount > 0 { fail :nothing_left }
  @refunded = date
}

pub fn Entry.refund_part(edit self, date: Day, amount: PartAmount) fails LedgerError {
  claim never panics
  claim succeeds == (old self).can_refund_part(date, amount)
  claim if succeeds {
    @has_refunded_part(old self, date, amount)
  } else {
    identical(self, old self)
  }

  if date < @purchase.date { fail :refund_before_purchase }
  if @refunded is some(last) and last < date { fail :part_after_refund }
  if amount > @rest { fail :parts_too_large }
  if amount == @rest and @refunded is not none { fail :nothing_left }
  total = @parts_on(date) + amount
  var parts = @boxed_parts.take() else Box.of(no_parts)
  parts.value[date] = total
  @boxed_parts = parts
  @rest -= amount
}

fn Entry.parts_on(self, date: Day) -> Amount { @parts().get(date) else 0 }

// Returns the purchase as it counts on `today`, or none if it hasn't been made or has all gone
// back.
pub fn Entry.kept_on(self, today: Date) -> KeptPurchase? {
  claim never panics
  claim (result is not none) == @counts_on(today)
  claim (result?.amount.units else 0) == @cents(today)
  claim if result is some(kept) { kept.date == @purchase.date and kept.is_visit == @is_visit }

  if today < @purchase.date or (@refunded is some(date) and date <= today) { return none }
  amount = @purchase.amount - total_through(@parts(), today)
  if amount == 0 and @purchase.amount > 0 { return none }
  KeptPurchase { date: @purchase.date, amount, is_visit: @is_visit }
}

fn total_through(parts: Parts, today: Date) -> Amount {
  proved require cents_in_all_parts(parts) <= Int.max_value()

  claim never panics
  claim result.units == cents_through(parts, today)

  listed = parts.entry_list()
  var total: Amount = 0
  for at, part in listed {
    invariant total.units <= listed[..at].sum(done => done.value.units)

    if part.key <= today { total += part.value }
  }

  total
}

// Returns the day by which refunds have taken it all, if they do.
fn Entry.day_emptied(self) -> Day? {
  claim every today: Date {
    (result is some(day) and day <= today) == (@purchase.date <= today and not @counts_on(today))
  }

  @refunded else if @rest == 0 { @parts().keys().max() } else { none }
}

// Posts the purchase as its own day left it.
pub fn Entry.post_purchase(self, edit bought: List<Posting>) {
  claim cents_in_all_postings(bought) <= cents_in_all_postings(old bought) + @purchase.amount.units
  claim every period: Period, day: Date {
    cents_posted_by(bought, period, day)
        == cents_posted_by(old bought, period, day) + @cents_bought_by(period, day)
      and visits_posted_by(bought, period, day)
        == visits_posted_by(old bought, period, day)
          + if @gains_visit_by(period, day) { 1 } else { 0 }
  }

  if @kept_on(@purchase.date) is some(kept) {
    bought.push(Posting {
      day: kept.date,
      bought_on: kept.date,
      amount: kept.amount,
      has_visit: @is_visit,
    })
  }
}

// Posts what refunds took after that day.
pub fn Entry.post_refunds(self, edit returned: List<Posting>) {
  claim cents_in_all_postings(returned)
    <= cents_in_all_postings(old returned) + @purchase.amount.units
  claim every period: Period, day: Date {
    cents_posted_by(returned, period, day)
        == cents_posted_by(old returned, period, day) + @cents_returned_by(period, day)
      and visits_posted_by(returned, period, day)
        == visits_posted_by(old returned, period, day)
          + if @loses_visit_by(period, day) { 1 } else { 0 }
  }

  post_parts(@parts(), @purchase.date, edit returned)
  if @day_emptied() is some(day) and day > @purchase.date {
    returned.push(Posting { day, bought_on: @purchase.date, amount: @rest, has_visit: @is_visit })
  }
}

fn post_parts(parts: Parts, bought: Day, edit returned: List<Posting>) {
  claim cents_in_all_postings(returned)
    <= cents_in_all_postings(old returned) + cents_in_all_parts(parts)
  claim every period: Period, day: Date {
    taken = cents_through(parts, day) - cents_through(parts, bought)
    cents_posted_by(returned, period, day)
        == cents_posted_by(old returned, period, day)
          + (if period.has(bought) and bought <= day { taken } else { 0 })
      and visits_posted_by(returned, period, day) == visits_posted_by(old returned, period, day)
  }

  listed = parts.entry_list()
  for at, part in listed {
    invariant cents_in_all_postings(returned)
      <= cents_in_all_postings(old returned) + listed[..at].sum(done => done.value.units)
    invariant every period: Period, date: Date {
      visits_posted_by(returned, period, date) == visits_posted_by(old returned, period, date)
    }

    invariant every period: Period, date: Date {
      taken = listed[..at].sum(done => if bought < done.key <= date { done.value.units } else { 0 })
      cents_posted_by(returned, period, date)
        == cents_posted_by(old returned, period, date) + if period.has(bought) { taken } else { 0 }
    }

    (day, amount) = (part.key, part.value)
    if day > bought {
      returned.push(Posting { day, bought_on: bought, amount, has_visit: false })
    }
  }
}

// Returns each day after the purchase's own that has a refund, once.
pub fn Entry.refund_days(self) -> List<Day> {
  claim every day: Day { result.has(day) == @is_taken_back_on(day) }

  var days = @parts().keys()
  if @refunded is some(day) and not @parts().has(day) { days.push(day) }
  days.retain(day => day > @purchase.date)
  days
}

// Returns what a day's refunds took, if that's less than the purchase's original amount.
pub fn Entry.part_taken_on(self, date: Day) -> Amount? {
  proved require @purchase.date < date

  claim never panics
  claim (result is not none) == (@cents_taken_on(date) < @purchase.amount.units)
  claim if result is some(amount) { amount.units == @cents_taken_on(date) }

  taken = @parts_on(date) + if @refunded == date { @rest } else { 0 }
  if taken < @purchase.amount { taken } else { none }
}
