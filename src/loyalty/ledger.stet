// One member's purchases and refunds. A purchase earns its amount on its own date, and one visit if
// it's made for the visit minimum or more. A refund only marks its purchase, so it has no credit of
// its own that could land in another year.
part proofs/ledger

import time { Date }
import ./calendar { Day, Period, earliest_day }
import ./credit { Amount, Credit, PartAmount }
import ./entry { Entry }

pub data Purchase { date: Day, amount: Amount }

pub data PartRefund { id: Text, date: Day, amount: PartAmount }

// What refunds have left of a purchase on some day.
pub data KeptPurchase { date: Day, amount: Amount, is_visit: Bool }

pub table LedgerError    | message: Str {
  repeated_purchase      | "the member already has a purchase with this id"
  total_too_large        | "the member's purchases add up to more than can be counted"
  unknown_purchase       | "the member has no purchase with this id"
  already_refunded       | "the purchase has already been refunded"
  refund_before_purchase | "the refund is dated before its purchase"
  repeated_refund        | "the member already has a refund with this id"
  parts_too_large        | "the part refunds add up to more than their purchase"
  part_after_refund      | "a part refund is dated after the purchase's refund without an amount"
  nothing_left           | "part refunds take the whole purchase, and leave nothing for a refund without an amount"
}

LedgerError is Shown {
  fn text(self) -> Text { @message }
}

pub type Ledger {
  pub readonly entries: Map<Text, Entry>,  // by the purchase's id
  gross: Amount,  // includes refunded purchases, so that no sum can overflow
  refund_ids: Set<Text>,
}
  claim @gross.units == @entries.values().sum(entry => entry.purchase.amount.units)

pub fn Ledger.new() -> Ledger {
  claim result.is_empty()

  Ledger { entries: Map(), gross: 0, refund_ids: Set() }
}

// The cents and the visits that a period has to its credit, as things stand on `today`.
pub spec fn Ledger.cents(self, period: Period, today: Date) -> Int {
  @entries.values()
    .sum(entry => if period.has(entry.purchase.date) { entry.cents(today) } else { 0 })
}

pub spec fn Ledger.visits(self, period: Period, today: Date) -> Int {
  @entries.values()
    .count(entry => entry.is_visit and entry.counts_on(today) and period.has(entry.purchase.date))
}

pub spec fn Ledger.has_credit(self, credit: Credit, period: Period, today: Date) -> Bool {
  credit.spend.units == @cents(period, today) and credit.visits == @visits(period, today)
}

pub spec fn Ledger.meets(self, target: Credit, period: Period, today: Date) -> Bool {
  @cents(period, today) >= target.spend.units and @visits(period, today) >= target.visits
}

// The period's credit meets the target by `date`, and by no earlier day.
pub spec fn Ledger.first_meets(
  self,
  target: Credit,
  period: Period,
  today: Date,
  date: Date,
) -> Bool {
  period.has(date)
    and @meets(target, period, today)
    and @meets(target, period.until(date), today)
    and every earlier: Date {
      earlier >= date or not @meets(target, period.until(earlier), today)
    }
}

// The purchases give each period just the credit that it has on `today`.
pub spec fn Ledger.adds_up_to(self, purchases: [KeptPurchase], today: Date) -> Bool {
  (every purchase in purchases { purchase.date <= today }) and every period: Period {
    cents_kept(purchases, period) == @cents(period, today)
      and visits_kept(purchases, period) == @visits(period, today)
  }
}

pub spec fn cents_kept(purchases: [KeptPurchase], period: Period) -> Int {
  purchases.sum(purchase => if period.has(purchase.date) { purchase.amount.units } else { 0 })
}

pub spec fn visits_kept(purchases: [KeptPurchase], period: Period) -> Int {
  purchases.count(purchase => purchase.is_visit and period.has(purchase.date))
}

// The cents and the visits that new purchases would earn for a period.
pub spec fn cents_in(purchases: [Purchase], period: Period) -> Int {
  purchases.sum(purchase => if period.has(purchase.date) { purchase.amount.units } else { 0 })
}

pub spec fn visits_in(purchases: [Purchase], period: Period, visit_minimum: Amount) -> Int {
  purchases.count(purchase => purchase.amount >= visit_minimum and period.has(purchase.date))
}

pub spec fn Ledger.is_empty(self) -> Bool {
  @entries.is_empty() and @refund_ids.is_empty() and every period: Period, today: Date {
    @cents(period, today) == 0 and @visits(period, today) == 0
  }
}

pub spec fn Ledger.can_add(self, id: Str, purchase: Purchase) -> Bool {
  not @entries.has(id) and @gross.units + purchase.amount.units <= Int.max_value()
}

pub spec fn Ledger.can_refund(self, id: Str, date: Day, refund_id: Str?) -> Bool {
  (if refund_id is some(name) { not @refund_ids.has(name) })
    and @entries.get(id) is some(entry)
    and entry.can_refund(date)
}

pub spec fn Ledger.can_refund_part(self, id: Str, part: PartRefund) -> Bool {
  not @refund_ids.has(part.id)
    and @entries.get(id) is some(entry)
    and entry.can_refund_part(part.date, part.amount)
}

// From `date` on, each period that the purchase falls in has its amount and any visit more in this
// ledger than in `other`. All other credit is the same in both.
pub spec fn Ledger.exceeds(
  self,
  other: Ledger,
  purchase: Purchase,
  is_visit: Bool,
  date: Date,
) -> Bool {
  every period: Period, today: Date {
    is_affected = date <= today and period.has(purchase.date)
    @cents(period, today)
        == other.cents(period, today) + if is_affected { purchase.amount.units } else { 0 }
      and @visits(period, today)
        == other.visits(period, today) + if is_affected and is_visit { 1 } else { 0 }
  }
}

// This ledger is `before` with one more purchase, which counts from its own date.
pub spec fn Ledger.has_added(
  self,
  before: Ledger,
  id: Str,
  purchase: Purchase,
  visit_minimum: Amount,
) -> Bool {
  @entries.get(id) is some(entry)
    and entry.is_new(purchase, visit_minimum)
    and @exceeds(before, purchase, purchase.amount >= visit_minimum, purchase.date)
    and @has_used_id(before, none)
    and @agrees_except(before, id)
}

// This ledger is `before` without what was left of one purchase, from the refund's date on.
pub spec fn Ledger.has_refunded(self, before: Ledger, id: Str, date: Day) -> Bool {
  before.entries.get(id) is some(entry)
    and @entries.get(id) is some(now)
    and now.has_refunded(entry, date)
    and before.exceeds(
      self,
      Purchase { ..entry.purchase, amount: entry.rest },
      entry.is_visit,
      date,
    )
    and (if entry.purchase.date < date { @differs_by_refunds(before, date) })
    and @agrees_except(before, id)
}

// This ledger is `before` without a part refund's amount, from its date until any refund of the
// rest. Any visit goes just when that amount was all that was left.
pub spec fn Ledger.has_refunded_part(self, before: Ledger, id: Str, part: PartRefund) -> Bool {
  before.entries.get(id) is some(entry)
    and @entries.get(id) is some(now)
    and now.has_refunded_part(entry, part.date, part.amount)
    and (every period: Period, today: Date {
      is_affected = part.date <= today
        and period.has(entry.purchase.date)
        and not (entry.refunded is some(last) and last <= today)
      loses_visit = is_affected and entry.is_visit and entry.cents(today) == part.amount.units
      @cents(period, today)
          == before.cents(period, today) - (if is_affected { part.amount.units } else { 0 })
        and @visits(period, today) == before.visits(period, today) - if loses_visit { 1 } else { 0 }
    })
    and (if entry.purchase.date < part.date { @differs_by_refunds(before, part.date) })
    and @agrees_except(before, id)
}

// But for that day's refunds, both ledgers would have the same credit on `date`.
spec fn Ledger.differs_by_refunds(self, other: Ledger, date: Day) -> Bool {
  every period: Period {
    @cents_unrefunded(period, date) == other.cents_unrefunded(period, date)
      and @visits_unrefunded(period, date) == other.visits_unrefunded(period, date)
  }
}

// The refund ids in use are those of `before`, and this one if there is one.
pub spec fn Ledger.has_used_id(self, before: Ledger, refund_id: Str?) -> Bool {
  every name: Text {
    @refund_ids.has(name)
      == (before.refund_ids.has(name) or (refund_id is some(used) and used == name))
  }
}

spec fn Ledger.agrees_except(self, before: Ledger, id: Str) -> Bool {
  every other: Text {
    other == id or identical(@entries.get(other), before.entries.get(other))
  }
}

// Each period has at least the credit on `later` that it has in `other` on `today`.
pub spec fn Ledger.covers(self, later: Date, other: Ledger, today: Date) -> Bool {
  every period: Period {
    @cents(period, later) >= other.cents(period, today)
      and @visits(period, later) >= other.visits(period, today)
  }
}

// Each period has the credit on `later` that it has in `before` on `today`, plus that of `more`.
pub spec fn Ledger.continues(
  self,
  later: Date,
  before: Ledger,
  today: Date,
  more: [Purchase],
  visit_minimum: Amount,
) -> Bool {
  every period: Period {
    @cents(period, later) == before.cents(period, today) + cents_in(more, period)
      and @visits(period, later)
        == before.visits(period, today) + visits_in(more, period, visit_minimum)
  }
}

// A refund is dated after `today`, and no later than `later`.
pub spec fn Ledger.has_refund_between(self, today: Date, later: Date) -> Bool {
  any _, entry in @entries { entry.has_refund_between(today, later) }
}

pub proof fn Ledger.credit_only_grows(self, today: Date, later: Date) {
  require today <= later and not @has_refund_between(today, later)

  claim @covers(later, self, today)

  prove every entry in @entries.values() {
    entry.cents(later) >= entry.cents(today)
      and if entry.counts_on(today) { entry.counts_on(later) }
  }
}

// No purchase or refund is dated after `today`.
pub spec fn Ledger.ends_by(self, today: Date) -> Bool {
  every _, entry in @entries { entry.ends_by(today) }
}

pub proof fn Ledger.credit_stays(self, today: Date, later: Date, visit_minimum: Amount) {
  require today <= later and @ends_by(today)

  claim @continues(later, self, today, [], visit_minimum)

  prove every entry in @entries.values() {
    entry.cents(later) == entry.cents(today) and entry.counts_on(later) == entry.counts_on(today)
  }
}

pub proof fn Ledger.has_no_credit_ahead(self, today: Date) {
  claim every period: Period {
    if period.first > today { @has_credit(Credit {}, period, today) }
  }
}

pub fn Ledger.add(edit self, id: Str, purchase: Purchase, visit_minimum: Amount) fails LedgerError {
  claim succeeds == (old self).can_add(id, purchase)
  claim if fails { identical(self, old self) }
  claim if succeeds { @has_added(old self, id, purchase, visit_minimum) }

  if @entries.has(id) { fail :repeated_purchase }
  @gross = @gross.checked_add(purchase.amount) else fail :total_too_large
  @entries[id] = Entry.new(purchase, visit_minimum)
}

pub fn Ledger.refund(edit self, id: Str, date: Day, refund_id: Str? = none) fails LedgerError {
  claim succeeds == (old self).can_refund(id, date, refund_id)
  claim if fails { identical(self, old self) }
  claim if succeeds {
    @has_refunded(old self, id, date) and @has_used_id(old self, refund_id)
  }

  if refund_id is some(name) and @refund_ids.has(name) { fail :repeated_refund }
  edit entry = @entries.get(id) else fail :unknown_purchase
  entry.refund(date)
  if refund_id is some(name) { @refund_ids.add(name) }
}

pub fn Ledger.refund_part(edit self, id: Str, part: PartRefund) fails LedgerError {
  claim succeeds == (old self).can_refund_part(id, part)
  claim if fails { identical(self, old self) }
  claim if succeeds {
    @has_refunded_part(old self, id, part) and @has_used_id(old self, part.id)
  }

  if @refund_ids.has(part.id) { fail :repeated_refund }
  edit entry = @entries.get(id) else fail :unknown_purchase
  entry.refund_part(part.date, part.amount)
  @refund_ids.add(part.id)
}

// Returns what a period has to its credit, as things stand on `today`.
pub fn Ledger.credit(self, period: Period, today: Date) -> Credit {
  claim @has_credit(result, period, today)

  var total = Credit {}
  for _, entry in @entries {
    if period.has(entry.purchase.date) and entry.kept_on(today) is some(kept) {
      total.spend += kept.amount
      if kept.is_visit { total.visits += 1 }
    }
  }

  total
}

// Returns what's left of the purchases that count on `today`, in no particular order.
pub fn Ledger.kept_purchases(self, today: Date) -> List<KeptPurchase> {
  claim @adds_up_to(result, today)

  var purchases = List<KeptPurchase>()
  spec entries = @entries.values()
  for _, entry in @entries {
    invariant lists_kept(purchases, entries[..entries.size - _rest.size()], today)

    if entry.kept_on(today) is some(kept) { purchases.push(kept) }
  }

  purchases
}

pub spec fn Ledger.entry_of(self, id: Str) -> Entry? { @entries.get(id) }

// On `today`, this ledger has the credit of `other` and what's left of one more purchase.
pub spec fn Ledger.exceeds_by_entry(self, other: Ledger, entry: Entry, today: Date) -> Bool {
  every period: Period {
    is_affected = entry.counts_on(today) and period.has(entry.purchase.date)
    @cents(period, today)
        == other.cents(period, today) + (if is_affected { entry.cents(today) } else { 0 })
      and @visits(period, today)
        == other.visits(period, today) + if is_affected and entry.is_visit { 1 } else { 0 }
  }
}

pub spec fn Ledger.was_bought_before(self, id: Str, date: Date) -> Bool {
  @entries.get(id) is some(entry) and entry.purchase.date < date
}

// The purchase with this id was made before `date`, and refunded on it.
pub spec fn Ledger.takes_back(self, id: Str, date: Day) -> Bool {
  @entries.get(id) is some(entry) and entry.is_taken_back_on(date)
}

// The cents and the visits that a period would have on `date`, without that day's refunds.
pub spec fn Ledger.cents_unrefunded(self, period: Period, date: Day) -> Int {
  @entries.values().sum(entry => {
    if period.has(entry.purchase.date) { entry.cents(date) + entry.cents_taken_on(date) } else { 0 }
  })
}

pub spec fn Ledger.visits_unrefunded(self, period: Period, date: Day) -> Int {
  @entries.values().count(entry => {
    entry.is_visit
      and (entry.counts_on(date) or entry.is_taken_back_on(date))
      and period.has(entry.purchase.date)
  })
}

// On `date`, this ledger has the credit that `actual` would have without that day's refunds.
pub spec fn Ledger.undoes_refunds(self, actual: Ledger, date: Day) -> Bool {
  every period: Period {
    @cents(period, date) == actual.cents_unrefunded(period, date)
      and @visits(period, date) == actual.visits_unrefunded(period, date)
  }
}

// Returns the ids of the earlier purchases that had a refund, for each day up to `today` that has
// any.
pub fn Ledger.refunds_by_day(self, today: Date) -> Map<Day, List<Text>> {
  claim every date, _ in result { earliest_day < date <= today }
  claim every date: Day, id: Text {
    (result.get(date) is some(ids) and ids.has(id)) == (date <= today and @takes_back(id, date))
  }

  var found = Map<Day, List<Text>>()
  for id, entry in @entries {
    invariant every date: Day, other: Text {
      (found.get(date) is some(ids) and ids.has(other))
        == (date <= today and @takes_back(other, date) and not _rest.has(other))
    }

    days = entry.refund_days()
    spec before = found
    for at, date in days {
      invariant every day: Day, other: Text {
        (found.get(day) is some(ids) and ids.has(other))
          == ((before.get(day) is some(earlier) and earlier.has(other))
            or (other == id and day <= today and days[..at].has(day)))
      }

      if date <= today { found.get_or_insert(date, []).push(id) }
    }
  }

  found
}

pub spec fn Ledger.cents_taken_on(self, id: Str, date: Day) -> Int {
  if @entries.get(id) is some(entry) { entry.cents_taken_on(date) } else { 0 }
}

// That day's refunds took less than the purchase's original amount.
pub spec fn Ledger.takes_back_part(self, id: Str, date: Day) -> Bool {
  @entries.get(id) is some(entry) and entry.cents_taken_on(date) < entry.purchase.amount.units
}

// Returns what a day's refunds took of a purchase, if that's less than its original amount.
pub fn Ledger.part_taken_on(self, id: Str, date: Day) -> Amount? {
  proved require @takes_back(id, date)

  claim (result is not none) == @takes_back_part(id, date)
  claim if result is some(amount) { amount.units == @cents_taken_on(id, date) }

  @entries[id].part_taken_on(date)
}

pub spec fn Ledger.takes_nothing_back(self, date: Day) -> Bool {
  every id: Text { not @takes_back(id, date) }
}

pub proof fn Ledger.nothing_to_undo(self, date: Day) {
  require @takes_nothing_back(date)

  claim @undoes_refunds(self, date)
}
