// One member's purchases and refunds. A purchase earns its amount on its own date, and one visit if
// it's made for the visit minimum or more. A refund only marks its purchase, so it has no credit of
// its own that could land in another year.
part ledger/totals, ledger/refund_days, proofs/ledger

import time { Date }
import ./calendar { Day, Period, earliest_day }
import ./credit { Amount, Credit, PartAmount }
import ./entry { Entry }

pub data Purchase { date: Day, amount: Amount }

pub data PartRefund { id: Text, date: Day, amount: PartAmount }

pub table LedgerError    | message: Str {
  repeated_purchase      | "the member already has a purchase with this id"
  total_too_large        | "the member's purchases add up to more than can be counted"
  unknown_purchase       | "the member has no purchase with this id"
  already_refunded       | "the purchase has already been refunded"
  refund_before_purchase | "the refund is dated before its purchase"
  repeated_refund        | "the member already has a refund with this id"
  parts_too_large        | "the part refunds add up to more than their purchase"
  part_after_refund      | "a part refund is dated after the purchase's refund without an amount"
  nothing_left           | "part refunds take the whole purchase, and leave nothing for a refund without an amount"
}

LedgerError is Shown {
  fn text(self) -> Text { @message }
}

pub type Ledger {
  pub readonly entries: Map<Text, Entry>,  // by the purchase's id
  gross: Amount,                           // includes refunded ones, so that no sum can overflow
  refund_ids: Set<Text>,
}
  claim @gross.units == @entries.values().sum(entry => entry.purchase.amount.units)

pub fn Ledger.new() -> Ledger {
  claim result.is_empty()

  Ledger { entries: Map(), gross: 0, refund_ids: Set() }
}

pub fn Ledger.add(edit self, id: Str, purchase: Purchase, visit_minimum: Amount) fails LedgerError {
  claim succeeds == (old self).can_add(id, purchase)
  claim if fails { identical(self, old self) }
  claim if succeeds { @has_added(old self, id, purchase, visit_minimum) }

  if @entries.has(id) { fail :repeated_purchase }
  @gross = @gross.checked_add(purchase.amount) else fail :total_too_large
  @entries[id] = Entry.new(purchase, visit_minimum)
}

pub fn Ledger.refund(edit self, id: Str, date: Day, refund_id: Str? = none) fails LedgerError {
  claim succeeds == (old self).can_refund(id, date, refund_id)
  claim if fails { identical(self, old self) }
  claim if succeeds {
    @has_refunded(old self, id, date) and @has_used_id(old self, refund_id)
  }

  if refund_id is some(name) and @refund_ids.has(name) { fail :repeated_refund }
  edit entry = @entries.get(id) else fail :unknown_purchase
  entry.refund(date)
  if refund_id is some(name) { @refund_ids.add(name) }
}

pub fn Ledger.refund_part(edit self, id: Str, part: PartRefund) fails LedgerError {
  claim succeeds == (old self).can_refund_part(id, part)
  claim if fails { identical(self, old self) }
  claim if succeeds {
    @has_refunded_part(old self, id, part) and @has_used_id(old self, part.id)
  }

  if @refund_ids.has(part.id) { fail :repeated_refund }
  edit entry = @entries.get(id) else fail :unknown_purchase
  entry.refund_part(part.date, part.amount)
  @refund_ids.add(part.id)
}

// The rest of this file defines the terms of those claims, and doesn't run.

pub spec fn Ledger.is_empty(self) -> Bool {
  @entries.is_empty() and @refund_ids.is_empty() and every period: Period, today: Date {
    @cents(period, today) == 0 and @visits(period, today) == 0
  }
}

pub spec fn Ledger.can_add(self, id: Str, purchase: Purchase) -> Bool {
  not @entries.has(id) and @gross.units + purchase.amount.units <= Int.max_value()
}

pub spec fn Ledger.can_refund(self, id: Str, date: Day, refund_id: Str?) -> Bool {
  (if refund_id is some(name) { not @refund_ids.has(name) })
    and @entries.get(id) is some(entry)
    and entry.can_refund(date)
}

pub spec fn Ledger.can_refund_part(self, id: Str, part: PartRefund) -> Bool {
  not @refund_ids.has(part.id)
    and @entries.get(id) is some(entry)
    and entry.can_refund_part(part.date, part.amount)
}

// From `date` on, each period that the purchase falls in has its amount and any visit more in this
// ledger than in `other`. All other credit is the same in both.
pub spec fn Ledger.exceeds(
  self,
  other: Ledger,
  purchase: Purchase,
  is_visit: Bool,
  date: Date,
) -> Bool {
  every period: Period, today: Date {
    is_affected = date <= today and period.has(purchase.date)
    @cents(period, today)
        == other.cents(period, today) + if is_affected { purchase.amount.units } else { 0 }
      and @visits(period, today)
        == other.visits(period, today) + if is_affected and is_visit { 1 } else { 0 }
  }
}

// This ledger is `before` with one more purchase, which counts from its own date.
pub spec fn Ledger.has_added(
  self,
  before: Ledger,
  id: Str,
  purchase: Purchase,
  visit_minimum: Amount,
) -> Bool {
  @entries.get(id) is some(entry)
    and entry.is_new(purchase, visit_minimum)
    and @exceeds(before, purchase, purchase.amount >= visit_minimum, purchase.date)
    and @has_used_id(before, none)
    and @agrees_except(before, id)
}

// This ledger is `before` without what was left of one purchase, from the refund's date on.
pub spec fn Ledger.has_refunded(self, before: Ledger, id: Str, date: Day) -> Bool {
  before.entries.get(id) is some(entry)
    and @entries.get(id) is some(now)
    and now.has_refunded(entry, date)
    and before.exceeds(
      self,
      Purchase { ..entry.purchase, amount: entry.rest },
      entry.is_visit,
      date,
    )
    and (if entry.purchase.date < date { @differs_by_refunds(before, date) })
    and @agrees_except(before, id)
}

// This ledger is `before` without a part refund's amount, from its date until any refund of the
// rest. Any visit goes just when that amount was all that was left.
pub spec fn Ledger.has_refunded_part(self, before: Ledger, id: Str, part: PartRefund) -> Bool {
  before.entries.get(id) is some(entry)
    and @entries.get(id) is some(now)
    and now.has_refunded_part(entry, part.date, part.amount)
    and (every period: Period, today: Date {
      is_affected = part.date <= today
        and period.has(entry.purchase.date)
        and not (entry.refunded is some(last) and last <= today)
      loses_visit = is_affected and entry.is_visit and entry.cents(today) == part.amount.units
      @cents(period, today)
          == before.cents(period, today) - (if is_affected { part.amount.units } else { 0 })
        and @visits(period, today) == before.visits(period, today) - if loses_visit { 1 } else { 0 }
    })
    and (if entry.purchase.date < part.date { @differs_by_refunds(before, part.date) })
    and @agrees_except(before, id)
}

// But for that day's refunds, both ledgers would have the same credit on `date`.
spec fn Ledger.differs_by_refunds(self, other: Ledger, date: Day) -> Bool {
  every period: Period {
    @cents_unrefunded(period, date) == other.cents_unrefunded(period, date)
      and @visits_unrefunded(period, date) == other.visits_unrefunded(period, date)
  }
}

// The refund ids in use are those of `before`, and this one if there is one.
pub spec fn Ledger.has_used_id(self, before: Ledger, refund_id: Str?) -> Bool {
  every name: Text {
    @refund_ids.has(name)
      == (before.refund_ids.has(name) or (refund_id is some(used) and used == name))
  }
}

spec fn Ledger.agrees_except(self, before: Ledger, id: Str) -> Bool {
  every other: Text {
    other == id or identical(@entries.get(other), before.entries.get(other))
  }
}
