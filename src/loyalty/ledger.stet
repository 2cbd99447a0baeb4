// One member's purchases and refunds. A purchase earns its amount and one visit, on its own date. A
// refund only marks its purchase, so it has no credit of its own that could land in another year.
import time { Date }
import ./calendar { Day, Period }
import ./credit { Amount, Credit }

pub data Purchase { date: Day, amount: Amount }

data Entry { purchase: Purchase, refunded: Day? = none }

fn Entry.counts_on(self, today: Date) -> Bool {
  @purchase.date <= today and not (@refunded is some(refunded) and refunded <= today)
}

// A purchase that's refunded on its own day never counts.
fn Entry.ever_counts(self) -> Bool { @refunded != @purchase.date }

// A purchase, under the day on which it starts to count, or the day on which it stops.
pub data Posting { day: Day, purchase: Purchase }

pub table LedgerError    | message: Str {
  repeated_purchase      | "the member already has a purchase with this id"
  total_too_large        | "the member's purchases add up to more than can be counted"
  unknown_purchase       | "the member has no purchase with this id"
  already_refunded       | "the purchase has already been refunded"
  refund_before_purchase | "the refund is dated before its purchase"
}

LedgerError is Shown {
  fn text(self) -> Text { @message }
}

// `gross` includes refunded purchases. It's kept so that no sum of purchases can overflow.
pub type Ledger { entries: Map<Text, Entry>, gross: Amount }
  claim @gross.units == @entries.values().sum(entry => entry.purchase.amount.units)

pub fn Ledger.new() -> Ledger {
  claim result.is_empty()

  Ledger { entries: Map(), gross: 0 }
}

// The cents and the visits that a period has to its credit, as things stand on `today`.
pub spec fn Ledger.cents(self, period: Period, today: Date) -> Int {
  @entries.values().sum(entry => {
    if entry.counts_on(today) and period.has(entry.purchase.date) {
      entry.purchase.amount.units
    } else {
      0
    }
  })
}

pub spec fn Ledger.visits(self, period: Period, today: Date) -> Int {
  @entries.values().count(entry => entry.counts_on(today) and period.has(entry.purchase.date))
}

pub spec fn Ledger.has_credit(self, credit: Credit, period: Period, today: Date) -> Bool {
  credit.spend.units == @cents(period, today) and credit.visits == @visits(period, today)
}

pub spec fn Ledger.meets(self, target: Credit, period: Period, today: Date) -> Bool {
  @cents(period, today) >= target.spend.units and @visits(period, today) >= target.visits
}

// The period's credit meets the target by `date`, and by no earlier day.
pub spec fn Ledger.first_meets(
  self,
  target: Credit,
  period: Period,
  today: Date,
  date: Date,
) -> Bool {
  period.has(date)
    and @meets(target, period, today)
    and @meets(target, period.until(date), today)
    and every earlier: Date {
      earlier >= date or not @meets(target, period.until(earlier), today)
    }
}

// The purchases give each period just the credit that it has on `today`.
pub spec fn Ledger.adds_up_to(self, purchases: [Purchase], today: Date) -> Bool {
  (every purchase in purchases { purchase.date <= today }) and every period: Period {
    cents_in(purchases, period) == @cents(period, today)
      and visits_in(purchases, period) == @visits(period, today)
  }
}

pub spec fn cents_in(purchases: [Purchase], period: Period) -> Int {
  purchases.sum(purchase => if period.has(purchase.date) { purchase.amount.units } else { 0 })
}

pub spec fn visits_in(purchases: [Purchase], period: Period) -> Int {
  purchases.count(purchase => period.has(purchase.date))
}

pub spec fn Ledger.is_empty(self) -> Bool {
  @entries.is_empty() and every period: Period, today: Date {
    @cents(period, today) == 0 and @visits(period, today) == 0
  }
}

pub spec fn Ledger.can_add(self, id: Str, purchase: Purchase) -> Bool {
  not @entries.has(id) and @gross.units + purchase.amount.units <= Int.max_value()
}

pub spec fn Ledger.can_refund(self, id: Str, date: Day) -> Bool {
  @entries.get(id) is some(entry) and entry.refunded is none and entry.purchase.date <= date
}

// From `date` on, each period that the purchase falls in has its amount and its visit more in this
// ledger than in `other`. All other credit is the same in both.
pub spec fn Ledger.exceeds(self, other: Ledger, purchase: Purchase, date: Date) -> Bool {
  every period: Period, today: Date {
    is_affected = date <= today and period.has(purchase.date)
    @cents(period, today)
        == other.cents(period, today) + if is_affected { purchase.amount.units } else { 0 }
      and @visits(period, today) == other.visits(period, today) + if is_affected { 1 } else { 0 }
  }
}

// This ledger is `before` with one more purchase, which counts from its own date.
pub spec fn Ledger.has_added(self, before: Ledger, id: Str, purchase: Purchase) -> Bool {
  @entries.get(id) == Entry { purchase }
    and @exceeds(before, purchase, purchase.date)
    and @agrees_except(before, id)
}

// This ledger is `before` without what one purchase earned, from the refund's date on.
pub spec fn Ledger.has_refunded(self, before: Ledger, id: Str, date: Day) -> Bool {
  before.entries.get(id) is some(entry)
    and @entries.get(id) == Entry { purchase: entry.purchase, refunded: date }
    and before.exceeds(self, entry.purchase, date)
    and @agrees_except(before, id)
}

spec fn Ledger.agrees_except(self, before: Ledger, id: Str) -> Bool {
  every other: Text {
    other == id or @entries.get(other) == before.entries.get(other)
  }
}

// Each period has at least the credit on `later` that it has in `other` on `today`.
pub spec fn Ledger.covers(self, later: Date, other: Ledger, today: Date) -> Bool {
  every period: Period {
    @cents(period, later) >= other.cents(period, today)
      and @visits(period, later) >= other.visits(period, today)
  }
}

// Each period has the credit on `later` that it has in `before` on `today`, plus that of `more`.
pub spec fn Ledger.continues(
  self,
  later: Date,
  before: Ledger,
  today: Date,
  more: [Purchase],
) -> Bool {
  every period: Period {
    @cents(period, later) == before.cents(period, today) + cents_in(more, period)
      and @visits(period, later) == before.visits(period, today) + visits_in(more, period)
  }
}

// A refund is dated after `today`, and no later than `later`.
pub spec fn Ledger.has_refund_between(self, today: Date, later: Date) -> Bool {
  any _, entry in @entries { entry.refunded is some(date) and today < date <= later }
}

pub proof fn Ledger.credit_only_grows(self, today: Date, later: Date) {
  require today <= later and not @has_refund_between(today, later)

  claim @covers(later, self, today)
}

// No purchase or refund is dated after `today`.
pub spec fn Ledger.ends_by(self, today: Date) -> Bool {
  every _, entry in @entries {
    entry.purchase.date <= today and (entry.refunded else today) <= today
  }
}

pub proof fn Ledger.credit_stays(self, today: Date, later: Date) {
  require today <= later and @ends_by(today)

  claim @continues(later, self, today, [])
}

pub proof fn Ledger.has_no_credit_ahead(self, today: Date) {
  claim every period: Period {
    if period.first > today { @has_credit(Credit {}, period, today) }
  }
}

pub fn Ledger.add(edit self, id: Str, purchase: Purchase) fails LedgerError {
  claim succeeds == (old self).can_add(id, purchase)
  claim if fails { identical(self, old self) }
  claim if succeeds { @has_added(old self, id, purchase) }

  if @entries.has(id) { fail :repeated_purchase }
  @gross = @gross.checked_add(purchase.amount) else fail :total_too_large
  @entries[id] = Entry { purchase }
}

pub fn Ledger.refund(edit self, id: Str, date: Day) fails LedgerError {
  claim succeeds == (old self).can_refund(id, date)
  claim if fails { identical(self, old self) }
  claim if succeeds { @has_refunded(old self, id, date) }

  edit entry = @entries.get(id) else fail :unknown_purchase
  if entry.refunded is not none { fail :already_refunded }
  if date < entry.purchase.date { fail :refund_before_purchase }
  entry.refunded = date
}

// Returns what a period has to its credit, as things stand on `today`.
pub fn Ledger.credit(self, period: Period, today: Date) -> Credit {
  claim @has_credit(result, period, today)

  var total = Credit {}
  for _, entry in @entries {
    if entry.counts_on(today) and period.has(entry.purchase.date) {
      total.spend += entry.purchase.amount
      total.visits += 1
    }
  }

  total
}

// Returns the purchases that count on `today`, in no particular order.
pub fn Ledger.kept_purchases(self, today: Date) -> List<Purchase> {
  claim @adds_up_to(result, today)

  @entries.values().filter(entry => entry.counts_on(today)).map(entry => entry.purchase)
}

// Returns each purchase that ever counts, under its own date.
pub fn Ledger.purchase_postings(self) -> List<Posting> {
  counted = @entries.values().filter(entry => entry.ever_counts())
  counted.map(entry => Posting { day: entry.purchase.date, purchase: entry.purchase })
}

// Returns those of them that have a refund, under the refund's date.
pub fn Ledger.refund_postings(self) -> List<Posting> {
  counted = @entries.values().filter(entry => entry.ever_counts())
  counted.filter_map(entry => Posting { day: try entry.refunded, purchase: entry.purchase })
}

// Returns the ids of the purchases that stopped counting, for each day up to `today` that has any.
pub fn Ledger.refunds_by_day(self, today: Date) -> Map<Day, List<Text>> {
  var found = Map<Day, List<Text>>()
  for id, entry in @entries {
    if entry.refunded is some(date) and date <= today and entry.ever_counts() {
      found.get_or_insert(date, []).push(id)
    }
  }

  found
}
