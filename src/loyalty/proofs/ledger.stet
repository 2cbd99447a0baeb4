// How credit compares between two days or two ledgers, for other modules' proofs. None of this
// runs.
part of ledger

// Each period has at least the credit on `later` that it has in `other` on `today`.
pub spec fn Ledger.covers(self, later: Date, other: Ledger, today: Date) -> Bool {
  every period: Period {
    @cents(period, later) >= other.cents(period, today)
      and @visits(period, later) >= other.visits(period, today)
  }
}

// A refund is dated after `today`, and no later than `later`.
pub spec fn Ledger.has_refund_between(self, today: Date, later: Date) -> Bool {
  any _, entry in @entries { entry.has_refund_between(today, later) }
}

pub proof fn Ledger.credit_only_grows(self, today: Date, later: Date) {
  require today <= later and not @has_refund_between(today, later)

  claim @covers(later, self, today)

  prove every entry in @entries.values() {
    entry.cents(later) >= entry.cents(today)
      and if entry.counts_on(today) { entry.counts_on(later) }
  }
}

// No purchase or refund is dated after `today`.
pub spec fn Ledger.ends_by(self, today: Date) -> Bool {
  every _, entry in @entries { entry.ends_by(today) }
}

pub proof fn Ledger.has_no_credit_ahead(self, today: Date) {
  claim every period: Period {
    if period.first > today { @has_credit(Credit {}, period, today) }
  }
}

pub spec fn Ledger.was_bought_before(self, id: Str, date: Date) -> Bool {
  @entries.get(id) is some(entry) and entry.purchase.date < date
}

// On `today`, this ledger has the credit of `other` and what's left of one more purchase.
pub spec fn Ledger.exceeds_by_entry(self, other: Ledger, entry: Entry, today: Date) -> Bool {
  every period: Period {
    is_affected = entry.counts_on(today) and period.has(entry.purchase.date)
    @cents(period, today)
        == other.cents(period, today) + (if is_affected { entry.cents(today) } else { 0 })
      and @visits(period, today)
        == other.visits(period, today) + if is_affected and entry.is_visit { 1 } else { 0 }
  }
}

// A refund changes the ledger's credit just as it changes its own entry's.
pub proof fn Ledger.part_follows_entry(
  self,
  before: Ledger,
  other: Ledger,
  id: Str,
  part: PartRefund,
  today: Date,
) {
  require @has_refunded_part(before, id, part)
  require before.entries.get(id) is some(entry) and before.exceeds_by_entry(other, entry, today)

  claim @entries.get(id) is some(now) and @exceeds_by_entry(other, now, today)
}

pub proof fn Ledger.rest_follows_entry(
  self,
  before: Ledger,
  other: Ledger,
  id: Str,
  date: Day,
  today: Date,
) {
  require @has_refunded(before, id, date)
  require before.entries.get(id) is some(entry) and before.exceeds_by_entry(other, entry, today)

  claim @entries.get(id) is some(now) and @exceeds_by_entry(other, now, today)
}
