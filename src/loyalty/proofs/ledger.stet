// Why the kept purchases add up to each day's credit, and how a refund changes that.
part of ledger

spec fn lists_kept(purchases: [KeptPurchase], entries: [Entry], today: Date) -> Bool {
  (every purchase in purchases { purchase.date <= today }) and every period: Period {
    cents_kept(purchases, period) == entries.sum(entry => if period.has(entry.purchase.date) {
      entry.cents(today)
    } else {
      0
    })
      and visits_kept(purchases, period) == entries.count(
        entry => entry.is_visit and entry.counts_on(today) and period.has(entry.purchase.date)
      )
  }
}

// A refund changes the ledger's credit just as it changes its own entry's.
pub proof fn Ledger.part_follows_entry(
  self,
  before: Ledger,
  other: Ledger,
  id: Str,
  part: PartRefund,
  today: Date,
) {
  require @has_refunded_part(before, id, part)
  require before.entry_of(id) is some(entry) and before.exceeds_by_entry(other, entry, today)

  claim @entry_of(id) is some(now) and @exceeds_by_entry(other, now, today)
}

pub proof fn Ledger.rest_follows_entry(
  self,
  before: Ledger,
  other: Ledger,
  id: Str,
  date: Day,
  today: Date,
) {
  require @has_refunded(before, id, date)
  require before.entry_of(id) is some(entry) and before.exceeds_by_entry(other, entry, today)

  claim @entry_of(id) is some(now) and @exceeds_by_entry(other, now, today)
}
