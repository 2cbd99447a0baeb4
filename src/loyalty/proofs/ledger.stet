// Why the kept purchases and the postings add up to each day's credit, with and without that day's
// refunds.
part of ledger

spec fn lists_kept(purchases: [KeptPurchase], entries: [Entry], today: Date) -> Bool {
  (every purchase in purchases { purchase.date <= today }) and every period: Period {
    cents_kept(purchases, period) == entries.sum(entry => if period.has(entry.purchase.date) {
      entry.cents(today)
    } else {
      0
    })
      and visits_kept(purchases, period) == entries.count(
        entry => entry.is_visit and entry.counts_on(today) and period.has(entry.purchase.date)
      )
  }
}

spec fn lists_purchases(postings: [Posting], entries: [Entry]) -> Bool {
  cents_posted(postings) <= entries.sum(entry => entry.purchase.amount.units)
    and every period: Period, day: Date {
      cents_by(postings, period, day) == entries.sum(entry => entry.cents_bought_by(period, day))
        and visits_by(postings, period, day)
          == entries.count(entry => entry.gains_visit_by(period, day))
    }
}

spec fn lists_refunds(postings: [Posting], entries: [Entry]) -> Bool {
  cents_posted(postings) <= entries.sum(entry => entry.purchase.amount.units)
    and every period: Period, day: Date {
      cents_by(postings, period, day) == entries.sum(entry => entry.cents_returned_by(period, day))
        and visits_by(postings, period, day)
          == entries.count(entry => entry.loses_visit_by(period, day))
    }
}

proof fn Ledger.postings_add_up(self, bought: [Posting], returned: [Posting]) {
  require lists_purchases(bought, @entries.values()) and lists_refunds(returned, @entries.values())

  claim @is_posted_as(bought, returned)

  prove every period: Period, day: Date {
    @visits(period, day) == visits_by(bought, period, day) - visits_by(returned, period, day)
  } by {
    prove every entry in @entries.values() {
      (entry.is_visit and entry.counts_on(day) and period.has(entry.purchase.date))
        == (entry.gains_visit_by(period, day) and not entry.loses_visit_by(period, day))
    } by {
      entry.never_comes_back(day)
    }
  }

  prove every period: Period, eve: Date, day: Day {
    if is_eve(eve, day) {
      @cents_unrefunded(period, day)
          == cents_by(bought, period, day) - cents_by(returned, period, eve)
        and @visits_unrefunded(period, day)
          == visits_by(bought, period, day) - visits_by(returned, period, eve)
    }
  } by {
    prove every entry in @entries.values() {
      (entry.is_visit
            and (entry.counts_on(day) or entry.is_taken_back_on(day))
            and period.has(entry.purchase.date))
          == (entry.gains_visit_by(period, day) and not entry.loses_visit_by(period, eve))
        and (if entry.loses_visit_by(period, eve) { entry.gains_visit_by(period, day) })
        and entry.cents_bought_by(period, day) - entry.cents_returned_by(period, eve)
          == if period.has(entry.purchase.date) {
            entry.cents(day) + entry.cents_taken_on(day)
          } else {
            0
          }
    } by {
      if entry.purchase.date < day { entry.undoing_gives_eve(eve, day) }
    }
  }
}

// A refund changes the ledger's credit just as it changes its own entry's.
pub proof fn Ledger.part_follows_entry(
  self,
  before: Ledger,
  other: Ledger,
  id: Str,
  part: PartRefund,
  today: Date,
) {
  require @has_refunded_part(before, id, part)
  require before.entry_of(id) is some(entry) and before.exceeds_by_entry(other, entry, today)

  claim @entry_of(id) is some(now) and @exceeds_by_entry(other, now, today)
}

pub proof fn Ledger.rest_follows_entry(
  self,
  before: Ledger,
  other: Ledger,
  id: Str,
  date: Day,
  today: Date,
) {
  require @has_refunded(before, id, date)
  require before.entry_of(id) is some(entry) and before.exceeds_by_entry(other, entry, today)

  claim @entry_of(id) is some(now) and @exceeds_by_entry(other, now, today)
}
