// Why the postings add up to each day's credit, with and without that day's refunds.
part of postings

spec fn lists_purchases(postings: [Posting], entries: [Entry]) -> Bool {
  cents_in_all_postings(postings) <= entries.sum(entry => entry.purchase.amount.units)
    and every period: Period, day: Date {
      cents_posted_by(postings, period, day)
          == entries.sum(entry => entry.cents_bought_by(period, day))
        and visits_posted_by(postings, period, day)
          == entries.count(entry => entry.gains_visit_by(period, day))
    }
}

spec fn lists_refunds(postings: [Posting], entries: [Entry]) -> Bool {
  cents_in_all_postings(postings) <= entries.sum(entry => entry.purchase.amount.units)
    and every period: Period, day: Date {
      cents_posted_by(postings, period, day)
          == entries.sum(entry => entry.cents_returned_by(period, day))
        and visits_posted_by(postings, period, day)
          == entries.count(entry => entry.loses_visit_by(period, day))
    }
}

proof fn postings_add_up(ledger: Ledger, bought: [Posting], returned: [Posting]) {
  require lists_purchases(bought, ledger.entries.values())
    and lists_refunds(returned, ledger.entries.values())

  claim is_posted_as(ledger, bought, returned)

  prove every period: Period, day: Date {
    ledger.visits(period, day)
      == visits_posted_by(bought, period, day) - visits_posted_by(returned, period, day)
  } by {
    prove every entry in ledger.entries.values() {
      (entry.is_visit and entry.counts_on(day) and period.has(entry.purchase.date))
        == (entry.gains_visit_by(period, day) and not entry.loses_visit_by(period, day))
    } by {
      entry.never_comes_back(day)
    }
  }

  prove every period: Period, eve: Date, day: Day {
    if is_eve(eve, day) {
      ledger.cents_unrefunded(period, day)
          == cents_posted_by(bought, period, day) - cents_posted_by(returned, period, eve)
        and ledger.visits_unrefunded(period, day)
          == visits_posted_by(bought, period, day) - visits_posted_by(returned, period, eve)
    }
  } by {
    prove every entry in ledger.entries.values() {
      (entry.is_visit
            and (entry.counts_on(day) or entry.is_taken_back_on(day))
            and period.has(entry.purchase.date))
          == (entry.gains_visit_by(period, day) and not entry.loses_visit_by(period, eve))
        and (if entry.loses_visit_by(period, eve) { entry.gains_visit_by(period, day) })
        and entry.cents_bought_by(period, day) - entry.cents_returned_by(period, eve)
          == if period.has(entry.purchase.date) {
            entry.cents(day) + entry.cents_taken_on(day)
          } else {
            0
          }
    } by {
      if entry.purchase.date < day { entry.undoing_gives_eve(eve, day) }
    }
  }
}
