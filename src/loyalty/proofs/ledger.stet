// Why the postings add up to each day's credit, with and without that day's refunds.
part of ledger

spec fn Entry.is_bought_by(self, period: Period, day: Date) -> Bool {
  @ever_counts() and period.has(@purchase.date) and @purchase.date <= day
}

spec fn Entry.is_returned_by(self, period: Period, day: Date) -> Bool {
  @ever_counts() and period.has(@purchase.date) and @refunded is some(date) and date <= day
}

spec fn lists_purchases(postings: [Posting], entries: [Entry]) -> Bool {
  postings.sum(posting => posting.purchase.amount.units)
      <= entries.sum(entry => entry.purchase.amount.units)
    and every period: Period, day: Date {
      cents_by(postings, period, day) == entries.sum(entry => if entry.is_bought_by(period, day) {
        entry.purchase.amount.units
      } else {
        0
      })
        and visits_by(postings, period, day)
          == entries.count(entry => entry.is_bought_by(period, day))
    }
}

spec fn lists_refunds(postings: [Posting], entries: [Entry]) -> Bool {
  postings.sum(posting => posting.purchase.amount.units)
      <= entries.sum(entry => entry.purchase.amount.units)
    and every period: Period, day: Date {
      cents_by(postings, period, day) == entries.sum(entry => if entry.is_returned_by(period, day) {
        entry.purchase.amount.units
      } else {
        0
      })
        and visits_by(postings, period, day)
          == entries.count(entry => entry.is_returned_by(period, day))
    }
}

proof fn Ledger.postings_add_up(self, bought: [Posting], returned: [Posting]) {
  require lists_purchases(bought, @entries.values()) and lists_refunds(returned, @entries.values())

  claim @is_posted_as(bought, returned)

  prove every period: Period, eve: Date, day: Date {
    if is_eve(eve, day) {
      @cents_unrefunded(period, day)
          == cents_by(bought, period, day) - cents_by(returned, period, eve)
        and @visits_unrefunded(period, day)
          == visits_by(bought, period, day) - visits_by(returned, period, eve)
    }
  } by {
    prove every entry in @entries.values() {
      ((entry.counts_on(day) or entry.is_taken_back_on(day)) and period.has(entry.purchase.date))
          == (entry.is_bought_by(period, day) and not entry.is_returned_by(period, eve))
        and if entry.is_returned_by(period, eve) { entry.is_bought_by(period, day) }
    }
  }
}
