// What each day's refunds took back, and the credit that there would have been without them.
part of ledger

// Returns the ids of the earlier purchases that had a refund, for each day up to `today` that has
// any.
pub fn Ledger.refunds_by_day(self, today: Date) -> Map<Day, List<Text>> {
  claim every date, _ in result { earliest_day < date <= today }
  claim every date: Day, id: Text {
    (result.get(date) is some(ids) and ids.has(id)) == (date <= today and @takes_back(id, date))
  }

  var found = Map<Day, List<Text>>()
  for id, entry in @entries {
    invariant every date: Day, other: Text {
      (found.get(date) is some(ids) and ids.has(other))
        == (date <= today and @takes_back(other, date) and not _rest.has(other))
    }

    days = entry.refund_days()
    spec before = found
    for at, date in days {
      invariant every day: Day, other: Text {
        (found.get(day) is some(ids) and ids.has(other))
          == ((before.get(day) is some(earlier) and earlier.has(other))
            or (other == id and day <= today and days[..at].has(day)))
      }

      if date <= today { found.get_or_insert(date, []).push(id) }
    }
  }

  found
}

// Returns what a day's refunds took of a purchase, if that's less than its original amount.
pub fn Ledger.part_taken_on(self, id: Str, date: Day) -> Amount? {
  proved require @takes_back(id, date)

  claim (result is not none) == @takes_back_part(id, date)
  claim if result is some(amount) { amount.units == @cents_taken_on(id, date) }

  @entries[id].part_taken_on(date)
}

// The purchase with this id was made before `date`, and refunded on it.
pub spec fn Ledger.takes_back(self, id: Str, date: Day) -> Bool {
  @entries.get(id) is some(entry) and entry.is_taken_back_on(date)
}

// That day's refunds took less than the purchase's original amount.
pub spec fn Ledger.takes_back_part(self, id: Str, date: Day) -> Bool {
  @entries.get(id) is some(entry) and entry.cents_taken_on(date) < entry.purchase.amount.units
}

pub spec fn Ledger.cents_taken_on(self, id: Str, date: Day) -> Int {
  if @entries.get(id) is some(entry) { entry.cents_taken_on(date) } else { 0 }
}

pub spec fn Ledger.takes_nothing_back(self, date: Day) -> Bool {
  every id: Text { not @takes_back(id, date) }
}

// The cents and the visits that a period would have on `date`, without that day's refunds.
pub spec fn Ledger.cents_unrefunded(self, period: Period, date: Day) -> Int {
  @entries.values().sum(entry => {
    if period.has(entry.purchase.date) { entry.cents(date) + entry.cents_taken_on(date) } else { 0 }
  })
}

pub spec fn Ledger.visits_unrefunded(self, period: Period, date: Day) -> Int {
  @entries.values().count(entry => {
    entry.is_visit
      and (entry.counts_on(date) or entry.is_taken_back_on(date))
      and period.has(entry.purchase.date)
  })
}

// On `date`, this ledger has the credit that `actual` would have without that day's refunds.
pub spec fn Ledger.undoes_refunds(self, actual: Ledger, date: Day) -> Bool {
  every period: Period {
    @cents(period, date) == actual.cents_unrefunded(period, date)
      and @visits(period, date) == actual.visits_unrefunded(period, date)
  }
}

pub proof fn Ledger.nothing_to_undo(self, date: Day) {
  require @takes_nothing_back(date)

  claim @undoes_refunds(self, date)
}
