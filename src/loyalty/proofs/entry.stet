// What an entry's postings stand for, and how its credit changes from day to day.
part of entry

// What's refunded on the purchase's own day is neither bought nor returned.
pub spec fn Entry.cents_bought_by(self, period: Period, day: Date) -> Int {
  if period.has(@purchase.date) and @purchase.date <= day { @cents(@purchase.date) } else { 0 }
}

pub spec fn Entry.cents_returned_by(self, period: Period, day: Date) -> Int {
  @cents_bought_by(period, day) - if period.has(@purchase.date) { @cents(day) } else { 0 }
}

pub spec fn Entry.gains_visit_by(self, period: Period, day: Date) -> Bool {
  @is_visit and period.has(@purchase.date) and @purchase.date <= day and @counts_on(@purchase.date)
}

pub spec fn Entry.loses_visit_by(self, period: Period, day: Date) -> Bool {
  @gains_visit_by(period, day) and not @counts_on(day)
}

// Putting back a day's refunds leaves the purchase as it was the day before.
pub proof fn Entry.undoing_gives_eve(self, eve: Date, day: Day) {
  require is_eve(eve, day) and @purchase.date < day

  claim @cents(day) + @cents_taken_on(day) == @cents(eve)
  claim (@counts_on(day) or @is_taken_back_on(day)) == @counts_on(eve)

  one_more_day(@parts(), eve, day)
}

proof fn one_more_day(parts: Parts, eve: Date, day: Day) {
  require is_eve(eve, day)

  claim cents_through(parts, day) == cents_through(parts, eve) + cents_on(parts, day)

  prove parts.entry_list().sum(part => if part.key == day { part.value.units } else { 0 })
    == cents_on(parts, day)
}

pub proof fn Entry.never_comes_back(self, day: Date) {
  claim if @counts_on(day) { @counts_on(@purchase.date) }
}
