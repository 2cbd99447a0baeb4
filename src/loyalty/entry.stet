// One purchase, and what refunds have left of it on each day.
import time { Date }
import ./calendar { Day }
import ./credit { Amount, PartAmount }
import ./ledger { LedgerError, Posting, Purchase }

// The total of each day's part refunds.
pub type Parts = Map<Day, PartAmount>

const no_parts: Parts = Map()

pub type Entry {
  pub readonly purchase: Purchase,
  boxed_parts: Box<Parts>?,     // most purchases have none, and even an empty Map is large
  pub readonly rest: Amount,    // what the part refunds leave
  pub readonly refunded: Day?,  // the day of the refund that takes the rest
}

pub fn Entry.new(purchase: Purchase) -> Entry {
  Entry { purchase, boxed_parts: none, rest: purchase.amount, refunded: none }
}

pub fn Entry.parts(self) -> read Parts {
  if @boxed_parts is some(parts) { parts.value } else { no_parts }
}

spec fn Entry.parts_by(self, today: Date) -> Int {
  @parts().entry_list().sum(part => if part.key <= today { part.value.units } else { 0 })
}

// What's left of the purchase on `today`.
pub spec fn Entry.cents(self, today: Date) -> Int {
  if today < @purchase.date or (@refunded is some(date) and date <= today) { return 0 }
  @purchase.amount.units - @parts_by(today)
}

// The visit stays while any of the purchase is left. One of 0 stays until it's refunded.
pub spec fn Entry.counts_on(self, today: Date) -> Bool {
  @purchase.date <= today
    and not (@refunded is some(date) and date <= today)
    and (@purchase.amount == 0 or @cents(today) > 0)
}

// The purchase was made before `date`, and has a refund on it.
pub spec fn Entry.is_taken_back_on(self, date: Day) -> Bool {
  @purchase.date < date and (@refunded == date or @parts().has(date))
}

// What that day's refunds took, unless it's the purchase's own.
pub spec fn Entry.cents_taken_on(self, date: Day) -> Int {
  if date <= @purchase.date { return 0 }
  (@parts().get(date)?.units else 0) + if @refunded == date { @rest.units } else { 0 }
}

// Takes all that the part refunds leave.
pub fn Entry.refund(edit self, date: Day) fails LedgerError {
  if @refunded is not none { fail :already_refunded }
  if date < @purchase.date { fail :refund_before_purchase }
  if @parts().any((day, _) => day > date) { fail :part_after_refund }
  if @rest == 0 and @purchase.amount > 0 { fail :nothing_left }
  @refunded = date
}

pub fn Entry.refund_part(edit self, date: Day, amount: PartAmount) fails LedgerError {
  if date < @purchase.date { fail :refund_before_purchase }
  if @refunded is some(last) and last < date { fail :part_after_refund }
  if amount > @rest { fail :parts_too_large }
  if amount == @rest and @refunded is not none { fail :nothing_left }
  total = @parts_on(date) + amount
  var parts = @boxed_parts.take() else Box.of(no_parts)
  parts.value[date] = total
  @boxed_parts = parts
  @rest -= amount
}

fn Entry.parts_on(self, date: Day) -> Amount { @parts().get(date) else 0 }

// Returns the purchase as it counts on `today`, or none if it hasn't been made or has all gone
// back.
pub fn Entry.kept_on(self, today: Date) -> Purchase? {
  if today < @purchase.date or (@refunded is some(date) and date <= today) { return none }
  var amount = @purchase.amount
  for day, part in @parts() {
    if day <= today { amount -= part }
  }

  if amount == 0 and @purchase.amount > 0 { return none }
  Purchase { ..@purchase, amount }
}

// Returns the day by which refunds have taken it all, if they do.
fn Entry.day_emptied(self) -> Day? {
  @refunded else if @rest == 0 { @parts().keys().max() } else { none }
}

// Posts the purchase as its own day left it, and then each later refund.
pub fn Entry.post(self, edit bought: List<Posting>, edit returned: List<Posting>) {
  kept = @kept_on(@purchase.date) else return
  bought.push(Posting { day: kept.date, purchase: kept })
  for day, amount in @parts() {
    if day > kept.date {
      returned.push(Posting { day, purchase: Purchase { ..kept, amount }, has_visit: false })
    }
  }

  if @day_emptied() is some(day) {
    returned.push(Posting { day, purchase: Purchase { ..kept, amount: @rest } })
  }
}

// Returns each day after the purchase's own that has a refund, once.
pub fn Entry.refund_days(self) -> List<Day> {
  var days = @parts().keys()
  if @refunded is some(day) and not @parts().has(day) { days.push(day) }
  days.retain(day => day > @purchase.date)
  days
}

// Returns what a day's refunds took, if that's less than the purchase's original amount.
pub fn Entry.part_taken_on(self, date: Day) -> Amount? {
  taken = @parts_on(date) + if @refunded == date { @rest } else { 0 }
  if taken < @purchase.amount { taken } else { none }
}
