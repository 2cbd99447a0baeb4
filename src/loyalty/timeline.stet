// A member's purchases in order of date, for finding the day on which a target was reached.
import ./calendar { Calendar, Day, Period }
import ./credit { Credit, Target }
import ./ledger { Purchase }

pub type Timeline { purchases: List<Purchase> }
  claim every later in 0..@purchases.size {
    every earlier in 0..later { @purchases[earlier].date <= @purchases[later].date }
  }

pub fn Timeline.new(take purchases: List<Purchase>) -> Timeline {
  purchases.sort_by(purchase => purchase.date)
  Timeline { purchases }
}

// Returns the first day on which the purchases within a period add up to the target.
pub fn Timeline.day_reached(self, period: Period, target: Target) -> Day? {
  claim if result is some(date) { period.has(date) }

  start = @purchases.partition_point(purchase => purchase.date < period.first)
  var total = Credit {}
  for purchase in @purchases[start..] {
    if purchase.date > period.last { break }
    total.spend += purchase.amount
    total.visits += 1
    if total.meets(target) { return purchase.date }
  }

  none
}

// Returns the qualifying years that have a purchase, in order.
pub fn Timeline.years(self, calendar: Calendar) -> List<Int> {
  var years = @purchases.map(purchase => calendar.year_of(purchase.date))
  years.dedup()
  years
}
