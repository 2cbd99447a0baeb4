// A member's purchases in order of date, for finding the day on which a target was reached.
import time { Date }
import ./calendar { Calendar, Day, Period, Year }
import ./credit { Credit, Target }
import ./ledger { KeptPurchase, Ledger, cents_of_kept_purchases, visits_of_kept_purchases }

// It remembers where its purchases came from, so that its claims can be about the ledger's credit.
pub type Timeline {
  purchases: List<KeptPurchase>,
  pub readonly ledger: ProofOnly<Ledger>,
  pub readonly today: ProofOnly<Day>,
}
  claim @ledger.adds_up_to(@purchases, @today)
  claim every later in 0..@purchases.size {
    every earlier in 0..later { @purchases[earlier].date <= @purchases[later].date }
  }

pub fn Timeline.new(ledger: Ledger, today: Day) -> Timeline {
  claim identical(result.ledger, ledger) and result.today == today

  var purchases = ledger.kept_purchases(today)
  purchases.sort_by(purchase => purchase.date)
  Timeline { purchases, ledger: proof_only(ledger), today: proof_only(today) }
}

// Returns the first day on which the purchases within a period add up to the target.
pub fn Timeline.day_reached(self, period: Period, target: Target) -> Day? {
  claim (result is not none) == @ledger.meets(target, period, @today)
  claim if result is some(date) {
    date <= @today and @ledger.first_meets(target, period, @today, date)
  }

  start = @purchases.partition_point(purchase => purchase.date < period.first)
  var total = Credit {}
  for at in start..@purchases.size {
    invariant every done in @purchases[start..at] { period.has(done.date) }
    invariant total.spend.units == cents_of_kept_purchases(@purchases[..at], period)
    invariant total.visits == visits_of_kept_purchases(@purchases[..at], period)
    invariant not total.meets(target)

    purchase = @purchases[at]
    if purchase.date > period.last { break }
    total.spend += purchase.amount
    if purchase.is_visit { total.visits += 1 }
    if total.meets(target) {
      proof splits_credit(@purchases, at, period)
      return purchase.date
    }
  }

  none
}

// Returns the qualifying years that have a purchase, in order.
pub fn Timeline.years(self, calendar: Calendar) -> List<Int> {
  claim every year in result { 0 <= year <= calendar.year_of(@today) }
  claim every year: Year {
    result.has(year) or @ledger.has_credit(Credit {}, calendar.period(year), @today)
  }

  var years = @purchases.map(purchase => calendar.year_of(purchase.date))
  years.dedup()
  years
}

// By a purchase's day, the credit includes it and all before it in the list. By an earlier day, it
// includes no more than those before it.
proof fn splits_credit(purchases: [KeptPurchase], at: Int, period: Period) {
  require 0 <= at < purchases.size and period.has(purchases[at].date)
  require every later in 0..purchases.size {
    every earlier in 0..later { purchases[earlier].date <= purchases[later].date }
  }

  spec date = purchases[at].date
  claim cents_of_kept_purchases(purchases, period.until(date))
    >= cents_of_kept_purchases(purchases[..at + 1], period)
  claim visits_of_kept_purchases(purchases, period.until(date))
    >= visits_of_kept_purchases(purchases[..at + 1], period)
  claim every earlier: Date {
    if earlier < date {
      cents_of_kept_purchases(purchases, period.until(earlier))
          <= cents_of_kept_purchases(purchases[..at], period)
        and visits_of_kept_purchases(purchases, period.until(earlier))
          <= visits_of_kept_purchases(purchases[..at], period)
    }
  }
}
