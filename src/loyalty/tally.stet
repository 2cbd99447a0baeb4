// Running totals of purchases, for a walk through a member's history that adds each one just once.
import time { Date }
import ./calendar { Calendar, Period, Year }
import ./credit { Credit }
import ./ledger { Posting, Purchase }

pub type Tally {
  calendar: Calendar,
  postings: List<Posting>,  // in order of day
  counted: Size,            // how many of them are in the totals
  years: Map<Int, Credit>,
  periods: Map<Period, Credit>,
}

// It keeps a total for every qualifying year, and for each of these periods.
pub fn Tally.new(calendar: Calendar, periods: [Period], take postings: List<Posting>) -> Tally {
  postings.sort_by(posting => posting.day)
  Tally {
    calendar,
    postings,
    counted: 0,
    years: Map(),
    periods: Map.of(periods, period => (period, Credit {})),
  }
}

// Brings the totals forward to the end of a day.
pub fn Tally.count_through(edit self, day: Date) {
  while @counted < @postings.size and @postings[@counted].day <= day { @count_next() }
}

fn Tally.count_next(edit self) {
  purchase = @postings[@counted].purchase
  earn(edit @years.get_or_insert(@calendar.year_of(purchase.date), Credit {}), purchase)
  for period, edit total in @periods {
    if period.has(purchase.date) { earn(edit total, purchase) }
  }

  @counted += 1
}

fn earn(edit total: Credit, purchase: Purchase) {
  total.spend += purchase.amount
  total.visits += 1
}

pub fn Tally.in_year(self, year: Year) -> Credit { @years.get(year) else Credit {} }

pub fn Tally.in_period(self, period: Period) -> Credit { @periods[period] }
