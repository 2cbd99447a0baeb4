// Qualifying years. Each is named by the calendar year in which it starts.
import time { Date }

// Dates run from the year 0 to 9999. A standing looks back to the start of a day's qualifying year,
// and ahead to the end of the second one after it, so days in the outermost years are refused.
pub type Day = Date where 1 <= it.year <= 9996, "must be in the years 1 to 9996"

pub const earliest_day = Date { year: 1, month: 1, day: 1 }

pub type Year = Int where 0 <= it <= 9998

// A run of days that includes both its ends.
pub data Period { first: Date, last: Date }

pub const all_time = Period {
  first: Date { year: 0, month: 1, day: 1 },
  last: Date { year: 9999, month: 12, day: 31 },
}

pub fn Period.has(self, date: Date) -> Bool { @first <= date <= @last }

claim every date: Date { all_time.has(date) }

pub spec fn Period.until(self, last: Date) -> Period { Period { first: @first, last } }

pub spec fn is_eve(eve: Date, day: Date) -> Bool {
  every date: Date { (date < day) == (date <= eve) }
}

pub data Calendar { first_month: time.Month }

pub fn Calendar.year_of(self, date: Date) -> Int {
  // A year is the twelve months from its first.
  claim 0 <= (date.year - result) * 12 + date.month - @first_month < 12

  if date.month >= @first_month { date.year } else { date.year - 1 }
}

pub fn Calendar.first_day(self, year: Year) -> Date {
  claim @year_of(result) == year
  claim every date: Date { (date >= result) == (@year_of(date) >= year) }

  Date { year, month: @first_month, day: 1 }
}

pub fn Calendar.last_day(self, year: Year) -> Date {
  claim @year_of(result) == year
  claim every date: Date { (date <= result) == (@year_of(date) <= year) }

  if @first_month == 1 { return Date { year, month: 12, day: 31 } }
  month = @first_month - 1
  Date { year: year + 1, month, day: time.days_in_month(year + 1, month) }
}

pub fn Calendar.period(self, year: Year) -> Period {
  claim every date: Date { result.has(date) == (@year_of(date) == year) }

  Period { first: @first_day(year), last: @last_day(year) }
}
