import ./fixtures { day }

test "a year that starts in March ends on the last day of February" {
  calendar = Calendar { first_month: 3 }
  expect calendar.first_day(2023) == day("2023-03-01")
  expect calendar.last_day(2023) == day("2024-02-29")
  expect calendar.last_day(2024) == day("2025-02-28")
  expect calendar.year_of(day("2024-02-29")) == 2023
  expect calendar.year_of(day("2024-03-01")) == 2024
}

test "years follow each other with no gap" (calendar: Calendar, date: Day) {
  year = calendar.year_of(date)
  expect calendar.first_day(year) <= date <= calendar.last_day(year)
  expect calendar.last_day(year).plus_days(1) == calendar.first_day(year + 1)
}
