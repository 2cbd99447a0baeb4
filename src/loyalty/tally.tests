import ./fixtures { day, worth }

fn posted(on: Str, bought: Str, amount: Int) -> Posting {
  Posting { day: day(on), bought_on: day(bought), amount: credit.Money(amount), has_visit: true }
}

test "a purchase is counted once, on its posting's day, toward the periods of its own date" {
  winter = Period { first: day("2025-12-01"), last: day("2026-02-28") }
  var tally = Tally.new(
    Calendar { first_month: 1 },
    [winter, winter],
    [
      posted("2026-03-01", "2025-12-01", 4),
      posted("2025-11-30", "2025-11-30", 1),
      posted("2026-02-28", "2026-02-28", 2),
    ],
  )

  tally.count_through(day("2026-02-28"))
  expect [tally.in_year(2025), tally.in_year(2026), tally.in_period(winter)]
    == [worth(1, 1), worth(2, 1), worth(2, 1)]

  tally.count_through(day("2026-03-01"))
  tally.count_through(day("2026-03-01"))
  expect [tally.in_year(2024), tally.in_year(2025), tally.in_period(winter)]
    == [worth(0, 0), worth(5, 2), worth(6, 2)]
}
