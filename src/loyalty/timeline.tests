import ./fixtures { day, worth }
import ./ledger { Purchase }

test "only purchases inside the period count toward its target" {
  var ledger = Ledger.new()
  for date in ["2026-04-01", "2026-03-31", "2026-02-28", "2026-03-01"] {
    ledger.add(date, Purchase { date: day(date), amount: 50 }, visit_minimum: 0)
  }

  timeline = Timeline.new(ledger, day("2026-04-01"))
  march = Period { first: day("2026-03-01"), last: day("2026-03-31") }
  expect timeline.day_reached(march, worth(50, 1)) == day("2026-03-01")
  expect timeline.day_reached(march, worth(50, 2)) == day("2026-03-31")
  expect timeline.day_reached(march, worth(100.01, 0)) is none
}

type Small = Int where 1 <= it <= 9

fn may(date: Small) -> Day { day("2026-05-0{date}") }

test "a target is reached on the first day that the ledger's credit meets it" (
  purchases: List<(Small, Small, Bool)>,
  first: Small,
  last: Small,
  spend: Small,
  visits: Small,
) {
  var ledger = Ledger.new()
  for id, (date, amount, is_refunded) in purchases {
    ledger.add("{id}", Purchase { date: may(date), amount: credit.Money(amount) }, visit_minimum: 0)
    if is_refunded { ledger.refund("{id}", may(9)) }
  }

  target = worth(credit.Money(spend), visits / 3)
  expected = may(first).through(may(last)).first_where(date => {
    ledger.credit(Period { first: may(first), last: date }, may(9)).meets(target)
  })

  timeline = Timeline.new(ledger, may(9))
  expect timeline.day_reached(Period { first: may(first), last: may(last) }, target) == expected
}
