import ./calendar { Calendar }
import ./credit { Money }
import ./fixtures { day, worth }

fn Ledger.credit_of(self, year: Int, today: Str) -> Credit {
  @credit(Calendar { first_month: 1 }.period(year), day(today))
}

fn sample_ledger() -> Ledger {
  var ledger = Ledger.new()
  ledger.add("coat", Purchase { date: day("2025-12-31"), amount: 250.50 })
  ledger.add("hat", Purchase { date: day("2026-01-01"), amount: 40 })
  ledger.add("socks", Purchase { date: day("2025-01-01"), amount: 10 })
  ledger
}

test "a purchase counts in its own year, once its day has come" {
  ledger = sample_ledger()
  expect ledger.credit_of(2025, today: "2025-12-30") == worth(10, 1)
  expect ledger.credit_of(2025, today: "2026-06-01") == worth(260.50, 2)
  expect ledger.credit_of(2026, today: "2026-06-01") == worth(40, 1)
}

test "a refund in a new year takes the credit from the old one" {
  var ledger = sample_ledger()
  ledger.refund("coat", day("2026-01-10"))
  expect ledger.credit_of(2025, today: "2026-01-09") == worth(260.50, 2)
  expect ledger.credit_of(2025, today: "2026-01-10") == worth(10, 1)
  expect ledger.credit_of(2026, today: "2026-01-10") == worth(40, 1)
}

test "a refund needs an earlier purchase that hasn't been refunded" {
  var ledger = sample_ledger()
  expect ledger.refund("boots", day("2026-01-10")) fails :unknown_purchase
  expect ledger.refund("coat", day("2025-12-30")) fails :refund_before_purchase
  ledger.refund("coat", day("2025-12-31"))
  expect ledger.refund("coat", day("2026-01-10")) fails :already_refunded
}

test "a purchase is refused if its id is taken, or the total wouldn't fit" {
  var ledger = sample_ledger()
  date = day("2026-02-01")
  expect ledger.add("hat", Purchase { date, amount: 1 }) fails :repeated_purchase
  expect ledger.add("moon", Purchase {
    date,
    amount: Money.units(Int.max_value()),
  }) fails :total_too_large
}

test "a refund's id is used once, and only by a refund that's accepted" {
  var ledger = sample_ledger()
  expect ledger.refund("coat", day("2025-12-30"), "hat") fails :refund_before_purchase
  ledger.refund("coat", day("2026-01-10"), "hat")
  expect ledger.refund(each("coat", "hat"), day("2026-01-10"), "hat") fails :repeated_refund
  ledger.refund("hat", day("2026-01-10"))
  ledger.refund("socks", day("2026-01-10"))
}
