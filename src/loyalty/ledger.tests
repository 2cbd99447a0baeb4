import ./calendar { Calendar }
import ./credit { Money }
import ./fixtures { day, worth }

fn Ledger.credit_of(self, year: Int, today: Str) -> Credit {
  @credit(Calendar { first_month: 1 }.period(year), day(today))
}

fn sample_ledger() -> Ledger {
  var ledger = Ledger.new()
  ledger.add("coat", Purchase { date: day("2025-12-31"), amount: 250.50 }, visit_minimum: 0)
  ledger.add("hat", Purchase { date: day("2026-01-01"), amount: 40 }, visit_minimum: 0)
  ledger.add("socks", Purchase { date: day("2025-01-01"), amount: 10 }, visit_minimum: 0)
  ledger
}

test "a purchase counts in its own year, once its day has come" {
  ledger = sample_ledger()
  expect ledger.credit_of(2025, today: "2025-12-30") == worth(10, 1)
  expect ledger.credit_of(2025, today: "2026-06-01") == worth(260.50, 2)
  expect ledger.credit_of(2026, today: "2026-06-01") == worth(40, 1)
}

test "a refund in a new year takes the credit from the old one" {
  var ledger = sample_ledger()
  ledger.refund("coat", day("2026-01-10"))
  expect ledger.credit_of(2025, today: "2026-01-09") == worth(260.50, 2)
  expect ledger.credit_of(2025, today: "2026-01-10") == worth(10, 1)
  expect ledger.credit_of(2026, today: "2026-01-10") == worth(40, 1)
}

test "a refund needs an earlier purchase that hasn't been refunded" {
  var ledger = sample_ledger()
  expect ledger.refund("boots", day("2026-01-10")) fails :unknown_purchase
  expect ledger.refund("coat", day("2025-12-30")) fails :refund_before_purchase
  ledger.refund("coat", day("2025-12-31"))
  expect ledger.refund("coat", day("2026-01-10")) fails :already_refunded
}

test "a purchase is refused if its id is taken, or the total wouldn't fit" {
  var ledger = sample_ledger()
  date = day("2026-02-01")
  expect ledger.add("hat", Purchase { date, amount: 1 }, visit_minimum: 0) fails :repeated_purchase
  expect ledger.add(
    "moon",
    Purchase { date, amount: Money.units(Int.max_value()) },
    visit_minimum: 0,
  ) fails :total_too_large
}

test "a refund's id is used once, and only by a refund that's accepted" {
  var ledger = sample_ledger()
  expect ledger.refund("coat", day("2025-12-30"), "hat") fails :refund_before_purchase
  ledger.refund("coat", day("2026-01-10"), "hat")
  expect ledger.refund(each("coat", "hat"), day("2026-01-10"), "hat") fails :repeated_refund
  ledger.refund("hat", day("2026-01-10"))
  ledger.refund("socks", day("2026-01-10"))
}

// Refunds this much of the coat, or the rest of it.
fn Ledger.return_coat(edit self, id: Str, date: Str, amount: PartAmount?) {
  match amount {
    some(part) => @refund_part("coat", PartRefund { id, date: day(date), amount: part })
    none => @refund("coat", day(date), id)
  }
}

test "a part refund takes its amount from the old year, and the visit goes with the last cent" {
  var ledger = sample_ledger()
  ledger.return_coat("last", "2026-02-01", each(0.01, none))
  ledger.return_coat("first", "2026-01-10", 250.49)
  expect ledger.credit_of(2025, today: "2026-01-09") == worth(260.50, 2)
  expect ledger.credit_of(2025, today: "2026-01-10") == worth(10.01, 2)
  expect ledger.credit_of(2025, today: "2026-02-01") == worth(10, 1)
  expect ledger.credit_of(2026, today: "2026-02-01") == worth(40, 1)
}

test "a part refund needs an earlier purchase, and an id of its own" {
  var ledger = sample_ledger()
  part = PartRefund { id: "r", date: day("2025-12-31"), amount: 250.50 }
  expect ledger.refund_part("boots", part) fails :unknown_purchase
  expect ledger.refund_part("hat", part) fails :refund_before_purchase
  ledger.refund_part("coat", part)
  expect ledger.refund_part(each("coat", "socks"), part) fails :repeated_refund
  expect ledger.refund("socks", part.date, "r") fails :repeated_refund
}

data Returned { date: Str, amount: PartAmount? = none }

test "of two refunds that clash, the one that's recorded last is refused and changes nothing" {
  rest = Returned { date: "2026-01-10" }
  (pair, reason) = each(
    (
      [
        Returned { date: "2026-01-10", amount: 200 },
        Returned { date: "2026-01-20", amount: 50.51 },
      ],
      LedgerError.parts_too_large,
    ),
    ([rest, Returned { date: "2026-01-11", amount: 1 }], LedgerError.part_after_refund),
    ([rest, Returned { date: "2026-01-09", amount: 250.50 }], LedgerError.nothing_left),
    ([rest, Returned { date: "2026-01-10", amount: 250.50 }], LedgerError.nothing_left),
  )
  (first, last) = each((pair[0], pair[1]), (pair[1], pair[0]))
  var ledger = sample_ledger()
  ledger.return_coat("first", first.date, first.amount)
  before = copy ledger
  ledger.return_coat("last", last.date, last.amount) catch e {
    expect e == reason and ledger == before
    return
  }

  panic("both refunds were accepted")
}

test "a purchase of 0 is a visit until it's refunded without an amount" {
  var ledger = Ledger.new()
  ledger.add("coat", Purchase { date: day("2026-01-01"), amount: 0 }, visit_minimum: 0)
  expect ledger.return_coat("r", "2026-01-10", 0.01) fails :parts_too_large
  ledger.return_coat("r", "2026-01-10", none)
  expect ledger.credit_of(2026, today: "2026-01-09") == worth(0, 1)
  expect ledger.credit_of(2026, today: "2026-01-10") == worth(0, 0)
}

test "a purchase below the minimum earns its amount and no visit, and its refunds take no visit" {
  var ledger = Ledger.new()
  ledger.add("hat", Purchase { date: day("2026-01-01"), amount: 10 }, visit_minimum: 10)
  ledger.add("coat", Purchase { date: day("2026-01-01"), amount: 9.99 }, visit_minimum: 10)
  ledger.return_coat("first", "2026-01-10", 4)
  ledger.return_coat("last", "2026-01-20", each(5.99, none))
  expect ledger.credit_of(2026, today: "2026-01-09") == worth(19.99, 1)
  expect ledger.credit_of(2026, today: "2026-01-10") == worth(15.99, 1)
  expect ledger.credit_of(2026, today: "2026-01-20") == worth(10, 1)
}

test "a visit that's refunded to below the minimum stays until the last cent goes" {
  var ledger = Ledger.new()
  ledger.add("coat", Purchase { date: day("2026-01-01"), amount: 10 }, visit_minimum: 10)
  ledger.return_coat("first", each("2026-01-01", "2026-01-10"), 9.99)
  ledger.return_coat("last", "2026-01-20", each(0.01, none))
  expect ledger.credit_of(2026, today: "2026-01-10") == worth(0.01, 1)
  expect ledger.credit_of(2026, today: "2026-01-20") == worth(0, 0)
}

test "parts of the largest amount can't overflow" {
  var ledger = Ledger.new()
  most = Money.units(Int.max_value())
  ledger.add("coat", Purchase { date: day("2026-01-01"), amount: most }, visit_minimum: 0)
  ledger.return_coat("a", "2026-01-10", most - 0.01)
  expect ledger.return_coat("b", "2026-01-10", most) fails :parts_too_large
  expect ledger.credit_of(2026, today: "2026-01-10") == worth(0.01, 1)
}

// The purchase is of 4.00 on the second of four days, so that amounts and dates often tie.
type UpToFour = Int where 1 <= it <= 4

data Tried { day: UpToFour, amount: UpToFour? }

fn go_together(refunds: [Tried]) -> Bool {
  total = refunds.sum(refund => refund.amount else 0)
  if refunds.any(refund => refund.day < 2) { return false }
  match refunds.filter(refund => refund.amount is none) {
    [] => total <= 4
    [rest] => total < 4 and refunds.all(refund => refund.day <= rest.day)
    else => false
  }
}

test "a refund is accepted just when it goes with those accepted so far" (tries: List<Tried>) {
  var ledger = Ledger.new(), accepted = List<Tried>()
  ledger.add("coat", Purchase { date: day("2026-01-02"), amount: 4 }, visit_minimum: 0)
  for id, tried in tries {
    amount = tried.amount.map(whole => PartAmount(Money(whole)))
    if go_together(accepted + [tried]) {
      ledger.return_coat("{id}", "2026-01-0{tried.day}", amount)
      accepted.push(tried)
    } else {
      expect ledger.return_coat("{id}", "2026-01-0{tried.day}", amount) fails _
    }
  }
}
