import ./loyalty/fixtures { day, member_with, sample_terms, standing_on }
import ./loyalty/loyalty { Member, PartRefund, Program, Purchase, Terms }

test "a member with no claim is shown every way up, to the cent" {
  standing = standing_on(member_with([("2026-03-01", 99.99)]), "2026-06-01")
  expect describe("dee", standing, visit_minimum: 0, shows_history: true).lines() == [
    "dee is Member on 2026-06-01: no claim to a higher tier",
    "  This year (2026-01-01 to 2026-12-31): spent 99.99 in 1 visit",
    "  Lifetime: spent 99.99 in 1 visit",
    "  Member needs no renewal.",
    "  To move up:",
    "    Silver: spend 0.01 more by 2026-12-31 (yearly threshold)",
    "    Silver: spend 1,900.01 more (lifetime threshold)",
    "    Gold: spend 200.01 more and make 1 more visit by 2026-12-31 (yearly threshold)",
    "    Gold: spend 3,900.01 more and make 5 more visits (lifetime threshold)",
    "    Platinum: spend 800.01 more and make 1 more visit by 2026-12-31 (yearly threshold)",
  ]
}

test "a member who lacks only a visit isn't asked to spend" {
  standing = standing_on(member_with([("2026-03-01", 300)]), "2026-06-01")
  expect describe("dee", standing, visit_minimum: 0, shows_history: false)
    .contains("    Gold: make 1 more visit by 2026-12-31 (yearly threshold)\n")
}

test "a claim is listed as current on its first day and on its last" {
  standing = standing_on(member_with([("2025-03-01", 100)]), each("2025-03-01", "2026-12-31"))
  shown = describe("dee", standing, visit_minimum: 0, shows_history: true)
  expect shown.contains("  Claims:\n    Silver from 2025-03-01 through 2026-12-31: ")
  expect not shown.contains("Ended claims")
}

test "a loss is shown for its qualifying year and the next, and after that only as history" {
  var member = Member.new(Program.new(Terms { ..sample_terms(), first_month: 4 }))
  for (id, refunded) in [("old", "2025-03-31"), ("new\n", "2025-04-01")] {
    member.purchase(id, Purchase { date: day("2025-03-01"), amount: 150 })
    member.refund(id, day(refunded))
  }

  heading = "  Lost to refunds:\n"
  older = "    2025-03-31: Silver in place of Gold, after the refund of old\n"
  newer = "    2025-04-01: Member in place of Silver, after the refund of new\u{fffd}\n"
  (date, shows_history, expected) = each(
    ("2026-03-31", false, heading + older + newer),
    ("2026-04-01", false, heading + newer),
    ("2027-03-31", false, heading + newer),
    ("2027-04-01", false, ""),
    ("2027-04-01", true, heading + older + newer),
  )
  expect describe("dee", standing_on(member, date), visit_minimum: 0, shows_history: shows_history)
    .contains("in 0 visits\n{expected}  Member needs no renewal.\n")
}

test "a loss gives an amount just where its day's refunds took less than the purchase" {
  var member = member_with([])
  for (id, amount) in [("free", 0), ("rest", 1500), ("whole", 20)] {
    member.purchase(id, Purchase { date: day("2026-03-01"), amount: loyalty.Money(amount) })
    member.refund(id, day("2026-04-10"))
  }

  member.refund_part("rest", PartRefund {
    id: "a",
    date: day(each("2026-03-01", "2026-04-09")),
    amount: 0.50,
  })

  member.refund_part("whole", PartRefund { id: "b", date: day("2026-04-10"), amount: 5 })
  expect describe("dee", standing_on(member, "2026-04-10"), visit_minimum: 0, shows_history: false)
    .contains("Member in place of Platinum, after the refund of free, 1,499.50 of rest, whole\n")
}
