import ./loyalty/fixtures { member_with, standing_on }

test "a member with no claim is shown every way up, to the cent" {
  standing = standing_on(member_with([("2026-03-01", 99.99)]), "2026-06-01")
  expect describe("dee", standing, shows_ended: true).lines() == [
    "dee is Member on 2026-06-01: no claim to a higher tier",
    "  This year (2026-01-01 to 2026-12-31): spent 99.99 in 1 visit",
    "  Lifetime: spent 99.99 in 1 visit",
    "  Member needs no renewal.",
    "  To move up:",
    "    Silver: spend 0.01 more by 2026-12-31 (yearly threshold)",
    "    Silver: spend 1,900.01 more (lifetime threshold)",
    "    Gold: spend 200.01 more and make 1 more visit by 2026-12-31 (yearly threshold)",
    "    Gold: spend 3,900.01 more and make 5 more visits (lifetime threshold)",
    "    Platinum: spend 800.01 more and make 1 more visit by 2026-12-31 (yearly threshold)",
  ]
}

test "a member who lacks only a visit isn't asked to spend" {
  standing = standing_on(member_with([("2026-03-01", 300)]), "2026-06-01")
  expect describe("dee", standing, shows_ended: false)
    .contains("    Gold: make 1 more visit by 2026-12-31 (yearly threshold)\n")
}

test "a claim is listed as current on its first day and on its last" {
  standing = standing_on(member_with([("2025-03-01", 100)]), each("2025-03-01", "2026-12-31"))
  shown = describe("dee", standing, shows_ended: true)
  expect shown.contains("  Claims:\n    Silver from 2025-03-01 through 2026-12-31: ")
  expect not shown.contains("Ended claims")
}
