import ./fixtures { day, member_with, standing_on, tier_on, worth }

test "a member with no claim has the base tier" {
  standing = standing_on(member_with([("2025-03-01", 99.99)]), "2025-06-01")
  expect standing.tier.name == "Member"
  expect standing.held_by is none
  expect standing.year_credit == worth(99.99, 1)
}

test "a tier holds from the day that it's reached to the end of the next year" {
  member = member_with([("2025-03-01", 100)])
  expect tier_on(member, "2025-02-28") == "Member"
  expect tier_on(member, "2025-03-01") == "Silver"
  expect tier_on(member, "2026-12-31") == "Silver"
  expect tier_on(member, "2027-01-01") == "Member"
}

test "credit doesn't carry into the next year" {
  expect tier_on(member_with([("2025-12-31", 60), ("2026-01-01", 60)]), "2026-01-01") == "Member"
}

test "each tier that's reached in each year is a separate claim" {
  member = member_with([("2026-02-01", 100), ("2025-03-01", 500), ("2025-04-01", 0)])
  standing = standing_on(member, "2026-06-01")
  expect standing.claims.map(each => "{each.tier.name} {each.starts}")
    == ["Silver 2025-03-01", "Gold 2025-04-01", "Silver 2026-02-01"]
  expect standing.held_by == standing.claims[1]
}

test "of two claims to a tier, the one that lasts longer is its basis" {
  member = member_with([("2025-03-01", 100), ("2026-03-01", 100)])
  expect standing_on(member, "2026-06-01").held_by?.basis == :qualified(2026)
}

test "a refund takes back the tier that its purchase earned, from the refund's day" {
  var member = member_with([("2025-03-01", 100), ("2025-12-30", 900)])
  member.refund("2025-12-30", day("2026-01-15"))
  expect tier_on(member, "2026-01-14") == "Platinum"
  expect tier_on(member, "2026-01-15") == "Silver"
}

test "lifetime status adds up over the years, and is a floor under later reviews" {
  member = member_with([("2019-03-01", 1100), ("2020-03-01", 450), ("2020-04-01", 450)])
  expect tier_on(member, "2021-12-31") == "Platinum"
  expect tier_on(member, "2022-01-01") == "Gold"

  standing = standing_on(member, each("2023-01-01", "9996-12-31"))
  expect standing.lifetime_credit == worth(2000, 3)
  expect standing.held_by == Claim {
    tier: Tier { level: 1, name: "Silver" },
    basis: :lifetime,
    starts: day("2020-04-01"),
    ends: none,
  }
}

test "a refund can take lifetime status back" {
  var member = member_with([("2020-03-01", 2000)])
  member.refund("2020-03-01", day("2030-01-02"))
  expect tier_on(member, "2030-01-01") == "Silver"
  expect tier_on(member, "2030-01-02") == "Member"
}
