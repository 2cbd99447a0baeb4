import ./fixtures { day, member_with, standing_on, tier_on, worth }

test "a member with no claim has the base tier" {
  standing = standing_on(member_with([("2025-03-01", 99.99)]), "2025-06-01")
  expect standing.tier.name == "Member"
  expect standing.held_by is none
  expect standing.year_credit == worth(99.99, 1)
}

test "a tier holds from the day that it's reached to the end of the next year" {
  member = member_with([("2025-03-01", 100)])
  expect tier_on(member, "2025-02-28") == "Member"
  expect tier_on(member, "2025-03-01") == "Silver"
  expect tier_on(member, "2026-12-31") == "Silver"
  expect tier_on(member, "2027-01-01") == "Member"
}

test "credit doesn't carry into the next year" {
  expect tier_on(member_with([("2025-12-31", 60), ("2026-01-01", 60)]), "2026-01-01") == "Member"
}

test "each tier that's reached in each year is a separate claim" {
  member = member_with([("2026-02-01", 100), ("2025-03-01", 500), ("2025-04-01", 0)])
  standing = standing_on(member, "2026-06-01")
  expect standing.claims.map(each => "{each.tier.name} {each.starts}")
    == ["Silver 2025-03-01", "Gold 2025-04-01", "Silver 2026-02-01"]
  expect standing.held_by == standing.claims[1]
}

test "of two claims to a tier, the one that lasts longer is its basis" {
  member = member_with([("2025-03-01", 100), ("2026-03-01", 100)])
  expect standing_on(member, "2026-06-01").held_by?.basis == :qualified(2026)
}

test "a refund takes back the tier that its purchase earned, from the refund's day" {
  var member = member_with([("2025-03-01", 100), ("2025-12-30", 900)])
  member.refund("2025-12-30", day("2026-01-15"))
  expect tier_on(member, "2026-01-14") == "Platinum"
  expect tier_on(member, "2026-01-15") == "Silver"
}
