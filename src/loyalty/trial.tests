import ./claims { Basis }
import ./credit { Amount }
import ./fixtures { day, member_with, platinum_offer, standing_on, tier_on }
import ./member { Member }
import ./routes { Way }

fn on_winter_trial(purchases: [(Str, Amount)]) -> Member {
  var member = member_with(purchases)
  member.offer_trial("winter", platinum_offer("2025-12-01", "2026-02-28"))
  member
}

test "a trial that isn't won lapses with no soft landing" {
  member = on_winter_trial([("2025-11-30", 40), ("2026-01-10", 40), ("2026-03-01", 40)])
  expect standing_on(member, "2025-11-30").claims.is_empty()
  expect tier_on(member, "2025-12-01") == "Platinum"
  expect standing_on(member, "2026-02-28").held_by?.basis == :trial("winter")
  expect tier_on(member, "2026-03-01") == "Member"
}

test "meeting the target ends the loan, and earns the tier however early it's met" {
  won = each("2025-12-02", "2026-02-28")
  member = on_winter_trial([("2025-12-01", 40), (won, 40)])
  standing = standing_on(member, won)
  expect standing.claims[0].ends == day(won)
  expect standing.held_by?.basis == :won_trial("winter")
  expect tier_on(member, "2027-12-31") == "Platinum"
  expect tier_on(member, "2028-01-01") == "Gold"
}

test "a refund that undoes the target turns the tier back into a loan" {
  var member = on_winter_trial([("2025-12-01", 40), ("2025-12-02", 40)])
  member.refund("2025-12-02", day("2026-01-05"))
  expect standing_on(member, "2026-01-05").held_by?.basis == :trial("winter")
  expect tier_on(member, "2026-03-01") == "Member"
}

test "a loan over a review doesn't cost the member a soft landing" {
  member = on_winter_trial([("2024-03-01", 150), ("2024-04-01", 150)])
  expect tier_on(member, "2025-11-30") == "Gold"
  expect tier_on(member, "2026-03-01") == "Silver"
}

test "an earned claim is the basis when a loan ends on the same day" {
  var member = member_with([("2024-03-01", 450), ("2024-04-01", 450)])
  member.offer_trial("long", Offer {
    ..platinum_offer("2024-01-01", "2025-12-31"),
    target: fixtures.worth(0, 9),
  })

  expect standing_on(member, "2025-06-01").held_by?.basis == :qualified(2024)
}

test "an offer needs a new id, a tier above the base and at least one day" {
  var member = on_winter_trial([])
  offer = platinum_offer("2026-06-01", "2026-06-01")
  expect member.offer_trial("winter", offer) fails :repeated_offer
  expect member.offer_trial("june", Offer {
    ..offer,
    tier: each("Member", "Tin"),
  }) fails :unknown_tier

  expect member.offer_trial(
    "june",
    platinum_offer("2026-06-02", "2026-06-01"),
  ) fails :ends_before_start
  member.offer_trial("june", offer)
  expect tier_on(member, "2026-06-01") == "Platinum"
}

test "trials that tie go by the byte order of their ids, whether they're lent or won" {
  var member = member_with([("2026-03-10", 40), ("2026-03-11", 40)])
  for id in ["b", "a9", "a10", "Z"] {
    member.offer_trial(id, platinum_offer("2026-03-01", "2026-05-31"))
  }

  ids = ["Z", "a10", "a9", "b"]
  lent = standing_on(member, "2026-03-10")
  expect lent.held_by?.basis == :trial("Z")
  expect (lent.renewal?.routes else [])[..4].map(route => route.way) == ids.map(id => Way.trial(id))

  won = standing_on(member, "2026-03-11")
  expect won.held_by?.basis == :won_trial("Z")
  expect won.claims[..4].map(each => each.basis) == ids.map(id => Basis.trial(id))
  expect won.claims[4..].map(each => each.basis) == ids.map(id => Basis.won_trial(id))
}

test "an older trial comes before one with an earlier id" {
  var member = on_winter_trial([])
  member.offer_trial("advent", platinum_offer("2025-12-02", "2026-02-28"))
  standing = standing_on(member, "2026-01-01")
  expect standing.held_by?.basis == :trial("winter")
  expect standing.claims.map(each => each.basis) == [:trial("winter"), :trial("advent")]
}
