import ./fixtures { day, member_with, standing_on, tier_on }
import ./ledger { Purchase }
import ./member { Member }
import ./program { Tier }

fn platinum_in_2020() -> Member { member_with([("2020-03-01", 100), ("2020-04-01", 800)]) }

test "a member who stops buying drops one level a year" {
  member = platinum_in_2020()
  expect ["2021-12-31", "2022-01-01", "2022-12-31", "2023-01-01", "2024-01-01"].map(
    date => tier_on(member, date)
  ) == ["Platinum", "Gold", "Gold", "Silver", "Member"]
  expect standing_on(member, "2022-06-01").held_by == Claim {
    tier: Tier { level: 2, name: "Gold" },
    basis: :soft_landing(Tier { level: 3, name: "Platinum" }),
    starts: day("2022-01-01"),
    ends: day("2022-12-31"),
  }
}

test "a member who qualifies for the tier below needs no soft landing" {
  var member = platinum_in_2020()
  for id in ["a", "b"] {
    member.purchase(id, Purchase { date: day("2021-12-31"), amount: 150 })
  }

  standing = standing_on(member, "2022-01-01")
  expect standing.tier.name == "Gold"
  expect standing.claims.all(each => each.basis is :qualified(_))
}

test "a refund takes back the soft landings that its purchase led to" {
  var member = platinum_in_2020()
  member.refund("2020-04-01", day("2022-06-01"))
  expect tier_on(member, "2022-05-31") == "Gold"
  expect tier_on(member, "2022-06-01") == "Member"
}
