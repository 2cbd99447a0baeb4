import ./fixtures { day, member_with, platinum_offer, standing_on, worth }
import ./ledger { Purchase }
import ./program { Program, Terms, TierTerms }

fn losses_on(member: Member, date: Str) -> List<Text> {
  standing_on(member, date).refund_losses.map(loss => {
    "{loss.date} {loss.from.name} to {loss.to.name}: {loss.purchases.join(" ")}"
  })
}

test "a loss names all of its day's refunds in byte order, but for that day's own purchases" {
  var member = member_with([("2026-04-10", 900)])
  for id in ["b", "a9", "a10", "Z"] {
    member.purchase(id, Purchase {
      date: day("2026-03-01"),
      amount: if id == "b" { 300 } else { 0 },
    })

    member.refund(id, day("2026-04-10"))
  }

  member.refund("2026-04-10", day("2026-04-10"))
  expect losses_on(member, "2026-04-09") == []
  expect losses_on(member, "2026-04-10") == ["2026-04-10 Gold to Member: Z a10 a9 b"]
}

test "a purchase on the refund's day counts on both sides of the comparison" {
  var member = member_with([("2026-03-01", 200), ("2026-04-10", 100)])
  member.refund("2026-03-01", day("2026-04-10"))
  expect losses_on(member, "2026-04-10") == []

  // With a loan on the day before, Gold is no higher than the tier that was held.
  member.offer_trial("spring", platinum_offer("2026-04-01", "2026-04-09"))
  expect losses_on(member, "2026-04-10") == ["2026-04-10 Gold to Silver: 2026-03-01"]
}

test "a refund isn't blamed for a review on the same day" {
  var member = member_with([("2024-03-01", 100)])
  member.refund("2024-03-01", day("2026-01-01"))
  expect losses_on(member, "2026-01-01") == []
}

test "a refund that a loan covers is no loss, and one that undoes a won trial is" {
  var member = member_with([("2026-01-10", 100), ("2026-03-01", 40), ("2026-03-02", 40)])
  member.offer_trial("spring", platinum_offer("2026-03-01", "2026-05-31"))
  member.refund("2026-01-10", day("2026-05-31"))
  member.refund("2026-03-01", day("2028-06-01"))
  expect losses_on(member, "2030-01-01") == ["2028-06-01 Gold to Member: 2026-03-01"]
}

test "losses come oldest first, and stay when the tier is won back" {
  var member = member_with([("2020-03-01", 2000), ("2001-03-01", 100), ("2031-03-01", 2000)])
  member.refund("2020-03-01", day("2030-01-02"))
  member.refund("2001-03-01", day("2001-03-02"))
  expect losses_on(member, "9996-12-31")
    == ["2001-03-02 Silver to Member: 2001-03-01", "2030-01-02 Silver to Member: 2020-03-01"]
}

test "a year with no visit can earn a tier that asks for none, and a refund can lose it" {
  tiers: List<TierTerms> = [TierTerms { name: "Silver", yearly: worth(9, 0) }]
  var member = Member.new(Program.new(Terms { tiers, visit_minimum: 10 }))
  member.purchase("pin", Purchase { date: day("2026-03-01"), amount: 9 })
  member.refund("pin", day("2026-04-10"))
  expect standing_on(member, "2026-04-09").tier.name == "Silver"
  expect losses_on(member, "2026-04-10") == ["2026-04-10 Silver to Member: pin"]
}

test "the first and the last days can have a loss, of the largest amount" {
  (bought, refunded) = each(("0001-01-01", "0001-01-02"), ("9996-12-30", "9996-12-31"))
  var member = member_with([(bought, credit.Money.units(Int.max_value()))])
  member.refund(bought, day(refunded))
  expect losses_on(member, refunded) == ["{refunded} Silver to Member: {bought}"]
}
