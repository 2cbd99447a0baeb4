import ./fixtures { day, member_with, platinum_offer, standing_on, worth }
import ./ledger { Purchase }
import ./program { Program, Terms, TierTerms }
import ./trial { Offer }

fn Route.summary(self) -> Text {
  closes = if @closes is some(date) { "{date}" } else { "" }
  "{@tier.name} {@shortfall.spend}/{@shortfall.visits} {@opens}..{closes}"
}

fn renewal_on(member: Member, date: Str) -> Renewal {
  standing_on(member, date).renewal else panic("the tier has an end")
}

test "last year's tier is renewed by this year's shortfall, or by lifetime status" {
  member = member_with([("2025-03-01", 150), ("2025-04-01", 150), ("2026-02-01", 20)])
  due = renewal_on(member, "2026-06-01")
  expect due.routes.map(route => route.way) == [:yearly, :lifetime]
  expect due.routes.map(route => route.summary())
    == ["Gold 280.00/1 2026-06-01..2026-12-31", "Gold 3680.00/3 2026-06-01..2026-12-31"]
  expect due.falls_to.name == "Silver"
  expect due.falls_on == day("2027-01-01")
}

test "a tier that was earned this year is renewed by next year's credit" {
  due = renewal_on(member_with([("2026-03-01", 250)]), "2026-06-01")
  expect due.routes[0].summary() == "Silver 100.00/1 2027-01-01..2027-12-31"
}

test "a lent tier is kept by the target or the threshold, before the loan ends" {
  var member = member_with([("2026-01-10", 100), ("2026-03-02", 30)])
  member.offer_trial("spring", platinum_offer("2026-03-01", "2026-05-31"))
  due = renewal_on(member, "2026-04-01")
  expect due.routes.map(route => route.way) == [:trial("spring"), :yearly]
  expect due.routes.map(route => route.summary())
    == ["Platinum 50.00/1 2026-04-01..2026-05-31", "Platinum 770.00/0 2026-04-01..2026-05-31"]
  expect due.falls_to.name == "Silver"
}

test "a loan that spans two years is kept by either year's threshold" {
  var member = member_with([("2025-06-01", 100)])
  member.offer_trial("winter", platinum_offer("2025-12-01", "2026-02-28"))
  expect renewal_on(member, "2025-12-15").routes.map(route => route.summary()) == [
    "Platinum 80.00/2 2025-12-15..2026-02-28",
    "Platinum 800.00/1 2025-12-15..2025-12-31",
    "Platinum 900.00/2 2026-01-01..2026-02-28",
  ]
}

test "a tier with no lifetime threshold is kept by the next one up that has one" {
  tiers = [
    TierTerms { name: "Silver", yearly: worth(250, 0) },
    TierTerms { name: "Gold", yearly: worth(6000, 0), lifetime: worth(5000, 0) },
    TierTerms { name: "Platinum", yearly: worth(9000, 0), lifetime: worth(20_000, 0) },
  ]

  var member = Member.new(Program.new(Terms { tiers }))
  member.purchase("car", Purchase { date: day("2025-03-01"), amount: 4990 })
  expect renewal_on(member, "2026-06-01").routes.map(route => route.summary())
    == ["Silver 250.00/0 2026-06-01..2026-12-31", "Gold 10.00/0 2026-06-01..2026-12-31"]
}

test "a tier that was earned this year is also kept by the soft landing from the one above" {
  var member = member_with([("2026-03-01", 290)])
  expect renewal_on(member, "2026-06-01").routes.map(route => route.summary()) == [
    "Silver 100.00/1 2027-01-01..2027-12-31",
    "Gold 10.00/1 2026-06-01..2026-12-31",
    "Silver 1710.00/0 2026-06-01..2027-12-31",
  ]

  member.purchase("gum", Purchase { date: day("2026-12-31"), amount: 10 })
  expect standing_on(member, "2028-01-01").tier.name == "Silver"
}

fn earned_renewal_on(member: Member, date: Str) -> Renewal {
  standing_on(member, date).earned_renewal else panic("a loan is above an earned tier that ends")
}

test "a loan that outlasts the earned tier neither keeps it nor breaks its fall" {
  var member = member_with([("2025-03-01", 150), ("2025-04-01", 150)])
  member.offer_trial("winter", platinum_offer("2026-11-01", "2027-01-31"))
  due = earned_renewal_on(member, "2026-12-01")
  expect (due.falls_to.name, due.falls_on) == ("Silver", day("2027-01-01"))
  expect due.routes.map(route => route.summary()) == [
    "Gold 300.00/2 2026-12-01..2026-12-31",
    "Platinum 80.00/2 2026-12-01..2026-12-31",
    "Gold 3700.00/4 2026-12-01..2026-12-31",
  ]
}

test "a trial is a route to the earned tier only if winning it or a soft landing would keep that" {
  var member = member_with([("2026-02-01", 150), ("2026-03-01", 150)])
  summer = platinum_offer("2026-05-01", "2026-07-31")
  member.offer_trial("higher", summer)
  member.offer_trial("over", platinum_offer("2026-05-01", "2026-05-31"))
  member.offer_trial("same", Offer { ..summer, tier: "Gold" })
  member.offer_trial("same, longer", Offer { ..summer, tier: "Gold", ends: day("2027-01-01") })
  member.offer_trial("lower", Offer { ..summer, tier: "Silver", ends: day("2029-01-01") })
  expect earned_renewal_on(member, "2026-06-01").routes.map(route => route.way)
    == [:trial("same, longer"), :yearly, :trial("higher"), :yearly, :lifetime]
}

test "a loan of the earned tier itself brings no second renewal" {
  var member = member_with([("2025-03-01", 450), ("2025-04-01", 450)])
  member.offer_trial("winter", platinum_offer("2026-11-01", "2027-01-31"))
  standing = standing_on(member, "2026-12-01")
  expect standing.held_by?.basis == :trial("winter")
  expect standing.earned_tier.name == "Platinum" and standing.earned_renewal is none
}

test "the base tier and lifetime status need no renewal" {
  expect standing_on(member_with([("2026-01-10", each(1, 2000))]), "2026-06-01").renewal is none
}

test "each higher tier has its routes" {
  standing = standing_on(member_with([("2026-03-01", 350)]), "2026-06-01")
  expect standing.upgrades.map(route => route.summary()) == [
    "Gold 0.00/1 2026-06-01..2026-12-31",
    "Gold 3650.00/5 2026-06-01..",
    "Platinum 550.00/1 2026-06-01..2026-12-31",
  ]
}

test "a tier's upgrades are its open trials in byte order, and then its thresholds" {
  var member = member_with([("2026-03-01", 100)])
  summer = platinum_offer("2026-05-01", "2026-07-31")
  member.offer_trial("A", summer)
  for id in ["b", "a9", "a10", "Z"] { member.offer_trial(id, Offer { ..summer, tier: "Gold" }) }
  member.offer_trial("earned", Offer { ..summer, tier: "Silver" })
  member.offer_trial("over", platinum_offer("2026-05-01", "2026-05-31"))
  member.offer_trial("to come", platinum_offer("2026-06-02", "2026-07-31"))
  expect standing_on(member, "2026-06-01").upgrades.map(route => route.way) == [
    :trial("Z"),
    :trial("a10"),
    :trial("a9"),
    :trial("b"),
    :yearly,
    :lifetime,
    :trial("A"),
    :yearly,
  ]
}

test "the first and the last day have a renewal, whenever the year starts" {
  terms = Terms { ..fixtures.sample_terms(), first_month: each(1, 2, 12) }
  date = each("0001-01-01", "9996-12-31")
  var member = Member.new(Program.new(terms))
  for id in ["a", "b"] {
    member.purchase(id, Purchase { date: day(date), amount: 450 })
  }

  expect renewal_on(member, date).falls_to.name == "Gold"
}
