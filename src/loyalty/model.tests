// Compares standings with a slow, plain model of README.md's table, which calls none of the
// library's code.
import time { Date }
import ./claims { Claim }
import ./credit { Credit, Money, Target }
import ./histories { Bought, History, shifted }
import ./losses { RefundLoss, RefundedPart }
import ./program { Tier }
import ./routes { Route }
import ./standing { Standing }

fn History.year_of(self, date: Date) -> Int {
  (date.year * 12 + date.month - @terms.first_month) / 12
}

fn History.first_day(self, year: Int) -> Date { Date { year, month: @terms.first_month, day: 1 } }

fn History.last_day(self, year: Int) -> Date { shifted(@first_day(year + 1), -1) }

fn History.tier(self, level: Int) -> Tier {
  Tier { level, name: ([@terms.base] + @terms.tiers.map(tier => tier.name))[level] }
}

fn cents_left(bought: Bought, today: Date) -> Int {
  if bought.refunded is some(date) and date <= today { return 0 }
  bought.amount.units
    - bought.parts.sum(part => if part.date <= today { part.amount.units } else { 0 })
}

fn History.credit(self, today: Date, counts: fn(Date) -> Bool) -> Credit {
  var total = Credit {}
  for bought in @purchases {
    has_refund = (bought.refunded is some(date) and date <= today)
      or bought.parts.any(part => part.date <= today)
    left = cents_left(bought, today)
    if bought.date <= today and counts(bought.date) and (left > 0 or not has_refund) {
      total.spend += Money.units(left)
      total.visits += if bought.amount < @terms.visit_minimum { 0 } else { 1 }
    }
  }

  total
}

fn History.day_met(self, target: Target, today: Date, counts: fn(Date) -> Bool) -> Date? {
  @purchases.map(bought => bought.date).sorted().first_where(candidate => {
    total = @credit(today, date => date <= candidate and counts(date))
    total.spend >= target.spend and total.visits >= target.visits
  })
}

fn History.has_met(self, target: Target, today: Date, counts: fn(Date) -> Bool) -> Bool {
  total = @credit(today, counts)
  total.spend >= target.spend and total.visits >= target.visits
}

// This has no claims. It carries one earned level from each year to the next.
fn History.model_earned_level(self, today: Date) -> Int {
  var carried = 0, earned = 0
  for year in @year_of(@days[0])..=@year_of(today) {
    var qualified = 0
    for at, tier in @terms.tiers {
      has_won = @offers.any(offer => {
        offer.tier == tier.name
          and @year_of(offer.ends) == year
          and @has_met(offer.target, today, date => offer.starts <= date <= offer.ends)
      })

      if has_won or @has_met(tier.yearly, today, date => @year_of(date) == year) {
        qualified = at + 1
      }
    }

    earned = max(qualified, carried)
    carried = max(qualified, earned - 1)
  }

  for at, tier in @terms.tiers {
    is_for_life = tier.lifetime is some(target) and @has_met(target, today, _ => true)

    // A trial that's won early is earned at once, though its offer's year hasn't come.
    has_won_early = @offers.any(offer => {
      offer.tier == tier.name
        and today <= offer.ends
        and @has_met(offer.target, today, date => offer.starts <= date)
    })

    if is_for_life or has_won_early { earned = max(earned, at + 1) }
  }

  earned
}

fn History.model_level(self, today: Date) -> Int {
  var level = @model_earned_level(today)
  for at, tier in @terms.tiers {
    is_offered =
      @offers.any(offer => offer.tier == tier.name and offer.starts <= today <= offer.ends)
    if is_offered { level = max(level, at + 1) }
  }

  level
}

test "the tier and the earned tier match a plain model" (seed: u64) {
  history = History.new(seed)
  person = history.recorded()
  for date in history.watched_days() {
    now = Standing.new(person, date)
    expect now.tier == history.tier(history.model_level(date))
    expect now.earned_tier == history.tier(history.model_earned_level(date))
  }
}

fn History.lacking(self, target: Target, today: Date, counts: fn(Date) -> Bool) -> Credit {
  total = @credit(today, counts)
  Credit { spend: max(target.spend - total.spend, 0), visits: max(target.visits - total.visits, 0) }
}

// Each tier above the earned one has its open trials, its yearly threshold and any lifetime one.
fn History.model_upgrades(self, today: Date) -> List<Route> {
  year = @year_of(today)
  var found = List<Route>()
  for level in @model_earned_level(today) + 1..=@terms.tiers.size {
    (tier, terms) = (@tier(level), @terms.tiers[level - 1])

    // An offer's id is one digit, so this is byte order.
    for id, offer in @offers {
      if offer.tier != tier.name or not (offer.starts <= today <= offer.ends) { continue }
      shortfall = @lacking(offer.target, today, date => offer.starts <= date)
      found.push(Route { tier, way: :trial("{id}"), shortfall, opens: today, closes: offer.ends })
    }

    shortfall = @lacking(terms.yearly, today, date => @year_of(date) == year)
    found.push(Route { tier, way: :yearly, shortfall, opens: today, closes: @last_day(year) })
    if terms.lifetime is some(target) {
      for_life = @lacking(target, today, _ => true)
      found.push(Route { tier, way: :lifetime, shortfall: for_life, opens: today, closes: none })
    }
  }

  found
}

test "the upgrades and their order match a plain model, whatever is on loan" (seed: u64) {
  history = History.new(seed)
  person = history.recorded()
  for today in history.watched_days() {
    expect Standing.new(person, today).upgrades == history.model_upgrades(today)
  }
}

fn History.model_loss(self, date: Date) -> RefundLoss? {
  var unrefunded = copy self, purchases = List<Text>(), parts = List<RefundedPart>()
  for id, edit bought in unrefunded.purchases {
    if bought.date == date { continue }
    if bought.refunded == date { bought.refunded = none }
    bought.parts.retain(part => part.date != date)
    if bought == @purchases[id] { continue }
    purchases.push("{id}")
    amount = Money.units(cents_left(bought, date) - cents_left(@purchases[id], date))
    if amount < bought.amount { parts.push(RefundedPart { purchase: "{id}", amount }) }
  }

  (held, without, to) =
    (@model_level(shifted(date, -1)), unrefunded.model_level(date), @model_level(date))
  if not (to < held and to < without) { return none }
  RefundLoss {
    date,
    purchases: purchases.sorted(),
    from: @tier(min(held, without)),
    to: @tier(to),
    parts: parts.sorted_by(part => part.purchase),
  }
}

test "the losses match a plain model, and later activity never changes one" (seed: u64) {
  history = each(History.new(seed), History.new(seed).with_exchanges())
  person = history.recorded()
  var expected = List<RefundLoss>()
  for today in history.watched_days() {
    if history.model_loss(today) is some(loss) { expected.push(loss) }
    expect Standing.new(person, today).refund_losses == expected
    expect Standing.new(history.recorded_by(today), today).refund_losses == expected
  }
}

fn History.threshold_claims(self, today: Date) -> List<Claim> {
  var found = List<Claim>()
  for at, terms in @terms.tiers {
    tier = @tier(at + 1)
    for year in @year_of(@days[0])..=@year_of(today) {
      starts = @day_met(terms.yearly, today, date => @year_of(date) == year) else continue
      found.push(Claim { tier, basis: :qualified(year), starts, ends: @last_day(year + 1) })
    }

    if terms.lifetime is some(target) and @day_met(target, today, _ => true) is some(starts) {
      found.push(Claim { tier, basis: :lifetime, starts, ends: none })
    }
  }

  found
}

fn History.trial_claims(self, today: Date) -> List<Claim> {
  var found = List<Claim>()
  for id, offer in @offers {
    if offer.starts > today { continue }
    at = @terms.tiers.find_where(terms => terms.name == offer.tier) else panic("a tier's offered")
    tier = @tier(at + 1)
    won = @day_met(offer.target, today, date => offer.starts <= date <= offer.ends)
    found.push(Claim {
      tier,
      basis: :trial("{id}"),
      starts: offer.starts,
      ends: won else offer.ends,
    })

    if won is some(starts) {
      ends = @last_day(@year_of(offer.ends) + 1)
      found.push(Claim { tier, basis: :won_trial("{id}"), starts, ends })
    }
  }

  found
}

fn covers(held: Claim, date: Date) -> Bool { held.starts <= date <= (held.ends else date) }

fn earned_level(claims: [Claim], counts: fn(Claim) -> Bool) -> Int {
  earned = claims.filter(each => each.basis is not :trial(_) and counts(each))
  earned.map(each => each.tier.level).max() else 0
}

fn History.model_claims(self, today: Date) -> List<Claim> {
  var found = @threshold_claims(today) + @trial_claims(today)
  for year in @year_of(@days[0])..@year_of(today) {
    // A review doesn't count what's bought on the day after it.
    (eve, starts) = (@last_day(year), @first_day(year + 1))
    had = earned_level(found, each => covers(each, eve))
    left = earned_level(found, each => covers(each, eve) and covers(each, starts))
    if had - left >= 2 {
      ends = @last_day(year + 1)
      found.push(Claim { tier: @tier(had - 1), basis: :soft_landing(@tier(had)), starts, ends })
    }
  }

  found
}

// The basis is the highest claim, then the one that lasts longest, and then an earned one.
fn rank(held: Claim) -> (Int, Int, Bool) {
  (held.tier.level, held.ends?.day_number() else Int.max_value(), held.basis is not :trial(_))
}

test "each claim, its dates, the basis and the credit match a plain model" (seed: u64) {
  history = History.new(seed)
  person = history.recorded()
  for today in history.watched_days() {
    now = Standing.new(person, today)
    expected = history.model_claims(today)
    expect now.claims.filter(each => not expected.has(each)) == []
    expect expected.filter(each => now.claims.count(other => other == each) != 1) == []
    expect now.claims.map(each => each.starts).is_sorted()

    held = expected.filter(each => covers(each, today))
    expect now.held_by.map(best => rank(best)) == held.map(rank).max()
    expect (now.renewal is none) == (now.held_by?.ends is none)

    earned = earned_level(held, _ => true)
    is_for_life = earned == earned_level(held, each => each.ends is none)
    expect (now.earned_renewal is none) == (earned == now.tier.level or earned == 0 or is_for_life)

    year = history.year_of(today)
    expect (now.year.first, now.year.last) == (history.first_day(year), history.last_day(year))
    expect now.year_credit == history.credit(today, date => history.year_of(date) == year)
    expect now.lifetime_credit == history.credit(today, _ => true)
  }
}
