// Tries the whole library on generated histories, against a plain model and the rules in NOTES.md.
import random
import time { Date }
import ./fixtures { sample_terms, worth }

data Bought { date: Day, amount: Amount, refunded: Day? }
data History { terms: Terms, purchases: List<Bought>, offers: List<Offer> }

// Each of these days begins or ends a year that starts in January or in April.
fn edge_day(index: Int) -> Day {
  fixtures.day("{2020 + index / 4}-{["01-01", "03-31", "04-01", "12-31"][index % 4]}")
}

const busy_days = 16
const watched_days = 44  // long enough for every claim but a lifetime one to end

fn History.new(seed: u64) -> History {
  var rng = random.new(seed)
  terms = Terms { ..sample_terms(), first_month: [1, 4][rng.below(2)] }
  purchases = List.filled_by(rng.below(14), _ => {
    at = rng.below(busy_days)
    Bought {
      date: edge_day(at),
      amount: Money([0, 50, 100, 150, 450, 1000][rng.below(6)]),
      refunded: if rng.below(4) == 0 { edge_day(at + rng.below(12)) } else { none },
    }
  })

  offers = List.filled_by(rng.below(4), _ => {
    at = rng.below(busy_days)
    Offer {
      tier: terms.tiers[rng.below(3)].name,
      starts: edge_day(at),
      ends: edge_day(at + rng.below(10)),
      target: worth(Money(50 + 150 * rng.below(4)), rng.below(4)),
    }
  })

  History { terms, purchases, offers }
}

fn History.recorded(self) -> Member { @recorded_by(edge_day(watched_days)) }

// The member as they were on a day, with nothing that came later.
fn History.recorded_by(self, today: Day) -> Member {
  var person = Member.new(Program.new(@terms))
  for id, bought in @purchases {
    if bought.date > today { continue }
    person.purchase("{id}", Purchase { date: bought.date, amount: bought.amount })
    if bought.refunded is some(date) and date <= today { person.refund("{id}", date) }
  }

  for id, offer in @offers {
    if offer.starts <= today { person.offer_trial("{id}", offer) }
  }

  person
}

fn level_on(person: Member, date: Day) -> Int { Standing.new(person, date).tier.level }

// The model has no claims. It carries one earned level from each year to the next.
fn History.model_level(self, today: Date) -> Int {
  var carried = 0, earned = 0
  for year in 2019..=@year_of(today) {
    var qualified = 0
    for at, tier in @terms.tiers {
      has_won = @offers.any(offer => {
        offer.tier == tier.name and @year_of(offer.ends) == year and @has_won(offer, today)
      })

      if has_won or @has_met(tier.yearly, today, date => @year_of(date) == year) {
        qualified = at + 1
      }
    }

    earned = max(qualified, carried)
    carried = max(qualified, earned - 1)
  }

  var level = earned
  for at, tier in @terms.tiers {
    is_for_life = tier.lifetime is some(target) and @has_met(target, today, _ => true)
    is_offered =
      @offers.any(offer => offer.tier == tier.name and offer.starts <= today <= offer.ends)
    if is_for_life or is_offered { level = max(level, at + 1) }
  }

  level
}

fn History.year_of(self, date: Date) -> Int {
  (date.year * 12 + date.month - @terms.first_month) / 12
}

fn History.has_won(self, offer: Offer, today: Date) -> Bool {
  @has_met(offer.target, today, date => offer.starts <= date <= offer.ends)
}

fn History.has_met(self, target: Target, today: Date, counts: fn(Date) -> Bool) -> Bool {
  kept = @purchases.filter(bought => {
    is_refunded = bought.refunded is some(date) and date <= today
    bought.date <= today and counts(bought.date) and not is_refunded
  })

  kept.size >= target.visits and kept.sum(bought => bought.amount.units) >= target.spend.units
}

test "the tier matches a plain model" (seed: u64) {
  history = History.new(seed)
  person = history.recorded()
  for at in 0..watched_days {
    expect level_on(person, edge_day(at)) == history.model_level(edge_day(at))
  }
}

test "another purchase never lowers the tier, and its refund leaves no trace" (
  seed: u64,
  cents: u16,
  when: u8,
) {
  plain = History.new(seed).recorded()
  bought_at = Int(when) % busy_days
  refunded_at = bought_at + Int(when) / busy_days
  var buyer = copy plain
  buyer.purchase("extra", Purchase { date: edge_day(bought_at), amount: Money.units(cents) })
  var returner = copy buyer
  returner.refund("extra", edge_day(refunded_at))

  for at in 0..watched_days {
    date = edge_day(at)
    expect level_on(buyer, date) >= level_on(plain, date)
    expect Standing.new(returner, date)
      == Standing.new(if at < refunded_at { buyer } else { plain }, date)
  }
}

test "without a refund, an earned tier falls one level at most, and only as a year starts" (
  seed: u64,
) {
  var history = History.new(seed)
  for edit bought in history.purchases { bought.refunded = none }
  person = history.recorded()

  var earned = 0, for_life = 0
  for at in 0..watched_days {
    now = Standing.new(person, edge_day(at))
    held = now.claims.filter(each => each.is_earned() and each.holds_on(now.date))
    level = held.map(each => each.tier.level).max() else 0
    expect level >= earned - if now.date == now.year.first { 1 } else { 0 }
    expect now.tier.level >= for_life

    earned = level
    for each in held {
      if each.basis is :lifetime { for_life = max(for_life, each.tier.level) }
    }
  }
}

// Spending takes at least one visit, even if the credit has none.
fn after_earning(take person: Member, more: Credit, date: Day) -> Member {
  person.purchase("more", Purchase { date, amount: more.spend })
  for visit in 1..more.visits {
    person.purchase("visit {visit}", Purchase { date, amount: 0 })
  }

  person
}

// One cent short, and one visit short.
fn near_misses(needed: Credit) -> List<Credit> {
  var misses = List<Credit>()
  if needed.spend > 0 { misses.push(worth(needed.spend - 0.01, needed.visits)) }

  if needed.visits > 1 { misses.push(worth(needed.spend, needed.visits - 1)) }
  misses
}

fn completes(more: Credit, date: Date, route: Route) -> Bool {
  earned = worth(more.spend, max(more.visits, 1))
  route.opens <= date <= (route.closes else date) and earned.meets(route.shortfall)
}

test "a renewal's shortfall keeps the tier, and less doesn't" (seed: u64) {
  history = History.new(seed)
  for at in 0..watched_days {
    person = history.recorded_by(edge_day(at))
    now = Standing.new(person, edge_day(at))
    due = now.renewal else continue
    expect due.falls_to.level < now.tier.level
    expect level_on(person, due.falls_on) == due.falls_to.level
    expect not due.routes.is_empty()

    for route in due.routes {
      for date in [route.opens, route.closes else panic("a renewal has a deadline")] {
        expect level_on(after_earning(person, route.shortfall, date), due.falls_on)
          >= now.tier.level
        for less in near_misses(route.shortfall) {
          if due.routes.any(other => completes(less, date, other)) { continue }
          short = after_earning(person, less, date)
          has_moved_up = level_on(short, date) > now.tier.level
          expect has_moved_up or level_on(short, due.falls_on) < now.tier.level
        }
      }
    }
  }
}

test "an upgrade comes exactly when one of its routes is completed" (seed: u64) {
  history = History.new(seed)
  person = history.recorded()
  for at in 0..busy_days {
    now = Standing.new(person, edge_day(at))
    expect now == Standing.new(history.recorded_by(now.date), now.date)

    for route in now.upgrades {
      for more in near_misses(route.shortfall) + [route.shortfall] {
        best =
          now.upgrades.last_where(other => completes(more, now.date, other))?.tier else now.tier
        expect level_on(after_earning(person, more, now.date), now.date) == best.level
      }
    }
  }
}
