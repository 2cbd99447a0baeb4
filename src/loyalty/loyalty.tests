// Tries the whole library on generated histories, against the rules in NOTES.md.
import time { Date }
import ./fixtures { worth }
import ./histories { History, busy_days }

fn level_on(person: Member, date: Day) -> Int { Standing.new(person, date).tier.level }

test "another purchase never lowers the tier, and its refund leaves no trace" (
  seed: u64,
  cents: u16,
  when: u8,
) {
  history = History.new(seed)
  plain = history.recorded()
  bought = history.days[Int(when) % busy_days]
  refunded = history.days[Int(when) % busy_days + Int(when) / busy_days]
  var buyer = copy plain
  buyer.purchase("extra", Purchase { date: bought, amount: Money.units(cents) })
  var returner = copy buyer
  returner.refund("extra", refunded)

  for date in history.days {
    expect level_on(buyer, date) >= level_on(plain, date)
    expect Standing.new(returner, date)
      == Standing.new(if date < refunded { buyer } else { plain }, date)
  }
}

test "without a refund, an earned tier falls one level at most, and only as a year starts" (
  seed: u64,
) {
  var history = History.new(seed)
  for edit bought in history.purchases { bought.refunded = none }
  person = history.recorded()

  var earned = 0, for_life = 0
  for date in history.watched_days() {
    now = Standing.new(person, date)
    held = now.claims.filter(each => each.is_earned() and each.holds_on(now.date))
    level = held.map(each => each.tier.level).max() else 0
    expect level >= earned - if now.date == now.year.first { 1 } else { 0 }
    expect now.tier.level >= for_life

    earned = level
    for each in held {
      if each.basis is :lifetime { for_life = max(for_life, each.tier.level) }
    }
  }
}

// Spending takes at least one visit, even if the credit has none.
fn after_earning(take person: Member, more: Credit, date: Day) -> Member {
  person.purchase("more", Purchase { date, amount: more.spend })
  for visit in 1..more.visits {
    person.purchase("visit {visit}", Purchase { date, amount: 0 })
  }

  person
}

// One cent short, and one visit short.
fn near_misses(needed: Credit) -> List<Credit> {
  var misses = List<Credit>()
  if needed.spend > 0 { misses.push(worth(needed.spend - 0.01, needed.visits)) }

  if needed.visits > 1 { misses.push(worth(needed.spend, needed.visits - 1)) }
  misses
}

fn completes(more: Credit, date: Date, route: Route) -> Bool {
  earned = worth(more.spend, max(more.visits, 1))
  route.opens <= date <= (route.closes else date) and earned.meets(route.shortfall)
}

test "a renewal's shortfall keeps the tier, and less doesn't" (seed: u64) {
  history = History.new(seed)
  for today in history.days {
    person = history.recorded_by(today)
    now = Standing.new(person, today)
    due = now.renewal else continue
    expect due.falls_to.level < now.tier.level
    expect level_on(person, due.falls_on) == due.falls_to.level
    expect not due.routes.is_empty()

    for route in due.routes {
      for date in [route.opens, route.closes else panic("a renewal has a deadline")] {
        expect level_on(after_earning(person, route.shortfall, date), due.falls_on)
          >= now.tier.level
        for less in near_misses(route.shortfall) {
          if due.routes.any(other => completes(less, date, other)) { continue }
          short = after_earning(person, less, date)
          has_moved_up = level_on(short, date) > now.tier.level
          expect has_moved_up or level_on(short, due.falls_on) < now.tier.level
        }
      }
    }
  }
}

test "an upgrade comes exactly when one of its routes is completed" (seed: u64) {
  history = History.new(seed)
  person = history.recorded()
  for today in history.days[..busy_days] {
    now = Standing.new(person, today)
    expect now == Standing.new(history.recorded_by(now.date), now.date)

    for route in now.upgrades {
      for more in near_misses(route.shortfall) + [route.shortfall] {
        best =
          now.upgrades.last_where(other => completes(more, now.date, other))?.tier else now.tier
        expect level_on(after_earning(person, more, now.date), now.date) == best.level
      }
    }
  }
}
