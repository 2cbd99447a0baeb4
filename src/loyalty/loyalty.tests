// Tries the whole library on generated histories, against the rules in NOTES.md.
import random { Rng }
import ./claims { TierKind }
import ./fixtures { worth }
import ./histories { History, busy_days, shifted }

fn level_on(person: Member, date: Day) -> Int { Standing.new(person, date).tier.level }

test "another purchase never lowers the tier, and its refund leaves no trace but in the losses" (
  seed: u64,
  cents: u16,
  when: u8,
) {
  history = History.new(seed)
  plain = history.recorded()
  bought = history.days[Int(when) % busy_days]
  refunded = history.days[Int(when) % busy_days + Int(when) / busy_days]
  var buyer = copy plain
  buyer.purchase("extra", Purchase { date: bought, amount: Money.units(cents) })
  var returner = copy buyer
  returner.refund("extra", refunded)

  for date in history.days {
    expect level_on(buyer, date) >= level_on(plain, date)
    now = Standing.new(returner, date)
    expected = Standing.new(if date < refunded { buyer } else { plain }, date)
    if date < refunded or bought == refunded {
      expect now == expected
    } else {
      // Only the days on which the purchase counted, and that of its refund, can differ.
      expect Standing { ..now, refund_losses: expected.refund_losses } == expected
      expect now.refund_losses.filter(loss => not (bought <= loss.date <= refunded))
        == expected.refund_losses.filter(loss => not (bought <= loss.date <= refunded))
    }
  }
}

test "but for the losses, it's as if each purchase had been made for what's left of it" (
  seed: u64,
) {
  history = History.new(seed)
  person = history.recorded()
  minimum = history.terms.visit_minimum
  for today in history.days {
    var smaller = copy history
    for id, edit bought in smaller.purchases {
      for part in bought.parts {
        if part.date > today { continue }
        bought.amount -= part.amount
        if bought.amount == 0 { bought.refunded = bought.date }
      }

      bought.parts.clear()

      // A visit stays one, so it's as if it had been made for the minimum and cut down that day.
      if 0 < bought.amount < minimum <= history.purchases[id].amount {
        bought.parts = [
          PartRefund { id: "{id}", date: bought.date, amount: minimum - bought.amount },
        ]
        bought.amount = minimum
      }
    }

    expected = Standing.new(smaller.recorded(), today)
    expect Standing { ..Standing.new(person, today), refund_losses: expected.refund_losses }
      == expected
  }
}

test "without a refund, an earned tier falls one level at most, and only as a year starts" (
  seed: u64,
) {
  var history = History.new(seed)
  for edit bought in history.purchases {
    bought.parts.clear()
    bought.refunded = none
  }

  person = history.recorded()

  var earned = 0, for_life = 0
  for date in history.watched_days() {
    now = Standing.new(person, date)
    held = now.claims.filter(each => each.is_earned() and each.holds_on(now.date))
    level = held.map(each => each.tier.level).max() else 0
    expect level >= earned - if now.date == now.year.first { 1 } else { 0 }
    expect now.tier.level >= for_life

    earned = level
    for each in held {
      if each.basis is :lifetime { for_life = max(for_life, each.tier.level) }
    }
  }
}

test "a loss is a fall from the day before, even where each refund is an exchange" (seed: u64) {
  history = History.new(seed).with_exchanges()
  person = history.recorded()
  for loss in Standing.new(person, history.days[history.days.size - 1]).refund_losses {
    expect loss.to.level == level_on(person, loss.date)
    expect loss.to.level < loss.from.level <= level_on(person, shifted(loss.date, -1))
  }
}

test "the order of recording never changes a standing" (seed: u64) {
  var history = History.new(seed), rng = random.new(~seed)

  // Each offer gets a twin, so that trials tie.
  history.offers = history.offers + history.offers
  (person, shuffled) = (history.recorded(), history.recorded_shuffled(edit rng))
  for date in history.days {
    expect Standing.new(shuffled, date) == Standing.new(person, date)
  }
}

// Spending takes at least one purchase, even if the credit has no visit. Each visit takes the
// minimum, even if that comes to more than the credit's spending.
fn History.purchases_worth(self, more: Credit, date: Day) -> List<Purchase> {
  least: Amount = if more.visits > 0 { @terms.visit_minimum } else { 0 }
  extra = max(more.spend - least * more.visits, 0)
  List.filled_by(max(more.visits, 1), at => Purchase {
    date,
    amount: if at == 0 { least + extra } else { least },
  })
}

fn after_buying(take person: Member, more: [Purchase]) -> Member {
  for id, purchase in more { person.purchase("more {id}", purchase) }
  person
}

// One cent short, and one visit short.
fn near_misses(needed: Credit) -> List<Credit> {
  var misses = List<Credit>()
  if needed.spend > 0 { misses.push(worth(needed.spend - 0.01, needed.visits)) }

  if needed.visits > 1 { misses.push(worth(needed.spend, needed.visits - 1)) }
  misses
}

fn History.completes(self, more: [Purchase], route: Route) -> Bool {
  counted = more.filter(each => route.opens <= each.date <= (route.closes else each.date))
  counted.count(each => each.amount >= @terms.visit_minimum) >= route.shortfall.visits
    and counted.sum(each => each.amount.units) >= route.shortfall.spend.units
}

// These purchases owe nothing to the routes, so they can find one that's missing.
fn random_purchases(edit rng: Rng, dates: [Day]) -> List<Purchase> {
  List.filled_by(rng.between(1, 8), _ => Purchase {
    date: dates[rng.below(dates.size)],
    amount: Money(50 * rng.below(7)),
  })
}

// Each route's shortfall and its near misses, on the route's first day and on its last by `ends`.
fn History.tries_of_routes(self, routes: [Route], ends: Day) -> List<List<Purchase>> {
  var tries = List<List<Purchase>>()
  for route in routes {
    for date in [min(route.opens, ends), min(route.closes else ends, ends)] {
      for credit in near_misses(route.shortfall) + [route.shortfall] {
        tries.push(@purchases_worth(credit, date))
      }
    }
  }

  tries
}

fn all_routes(now: Standing) -> List<Route> {
  (now.renewal?.routes else []) + (now.earned_renewal?.routes else []) + now.upgrades
}

fn tier_of(now: Standing, kind: TierKind) -> Tier {
  if kind == :held { now.tier } else { now.earned_tier }
}

fn renewal_of(now: Standing, kind: TierKind) -> Renewal? {
  if kind == :held { now.renewal } else { now.earned_renewal }
}

// The tier lasts until its fall, and each route asks for something and is open before then.
fn check_fall_and_routes(due: Renewal, kind: TierKind, person: Member, now: Standing) {
  ends = shifted(due.falls_on, -1)
  if kind == :held { expect now.held_by?.ends == ends }
  expect tier_of(Standing.new(person, ends), kind) == tier_of(now, kind)
  expect tier_of(Standing.new(person, due.falls_on), kind) == due.falls_to
  expect due.falls_to.level < tier_of(now, kind).level
  expect not due.routes.is_empty()
  expect due.routes.all(
    route => route.closes is some(last) and now.date <= route.opens <= last <= ends
  )
  expect due.routes.all(route => route.shortfall != Credit {})
}

fn check_renewals(kind: TierKind, seed: u64) {
  history = History.new(seed)
  var rng = random.new(~seed)
  for today in history.days {
    person = history.recorded_by(today)
    now = Standing.new(person, today)
    due = renewal_of(now, kind) else continue
    check_fall_and_routes(due, kind, person, now)

    // Moving up or keeping the other tier may or may not be enough, so those routes are tried too.
    var tries = history.tries_of_routes(all_routes(now), shifted(due.falls_on, -1))
    dates = history.days.filter(date => today <= date < due.falls_on)
    for _ in 0..8 { tries.push(random_purchases(edit rng, dates)) }
    for more in tries {
      then = Standing.new(after_buying(person, more), due.falls_on)
      is_kept = tier_of(then, kind).level >= tier_of(now, kind).level
      expect is_kept == due.routes.any(route => history.completes(more, route))
    }
  }
}

test "any purchases keep the tier exactly when they complete a renewal's route" (seed: u64) {
  check_renewals(:held, seed)
}

test "any purchases keep the earned tier exactly when they complete one of its routes" (seed: u64) {
  check_renewals(:earned, seed)
}

fn is_earned_by(basis: Basis, way: Way) -> Bool {
  match way {
    :yearly => basis is :qualified(_)
    :lifetime => basis is :lifetime
    :trial(id) => basis == :won_trial(id)
  }
}

test "a route earns the tier that it names, in the way that it names" (seed: u64) {
  history = History.new(seed)
  for today in history.days {
    person = history.recorded_by(today)
    now = Standing.new(person, today)
    for route in all_routes(now) {
      buyer = after_buying(person, history.purchases_worth(route.shortfall, route.opens))
      expect Standing.new(buyer, route.opens).claims.any(each => {
        each.starts == route.opens
          and each.tier == route.tier
          and is_earned_by(each.basis, route.way)
      })
    }
  }
}

test "an upgrade comes exactly when one of its routes is completed" (seed: u64) {
  history = History.new(seed)
  person = history.recorded()
  for today in history.days[..busy_days] {
    now = Standing.new(person, today)
    expect now == Standing.new(history.recorded_by(now.date), now.date)

    for route in now.upgrades {
      for credit in near_misses(route.shortfall) + [route.shortfall] {
        more = history.purchases_worth(credit, today)
        best = now.upgrades.last_where(other => history.completes(more, other))?.tier
          else now.earned_tier
        then = Standing.new(after_buying(person, more), today)
        expect then.earned_tier == best
        expect then.tier.level == max(best.level, now.tier.level)
      }
    }
  }
}
