// What a member might go on to buy, for claims about their routes. None of this runs.
import time { Date }
import ./calendar { Day, Period, all_time }
import ./claims { TierKind }
import ./credit { Amount, Credit }
import ./entitlement { is_owed }
import ./ledger { Ledger, Purchase }
import ./member { Member }
import ./program { Program, Tier }
import ./routes { Renewal, Route }

// `buyer` is the member as they stand on `date`, having bought `more`.
pub spec data Future { buyer: Member, more: List<Purchase>, date: Day }

// Nothing but those purchases happens to the member from `today` to the future's date.
pub spec fn Future.follows(self, member: Member, today: Day) -> Bool {
  today <= @date
    and identical(@buyer.program, member.program)
    and identical(@buyer.trials, member.trials)
    and (every _, trial in member.trials { trial.offer.starts <= today })
    and (every purchase in @more { today <= purchase.date <= @date })
    and continues(@buyer.ledger, @date, member.ledger, today, @more, member.program.visit_minimum())
}

// The cents and the visits that new purchases would earn for a period.
pub spec fn cents_of_new_purchases(purchases: [Purchase], period: Period) -> Int {
  purchases.sum(purchase => if period.has(purchase.date) { purchase.amount.units } else { 0 })
}

pub spec fn visits_of_new_purchases(
  purchases: [Purchase],
  period: Period,
  visit_minimum: Amount,
) -> Int {
  purchases.count(purchase => purchase.amount >= visit_minimum and period.has(purchase.date))
}

// Each period has the credit in `after` on `later` that it has in `before` on `today`, plus that of
// `more`.
pub spec fn continues(
  after: Ledger,
  later: Date,
  before: Ledger,
  today: Date,
  more: [Purchase],
  visit_minimum: Amount,
) -> Bool {
  every period: Period {
    after.cents(period, later) == before.cents(period, today) + cents_of_new_purchases(more, period)
      and after.visits(period, later)
        == before.visits(period, today) + visits_of_new_purchases(more, period, visit_minimum)
  }
}

pub proof fn credit_stays(ledger: Ledger, today: Date, later: Date, visit_minimum: Amount) {
  require today <= later and ledger.ends_by(today)

  claim continues(ledger, later, ledger, today, [], visit_minimum)

  prove every entry in ledger.entries.values() {
    entry.cents(later) == entry.cents(today) and entry.counts_on(later) == entry.counts_on(today)
  }
}

pub spec fn Future.meets(self, target: Credit, period: Period) -> Bool {
  @buyer.ledger.meets(target, period, @date)
}

pub spec fn Future.has_level(self, kind: TierKind, level: Int) -> Bool {
  is_owed(@buyer, @date, kind, level, @date)
}

pub spec fn Future.is_in_time_for(self, falls_on: Date) -> Bool {
  @date == falls_on and every purchase in @more { purchase.date < falls_on }
}

// The purchases on the route's days add up to its shortfall.
pub spec fn completes(more: [Purchase], route: Route, program: Program) -> Bool {
  days = Period { first: route.opens, last: route.closes else all_time.last }
  cents_of_new_purchases(more, days) >= route.shortfall.spend.units
    and visits_of_new_purchases(more, days, program.visit_minimum()) >= route.shortfall.visits
}

// For the rest of this qualifying year, the member earns a higher level exactly when they complete
// a route to it, or to one above it. What's on loan makes no difference.
pub spec fn are_exact_upgrades(routes: [Route], earned: Tier, member: Member, today: Day) -> Bool {
  calendar = member.program.calendar()
  every future: Future, level: Size {
    if future.follows(member, today)
        and calendar.year_of(future.date) == calendar.year_of(today)
        and level > earned.level {
      future.has_level(:earned, level) == any route in routes {
        route.tier.level >= level and completes(future.more, route, member.program)
      }
    }
  }
}

// What the member buys by the last day of their held or earned tier keeps it at least that high on
// the day after, exactly when it completes one of the routes.
pub spec fn is_exact_renewal(
  due: Renewal,
  kind: TierKind,
  tier: Tier,
  member: Member,
  today: Day,
) -> Bool {
  every future: Future {
    if future.follows(member, today) and future.is_in_time_for(due.falls_on) {
      future.has_level(kind, tier.level)
        == any route in due.routes { completes(future.more, route, member.program) }
    }
  }
}
