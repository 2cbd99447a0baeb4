// Why the routes are exact: each aims at one threshold, and no threshold that could help is left
// out.
part of routes

// Whatever the member buys, it completes the route exactly when the period's credit meets the
// target.
spec fn aims_at(route: Route, target: Credit, period: Period, member: Member, today: Day) -> Bool {
  every future: Future {
    if future.follows(member, today) {
      completes(future.more, route) == future.meets(target, period)
    }
  }
}

spec fn is_yearly(route: Route, year: Year, member: Member, today: Day) -> Bool {
  route.way == :yearly
    and 1 <= route.tier.level <= member.program.top_level()
    and aims_at(
      route,
      member.program.terms_of(route.tier.level).yearly,
      member.program.calendar().period(year),
      member,
      today,
    )
}

spec fn is_lifetime(route: Route, member: Member, today: Day) -> Bool {
  route.way == :lifetime
    and 1 <= route.tier.level <= member.program.top_level()
    and member.program.terms_of(route.tier.level).lifetime is some(threshold)
    and aims_at(route, threshold, all_time, member, today)
}

spec fn is_upgrade(route: Route, member: Member, today: Day) -> Bool {
  is_yearly(route, member.program.calendar().year_of(today), member, today)
    or is_lifetime(route, member, today)
}

spec fn has_routes(routes: [Route], level: Int, member: Member) -> Bool {
  1 <= level <= member.program.top_level()
    and (any route in routes { route.tier.level == level and route.way == :yearly })
    and if member.program.terms_of(level).lifetime is not none {
      any route in routes { route.tier.level == level and route.way == :lifetime }
    }
}

// Buying from today on adds nothing to a period that's over.
proof fn past_is_settled(future: Future, member: Member, today: Day) {
  require future.follows(member, today)

  claim every period: Period {
    if period.last < today {
      future.buyer.ledger.cents(period, future.date) == member.ledger.cents(period, today)
        and future.buyer.ledger.visits(period, future.date) == member.ledger.visits(period, today)
    }
  }
}

spec fn lists_upgrades(routes: [Route], current: Tier, member: Member, today: Day) -> Bool {
  (every route in routes { is_upgrade(route, member, today) })
    and every level in current.level + 1..=member.program.top_level() {
      has_routes(routes, level, member)
    }
}

proof fn upgrades_are_exact(routes: [Route], current: Tier, member: Member, today: Day) {
  require not is_entitled(member, today, current.level + 1, today)
  require lists_upgrades(routes, current, member, today)

  claim are_exact_upgrades(routes, current, member, today)

  spec calendar = member.program.calendar()
  prove every future: Future, level: Size {
    if future.follows(member, today)
        and calendar.year_of(future.date) == calendar.year_of(today)
        and level > current.level {
      future.has_level(level)
        == any route in routes { route.tier.level >= level and completes(future.more, route) }
    }
  } by {
    upgrade_is_exact(future, level, routes, current, member, today)
  }
}

proof fn upgrade_is_exact(
  future: Future,
  level: Size,
  routes: [Route],
  current: Tier,
  member: Member,
  today: Day,
) {
  spec year = member.program.calendar().year_of(today)

  require not is_entitled(member, today, current.level + 1, today)
  require lists_upgrades(routes, current, member, today)
  require future.follows(member, today) and member.program.calendar().year_of(future.date) == year
  require level > current.level

  claim future.has_level(level)
    == any route in routes { route.tier.level >= level and completes(future.more, route) }

  past_is_settled(future, member, today)
  prove every route in routes {
    if route.tier.level >= level and completes(future.more, route) { future.has_level(level) }
  } by {
    prove if route.way == :yearly { qualifies(future.buyer, future.date, route.tier.level, year) }
  }

  prove not is_lent(future.buyer, future.date, level, future.date)
  prove not by_trial(future.buyer, future.date, level, year)
  prove every earned: Size, earned_in: Year {
    if qualifies(future.buyer, future.date, earned, earned_in)
        and level <= level_left(earned, earned_in, year) {
      earned_in == year
        and any route in routes { route.tier.level >= level and completes(future.more, route) }
    }
  } by {
    prove if earned_in < year { qualifies(member, today, earned, earned_in) }
    prove has_routes(routes, earned, member)
  }
}
