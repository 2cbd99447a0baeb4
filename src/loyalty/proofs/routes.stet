// Why the routes are exact: each aims at one threshold, and no threshold that could help is left
// out.
part of routes

// Whatever the member buys, it completes the route exactly when the period's credit meets the
// target.
spec fn aims_at(route: Route, target: Credit, period: Period, member: Member, today: Day) -> Bool {
  every future: Future {
    if future.follows(member, today) {
      completes(future.more, route, member.program) == future.meets(target, period)
    }
  }
}

spec fn is_yearly(route: Route, year: Year, member: Member, today: Day) -> Bool {
  route.way == :yearly
    and 1 <= route.tier.level <= member.program.top_level()
    and aims_at(
      route,
      member.program.terms_of(route.tier.level).yearly,
      member.program.calendar().period(year),
      member,
      today,
    )
}

spec fn is_lifetime(route: Route, member: Member, today: Day) -> Bool {
  route.way == :lifetime
    and 1 <= route.tier.level <= member.program.top_level()
    and member.program.terms_of(route.tier.level).lifetime is some(threshold)
    and aims_at(route, threshold, all_time, member, today)
}

spec fn is_open_trial(route: Route, member: Member, today: Day) -> Bool {
  route.way is :trial(id)
    and member.trials.get(id) is some(trial)
    and route.tier == trial.tier
    and trial.offer.starts <= today <= trial.offer.ends
    and route.opens == today
    and route.closes == trial.offer.ends
    and aims_at(route, trial.offer.target, trial.period(), member, today)
}

spec fn is_upgrade(route: Route, member: Member, today: Day) -> Bool {
  is_open_trial(route, member, today)
    or is_yearly(route, member.program.calendar().year_of(today), member, today)
    or is_lifetime(route, member, today)
}

spec fn has_trial(routes: [Route], id: Str) -> Bool {
  any route in routes { route.way == :trial(id) }
}

spec fn has_routes(routes: [Route], level: Int, member: Member) -> Bool {
  1 <= level <= member.program.top_level()
    and (any route in routes { route.tier.level == level and route.way == :yearly })
    and if member.program.terms_of(level).lifetime is not none {
      any route in routes { route.tier.level == level and route.way == :lifetime }
    }
}

// Buying from today on adds nothing to a period that's over.
proof fn past_is_settled(future: Future, member: Member, today: Day) {
  require future.follows(member, today)

  claim every period: Period {
    if period.last < today {
      future.buyer.ledger.cents(period, future.date) == member.ledger.cents(period, today)
        and future.buyer.ledger.visits(period, future.date) == member.ledger.visits(period, today)
    }
  }
}

// Each route aims at a threshold or an open trial, and none above the earned tier is left out.
pub spec fn lists_upgrades(routes: [Route], earned: Tier, member: Member, today: Day) -> Bool {
  (every route in routes { is_upgrade(route, member, today) })
    and (every level in earned.level + 1..=member.program.top_level() {
      has_routes(routes, level, member)
    })
    and every id, trial in member.trials {
      if trial.tier.level > earned.level and trial.offer.starts <= today <= trial.offer.ends {
        has_trial(routes, id)
      }
    }
}

proof fn upgrades_are_exact(routes: [Route], earned: Tier, member: Member, today: Day) {
  spec calendar = member.program.calendar()

  require not has_earned(member, today, earned.level + 1, calendar.year_of(today))
  require lists_upgrades(routes, earned, member, today)

  claim are_exact_upgrades(routes, earned, member, today)

  prove every future: Future, level: Size {
    if future.follows(member, today)
        and calendar.year_of(future.date) == calendar.year_of(today)
        and level > earned.level {
      future.has_level(:earned, level) == any route in routes {
        route.tier.level >= level and completes(future.more, route, member.program)
      }
    }
  } by {
    upgrade_is_exact(future, level, routes, earned, member, today)
  }
}

proof fn upgrade_is_exact(
  future: Future,
  level: Size,
  routes: [Route],
  earned: Tier,
  member: Member,
  today: Day,
) {
  spec year = member.program.calendar().year_of(today)

  require not has_earned(member, today, earned.level + 1, year)
  require lists_upgrades(routes, earned, member, today)
  require future.follows(member, today) and member.program.calendar().year_of(future.date) == year
  require level > earned.level

  claim future.has_level(:earned, level) == any route in routes {
    route.tier.level >= level and completes(future.more, route, member.program)
  }

  past_is_settled(future, member, today)
  prove every route in routes {
    if route.tier.level >= level and completes(future.more, route, member.program) {
      future.has_level(:earned, level)
    }
  }

  prove if by_trial(future.buyer, future.date, level, year) {
    any route in routes {
      route.tier.level >= level and completes(future.more, route, member.program)
    }
  }

  prove every reached: Size, earned_in: Year {
    if qualifies(future.buyer, future.date, reached, earned_in)
        and level <= level_left(reached, earned_in, year) {
      earned_in == year and any route in routes {
        route.tier.level >= level and completes(future.more, route, member.program)
      }
    }
  } by {
    prove if earned_in < year { qualifies(member, today, reached, earned_in) }
    prove has_routes(routes, reached, member)
  }
}

// The level that a year has to earn, for `tier` to be left of it on `falls_on`.
spec fn level_needed(year: Int, tier: Tier, falls_on: Date, member: Member) -> Int {
  tier.level + max(0, member.program.calendar().year_of(falls_on) - year - 1)
}

spec fn is_yearly_renewal(
  route: Route,
  tier: Tier,
  falls_on: Date,
  member: Member,
  today: Day,
) -> Bool {
  calendar = member.program.calendar()
  year = calendar.year_of(route.opens)
  0 <= year <= min(9998, calendar.year_of(falls_on))
    and route.tier.level == level_needed(year, tier, falls_on, member)
    and is_yearly(route, year, member, today)
}

spec fn has_year(routes: [Route], year: Int, member: Member) -> Bool {
  any route in routes {
    route.way == :yearly and member.program.calendar().year_of(route.opens) == year
  }
}

spec fn lists_years(
  routes: [Route],
  tier: Tier,
  ends: Date,
  falls_on: Date,
  member: Member,
  today: Day,
) -> Bool {
  calendar = member.program.calendar()
  every year in calendar.year_of(today)..=calendar.year_of(ends) {
    if level_needed(year, tier, falls_on, member) <= member.program.top_level() {
      has_year(routes, year, member)
    }
  }
}

// The trial is open, and winning it would leave at least this tier on `falls_on`.
spec fn can_renew(trial: Trial, tier: Tier, falls_on: Date, member: Member, today: Day) -> Bool {
  calendar = member.program.calendar()
  trial.offer.starts <= today <= trial.offer.ends
    and tier.level <= level_left(
      trial.tier.level,
      calendar.year_of(trial.offer.ends),
      calendar.year_of(falls_on),
    )
}

spec fn is_trial_renewal(
  route: Route,
  tier: Tier,
  falls_on: Date,
  member: Member,
  today: Day,
) -> Bool {
  is_open_trial(route, member, today)
    and route.way is :trial(id)
    and member.trials.get(id) is some(trial)
    and can_renew(trial, tier, falls_on, member, today)
}

spec fn lists_trials(
  routes: [Route],
  tier: Tier,
  falls_on: Date,
  member: Member,
  today: Day,
) -> Bool {
  every id, trial in member.trials {
    if can_renew(trial, tier, falls_on, member, today) { has_trial(routes, id) }
  }
}

spec fn lists_renewals(
  routes: [Route],
  tier: Tier,
  ends: Date,
  falls_on: Date,
  member: Member,
  today: Day,
) -> Bool {
  (every route in routes {
    is_trial_renewal(route, tier, falls_on, member, today)
      or is_yearly_renewal(route, tier, falls_on, member, today)
      or (route.tier.level >= tier.level and is_lifetime(route, member, today))
  })
    and lists_trials(routes, tier, falls_on, member, today)
    and lists_years(routes, tier, ends, falls_on, member, today)
    and every level in 1..=member.program.top_level() {
      if level >= tier.level and member.program.terms_of(level).lifetime is not none {
        any route in routes { route.way == :lifetime and route.tier.level <= level }
      }
    }
}

proof fn renewal_is_exact(
  routes: [Route],
  tier: Tier,
  ends: Date,
  falls_on: Date,
  member: Member,
  today: Day,
) {
  require member.program.has_tier(tier) and runs_out(member, today, :earned, tier.level, ends)
  require today <= ends and every date: Date { (date < falls_on) == (date <= ends) }
  require lists_renewals(routes, tier, ends, falls_on, member, today)

  claim every future: Future {
    if future.follows(member, today) and future.is_in_time_for(falls_on) {
      future.has_level(:earned, tier.level)
        == any route in routes { completes(future.more, route, member.program) }
    }
  } by {
    a_route_keeps_the_tier(future, routes, tier, ends, member, today)
    nothing_else_keeps_the_tier(future, routes, tier, ends, member, today)
  }
}

proof fn a_route_keeps_the_tier(
  future: Future,
  routes: [Route],
  tier: Tier,
  ends: Date,
  member: Member,
  today: Day,
) {
  require future.follows(member, today)
    and lists_renewals(routes, tier, ends, future.date, member, today)

  claim every route in routes {
    if completes(future.more, route, member.program) { future.has_level(:earned, tier.level) }
  } by {
    spec calendar = member.program.calendar()
    if route.way == :yearly {
      // A yearly route qualifies the member in the year in which it opens.
      prove qualifies(future.buyer, future.date, route.tier.level, calendar.year_of(route.opens))
    } else if route.way == :lifetime {
      prove for_life(future.buyer, future.date, tier.level)
    } else {
      prove by_trial(future.buyer, future.date, tier.level, calendar.year_of(future.date))
    }
  }
}

proof fn nothing_else_keeps_the_tier(
  future: Future,
  routes: [Route],
  tier: Tier,
  ends: Date,
  member: Member,
  today: Day,
) {
  spec calendar = member.program.calendar()
  spec year = calendar.year_of(future.date)
  spec is_completed = any route in routes { completes(future.more, route, member.program) }

  require member.program.has_tier(tier) and runs_out(member, today, :earned, tier.level, ends)
  require today <= ends < future.date and every purchase in future.more { purchase.date <= ends }
  require future.follows(member, today)
    and lists_renewals(routes, tier, ends, future.date, member, today)

  claim if future.has_level(:earned, tier.level) { is_completed }

  past_is_settled(future, member, today)
  prove not has_earned(member, today, tier.level, year)
  prove if for_life(future.buyer, future.date, tier.level) { is_completed }
  prove if by_trial(future.buyer, future.date, tier.level, year) { is_completed }
  prove every earned: Size, earned_in: Year {
    if qualifies(future.buyer, future.date, earned, earned_in)
        and tier.level <= level_left(earned, earned_in, year) {
      is_completed
    }
  } by {
    prove if earned_in < calendar.year_of(today) { qualifies(member, today, earned, earned_in) }
    member.ledger.has_no_credit_ahead(today)
    prove earned_in <= calendar.year_of(ends)
    prove qualifies(
      future.buyer,
      future.date,
      level_needed(earned_in, tier, future.date, member),
      earned_in,
    )
  }
}

// Purchases that are made by a day complete the same routes if those close on that day.
proof fn closing_changes_nothing(routes: [Route], last: Date, member: Member) {
  claim every future: Future {
    if every purchase in future.more { purchase.date <= last } {
      (any route in routes { completes(future.more, route, member.program) })
        == any route in routes.map(each => each.closing_by(last)) {
          completes(future.more, route, member.program)
        }
    }
  } by {
    prove every route in routes {
      completes(future.more, route, member.program)
        == completes(future.more, route.closing_by(last), member.program)
    }
  }
}
