// What a member still has to do to keep their tier, or to reach a higher one.
part proofs/routes

import time { Date }
import ./calendar { Day, Period, Year, all_time }
import ./claims { TierKind }
import ./credit { Credit }
import ./entitlement {
  by_trial, for_life, has_earned, is_tier_owed, level_left, qualifies, runs_out,
}
import ./future { Future, are_exact_upgrades, completes, is_exact_renewal }
import ./member { Member }
import ./program { Tier }
import ./trial { Trial }

pub type Way = yearly | trial(Text) | lifetime

// One way to a new claim: earn `shortfall` more, on the days from `opens` through `closes`.
pub data Route { tier: Tier, way: Way, shortfall: Credit, opens: Date, closes: Date? }

fn Route.closing_by(self, last: Date) -> Route {
  Route { ..self, closes: min(@closes else last, last) }
}

// The route is to a higher tier, and is open now. It closes with the year or its offer, unless it's
// for life.
pub spec fn Route.leads_up(self, earned: Tier, member: Member, today: Day) -> Bool {
  calendar = member.program.calendar()
  member.program.has_tier(@tier) and @tier.level > earned.level and @opens == today and match @way {
    :yearly => @closes == calendar.last_day(calendar.year_of(today))
    :lifetime => @closes is none
    :trial(id) => member.trials.get(id) is some(trial) and @closes == trial.offer.ends
  }
}

pub data Renewal {
  routes: List<Route>,  // any one of these keeps the tier past its last day, or gives a higher one
  falls_to: Tier,       // the tier on the day after, if the member does nothing
  falls_on: Date,
}

// Returns what it takes to keep the member's held or earned tier, whose last day is `ends`.
pub fn renewal(member: Member, kind: TierKind, tier: Tier, ends: Date, today: Day) -> Renewal {
  proved require today <= ends and member.program.has_tier(tier)
  proved require runs_out(member, today, kind, tier.level, ends)
  proved require member.program.calendar().year_of(ends) <= 9997

  claim ends.plus_days(1) == result.falls_on
  claim is_exact_renewal(result, kind, tier, member, today)
  claim every route in result.routes { route.closes is some(last) and last <= ends }
  claim is_tier_owed(result.falls_to, member, today, kind, result.falls_on)

  // Buying never lends a tier, so the routes are the same for either kind.
  falls_on = day_after(ends)
  routes = renewal_routes(member, tier, ends, falls_on, today)
  proof renewal_is_exact(routes, tier, ends, falls_on, member, today)
  proof closing_changes_nothing(routes, ends, member)
  Renewal {
    // Credit that came later would only win the tier back, after a gap.
    routes: routes.map(route => route.closing_by(ends)),
    falls_to: member.tier_if_idle(kind, today, falls_on),
    falls_on,
  }
}

fn day_after(ends: Date) -> Date {
  proved require ends.year <= 9998

  claim ends.plus_days(1) == result and every date: Date { (date < result) == (date <= ends) }

  ends.plus_days(1) else panic("a claim ends before the last date")
}

// Returns each way to earn, by `ends`, something that leaves at least this tier on `falls_on`.
fn renewal_routes(
  member: Member,
  tier: Tier,
  ends: Date,
  falls_on: Date,
  today: Day,
) -> List<Route> {
  proved require member.program.has_tier(tier) and today <= ends and ends.plus_days(1) == falls_on
  proved require member.program.calendar().year_of(ends) <= 9997

  claim lists_renewals(result, tier, ends, falls_on, member, today)

  var routes = trial_renewals(member, tier, falls_on, today)
  routes += yearly_renewals(member, tier, ends, falls_on, today)

  // The sort is stable, so a tier's trials stay in order of id, and ahead of its years.
  routes.sort_by(route => route.tier.level)
  if lifetime_renewal(member, tier, today) is some(route) { routes.push(route) }
  routes
}

// Returns the routes to each tier above the member's earned one, lowest first. A tier's open trials
// come before its yearly threshold, and that before its lifetime one.
pub fn upgrades(member: Member, earned: Tier, today: Day) -> List<Route> {
  spec this_year = member.program.calendar().year_of(today)

  proved require not has_earned(member, today, earned.level + 1, this_year)

  claim are_exact_upgrades(result, earned, member, today)
  claim every route in result { route.leads_up(earned, member, today) }
  claim lists_upgrades(result, earned, member, today)

  if earned.level >= member.program.top_level() { return [] }
  var routes = trial_routes(member, today, trial => trial.tier.level > earned.level)
  routes += threshold_upgrades(member, earned, today)

  // The sort is stable, so a tier's trials stay in order of id, and ahead of its thresholds.
  routes.sort_by(route => route.tier.level)
  proof upgrades_are_exact(routes, earned, member, today)
  routes
}

fn threshold_upgrades(member: Member, earned: Tier, today: Day) -> List<Route> {
  claim every route in result { is_upgrade(route, member, today) }
  claim every route in result { route.leads_up(earned, member, today) }
  claim every level in earned.level + 1..=member.program.top_level() {
    has_routes(result, level, member)
  }

  year = member.program.calendar().year_of(today)
  var routes = List<Route>()
  for level in earned.level + 1..=member.program.top_level() {
    tier = member.program.tier(level)
    routes.push(yearly_route(member, tier, year, today))
    if lifetime_route(member, tier, today) is some(route) { routes.push(route) }
  }

  routes
}

// Returns a route for each open trial that, if won, would leave at least this tier on `falls_on`.
fn trial_renewals(member: Member, tier: Tier, falls_on: Date, today: Day) -> List<Route> {
  claim every route in result { is_trial_renewal(route, tier, falls_on, member, today) }
  claim lists_trials(result, tier, falls_on, member, today)

  calendar = member.program.calendar()
  trial_routes(member, today, trial => trial.level_if_won(calendar, falls_on) >= tier.level)
}

// Returns a route for each year whose credit could still support the tier on `falls_on`.
fn yearly_renewals(
  member: Member,
  tier: Tier,
  ends: Date,
  falls_on: Date,
  today: Day,
) -> List<Route> {
  proved require member.program.has_tier(tier) and today <= ends and ends.plus_days(1) == falls_on
  proved require member.program.calendar().year_of(ends) <= 9997

  claim every route in result { is_yearly_renewal(route, tier, falls_on, member, today) }
  claim lists_years(result, tier, ends, falls_on, member, today)

  calendar = member.program.calendar()
  this_year = calendar.year_of(today)

  // A tier that's earned in one year holds through the next.
  year_before = calendar.year_of(falls_on) - 1
  var routes = List<Route>()
  for year in max(year_before, this_year)..=calendar.year_of(ends) {
    invariant every done in max(year_before, this_year)..year { has_year(routes, done, member) }

    routes.push(yearly_route(member, tier, year, today))
  }

  // After that it drops a level a year, so each earlier year has to earn one level more.
  for level in tier.level + 1..=member.program.top_level() {
    invariant every done in this_year..=calendar.year_of(ends) {
      if level_needed(done, tier, falls_on, member) < level { has_year(routes, done, member) }
    }

    year = year_before - (level - tier.level)
    if year < this_year { break }
    routes.push(yearly_route(member, member.program.tier(level), year, today))
  }

  routes
}

// Lifetime status in a higher tier keeps this one too. The lowest that has it is the easiest.
fn lifetime_renewal(member: Member, tier: Tier, today: Day) -> Route? {
  proved require member.program.has_tier(tier)

  claim if result is some(route) {
    route.tier.level >= tier.level and is_lifetime(route, member, today)
  }

  claim every level in tier.level..=member.program.top_level() {
    if member.program.terms_of(level).lifetime is not none {
      result is some(route) and route.tier.level <= level
    }
  }

  for level in tier.level..=member.program.top_level() {
    if lifetime_route(member, member.program.tier(level), today) is some(route) { return route }
  }

  none
}

fn yearly_route(member: Member, tier: Tier, year: Year, today: Day) -> Route {
  proved require member.program.has_tier(tier)

  claim if year >= member.program.calendar().year_of(today) {
    member.program.calendar().year_of(result.opens) == year
  }

  claim result.tier == tier and result.way == :yearly and is_yearly(result, year, member, today)

  period = member.program.calendar().period(year)
  threshold = member.program.terms_of(tier.level).yearly
  shortfall = member.ledger.credit(period, today).shortfall(threshold)
  Route { tier, way: :yearly, shortfall, opens: max(period.first, today), closes: period.last }
}

fn lifetime_route(member: Member, tier: Tier, today: Day) -> Route? {
  claim (result is none) == (member.program.terms_of(tier.level).lifetime is none)
  claim if result is some(route) { route.tier == tier and is_lifetime(route, member, today) }

  threshold = try member.program.terms_of(tier.level).lifetime
  shortfall = member.ledger.credit(all_time, today).shortfall(threshold)
  Route { tier, way: :lifetime, shortfall, opens: today, closes: none }
}

// Returns a route for each open trial that's wanted, in the byte order of their ids.
fn trial_routes(member: Member, today: Day, is_wanted: fn(Trial) -> Bool) -> List<Route> {
  claim every route in result {
    is_open_trial(route, member, today) and route.way is :trial(id) and is_wanted(member.trials[id])
  }

  claim every id, trial in member.trials {
    if trial.period().has(today) and is_wanted(trial) { has_trial(result, id) }
  }

  ids = member.trial_ids()
  var routes = List<Route>()
  for at, id in ids {
    invariant every done in ids[..at] {
      if member.trials[done].period().has(today) and is_wanted(member.trials[done]) {
        has_trial(routes, done)
      }
    }

    trial = member.trials[id]
    if trial.period().has(today) and is_wanted(trial) {
      routes.push(trial_route(member, id, today))
    }
  }

  routes
}

fn trial_route(member: Member, id: Str, today: Day) -> Route {
  proved require member.trials.has(id) and member.trials[id].period().has(today)

  claim result.way == :trial(id) and is_open_trial(result, member, today)

  trial = member.trials[id]
  shortfall = member.ledger.credit(trial.period(), today).shortfall(trial.offer.target)
  Route { tier: trial.tier, way: :trial(id), shortfall, opens: today, closes: trial.offer.ends }
}
