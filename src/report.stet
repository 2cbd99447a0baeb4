// Puts a standing into words that a member can read.
import printf
import time { Date }
import ./loyalty/loyalty {
  Amount, Basis, Claim, Credit, Period, RefundLoss, Renewal, Route, Standing, Tier,
}

pub fn describe(name: Str, standing: Standing, visit_minimum: Amount, shows_history: Bool) -> Text {
  lines = summary_lines(name, standing)
    + minimum_lines(visit_minimum)
    + claim_lines(standing, shows_history)
    + loss_lines(standing, shows_history)
    + route_lines(standing)

  // Names and ids come from the input, and mustn't be able to forge a line.
  lines.map(line => printf.replace_control_chars(line)).join("\n") + "\n"
}

fn summary_lines(name: Str, standing: Standing) -> List<Text> {
  why = if standing.held_by is some(held) {
    reason(held.basis)
  } else {
    "no claim to a higher tier"
  }

  [
    "{name} is {standing.tier.name} on {standing.date}: {why}",
    "  This year ({standing.year.first} to {standing.year.last}): {total(standing.year_credit)}",
    "  Lifetime: {total(standing.lifetime_credit)}",
  ]
}

fn minimum_lines(visit_minimum: Amount) -> List<Text> {
  if visit_minimum == 0 { return [] }
  ["  A visit is a purchase of {visit_minimum.text().with_commas()} or more."]
}

fn claim_lines(standing: Standing, shows_history: Bool) -> List<Text> {
  held = standing.claims.filter(each => each.holds_on(standing.date))
  ended = standing.claims.filter(each => shows_history and each.ends_before(standing.date))
  section("Claims", held.map(claim_line)) + section("Ended claims", ended.map(claim_line))
}

fn loss_lines(standing: Standing, shows_history: Bool) -> List<Text> {
  shown =
    standing.refund_losses.filter(loss => shows_history or is_recent(loss.date, standing.year))
  section("Lost to refunds", shown.map(loss_line))
}

// The date is in this qualifying year or the one before. Each starts on the first of a month.
fn is_recent(date: Date, this_year: Period) -> Bool {
  (date.year + 1, date.month) >= (this_year.first.year, this_year.first.month)
}

fn route_lines(standing: Standing) -> List<Text> {
  upgrades = upgrade_lines(standing)
  due = standing.renewal else return ["  {standing.tier.name} needs no renewal."] + upgrades
  var lines = renewal_lines(standing.tier.name, standing.tier, due, standing)
  if standing.earned_renewal is some(earned_due) {
    earned = standing.earned_tier
    lines += renewal_lines("{earned.name} as the earned tier", earned, earned_due, standing)
  }

  lines + upgrades
}

fn upgrade_lines(standing: Standing) -> List<Text> {
  title = if standing.earned_tier == standing.tier {
    "To move up"
  } else {
    "To move up from {standing.earned_tier.name} as the earned tier"
  }

  section(title, standing.upgrades.map(route => "{route.tier.name}: {route_line(route, standing)}"))
}

fn renewal_lines(goal: Str, kept: Tier, due: Renewal, standing: Standing) -> List<Text> {
  title = "To keep {goal}, and not drop to {due.falls_to.name} on {due.falls_on}"
  var choices = due.routes.map(route => renewal_line(route, kept, standing))
  for edit choice in choices[1..] { choice = "or {choice}" }
  section(title, choices)
}

fn section(title: Str, items: [Text]) -> List<Text> {
  if items.is_empty() { return [] }
  ["  {title}:"] + items.map(item => "    {item}")
}

fn claim_line(held: Claim) -> Text {
  until = if held.ends is some(last) { "through {last}" } else { "for life" }
  "{held.tier.name} from {held.starts} {until}: {reason(held.basis)}"
}

fn loss_line(loss: RefundLoss) -> Text {
  amounts = Map.of(loss.parts, part => (part.purchase, part.amount))
  refunds = loss.purchases.map(id => {
    if amounts.get(id) is some(amount) { "{amount.text().with_commas()} of {id}" } else { id }
  })

  "{loss.date}: {loss.to.name} in place of {loss.from.name}, after the refund of {refunds.join(", ")}"
}

fn reason(basis: Basis) -> Text {
  match basis {
    :qualified(year) => "met the threshold in qualifying year {year}"
    :soft_landing(higher) => "dropped one level from {higher.name} at the yearly review"
    :lifetime => "met the lifetime threshold"
    :trial(id) => "lent by trial {id}"
    :won_trial(id) => "met the target of trial {id}"
  }
}

fn renewal_line(route: Route, kept: Tier, standing: Standing) -> Text {
  line = route_line(route, standing)
  if route.tier == kept { line } else { "{line}, which earns {route.tier.name}" }
}

fn route_line(route: Route, standing: Standing) -> Text {
  opens = if route.opens > standing.date { ", counting from {route.opens}" } else { "" }
  closes = if route.closes is some(last) { " by {last}" } else { "" }
  goal = match route.way {
    :yearly => "yearly threshold"
    :trial(id) => "target of trial {id}"
    :lifetime => "lifetime threshold"
  }

  "{lacking(route.shortfall)}{closes} ({goal}{opens})"
}

fn total(credit: Credit) -> Text {
  "spent {credit.spend.text().with_commas()} in {credit.visits.with_noun("visit", "visits")}"
}

fn lacking(shortfall: Credit) -> Text {
  var parts = List<Text>()
  if shortfall.spend > 0 {
    parts.push("spend {shortfall.spend.text().with_commas()} more")
  }

  if shortfall.visits > 0 {
    parts.push("make {shortfall.visits.with_noun("more visit", "more visits")}")
  }

  parts.join(" and ")
}
