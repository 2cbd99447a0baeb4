// The rules that compare two standings. Each makes the same calls as a user of the library would.
// They're here to be proved, so nothing calls them.
import ./calendar { Day, Period, is_eve }
import ./claims { Claim }
import ./credit { Amount }
import ./entitlement {
  credit_keeps_levels, for_life, has_earned, has_one_level, is_entitled, is_unrefunded,
}
import ./future { Future, completes, continues, credit_stays }
import ./ledger { PartRefund, Purchase }
import ./losses { costs_nothing, is_at_stake }
import ./member { Member }
import ./rules
import ./standing { Standing }

pub type Refund = part(PartRefund) | rest(Day)

spec fn Refund.date(self) -> Day {
  match self {
    :part(part) => part.date
    :rest(date) => date
  }
}

inline fn Refund.record(self, edit member: Member, id: Str) {
  match self {
    :part(part) => member.refund_part(id, part)
    :rest(date) => member.refund(id, date)
  }
}

pub fn buying_never_lowers_a_tier(member: Member, id: Str, purchase: Purchase, today: Day) -> Bool {
  claim result

  var buyer = copy member
  buyer.purchase(id, purchase) catch _ {}

  // No period has lost credit, so the buyer is entitled to all that they were before.
  proof credit_keeps_levels(member, today, buyer, today)
  prove every level: Size {
    if is_entitled(member, today, level, today) { is_entitled(buyer, today, level, today) }
  }

  Standing.new(buyer, today).tier.level >= Standing.new(member, today).tier.level
}

// From the day of a refund, the tiers and the credit are as if there had been no purchase.
pub fn a_returned_purchase_gains_nothing(
  member: Member,
  id: Str,
  purchase: Purchase,
  refunded: Day,
  today: Day,
) -> Bool {
  require purchase.date <= refunded <= today

  claim succeeds == member.ledger.can_add(id, purchase)
  claim if succeeds { result }

  var returner = copy member
  returner.purchase(id, purchase)
  returner.refund(id, refunded)
  stand_alike(returner, member, today)
}

// Once its part refunds have come, a purchase gives the tiers and the credit of one for what's
// left. If they took it all, it's as if there had been no purchase. This leaves out a visit that's
// refunded to below the minimum, since it stays a visit.
pub fn part_refunds_leave_a_smaller_purchase(
  member: Member,
  id: Str,
  purchase: Purchase,
  parts: [PartRefund],
  left: Amount,
  today: Day,
) -> Bool {
  proved require purchase.amount > 0 and purchase.date <= today
  proved require every part in parts { part.date <= today }
  proved require left.units == purchase.amount.units - parts.sum(part => part.amount.units)
  proved require not (0 < left < member.program.visit_minimum() <= purchase.amount)

  claim if succeeds { result }

  var returner = copy member, keeper = copy member
  returner.purchase(id, purchase)
  for at, part in parts {
    invariant returner.ledger.entries.get(id) is some(entry)
      and entry.purchase == purchase
      and entry.refunded is none
      and entry.cents(today) == purchase.amount.units - parts[..at].sum(done => done.amount.units)
      and returner.ledger.exceeds_by_entry(member.ledger, entry, today)

    returner.refund_part(id, part)
  }

  if left > 0 { keeper.purchase(id, Purchase { ..purchase, amount: left }) }
  stand_alike(returner, keeper, today)
}

// Whatever refunds are tried, in any order, a period keeps all the credit that it had without their
// purchase, and gains none over what it had with it.
pub fn refunds_take_no_more_than_was_earned(
  member: Member,
  id: Str,
  purchase: Purchase,
  refunds: [Refund],
  today: Day,
) -> ProofOnly<Bool> {
  claim succeeds == member.ledger.can_add(id, purchase)
  claim if succeeds { result }

  var buyer = copy member
  buyer.purchase(id, purchase)
  var returner = copy buyer
  for refund in refunds {
    invariant returner.ledger.entries.get(id) is some(entry)
      and entry.purchase == purchase
      and returner.ledger.exceeds_by_entry(member.ledger, entry, today)

    spec before = returner.ledger
    refund.record(edit returner, id) catch _ { continue }
    match refund {
      :part(part) => {
        proof returner.ledger.part_follows_entry(before, member.ledger, id, part, today)
      }
      :rest(date) => {
        proof returner.ledger.rest_follows_entry(before, member.ledger, id, date, today)
      }
    }
  }

  proof_only(
    returner.ledger.covers(today, member.ledger, today)
      and buyer.ledger.covers(today, returner.ledger, today)
  )
}

// The lifetime credit gains all that part refunds leave of a purchase, however little that is.
// It gains a visit just when the purchase was made for the minimum or more.
pub fn a_visit_goes_by_the_original_amount(
  member: Member,
  id: Str,
  purchase: Purchase,
  parts: [PartRefund],
  today: Day,
) -> ProofOnly<Bool> {
  spec left = purchase.amount.units - parts.sum(part => part.amount.units)

  proved require purchase.date <= today and every part in parts { part.date <= today }
  proved require parts.is_empty() or left > 0

  claim if succeeds { result }

  var buyer = copy member
  buyer.purchase(id, purchase)
  spec is_visit = purchase.amount >= member.program.visit_minimum()
  for at, part in parts {
    invariant buyer.ledger.entries.get(id) is some(entry)
      and entry.purchase == purchase
      and entry.is_visit == is_visit
      and entry.refunded is none
      and entry.cents(today) == purchase.amount.units - parts[..at].sum(done => done.amount.units)
      and buyer.ledger.exceeds_by_entry(member.ledger, entry, today)

    buyer.refund_part(id, part)
  }

  before = Standing.new(member, today).lifetime_credit
  after = Standing.new(buyer, today).lifetime_credit
  proof_only(
    after.spend.units == before.spend.units + left
      and after.visits == before.visits + if is_visit { 1 } else { 0 }
  )
}

// On no day does a purchase below the minimum give a visit, and none of its refunds costs one.
pub fn a_small_purchase_never_changes_visits(
  member: Member,
  id: Str,
  purchase: Purchase,
  refunds: [Refund],
  period: Period,
  today: Day,
) -> ProofOnly<Bool> {
  proved require purchase.amount < member.program.visit_minimum()

  claim succeeds == member.ledger.can_add(id, purchase)
  claim if succeeds { result }

  var buyer = copy member
  buyer.purchase(id, purchase)
  for refund in refunds {
    invariant buyer.ledger.entries.get(id) is some(entry) and not entry.is_visit
    invariant buyer.ledger.visits(period, today) == member.ledger.visits(period, today)

    refund.record(edit buyer, id) catch _ {}
  }

  proof_only(buyer.ledger.visits(period, today) == member.ledger.visits(period, today))
}

// No period's credit differs, so neither do the levels that are owed.
fn stand_alike(member: Member, other: Member, today: Day) -> Bool {
  proved require identical(other.program, member.program) and identical(other.trials, member.trials)
  proved require other.ledger.covers(today, member.ledger, today)
    and member.ledger.covers(today, other.ledger, today)

  claim result

  (first, second) = (Standing.new(member, today), Standing.new(other, today))
  proof same_credit_gives_same_levels(member, other, today)
  prove first.tier.level == second.tier.level
  prove first.earned_tier.level <= second.earned_tier.level
  prove first.earned_tier.level >= second.earned_tier.level
  first.tier == second.tier
    and first.earned_tier == second.earned_tier
    and first.year_credit == second.year_credit
    and first.lifetime_credit == second.lifetime_credit
}

proof fn same_credit_gives_same_levels(member: Member, other: Member, today: Day) {
  require identical(other.program, member.program) and identical(other.trials, member.trials)
  require other.ledger.covers(today, member.ledger, today)
    and member.ledger.covers(today, other.ledger, today)

  spec year = member.program.calendar().year_of(today)
  claim every level: Size {
    has_earned(other, today, level, year) == has_earned(member, today, level, year)
      and is_entitled(other, today, level, today) == is_entitled(member, today, level, today)
  }

  // Each has at least the other's credit, and so at least the other's levels.
  credit_keeps_levels(member, today, other, today)
  credit_keeps_levels(other, today, member, today)  // and the other way around
}

// Lifetime status lasts from one day to any later one, unless a refund comes between them.
pub proof fn lifetime_status_lasts(member: Member, held: Claim, today: Day, later: Day) {
  require today <= later and not member.ledger.has_refund_between(today, later)

  claim if Standing.new(member, today) returns first
      and Standing.new(member, later) returns second {
    if first.claims.has(held) and held.basis is :lifetime { second.tier.level >= held.tier.level }
  }

  member.ledger.credit_only_grows(today, later)
  prove if rules.is_backed(held, member, today) and held.basis is :lifetime {
    for_life(member, later, held.tier.level) and is_entitled(member, later, held.tier.level, later)
  }
}

// Unless a refund comes between two days, the earned tier loses at most one level for each review.
// The tier that's held is no lower.
pub proof fn a_review_takes_one_level_at_most(member: Member, today: Day, later: Day) {
  require today <= later and not member.ledger.has_refund_between(today, later)

  spec calendar = member.program.calendar()
  spec reviews = calendar.year_of(later) - calendar.year_of(today)
  claim if Standing.new(member, today) returns first
      and Standing.new(member, later) returns second {
    second.tier.level >= second.earned_tier.level >= first.earned_tier.level - reviews
  }

  member.ledger.credit_only_grows(today, later)
  prove if Standing.new(member, today) returns first and first.earned_tier.level > reviews {
    has_earned(member, later, first.earned_tier.level - reviews, calendar.year_of(later))
  } by {
    credit_keeps_levels(member, today, member, later)
  }
}

// In the rest of this year, purchases earn a higher level exactly when they complete a route that
// goes at least that high, whatever is on loan. The same goes for holding a higher level.
pub fn an_upgrade_is_exact(
  member: Member,
  today: Day,
  ids: [Text],
  more: [Purchase],
  date: Day,
  level: Size,
) -> ProofOnly<Bool> {
  proved require is_up_to_date(member, today) and ids.size == more.size
  proved require today <= date and every each in more { today <= each.date <= date }

  claim if succeeds { result }

  now = Standing.new(member, today)
  buyer = after_buying(member, today, ids, more, date)
  then = Standing.new(buyer, date)
  spec is_completed = any route in now.upgrades {
    route.tier.level >= level and completes(more, route, member.program)
  }

  // Buying lends nothing, so a level above the one that's held can only be earned.
  prove if level > now.tier.level {
    (then.tier.level >= level) == (then.earned_tier.level >= level)
  }

  // This is the standing's own claim, for one future.
  prove if now.year.has(date) and level > now.earned_tier.level {
    Future { buyer, more, date }.has_level(:earned, level) == is_completed
  }

  proof_only(
    if now.year.has(date) {
      (if level > now.earned_tier.level { (then.earned_tier.level >= level) == is_completed })
        and if level > now.tier.level { (then.tier.level >= level) == is_completed }
    }
  )
}

// Purchases by a tier's last day keep it, or give a higher one, exactly when they complete a route.
pub fn a_renewal_is_exact(
  member: Member,
  today: Day,
  ids: [Text],
  more: [Purchase],
  date: Day,
) -> ProofOnly<Bool> {
  proved require is_up_to_date(member, today) and ids.size == more.size
  proved require today <= date and every each in more { today <= each.date < date }

  claim if succeeds { result }

  now = Standing.new(member, today)
  then = Standing.new(after_buying(member, today, ids, more, date), date)
  proof_only(
    if now.renewal is some(due) and due.falls_on == date {
      (then.tier.level >= now.tier.level)
        == any route in due.routes { completes(more, route, member.program) }
    }
  )
}

// The same holds for the earned tier, whatever is on loan.
pub fn an_earned_renewal_is_exact(
  member: Member,
  today: Day,
  ids: [Text],
  more: [Purchase],
  date: Day,
) -> ProofOnly<Bool> {
  proved require is_up_to_date(member, today) and ids.size == more.size
  proved require today <= date and every each in more { today <= each.date < date }

  claim if succeeds { result }

  now = Standing.new(member, today)
  then = Standing.new(after_buying(member, today, ids, more, date), date)
  proof_only(
    if now.earned_renewal is some(due) and due.falls_on == date {
      (then.earned_tier.level >= now.earned_tier.level)
        == any route in due.routes { completes(more, route, member.program) }
    }
  )
}

// A member is never told that they lost a tier above the one that they held the day before.
pub fn a_lost_tier_was_held(member: Member, eve: Day, today: Day) -> ProofOnly<Bool> {
  claim result

  held = Standing.new(member, eve).tier
  losses = Standing.new(member, today).refund_losses
  prove every loss in losses {
    if is_eve(eve, loss.date) { is_entitled(member, eve, loss.from.level, eve) }
  } by {
    prove loss.is_right(member, today)
  }

  proof_only(
    every loss in losses {
      if is_eve(eve, loss.date) { loss.from.level <= held.level }
    }
  )
}

// Once a day's refunds are recorded, that day has a loss exactly when its tier is lower both than
// it was without them and than on the day before. The loss is from the lower of those two, and
// names those purchases.
pub fn a_loss_is_what_refunds_cost(
  member: Member,
  ids: [Text],
  refunds: [Refund],
  eve: Day,
  date: Day,
  today: Day,
) -> ProofOnly<Bool> {
  proved require ids.size == refunds.size and every refund in refunds { refund.date() == date }
  proved require is_eve(eve, date) and date <= today and member.ledger.takes_nothing_back(date)
  proved require every id in ids { member.ledger.was_bought_before(id, date) }

  claim if succeeds { result }

  returner = after_refunding(member, ids, refunds, date)
  (without, after) = (Standing.new(member, date).tier, Standing.new(returner, date).tier)
  held = Standing.new(returner, eve).tier
  before = if held.level < without.level { held } else { without }
  losses = Standing.new(returner, today).refund_losses
  proof has_one_level(returner, date, after.level)
  prove every level: Size {
    if level >= 1 {
      (before.level >= level)
        == (is_entitled(returner, eve, level, eve) and is_entitled(member, date, level, date))
    }
  }

  prove if after.level < before.level { not costs_nothing(returner, date) }
  prove every loss in losses {
    if loss.date == date {
      loss.from.level == before.level and loss.to.level == after.level
    }
  } by {
    prove is_at_stake(returner, date, loss.from.level)
    prove loss.from.level <= before.level
    prove loss.from.level >= before.level
  }

  proof_only(
    (after.level < before.level) == (any loss in losses { loss.date == date })
      and every loss in losses {
        if loss.date == date {
          loss.from == before
            and loss.to == after
            and every id: Text { loss.purchases.has(id) == ids.has(id) }
        }
      }
  )
}

fn after_refunding(member: Member, ids: [Text], refunds: [Refund], date: Day) -> Member {
  proved require ids.size == refunds.size and every refund in refunds { refund.date() == date }
  proved require member.ledger.takes_nothing_back(date)
  proved require every id in ids { member.ledger.was_bought_before(id, date) }

  claim if succeeds { is_unrefunded(member, result, date) }
  claim if succeeds {
    every id: Text { result.ledger.takes_back(id, date) == ids.has(id) }
  }

  proof member.ledger.nothing_to_undo(date)
  var returner = copy member
  for at, id in ids {
    invariant is_unrefunded(member, returner, date)
    invariant every each in ids { returner.ledger.was_bought_before(each, date) }
    invariant every each: Text {
      returner.ledger.takes_back(each, date) == ids[..at].has(each)
    }

    refunds[at].record(edit returner, id)
  }

  returner
}

// The member has no purchase, refund or offer that's dated after `today`.
pub spec fn is_up_to_date(member: Member, today: Day) -> Bool {
  member.ledger.ends_by(today) and every _, trial in member.trials { trial.offer.starts <= today }
}

fn after_buying(member: Member, today: Day, ids: [Text], more: [Purchase], date: Day) -> Member {
  proved require is_up_to_date(member, today) and ids.size == more.size
  proved require today <= date and every each in more { today <= each.date <= date }

  claim if succeeds { Future { buyer: result, more, date }.follows(member, today) }

  spec visit_minimum = member.program.visit_minimum()
  proof credit_stays(member.ledger, today, date, visit_minimum)
  var buyer = copy member
  for at, purchase in more {
    invariant continues(buyer.ledger, date, member.ledger, today, more[..at], visit_minimum)

    buyer.purchase(ids[at], purchase)
  }

  buyer
}
