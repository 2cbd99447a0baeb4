// The rules that compare two standings. Each makes the same calls as a user of the library would.
// They're here to be proved, so nothing calls them.
import ./calendar { Day }
import ./claims { Claim }
import ./entitlement { credit_keeps_levels, for_life, has_earned, is_entitled }
import ./future { Future, completes }
import ./ledger { Purchase }
import ./member { Member }
import ./rules
import ./standing { Standing }

pub fn buying_never_lowers_a_tier(member: Member, id: Str, purchase: Purchase, today: Day) -> Bool {
  claim result

  var buyer = copy member
  buyer.purchase(id, purchase) catch _ {}

  // No period has lost credit, so the buyer is entitled to all that they were before.
  proof credit_keeps_levels(member, today, buyer, today)
  prove every level: Size {
    if is_entitled(member, today, level, today) { is_entitled(buyer, today, level, today) }
  }

  Standing.new(buyer, today).tier.level >= Standing.new(member, today).tier.level
}

// From the day of a refund, the tier and the credit are as if there had been no purchase.
pub fn a_returned_purchase_gains_nothing(
  member: Member,
  id: Str,
  purchase: Purchase,
  refunded: Day,
  today: Day,
) -> Bool {
  require purchase.date <= refunded <= today

  claim succeeds == member.ledger.can_add(id, purchase)
  claim if succeeds { result }

  var returner = copy member
  returner.purchase(id, purchase)
  returner.refund(id, refunded)
  (with_it, without) = (Standing.new(returner, today), Standing.new(member, today))
  proof credit_keeps_levels(member, today, returner, today)
  proof credit_keeps_levels(returner, today, member, today)
  prove every level: Size {
    is_entitled(returner, today, level, today) == is_entitled(member, today, level, today)
  }

  prove with_it.tier.level == without.tier.level
  with_it.tier == without.tier
    and with_it.year_credit == without.year_credit
    and with_it.lifetime_credit == without.lifetime_credit
}

// Lifetime status lasts from one day to any later one, unless a refund comes between them.
pub proof fn lifetime_status_lasts(member: Member, held: Claim, today: Day, later: Day) {
  require today <= later and not member.ledger.has_refund_between(today, later)

  claim if Standing.new(member, today) returns first
      and Standing.new(member, later) returns second {
    if first.claims.has(held) and held.basis is :lifetime { second.tier.level >= held.tier.level }
  }

  member.ledger.credit_only_grows(today, later)
  prove if rules.is_backed(held, member, today) and held.basis is :lifetime {
    for_life(member, later, held.tier.level) and is_entitled(member, later, held.tier.level, later)
  }
}

// Unless a refund comes between two days, an earned tier loses at most one level for each review.
pub proof fn a_review_takes_one_level_at_most(member: Member, held: Claim, today: Day, later: Day) {
  require today <= later and not member.ledger.has_refund_between(today, later)

  spec calendar = member.program.calendar()
  spec reviews = calendar.year_of(later) - calendar.year_of(today)
  claim if Standing.new(member, today) returns first
      and Standing.new(member, later) returns second {
    if first.claims.has(held) and held.is_earned() and held.holds_on(today) {
      second.tier.level >= held.tier.level - reviews
    }
  }

  member.ledger.credit_only_grows(today, later)
  prove if has_earned(member, today, held.tier.level, calendar.year_of(today))
      and held.tier.level > reviews {
    is_entitled(member, later, held.tier.level - reviews, later)
  }
}

// In the rest of this year, purchases reach a higher level exactly when they complete a route that
// goes at least that high.
pub fn an_upgrade_is_exact(
  member: Member,
  today: Day,
  ids: [Text],
  more: [Purchase],
  date: Day,
  level: Size,
) -> ProofOnly<Bool> {
  proved require is_up_to_date(member, today) and ids.size == more.size
  proved require today <= date and every each in more { today <= each.date <= date }

  claim if succeeds { result }

  now = Standing.new(member, today)
  then = Standing.new(after_buying(member, today, ids, more, date), date)
  proof_only(
    if level > now.tier.level and now.year.has(date) {
      (then.tier.level >= level)
        == any route in now.upgrades { route.tier.level >= level and completes(more, route) }
    }
  )
}

// Purchases by a tier's last day keep it, or give a higher one, exactly when they complete a route.
pub fn a_renewal_is_exact(
  member: Member,
  today: Day,
  ids: [Text],
  more: [Purchase],
  date: Day,
) -> ProofOnly<Bool> {
  proved require is_up_to_date(member, today) and ids.size == more.size
  proved require today <= date and every each in more { today <= each.date < date }

  claim if succeeds { result }

  now = Standing.new(member, today)
  then = Standing.new(after_buying(member, today, ids, more, date), date)
  proof_only(
    if now.renewal is some(due) and due.falls_on == date {
      (then.tier.level >= now.tier.level) == any route in due.routes { completes(more, route) }
    }
  )
}

// The same holds for the earned tier, whatever is on loan.
pub fn an_earned_renewal_is_exact(
  member: Member,
  today: Day,
  ids: [Text],
  more: [Purchase],
  date: Day,
) -> ProofOnly<Bool> {
  proved require is_up_to_date(member, today) and ids.size == more.size
  proved require today <= date and every each in more { today <= each.date < date }

  claim if succeeds { result }

  now = Standing.new(member, today)
  then = Standing.new(after_buying(member, today, ids, more, date), date)
  proof_only(
    if now.earned_renewal is some(due) and due.falls_on == date {
      (then.earned_tier.level >= now.earned_tier.level)
        == any route in due.routes { completes(more, route) }
    }
  )
}

// The member has no purchase, refund or offer that's dated after `today`.
pub spec fn is_up_to_date(member: Member, today: Day) -> Bool {
  member.ledger.ends_by(today) and every _, trial in member.trials { trial.offer.starts <= today }
}

fn after_buying(member: Member, today: Day, ids: [Text], more: [Purchase], date: Day) -> Member {
  proved require is_up_to_date(member, today) and ids.size == more.size
  proved require today <= date and every each in more { today <= each.date <= date }

  claim if succeeds { Future { buyer: result, more, date }.follows(member, today) }

  proof member.ledger.credit_stays(today, date)
  var buyer = copy member
  for at, purchase in more {
    invariant identical(buyer.program, member.program) and identical(buyer.trials, member.trials)
    invariant buyer.ledger.continues(date, member.ledger, today, more[..at])

    buyer.purchase(ids[at], purchase)
  }

  buyer
}
