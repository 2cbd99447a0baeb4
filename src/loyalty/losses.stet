// The days on which refunds lowered a member's tier.
import time { Date }
import ./balance { Balance }
import ./calendar { Day, is_eve }
import ./credit { Amount }
import ./entitlement { credit_keeps_levels, has_level, is_entitled, is_unrefunded }
import ./ledger { Ledger }
import ./member { Member }
import ./program { Tier }

// The total that one day's refunds took of a purchase.
pub data RefundedPart { purchase: Text, amount: Amount }

pub data RefundLoss {
  date: Date,
  purchases: List<Text>,  // the ids of those refunded that day, in byte order
  from: Tier,  // the lower of the day before's tier, and that day's without the refunds
  to: Tier,  // the tier that they had
  parts: List<RefundedPart> = [],  // those purchases that didn't come back whole that day
}

// The member had a level on the day before `date`, and would have it on that day without its
// refunds, exactly when it's no higher than `at_stake`.
pub spec fn is_at_stake(member: Member, date: Day, at_stake: Int) -> Bool {
  every other: Member, eve: Day, level: Size {
    if level >= 1 and is_unrefunded(other, member, date) and is_eve(eve, date) {
      (at_stake >= level)
        == (is_entitled(member, eve, level, eve) and is_entitled(other, date, level, date))
    }
  }
}

// The member had at least this level on the day before `date`.
pub spec fn was_held(member: Member, date: Day, level: Int) -> Bool {
  any eve: Day { is_eve(eve, date) and is_entitled(member, eve, level, eve) }
}

// The loss is from the tier that was at stake to the one that was left, and names just its day's
// refunds.
pub spec fn RefundLoss.is_right(self, member: Member, today: Day) -> Bool {
  1 <= @date.year
    and @date <= today
    and @to.level < @from.level
    and member.program.has_tier(@from)
    and @to == member.program.tier(@to.level)
    and has_level(member, @date, @to.level)
    and is_at_stake(member, @date, @from.level)
    and was_held(member, @date, @from.level)
    and @purchases.is_sorted()
    and (every id: Text { @purchases.has(id) == member.ledger.takes_back(id, @date) })
    and are_parts_of(@parts, @purchases, member.ledger, @date)
}

// The parts are those of the purchases that didn't come back whole that day, in the same order.
spec fn are_parts_of(parts: [RefundedPart], purchases: [Text], ledger: Ledger, date: Day) -> Bool {
  parts.map(part => part.purchase) == purchases.filter(id => ledger.takes_back_part(id, date))
    and every part in parts {
      part.amount.units == ledger.cents_taken_on(part.purchase, date)
    }
}

// The member still has each level that they had on the day before, and would have without this
// day's refunds.
pub spec fn costs_nothing(member: Member, date: Day) -> Bool {
  every other: Member, eve: Day, level: Size {
    if level >= 1
        and is_unrefunded(other, member, date)
        and is_eve(eve, date)
        and is_entitled(member, eve, level, eve)
        and is_entitled(other, date, level, date) {
      is_entitled(member, date, level, date)
    }
  }
}

// The list has a loss for each day on which refunds lowered the tier, and no other, oldest first.
pub spec fn are_all_losses(losses: [RefundLoss], member: Member, today: Day) -> Bool {
  (every loss in losses { loss.is_right(member, today) })
    and (every date: Day {
      date > today or costs_nothing(member, date) or any loss in losses { loss.date == date }
    })
    and every later in 0..losses.size {
      every earlier in 0..later { losses[earlier].date < losses[later].date }
    }
}

// Returns the losses up to `today`, oldest first.
pub fn refund_losses(member: Member, today: Day) -> List<RefundLoss> {
  claim are_all_losses(result, member, today)

  refunds = member.ledger.refunds_by_day(today)
  prove every date: Day {
    date > today or refunds.has(date) or costs_nothing(member, date)
  } by {
    if date <= today and not refunds.has(date) { no_refund_costs_nothing(member, date) }
  }

  if refunds.is_empty() { return [] }

  program = member.program
  dates = refunds.keys().sorted()
  prove every later in 0..dates.size {
    every earlier in 0..later { dates[earlier] < dates[later] }
  }

  var balance = Balance.new(member)
  var losses = List<RefundLoss>()
  for at, date in dates {
    invariant balance.is_of(member)
    invariant every next in dates[at..] { balance.is_before(next) }
    invariant every loss in losses { loss.is_right(member, today) }
    invariant every loss in losses {
      every next in dates[at..] { loss.date < next }
    }

    invariant every done in dates[..at] {
      costs_nothing(member, done) or any loss in losses { loss.date == done }
    }

    invariant every later in 0..losses.size {
      every earlier in 0..later { losses[earlier].date < losses[later].date }
    }

    levels = balance.pass_day(member, date)
    (from, to) = (min(levels.on_eve, levels.without_refunds), levels.with_refunds)
    prove is_at_stake(member, date, from) and if from >= 1 { was_held(member, date, from) }
    if to < from {
      purchases = refunds[date].sorted()
      parts = refunded_parts(member.ledger, purchases, date)
      losses.push(RefundLoss {
        date,
        purchases,
        from: program.tier(from),
        to: program.tier(to),
        parts,
      })
    }
  }

  losses
}

fn refunded_parts(ledger: Ledger, purchases: [Text], date: Day) -> List<RefundedPart> {
  proved require every id in purchases { ledger.takes_back(id, date) }

  claim are_parts_of(result, purchases, ledger, date)

  var parts = List<RefundedPart>()
  for id in purchases {
    if ledger.part_taken_on(id, date) is some(amount) {
      parts.push(RefundedPart { purchase: id, amount })
    }
  }

  parts
}

proof fn no_refund_costs_nothing(member: Member, date: Day) {
  require member.ledger.takes_nothing_back(date)

  claim costs_nothing(member, date)

  member.ledger.nothing_to_undo(date)
  prove every other: Member, level: Size {
    if level >= 1 and is_unrefunded(other, member, date) and is_entitled(other, date, level, date) {
      is_entitled(member, date, level, date)
    }
  } by {
    // With nothing to put back, both have the same credit, and so the same levels.
    credit_keeps_levels(other, date, member, date)
  }
}
