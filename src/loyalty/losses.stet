// The days on which refunds lowered a member's tier.
//
// Working out the claims again for each such day would take time in proportion to purchases times
// refunds. So this walks the history once, and reads the tier straight from running totals.
part proofs/losses

import time { Date }
import ./calendar { Day, Period, Year, all_time, earliest_day, is_eve }
import ./credit { Amount, Credit, Target }
import ./entitlement {
  by_threshold, by_trial, credit_keeps_levels, for_life, is_entitled, is_lent, level_left,
}
import ./ledger { Ledger }
import ./member { Member }
import ./postings { Postings, is_posted_as }
import ./program { Tier }
import ./tally { Tally }
import ./trial { Trial }

// The total that one day's refunds took of a purchase.
pub data RefundedPart { purchase: Text, amount: Amount }

pub data RefundLoss {
  date: Date,
  purchases: List<Text>,  // the ids of those refunded that day, in byte order
  from: Tier,  // the lower of the day before's tier, and that day's without the refunds
  to: Tier,  // the tier that they had
  parts: List<RefundedPart> = [],  // those purchases that didn't come back whole that day
}

// The member has just this level on a day.
pub spec fn has_level(member: Member, date: Day, level: Int) -> Bool {
  every other: Size {
    if other >= 1 { (level >= other) == is_entitled(member, date, other, date) }
  }
}

pub proof fn has_one_level(member: Member, date: Day, level: Size) {
  require has_level(member, date, level)

  claim every other: Size { other == level or not has_level(member, date, other) }
}

// `other` stands on `date` as the member would without that day's refunds.
pub spec fn is_unrefunded(other: Member, member: Member, date: Day) -> Bool {
  identical(other.program, member.program)
    and identical(other.trials, member.trials)
    and other.ledger.undoes_refunds(member.ledger, date)
}

// The member had a level on the day before `date`, and would have it on that day without its
// refunds, exactly when it's no higher than `at_stake`.
pub spec fn is_at_stake(member: Member, date: Day, at_stake: Int) -> Bool {
  every other: Member, eve: Day, level: Size {
    if level >= 1 and is_unrefunded(other, member, date) and is_eve(eve, date) {
      (at_stake >= level)
        == (is_entitled(member, eve, level, eve) and is_entitled(other, date, level, date))
    }
  }
}

// The member had at least this level on the day before `date`.
pub spec fn was_held(member: Member, date: Day, level: Int) -> Bool {
  any eve: Day { is_eve(eve, date) and is_entitled(member, eve, level, eve) }
}

// The loss is from the tier that was at stake to the one that was left, and names just its day's
// refunds.
pub spec fn RefundLoss.is_right(self, member: Member, today: Day) -> Bool {
  1 <= @date.year
    and @date <= today
    and @to.level < @from.level
    and member.program.has_tier(@from)
    and @to == member.program.tier(@to.level)
    and has_level(member, @date, @to.level)
    and is_at_stake(member, @date, @from.level)
    and was_held(member, @date, @from.level)
    and @purchases.is_sorted()
    and (every id: Text { @purchases.has(id) == member.ledger.takes_back(id, @date) })
    and are_parts_of(@parts, @purchases, member.ledger, @date)
}

// The parts are those of the purchases that didn't come back whole that day, in the same order.
spec fn are_parts_of(parts: [RefundedPart], purchases: [Text], ledger: Ledger, date: Day) -> Bool {
  parts.map(part => part.purchase) == purchases.filter(id => ledger.takes_back_part(id, date))
    and every part in parts {
      part.amount.units == ledger.cents_taken_on(part.purchase, date)
    }
}

// The member still has each level that they had on the day before, and would have without this
// day's refunds.
pub spec fn costs_nothing(member: Member, date: Day) -> Bool {
  every other: Member, eve: Day, level: Size {
    if level >= 1
        and is_unrefunded(other, member, date)
        and is_eve(eve, date)
        and is_entitled(member, eve, level, eve)
        and is_entitled(other, date, level, date) {
      is_entitled(member, date, level, date)
    }
  }
}

// The list has a loss for each day on which refunds lowered the tier, and no other, oldest first.
pub spec fn are_all_losses(losses: [RefundLoss], member: Member, today: Day) -> Bool {
  (every loss in losses { loss.is_right(member, today) })
    and (every date: Day {
      date > today or costs_nothing(member, date) or any loss in losses { loss.date == date }
    })
    and every later in 0..losses.size {
      every earlier in 0..later { losses[earlier].date < losses[later].date }
    }
}

// Returns the losses up to `today`, oldest first.
pub fn refund_losses(member: Member, today: Day) -> List<RefundLoss> {
  claim are_all_losses(result, member, today)

  refunds = member.ledger.refunds_by_day(today)
  prove every date: Day {
    date > today or refunds.has(date) or costs_nothing(member, date)
  } by {
    if date <= today and not refunds.has(date) { no_refund_costs_nothing(member, date) }
  }

  if refunds.is_empty() { return [] }

  program = member.program
  dates = refunds.keys().sorted()
  prove every later in 0..dates.size {
    every earlier in 0..later { dates[earlier] < dates[later] }
  }

  var balance = Balance.new(member)
  var losses = List<RefundLoss>()
  for at, date in dates {
    invariant balance.is_of(member)
    invariant every next in dates[at..] { balance.is_before(next) }
    invariant every loss in losses { loss.is_right(member, today) }
    invariant every loss in losses {
      every next in dates[at..] { loss.date < next }
    }

    invariant every done in dates[..at] {
      costs_nothing(member, done) or any loss in losses { loss.date == done }
    }

    invariant every later in 0..losses.size {
      every earlier in 0..later { losses[earlier].date < losses[later].date }
    }

    (from, to) = balance.pass_day(member, date)
    if to < from {
      purchases = refunds[date].sorted()
      parts = refunded_parts(member.ledger, purchases, date)
      losses.push(RefundLoss {
        date,
        purchases,
        from: program.tier(from),
        to: program.tier(to),
        parts,
      })
    }
  }

  losses
}

fn refunded_parts(ledger: Ledger, purchases: [Text], date: Day) -> List<RefundedPart> {
  proved require every id in purchases { ledger.takes_back(id, date) }

  claim are_parts_of(result, purchases, ledger, date)

  var parts = List<RefundedPart>()
  for id in purchases {
    if ledger.part_taken_on(id, date) is some(amount) {
      parts.push(RefundedPart { purchase: id, amount })
    }
  }

  parts
}

// A member's credit is what they've bought, less what they've returned.
data Balance { bought: Tally, returned: Tally }

fn Balance.new(member: Member) -> Balance {
  claim result.is_of(member) and every date: Day { result.is_before(date) }

  calendar = member.program.calendar()
  periods = member.trials.values().map(trial => trial.period()) + [all_time]
  Postings { bought, returned } = Postings.new(member.ledger)
  Balance {
    bought: Tally.new(calendar, periods, bought),
    returned: Tally.new(calendar, periods, returned),
  }
}

// Moves on through a day, and returns the level that was at stake and the one that the member has.
// The first is the lower of the day before's, and this day's without its refunds.
fn Balance.pass_day(edit self, member: Member, date: Day) -> (Size, Size) {
  proved require @is_of(member) and @is_before(date) and earliest_day < date

  claim @is_of(member) and every later: Day { later <= date or @is_before(later) }
  claim result.0 <= member.program.top_level() and has_level(member, date, result.1)
  claim is_at_stake(member, date, result.0)
    and if result.0 >= 1 { was_held(member, date, result.0) }

  eve: Day = date.plus_days(-1) else panic("a day comes after the first date")
  prove is_eve(eve, date)
  @bought.count_through(eve)
  @returned.count_through(eve)
  prove @matches(member, member, eve)
  held = @level(member, eve)

  @bought.count_through(date)
  prove every other: Member {
    if is_unrefunded(other, member, date) { @matches(other, member, date) }
  }

  without = @level(member, date)
  @returned.count_through(date)
  prove @matches(member, member, date)
  (min(held, without), @level(member, date))
}

// Returns the level that this credit gives the member on a day.
fn Balance.level(self, member: Member, date: Day) -> Size {
  proved require @tracks(member)

  claim result <= member.program.top_level()
  claim every other: Member {
    if @matches(other, member, date) { has_level(other, date, result) }
  }

  max(@yearly_level(member, date), max(@lifetime_level(member), @trial_level(member, date)))
}

fn Balance.yearly_level(self, member: Member, date: Day) -> Size {
  proved require @tracks(member)

  claim result <= member.program.top_level()
  claim every other: Member, level: Size {
    if @matches(other, member, date) and level >= 1 {
      (result >= level) == by_threshold(other, date, level, member.program.calendar().year_of(date))
    }
  }

  year = member.program.calendar().year_of(date)
  var best: Size = 0
  for level in 1..=member.program.top_level() {
    invariant every done in 1..level { not @leaves(member, done, year, best + 1) }

    best = max(best, @level_left_of(member, level, year))
  }

  prove every other: Member {
    if @matches(other, member, date) and best >= 1 { by_threshold(other, date, best, year) }
  }

  best
}

// A level holds through the year after the one that earned it, and then drops by one each year.
fn Balance.level_left_of(self, member: Member, level: Size, year: Year) -> Size {
  proved require @tracks(member) and 1 <= level <= member.program.top_level()

  claim result <= level and (result == 0 or @leaves(member, level, year, result))
  claim not @leaves(member, level, year, result + 1)

  threshold = member.program.terms_of(level).yearly
  for earned_in in reverse max(0, year - level)..=year {
    if @meets_in_year(threshold, earned_in) { return level - max(0, year - earned_in - 1) }
  }

  0
}

fn Balance.lifetime_level(self, member: Member) -> Size {
  proved require @tracks(member)

  claim result <= member.program.top_level()
  claim every other: Member, date: Day, level: Size {
    if @matches(other, member, date) and level >= 1 {
      (result >= level) == for_life(other, date, level)
    }
  }

  for level in reverse 1..=member.program.top_level() {
    threshold = member.program.terms_of(level).lifetime else continue
    if @meets_in(threshold, all_time) { return level }
  }

  0
}

fn Balance.trial_level(self, member: Member, date: Day) -> Size {
  proved require @tracks(member)

  spec year = member.program.calendar().year_of(date)
  claim result <= member.program.top_level()
  claim every other: Member, level: Size {
    if @matches(other, member, date) and level >= 1 {
      (result >= level) == (is_lent(other, date, level, date) or by_trial(other, date, level, year))
    }
  }

  var best: Size = 0
  for _, trial in member.trials {
    invariant best == 0 or any _, each in member.trials { @gives(each, member, date, best) }
    invariant every done, each in member.trials {
      _rest.has(done) or not @gives(each, member, date, best + 1)
    }

    if trial.period().has(date) { best = max(best, trial.tier.level) }
    if @meets_in(trial.offer.target, trial.period()) {
      best = max(best, trial.level_if_won(member.program.calendar(), date))
    }
  }

  prove every other: Member, level: Size {
    if @matches(other, member, date) and level >= 1 {
      (any _, each in member.trials { @gives(each, member, date, level) })
        == (is_lent(other, date, level, date) or by_trial(other, date, level, year))
    }
  }

  best
}

fn Balance.meets_in_year(self, target: Target, year: Year) -> Bool {
  proved require @bought.calendar == @returned.calendar

  claim result == @meets(target, @bought.calendar.period(year))

  is_met(target, @bought.in_year(year), @returned.in_year(year))
}

fn Balance.meets_in(self, target: Target, period: Period) -> Bool {
  proved require @bought.tracks(period) and @returned.tracks(period)

  claim result == @meets(target, period)

  is_met(target, @bought.in_period(period), @returned.in_period(period))
}

fn is_met(target: Target, bought: Credit, returned: Credit) -> Bool {
  bought.spend - returned.spend >= target.spend and bought.visits - returned.visits >= target.visits
}
