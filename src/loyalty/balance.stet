// Walks through a member's history once, and reads their level on a day from running totals.
// Working out the claims again for each day with a refund would take time in proportion to
// purchases times refunds.
part proofs/balance

import ./calendar { Day, Period, Year, all_time, earliest_day, is_eve }
import ./credit { Credit, Target }
import ./entitlement {
  by_threshold, by_trial, for_life, has_level, is_lent, is_unrefunded, level_left,
}
import ./member { Member }
import ./postings { Postings, is_posted_as }
import ./tally { Tally }
import ./trial { Trial }

// A member's credit is what they've bought, less what they've returned.
pub type Balance { bought: Tally, returned: Tally }

// A member's level on either side of one day's refunds.
pub data DayLevels {
  on_eve: Size,           // at the end of the day before
  without_refunds: Size,  // on the day, if its refunds hadn't come
  with_refunds: Size,     // on the day, as it really was
}

pub fn Balance.new(member: Member) -> Balance {
  claim result.is_of(member) and every date: Day { result.is_before(date) }

  calendar = member.program.calendar()
  periods = member.trials.values().map(trial => trial.period()) + [all_time]
  Postings { bought, returned } = Postings.new(member.ledger)
  Balance {
    bought: Tally.new(calendar, periods, bought),
    returned: Tally.new(calendar, periods, returned),
  }
}

// Its postings are the member's.
pub spec fn Balance.is_of(self, member: Member) -> Bool {
  @tracks(member) and is_posted_as(member.ledger, @bought.postings, @returned.postings)
}

// Nothing has been counted from this day on.
pub spec fn Balance.is_before(self, date: Day) -> Bool {
  @bought.is_before(date) and @returned.is_before(date)
}

// Moves on through a day, which has to be later than any that has been passed.
pub fn Balance.pass_day(edit self, member: Member, date: Day) -> DayLevels {
  proved require @is_of(member) and @is_before(date) and earliest_day < date

  claim @is_of(member) and every later: Day { later <= date or @is_before(later) }
  claim result.on_eve <= member.program.top_level()
  claim any eve: Day { is_eve(eve, date) and has_level(member, eve, result.on_eve) }
  claim every other: Member {
    if is_unrefunded(other, member, date) { has_level(other, date, result.without_refunds) }
  }

  claim has_level(member, date, result.with_refunds)

  eve: Day = date.plus_days(-1) else panic("a day comes after the first date")
  prove is_eve(eve, date)
  on_eve = @level_at_end_of(member, eve)
  without_refunds = @level_without_refunds(member, eve, date)
  with_refunds = @level_at_end_of(member, date)
  DayLevels { on_eve, without_refunds, with_refunds }
}

// Counts the purchases and the refunds through `date`.
fn Balance.level_at_end_of(edit self, member: Member, date: Day) -> Size {
  proved require @is_of(member) and @bought.stops_by(date) and @returned.stops_by(date)

  claim @is_of(member) and @bought.stops_by(date) and @returned.stops_by(date)
  claim result <= member.program.top_level() and has_level(member, date, result)

  @bought.count_through(date)
  @returned.count_through(date)
  prove @matches(member, member, date)
  @level(member, date)
}

// Counts the purchases through `date`, but the refunds only through the day before.
fn Balance.level_without_refunds(edit self, member: Member, eve: Day, date: Day) -> Size {
  proved require is_eve(eve, date)
  proved require @is_of(member) and @bought.stops_by(date) and @returned.stops_by(eve)

  claim @is_of(member) and @bought.stops_by(date) and @returned.stops_by(eve)
  claim every other: Member {
    if is_unrefunded(other, member, date) { has_level(other, date, result) }
  }

  @bought.count_through(date)
  @returned.count_through(eve)
  prove every other: Member {
    if is_unrefunded(other, member, date) { @matches(other, member, date) }
  }

  @level(member, date)
}

// Returns the level that what has been counted so far gives the member on a day.
fn Balance.level(self, member: Member, date: Day) -> Size {
  proved require @tracks(member)

  claim result <= member.program.top_level()
  claim every other: Member {
    if @matches(other, member, date) { has_level(other, date, result) }
  }

  max(@yearly_level(member, date), max(@lifetime_level(member), @trial_level(member, date)))
}

fn Balance.yearly_level(self, member: Member, date: Day) -> Size {
  proved require @tracks(member)

  claim result <= member.program.top_level()
  claim every other: Member, level: Size {
    if @matches(other, member, date) and level >= 1 {
      (result >= level) == by_threshold(other, date, level, member.program.calendar().year_of(date))
    }
  }

  year = member.program.calendar().year_of(date)
  var best: Size = 0
  for level in 1..=member.program.top_level() {
    invariant every done in 1..level { not @leaves(member, done, year, best + 1) }

    best = max(best, @level_left_of(member, level, year))
  }

  prove every other: Member {
    if @matches(other, member, date) and best >= 1 { by_threshold(other, date, best, year) }
  }

  best
}

// A level holds through the year after the one that earned it, and then drops by one each year.
fn Balance.level_left_of(self, member: Member, level: Size, year: Year) -> Size {
  proved require @tracks(member) and 1 <= level <= member.program.top_level()

  claim result <= level and (result == 0 or @leaves(member, level, year, result))
  claim not @leaves(member, level, year, result + 1)

  threshold = member.program.terms_of(level).yearly
  for earned_in in reverse max(0, year - level)..=year {
    if @meets_in_year(threshold, earned_in) { return level - max(0, year - earned_in - 1) }
  }

  0
}

fn Balance.lifetime_level(self, member: Member) -> Size {
  proved require @tracks(member)

  claim result <= member.program.top_level()
  claim every other: Member, date: Day, level: Size {
    if @matches(other, member, date) and level >= 1 {
      (result >= level) == for_life(other, date, level)
    }
  }

  for level in reverse 1..=member.program.top_level() {
    threshold = member.program.terms_of(level).lifetime else continue
    if @meets_in(threshold, all_time) { return level }
  }

  0
}

fn Balance.trial_level(self, member: Member, date: Day) -> Size {
  proved require @tracks(member)

  spec year = member.program.calendar().year_of(date)
  claim result <= member.program.top_level()
  claim every other: Member, level: Size {
    if @matches(other, member, date) and level >= 1 {
      (result >= level) == (is_lent(other, date, level, date) or by_trial(other, date, level, year))
    }
  }

  var best: Size = 0
  for _, trial in member.trials {
    invariant best == 0 or any _, each in member.trials { @gives(each, member, date, best) }
    invariant every done, each in member.trials {
      _rest.has(done) or not @gives(each, member, date, best + 1)
    }

    if trial.period().has(date) { best = max(best, trial.tier.level) }
    if @meets_in(trial.offer.target, trial.period()) {
      best = max(best, trial.level_if_won(member.program.calendar(), date))
    }
  }

  prove every other: Member, level: Size {
    if @matches(other, member, date) and level >= 1 {
      (any _, each in member.trials { @gives(each, member, date, level) })
        == (is_lent(other, date, level, date) or by_trial(other, date, level, year))
    }
  }

  best
}

fn Balance.meets_in_year(self, target: Target, year: Year) -> Bool {
  proved require @bought.calendar == @returned.calendar

  claim result == @meets(target, @bought.calendar.period(year))

  is_met(target, @bought.in_year(year), @returned.in_year(year))
}

fn Balance.meets_in(self, target: Target, period: Period) -> Bool {
  proved require @bought.tracks(period) and @returned.tracks(period)

  claim result == @meets(target, period)

  is_met(target, @bought.in_period(period), @returned.in_period(period))
}

fn is_met(target: Target, bought: Credit, returned: Credit) -> Bool {
  bought.spend - returned.spend >= target.spend and bought.visits - returned.visits >= target.visits
}
