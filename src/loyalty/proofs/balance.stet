// What a balance stands for, as it moves through a member's history.
part of balance

// It has a total for each period that the member's tier can depend on.
spec fn Balance.tracks(self, member: Member) -> Bool {
  @bought.calendar == member.program.calendar()
    and @returned.calendar == member.program.calendar()
    and @bought.tracks(all_time)
    and @returned.tracks(all_time)
    and every _, trial in member.trials {
      @bought.tracks(trial.period()) and @returned.tracks(trial.period())
    }
}

spec fn Balance.meets(self, target: Credit, period: Period) -> Bool {
  @bought.cents(period) - @returned.cents(period) >= target.spend.units
    and @bought.visits(period) - @returned.visits(period) >= target.visits
}

// Some year's credit has earned a level that leaves at least `left` in `year`.
spec fn Balance.leaves(self, member: Member, earned: Int, year: Year, left: Int) -> Bool {
  1 <= earned <= member.program.top_level() and any earned_in in 0..=year {
    @meets(member.program.terms_of(earned).yearly, member.program.calendar().period(earned_in))
      and left <= level_left(earned, earned_in, year)
  }
}

// The trial lends at least this level on `date`, or has been won and leaves that much.
spec fn Balance.gives(self, trial: Trial, member: Member, date: Day, level: Int) -> Bool {
  calendar = member.program.calendar()
  (trial.period().has(date) and level <= trial.tier.level)
    or (@meets(trial.offer.target, trial.period())
      and level
        <= level_left(trial.tier.level, calendar.year_of(trial.offer.ends), calendar.year_of(date)))
}

// `other` has the member's terms and trials, and this credit on `date`.
spec fn Balance.matches(self, other: Member, member: Member, date: Day) -> Bool {
  identical(other.program, member.program)
    and identical(other.trials, member.trials)
    and every period: Period {
      other.ledger.cents(period, date) == @bought.cents(period) - @returned.cents(period)
        and other.ledger.visits(period, date) == @bought.visits(period) - @returned.visits(period)
    }
}
