// The days on which refunds lowered a member's tier.
//
// Working out the claims again for each such day would take time in proportion to purchases times
// refunds. So this walks the history once, and reads the tier straight from running totals.
import time { Date }
import ./calendar { Day, all_time }
import ./credit { Credit, Target }
import ./member { Member }
import ./program { Tier }
import ./tally { Tally }

pub data RefundLoss {
  date: Date,
  purchases: List<Text>,  // the ids of those refunded that day, in byte order
  from: Tier,             // the tier that the member would have had that day without the refunds
  to: Tier,               // the tier that they had
}

// Returns the losses up to `today`, oldest first.
pub fn refund_losses(member: Member, today: Day) -> List<RefundLoss> {
  refunds = member.ledger.refunds_by_day(today)
  if refunds.is_empty() { return [] }

  program = member.program
  periods = member.trials.values().map(trial => trial.period()) + [all_time]
  var bought = Tally.new(program.calendar(), periods, member.ledger.purchase_postings())
  var returned = Tally.new(program.calendar(), periods, member.ledger.refund_postings())
  var losses = List<RefundLoss>()
  for date in refunds.keys().sorted() {
    bought.count_through(date)
    returned.count_through(date.plus_days(-1) else panic("a day comes after the first date"))
    from = level_on(member, date, bought, returned)
    returned.count_through(date)
    to = level_on(member, date, bought, returned)
    if to < from {
      purchases = refunds[date].sorted()
      losses.push(RefundLoss { date, purchases, from: program.tier(from), to: program.tier(to) })
    }
  }

  losses
}

// Returns the member's level on a day when their credit is what's been bought and not returned.
fn level_on(member: Member, date: Day, bought: Tally, returned: Tally) -> Size {
  program = member.program
  year = program.calendar().year_of(date)
  var best: Size = 0

  // A level holds through the year after the one that earned it, and then drops by one each year.
  for level in 1..=program.top_level() {
    terms = program.terms_of(level)
    for earned_in in max(0, year - level)..=year {
      if is_met(terms.yearly, bought.in_year(earned_in), returned.in_year(earned_in)) {
        best = max(best, level - max(0, year - earned_in - 1))
      }
    }

    threshold = terms.lifetime else continue
    if is_met(threshold, bought.in_period(all_time), returned.in_period(all_time)) {
      best = max(best, level)
    }
  }

  for _, trial in member.trials {
    period = trial.period()
    if period.has(date) {
      best = max(best, trial.tier.level)
    } else if is_met(trial.offer.target, bought.in_period(period), returned.in_period(period)) {
      best = max(best, trial.prize_level(program.calendar(), date))
    }
  }

  best
}

fn is_met(target: Target, bought: Credit, returned: Credit) -> Bool {
  bought.spend - returned.spend >= target.spend and bought.visits - returned.visits >= target.visits
}
