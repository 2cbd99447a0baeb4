// A ledger as dated changes to its credit, so that a walk through the history can keep totals.
part proofs/postings

import time { Date }
import ./calendar { Day, Period, is_eve }
import ./credit { Amount }
import ./entry { Entry }
import ./ledger { Ledger }

// Credit that starts or stops counting on a day. It may be only a piece of what a purchase earned.
pub data Posting {
  day: Day,
  bought_on: Day,  // the purchase's date, which decides the periods that the credit belongs to
  amount: Amount,
  has_visit: Bool,
}

pub data Postings {
  bought: List<Posting>,    // each purchase that ever counts, under its own date
  returned: List<Posting>,  // what later refunds take of them, under the refunds' dates
}

pub fn Postings.new(ledger: Ledger) -> Postings {
  claim is_posted_as(ledger, result.bought, result.returned)
  claim fits(result.bought) and fits(result.returned)

  entries = ledger.entries.values()
  var bought = List<Posting>(), returned = List<Posting>()
  for at, entry in entries {
    invariant lists_purchases(bought, entries[..at])
    invariant lists_refunds(returned, entries[..at])

    entry.post_purchase(edit bought)
    entry.post_refunds(edit returned)
  }

  proof postings_add_up(ledger, bought, returned)
  Postings { bought, returned }
}

// A day's credit is what's been bought by then, less what's been returned. Without that day's
// refunds, it's less only what had been returned by the day before.
pub spec fn is_posted_as(ledger: Ledger, bought: [Posting], returned: [Posting]) -> Bool {
  (every period: Period, day: Date {
    ledger.cents(period, day)
        == cents_posted_by(bought, period, day) - cents_posted_by(returned, period, day)
      and ledger.visits(period, day)
        == visits_posted_by(bought, period, day) - visits_posted_by(returned, period, day)
  })
    and every period: Period, eve: Date, day: Day {
      if is_eve(eve, day) {
        ledger.cents_unrefunded(period, day)
            == cents_posted_by(bought, period, day) - cents_posted_by(returned, period, eve)
          and ledger.visits_unrefunded(period, day)
            == visits_posted_by(bought, period, day) - visits_posted_by(returned, period, eve)
      }
    }
}

// The cents and the visits that have been posted by a day, for the purchases within a period.
pub spec fn cents_posted_by(postings: [Posting], period: Period, day: Date) -> Int {
  postings.sum(posting => {
    if posting.day <= day and period.has(posting.bought_on) { posting.amount.units } else { 0 }
  })
}

pub spec fn visits_posted_by(postings: [Posting], period: Period, day: Date) -> Int {
  postings.count(
    posting => posting.has_visit and posting.day <= day and period.has(posting.bought_on)
  )
}

pub spec fn cents_in_all_postings(postings: [Posting]) -> Int {
  postings.sum(posting => posting.amount.units)
}

// The amounts can be added up without overflow.
pub spec fn fits(postings: [Posting]) -> Bool { cents_in_all_postings(postings) <= Int.max_value() }
