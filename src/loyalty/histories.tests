// Generated histories: any ladder, any first month, a visit minimum or none, and dates that fall
// anywhere in the year.
import random { Rng }
import time { Date }
import ./calendar { Day }
import ./credit { Amount, Credit, Money, Target }
import ./fixtures { sample_terms, worth }
import ./ledger { PartRefund, Purchase }
import ./member { Member }
import ./program { Program, Terms, TierTerms }
import ./trial { Offer }

pub data Bought { date: Day, amount: Amount, parts: List<PartRefund>, refunded: Day? }

pub data History {
  terms: Terms,
  days: List<Day>,  // in order. Everything happens on one of these, so that dates often tie.
  purchases: List<Bought>,
  offers: List<Offer>,
}

// Purchases are made, and offers start, on this many of the first days.
pub const busy_days = 16

const most_tiers = 5
const watched_years = 13  // long enough for every claim but a lifetime one to end

pub fn History.new(seed: u64) -> History {
  var rng = random.new(seed)
  tiers = if rng.below(4) == 0 { sample_terms().tiers } else { random_ladder(edit rng) }
  terms = Terms { tiers, first_month: rng.between(1, 12), visit_minimum: random_minimum(edit rng) }
  days = random_days(edit rng, terms.first_month)
  purchases = List.filled_by(rng.below(20), id => {
    at = rng.below(busy_days)
    var bought = Bought {
      date: days[at],
      amount: [Money(0), 0.01, 49.99, 50, 100, 150, 450, 1000][rng.below(8)],
      parts: [],
      refunded: if rng.below(4) == 0 { days[at + rng.below(12)] } else { none },
    }

    if rng.below(3) == 0 {
      bought.add_parts(edit rng, id, days[at..at + rng.between(1, 12)])
    }

    bought
  })

  offers = List.filled_by(if tiers.is_empty() { 0 } else { rng.below(4) }, _ => {
    at = rng.below(busy_days)
    Offer {
      tier: tiers[rng.below(tiers.size)].name,
      starts: days[at],
      ends: days[at + rng.below(10)],
      target: harder_than(edit rng, Credit {}, Money(150)),
    }
  })

  History { terms, days, purchases, offers }
}

// Half of the histories have none. The others' tie with a purchase's amount, or miss it by a cent.
fn random_minimum(edit rng: Rng) -> Amount {
  if rng.below(2) == 0 { 0 } else { [Money(0.01), 50, 100.01, 450][rng.below(4)] }
}

// Each part is a cent, half or all of what can still be taken.
fn Bought.add_parts(edit self, edit rng: Rng, id: Int, days: [Day]) {
  dates = days.filter(date => date <= (@refunded else date))
  var room = @amount.units - if @refunded is none { 0 } else { 1 }
  for number in 0..rng.between(1, 4) {
    if room <= 0 { return }
    cents = [1, room.ceil_div(2), room.ceil_div(2), room][rng.below(4)]
    date = dates[rng.below(dates.size)]
    @parts.push(PartRefund { id: "{id}.{number}", date, amount: Money.units(cents) })
    room -= cents
  }
}

// Lifetime thresholds rise at their own pace, so one may be easier than a lower tier's yearly one.
fn random_ladder(edit rng: Rng) -> List<TierTerms> {
  lifetime_step = Money([50, 400, 1000][rng.below(3)])
  var yearly = Credit {}, lifetime = Credit {}
  List.filled_by(rng.between(0, most_tiers), at => {
    yearly = harder_than(edit rng, yearly, Money(50))
    lifetime = harder_than(edit rng, lifetime, lifetime_step)
    TierTerms {
      name: "Tier {at + 1}",
      yearly,
      lifetime: if rng.below(2) == 0 { lifetime } else { none },
    }
  })
}

// Asks for more spending, more visits or both.
fn harder_than(edit rng: Rng, lower: Credit, step: Money) -> Target {
  steps = rng.below(5)
  visits = if steps == 0 { rng.between(1, 3) } else { rng.below(2) }
  worth(lower.spend + step * steps, lower.visits + visits)
}

// Each qualifying year has its first day, its last and two between. 2000 has a leap day, and 2100
// doesn't.
fn random_days(edit rng: Rng, first_month: Int) -> List<Day> {
  first_year = [1998, 2020, 2098][rng.below(3)]
  var days = List<Day>()
  for year in first_year..first_year + watched_years {
    first = Date { year, month: first_month, day: 1 }
    days += [first, shifted(first, rng.between(1, 182)), shifted(first, rng.between(183, 364))]
    days.push(shifted(Date { ..first, year: year + 1 }, -1))
  }

  days
}

// Each purchase that's refunded without an amount is made again on that day.
pub fn History.with_exchanges(self) -> History {
  again = @purchases.filter_map(bought => {
    Bought { date: try bought.refunded, amount: bought.amount, parts: [], refunded: none }
  })

  History { ..self, purchases: @purchases + again }
}

pub fn shifted(date: Date, days: Int) -> Day {
  date.plus_days(days) else panic("a history is far from the ends of the calendar")
}

// The history's days, and the day on each side of those that something can happen on.
pub fn History.watched_days(self) -> List<Day> {
  beside = @days[..2 * busy_days].flat_map(date => [shifted(date, -1), shifted(date, 1)])
  var watched = (@days + beside).sorted()
  watched.dedup()
  watched
}

pub fn History.recorded(self) -> Member { @recorded_by(@days[@days.size - 1]) }

// The member as they were on a day, with nothing that came later.
pub fn History.recorded_by(self, today: Day) -> Member {
  var person = Member.new(Program.new(@terms))
  for id, bought in @purchases {
    if bought.date > today { continue }
    person.purchase("{id}", Purchase { date: bought.date, amount: bought.amount })
    for part in bought.parts {
      if part.date <= today { person.refund_part("{id}", part) }
    }

    if bought.refunded is some(date) and date <= today { person.refund("{id}", date) }
  }

  for id, offer in @offers {
    if offer.starts <= today { person.offer_trial("{id}", offer) }
  }

  person
}

type Refund = part(PartRefund) | rest(Day)

// The same member as `recorded` gives, with each kind of activity recorded in a random order.
pub fn History.recorded_shuffled(self, edit rng: Rng) -> Member {
  var person = Member.new(Program.new(@terms))
  for id in shuffled_ids(edit rng, @offers.size) { person.offer_trial("{id}", @offers[id]) }
  for id in shuffled_ids(edit rng, @purchases.size) {
    person.purchase("{id}", Purchase { date: @purchases[id].date, amount: @purchases[id].amount })
  }

  var refunds = List<(Int, Refund)>()
  for id, bought in @purchases {
    for part in bought.parts { refunds.push((id, :part(part))) }
    if bought.refunded is some(date) { refunds.push((id, :rest(date))) }
  }

  rng.shuffle(edit refunds)
  for (id, refund) in refunds {
    match refund {
      :part(part) => person.refund_part("{id}", part)
      :rest(date) => person.refund("{id}", date)
    }
  }

  person
}

fn shuffled_ids(edit rng: Rng, count: Size) -> List<Int> {
  var ids = List.filled_by(count, id => id)
  rng.shuffle(edit ids)
  ids
}
