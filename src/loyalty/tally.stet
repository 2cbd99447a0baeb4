// Running totals of purchases, for a walk through a member's history that adds each one just once.
import time { Date }
import ./calendar { Calendar, Period, Year }
import ./credit { Credit }
import ./postings { Posting, cents_posted_by, fits, visits_posted_by }

pub type Tally {
  pub readonly calendar: Calendar,
  pub readonly postings: List<Posting>,  // in order of day
  counted: Size,                         // how many of them are in the totals
  years: Map<Int, Credit>,
  periods: Map<Period, Credit>,
}
  claim @counted <= @postings.size and fits(@postings)
  claim every later in 0..@postings.size {
    every earlier in 0..later { @postings[earlier].day <= @postings[later].day }
  }
  claim every year: Year {
    is_total(@years.get(year) else Credit {}, @postings[..@counted], @calendar.period(year))
  }
  claim every period, total in @periods { is_total(total, @postings[..@counted], period) }

// The cents and the visits of the postings whose purchases are within a period, whatever their day.
spec fn cents_posted_for(postings: [Posting], period: Period) -> Int {
  postings.sum(posting => if period.has(posting.bought_on) { posting.amount.units } else { 0 })
}

spec fn visits_posted_for(postings: [Posting], period: Period) -> Int {
  postings.count(posting => posting.has_visit and period.has(posting.bought_on))
}

spec fn is_total(total: Credit, postings: [Posting], period: Period) -> Bool {
  total.spend.units == cents_posted_for(postings, period)
    and total.visits == visits_posted_for(postings, period)
}

// What has been counted so far toward a period.
pub spec fn Tally.cents(self, period: Period) -> Int {
  cents_posted_for(@postings[..@counted], period)
}

pub spec fn Tally.visits(self, period: Period) -> Int {
  visits_posted_for(@postings[..@counted], period)
}

pub spec fn Tally.tracks(self, period: Period) -> Bool { @periods.has(period) }

// Nothing has been counted from this day on.
pub spec fn Tally.is_before(self, day: Date) -> Bool {
  every posting in @postings[..@counted] { posting.day < day }
}

// Nothing has been counted after this day.
pub spec fn Tally.stops_by(self, day: Date) -> Bool {
  every posting in @postings[..@counted] { posting.day <= day }
}

// It keeps a total for every qualifying year, and for each of these periods.
pub fn Tally.new(calendar: Calendar, periods: [Period], take postings: List<Posting>) -> Tally {
  proved require fits(postings)

  claim result.calendar == calendar and every period in periods { result.tracks(period) }
  claim every day: Date { result.is_before(day) }
  claim every period: Period, day: Date {
    cents_posted_by(result.postings, period, day) == cents_posted_by(old postings, period, day)
      and visits_posted_by(result.postings, period, day)
        == visits_posted_by(old postings, period, day)
  }

  postings.sort_by(posting => posting.day)
  Tally {
    calendar,
    postings,
    counted: 0,
    years: Map(),
    periods: Map.of(periods, period => (period, Credit {})),
  }
}

// Brings the totals forward to the end of a day.
pub fn Tally.count_through(edit self, day: Date) {
  proved require @stops_by(day)

  claim @calendar == old @calendar and @postings == old @postings
  claim every period: Period { @tracks(period) == (old self).tracks(period) }
  claim @stops_by(day)
  claim every period: Period {
    @cents(period) == cents_posted_by(@postings, period, day)
      and @visits(period) == visits_posted_by(@postings, period, day)
  }

  while @counted < @postings.size and @postings[@counted].day <= day { @count_next() }
  proof splits_postings(@postings, @counted, day)
}

fn Tally.count_next(edit self) {
  proved require @counted < @postings.size

  claim never panics
  claim @counted == old @counted + 1 and @calendar == old @calendar and @postings == old @postings
  claim every period: Period { @tracks(period) == (old self).tracks(period) }

  posting = @postings[@counted]
  proof has_room(@postings, @counted)
  year = @calendar.year_of(posting.bought_on)
  earn(edit @years.get_or_insert(year, Credit {}), posting)
  for period, edit total in @periods {
    if period.has(posting.bought_on) { earn(edit total, posting) }
  }

  @counted += 1
}

fn earn(edit total: Credit, posting: Posting) {
  total.spend += posting.amount
  if posting.has_visit { total.visits += 1 }
}

pub fn Tally.in_year(self, year: Year) -> Credit {
  spec period = @calendar.period(year)
  claim result.spend.units == @cents(period) and result.visits == @visits(period)

  @years.get(year) else Credit {}
}

pub fn Tally.in_period(self, period: Period) -> Credit {
  proved require @tracks(period)

  claim result.spend.units == @cents(period) and result.visits == @visits(period)

  @periods[period]
}

// No total can overflow, since all the postings together fit.
proof fn has_room(postings: [Posting], at: Int) {
  require 0 <= at < postings.size and fits(postings)

  claim every period: Period {
    cents_posted_for(postings[..at], period) + postings[at].amount.units <= Int.max_value()
      and visits_posted_for(postings[..at], period) <= at
  }
}

proof fn splits_postings(postings: [Posting], counted: Int, day: Date) {
  require 0 <= counted <= postings.size
  require every posting in postings[..counted] { posting.day <= day }
  require every posting in postings[counted..] { posting.day > day }

  claim every period: Period {
    cents_posted_for(postings[..counted], period) == cents_posted_by(postings, period, day)
      and visits_posted_for(postings[..counted], period) == visits_posted_by(postings, period, day)
  }
}
