// The yearly review, which lets a member down one level at a time.
import ./calendar { Calendar, Year }
import ./claims { Claim, strongest }
import ./program { Program }

// An earned tier on the last day of `year` is followed by at least the one below it, for all of the
// next year. The review has to see to that itself, so what's bought on the day after doesn't count.
pub spec fn drops_gently(claims: [Claim], calendar: Calendar, year: Year) -> Bool {
  every held in claims {
    if held.is_earned() and held.holds_on(calendar.last_day(year)) and held.tier.level > 1 {
      any next in claims {
        next.is_earned()
          and next.tier.level >= held.tier.level - 1
          and (next.basis is :soft_landing(_) or next.holds_on(calendar.last_day(year)))
          and next.holds_on(calendar.first_day(year + 1))
          and next.holds_on(calendar.last_day(year + 1))
      }
    }
  }
}

// The claim is a soft landing for the whole of the year after a review. It's one level below the
// highest tier that was earned and held at that review, and nothing else earned by then lasts as
// well.
pub spec fn is_due(landing: Claim, claims: [Claim], program: Program, this_year: Year) -> Bool {
  :soft_landing(higher) = landing.basis else return false
  calendar = program.calendar()
  year = calendar.year_of(landing.starts)
  if not (1 <= year <= this_year) { return false }
  review_day = calendar.last_day(year - 1)
  program.has_tier(landing.tier)
    and landing.tier.level == higher.level - 1
    and landing.starts == calendar.first_day(year)
    and landing.ends == calendar.last_day(year)
    and (any held in claims {
      held.is_earned() and held.holds_on(review_day) and held.tier == higher
    })
    and every other in claims {
      if other.is_earned() and other.holds_on(review_day) {
        other.tier.level <= higher.level
          and (other.tier.level < landing.tier.level or not other.holds_on(calendar.last_day(year)))
      }
    }
}

// Reviews each year that ended before `this_year`, and adds the soft landings that are due.
pub fn review_years(edit claims: List<Claim>, program: Program, this_year: Year) {
  // A loan neither gets a soft landing nor stands in for one.
  proved require every each in claims { each.is_earned() }

  // These keep each year and level in range.
  proved require every each in claims { program.has_tier(each.tier) and each.starts.year >= 1 }

  claim every year in 0..this_year { drops_gently(claims, program.calendar(), year) }
  claim every each in old claims { claims.has(each) }
  claim every each in claims {
    (old claims).has(each) or is_due(each, claims, program, this_year)
  }

  oldest = claims.min_by(each => each.starts) else return
  for year in program.calendar().year_of(oldest.starts)..this_year {
    invariant every each in claims {
      (old claims).has(each) or is_due(each, claims, program, min(year, this_year))
    }

    // A soft landing starts after the year under review, so earlier reviews still stand.
    invariant every done in 0..year { drops_gently(claims, program.calendar(), done) }

    // With nothing left to expire, no later review can change anything.
    review_day = program.calendar().last_day(year)
    if claims.all(each => each.ends is none or each.ends_before(review_day)) { return }
    review_year(edit claims, program, year)
  }
}

fn review_year(edit claims: List<Claim>, program: Program, year: Year) {
  proved require year < 9998
  proved require every each in claims { each.is_earned() and program.has_tier(each.tier) }

  claim every each in claims { each.is_earned() }
  claim every each in old claims { claims.has(each) }
  claim every each in claims {
    (old claims).has(each) or is_due(each, claims, program, year + 1)
  }

  claim every each in old claims {
    if is_due(each, old claims, program, year) { is_due(each, claims, program, year + 1) }
  }

  claim drops_gently(claims, program.calendar(), year)
  claim every done in 0..year {
    if drops_gently(old claims, program.calendar(), done) {
      drops_gently(claims, program.calendar(), done)
    }
  }

  if soft_landing(claims, program, year) is some(landing) { claims.push(landing) }
}

// Returns a claim for the year after `year`, if the member would otherwise drop two levels or more.
fn soft_landing(claims: [Claim], program: Program, year: Year) -> Claim? {
  calendar = program.calendar()
  review_day = calendar.last_day(year)
  next_year = calendar.period(year + 1)
  held = try strongest(claims, review_day)
  level = held.tier.level - 1
  is_covered = claims.any(each => {
    each.tier.level >= level and each.holds_on(review_day) and each.holds_on(next_year.last)
  })

  if level < 1 or is_covered { return none }

  Claim {
    tier: program.tier(level),
    basis: :soft_landing(held.tier),
    starts: next_year.first,
    ends: next_year.last,
  }
}
