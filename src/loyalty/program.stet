// The operator's ladder of tiers.
import json { Json }
import time
import ./calendar { Calendar }
import ./credit { Amount, Target }

pub type Name = Text where not it.is_blank(), "can't be blank"

pub data TierTerms {
  name: Name,
  yearly: Target,            // earns the tier, if it's reached within one qualifying year
  lifetime: Target? = none,  // earns the tier for good, if it's reached over all years
}

pub data Terms is Json {
  base: Name = "Member",        // the tier of a member who has no claim
  tiers: List<TierTerms>,       // lowest first
  first_month: time.Month = 1,  // when a qualifying year starts
  visit_minimum: Amount = 0,    // a purchase that's made for less is no visit
}

// The base tier is level 0, and the first of the terms' tiers is level 1.
pub data Tier is Json { level: Size, name: Text }

pub type TermsError = repeated_name(Text) | not_harder(tier: Text, than: Text)

TermsError is Shown {
  fn text(self) -> Text {
    match self {
      :repeated_name(name) => "two tiers are named {name}"
      :not_harder(tier, than) => "{tier} is listed after {than}, so it must be harder to reach"
    }
  }
}

// Terms that have been checked.
pub type Program { terms: Frozen<Terms> }
  claim is_ladder(@terms)

// No two tiers share a name, and each asks for more of something than a lower one and less of
// nothing.
pub spec fn is_ladder(terms: Terms) -> Bool {
  every at, tier in terms.tiers {
    tier.name != terms.base and every below in 0..at { is_step_up(terms.tiers[below], tier) }
  }
}

spec fn is_step_up(lower: TierTerms, higher: TierTerms) -> Bool {
  lower.name != higher.name
    and rises(lower.yearly, higher.yearly)
    and if lower.lifetime is some(low) and higher.lifetime is some(high) { rises(low, high) }
}

spec fn rises(low: Target, high: Target) -> Bool {
  low.spend <= high.spend
    and low.visits <= high.visits
    and (low.spend < high.spend or low.visits < high.visits)
}

// Refuses a ladder that's out of order, since a review could then drop a member to a tier that's
// harder to earn than the one they had.
pub fn Program.new(take terms: Terms) -> Program fails TermsError {
  claim never panics
  claim succeeds == is_ladder(terms)
  claim if succeeds { result.terms == terms }

  // The other claims read the terms through these methods, just as the code does.
  claim if succeeds {
    result.tier(0).name == terms.base
      and result.calendar().first_month == terms.first_month
      and result.visit_minimum() == terms.visit_minimum
      and result.top_level() == terms.tiers.size
      and every at, tier in terms.tiers { result.terms_of(at + 1) == tier }
  }

  for at, tier in terms.tiers {
    if tier.name == terms.base { fail :repeated_name(tier.name) }
    for lower in terms.tiers[..at] {
      if tier.name == lower.name { fail :repeated_name(tier.name) }
      if not tier.is_harder_than(lower) { fail :not_harder(tier.name, lower.name) }
    }
  }

  Program { terms: Frozen.of(terms) }
}

fn TierTerms.is_harder_than(self, lower: TierTerms) -> Bool {
  if @lifetime is some(own) and lower.lifetime is some(other) and not asks_more(own, other) {
    return false
  }

  asks_more(@yearly, lower.yearly)
}

fn asks_more(target: Target, than: Target) -> Bool { target.meets(than) and target != than }

internal fn Program.calendar(self) -> Calendar { Calendar { first_month: @terms.first_month } }

pub fn Program.visit_minimum(self) -> Amount { @terms.visit_minimum }

pub fn Program.top_level(self) -> Size { @terms.tiers.size }

pub fn Program.tier(self, level: Size) -> Tier {
  require level <= @top_level()

  Tier { level, name: if level == 0 { @terms.base } else { @terms_of(level).name } }
}

pub fn Program.terms_of(self, level: Size) -> read TierTerms {
  require 1 <= level <= @top_level()

  @terms.tiers[level - 1]
}

// This is one of the tiers above the base, under its own name.
pub spec fn Program.has_tier(self, tier: Tier) -> Bool {
  1 <= tier.level <= @terms.tiers.size and tier.name == @terms.tiers[tier.level - 1].name
}

// Finds a tier above the base.
pub fn Program.find_tier(self, name: Str) -> Tier? {
  claim (result is not none) == @terms.tiers.any(tier => tier.name == name)
  claim if result is some(tier) { @has_tier(tier) and tier.name == name }

  at = try @terms.tiers.find_where(tier => tier.name == name)
  @tier(at + 1)
}
