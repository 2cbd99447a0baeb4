import ./fixtures { sample_terms, worth }

test "tiers are numbered from the base up" {
  program = Program.new(sample_terms())
  expect program.tier(0).name == "Member"
  expect program.tier(program.top_level()).name == "Platinum"
  expect program.find_tier("Gold") == Tier { level: 2, name: "Gold" }
  expect program.find_tier(each("Member", "gold")) is none
}

test "no two tiers share a name" {
  var terms = sample_terms()
  name = each("Member", "Silver")
  terms.tiers[2].name = name
  expect Program.new(terms) fails :repeated_name(_)
}

test "a higher tier asks for more of something, and less of nothing" {
  var terms = sample_terms()
  terms.tiers[2].yearly = worth(300, 3)
  expect Program.new(terms).top_level() == 3

  terms.tiers[2].yearly = each(worth(300, 2), worth(299.99, 9), worth(900, 1))
  expect Program.new(terms) fails :not_harder("Platinum", "Gold")
}

test "lifetime thresholds rise too, even past a tier that has none" {
  var terms = sample_terms()
  terms.tiers[1].lifetime = none
  terms.tiers[2].lifetime = worth(1999, 0)
  expect Program.new(terms) fails :not_harder("Platinum", "Silver")
}
