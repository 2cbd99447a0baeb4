// What the command shows for moving up.
import server/scenarios
import ../main { standing_in, with_tool }
import ./helpers { shown_for }
import ./lines { purchase, trial }

// Returns the heading of the upgrades, and their lines.
fn upgrades_in(shown: Str) -> List<Text> {
  lines = shown.lines().map(line => "{line.trim()}")
  at = lines.find_where(line => line.starts_with("To move up")) else return []
  copy lines[at..]
}

// Hal is 10.00 short of Silver when Platinum is lent to him.
fn hal_with(more: [Text]) -> List<Text> {
  [purchase("h1", "2026-02-01", 240), trial("winter", "Platinum", "2026-11-01", "2027-01-31", 800)]
    + more
}

test "under a loan, the upgrades start from the earned tier" with scenarios {
  with_tool(() => {
    expect upgrades_in(shown_for(hal_with([]), "--on 2026-10-31")) == [
      "To move up:",
      "Silver: spend 10.00 more by 2026-12-31 (yearly threshold)",
      "Silver: spend 4,760.00 more (lifetime threshold)",
      "Gold: spend 760.00 more and make 1 more visit by 2026-12-31 (yearly threshold)",
      "Platinum: spend 2,760.00 more and make 2 more visits by 2026-12-31 (yearly threshold)",
    ]

    expect shown_for(hal_with([]), "--on 2026-12-30").lines()[5..] == [
      "  To keep Platinum, and not drop to Member on 2027-02-01:",
      "    spend 800.00 more by 2027-01-31 (target of trial winter)",
      "    or spend 2,760.00 more and make 2 more visits by 2026-12-31 (yearly threshold)",
      "    or spend 3,000.00 more and make 3 more visits by 2027-01-31 (yearly threshold, counting from 2027-01-01)",
      "  To move up from Member as the earned tier:",
      "    Silver: spend 10.00 more by 2026-12-31 (yearly threshold)",
      "    Silver: spend 4,760.00 more (lifetime threshold)",
      "    Gold: spend 760.00 more and make 1 more visit by 2026-12-31 (yearly threshold)",
      "    Platinum: spend 800.00 more by 2027-01-31 (target of trial winter)",
      "    Platinum: spend 2,760.00 more and make 2 more visits by 2026-12-31 (yearly threshold)",
    ]

    encoded = shown_for(hal_with([]), "--on 2026-12-30 --json")
    upgrades = standing_in(encoded).upgrades
    expect upgrades.map(route => "{route.tier.name} {route.shortfall.spend} {route.opens}") == [
      "Silver 10.00 2026-12-30",
      "Silver 4760.00 2026-12-30",
      "Gold 760.00 2026-12-30",
      "Platinum 800.00 2026-12-30",
      "Platinum 2760.00 2026-12-30",
    ]
  })
}

test "a tier that's earned under a loan is the one to move up from, and outlasts it"
    with scenarios {
  hal = hal_with([purchase("h2", "2026-12-30", 10)])
  with_tool(() => {
    expect upgrades_in(shown_for(hal, "--on 2026-12-30")) == [
      "To move up from Silver as the earned tier:",
      "Gold: spend 750.00 more by 2026-12-31 (yearly threshold)",
      "Platinum: spend 790.00 more by 2027-01-31 (target of trial winter)",
      "Platinum: spend 2,750.00 more and make 1 more visit by 2026-12-31 (yearly threshold)",
    ]

    after = shown_for(hal, "--on 2027-02-01")
    expect after.starts_with("m is Silver ") and upgrades_in(after)[0] == "To move up:"
  })
}

test "a lower trial's target is an upgrade until it's met or its offer ends" with scenarios {
  ivy = [
    trial("g", "Gold", "2026-05-01", "2026-06-30", 50),
    trial("p", "Platinum", "2026-05-01", "2026-07-31", 800),
  ]

  with_tool(() => {
    both = upgrades_in(shown_for(ivy, "--on 2026-06-01"))
    expect both == [
      "To move up from Member as the earned tier:",
      "Silver: spend 250.00 more and make 1 more visit by 2026-12-31 (yearly threshold)",
      "Silver: spend 5,000.00 more (lifetime threshold)",
      "Gold: spend 50.00 more by 2026-06-30 (target of trial g)",
      "Gold: spend 1,000.00 more and make 2 more visits by 2026-12-31 (yearly threshold)",
      "Platinum: spend 800.00 more by 2026-07-31 (target of trial p)",
      "Platinum: spend 3,000.00 more and make 3 more visits by 2026-12-31 (yearly threshold)",
    ]

    expect upgrades_in(shown_for(ivy, "--on 2026-07-01")) == both[..3] + both[4..]
    expect upgrades_in(shown_for(ivy + [purchase("i1", "2026-06-01", 50)], "--on 2026-06-01")) == [
      "To move up from Gold as the earned tier:",
      "Platinum: spend 750.00 more by 2026-07-31 (target of trial p)",
      "Platinum: spend 2,950.00 more and make 2 more visits by 2026-12-31 (yearly threshold)",
    ]
  })
}
