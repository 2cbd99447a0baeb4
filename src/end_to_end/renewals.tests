// What the command shows for keeping the tier and the earned tier.
import server/scenarios { run_command }
import ../main { standing_in, with_tool }
import ./helpers { demo_activity, shown_for }
import ./lines { purchase, trial }

test "one member, whose renewal is a year away" with scenarios {
  with_tool(() => {
    shown = run_command("terms activity --on 2026-08-01 --member bob").stdout
    expect shown.starts_with("bob is Silver on 2026-08-01: met the threshold")
    expect shown.contains("by 2027-12-31 (yearly threshold, counting from 2027-01-01)\n")
    expect shown.contains(
      "or spend 680.00 more and make 1 more visit by 2026-12-31 (yearly threshold), which earns Gold\n"
    )
    expect not shown.contains("Ended claims") and not shown.contains("cho is")
  })
}

test "two like trials go by their ids, in either order of lines" with scenarios {
  b = trial("b", "Gold", "2026-05-01", "2026-07-31", 800)
  a = trial("a", "Gold", "2026-05-01", "2026-07-31", 500)
  with_tool(() => {
    shown = shown_for([b, a], "--on 2026-06-01")
    expect shown == shown_for([a, b], "--on 2026-06-01")
    expect shown.starts_with("m is Gold on 2026-06-01: lent by trial a\n")
    expect shown.lines()[3..9] == [
      "  Claims:",
      "    Gold from 2026-05-01 through 2026-07-31: lent by trial a",
      "    Gold from 2026-05-01 through 2026-07-31: lent by trial b",
      "  To keep Gold, and not drop to Member on 2026-08-01:",
      "    spend 500.00 more by 2026-07-31 (target of trial a)",
      "    or spend 800.00 more by 2026-07-31 (target of trial b)",
    ]
  })
}

test "under a higher trial, the earned tier's renewal follows the loan's" with scenarios {
  dee = [
    purchase("d1", "2025-03-01", 600),
    purchase("d2", "2025-09-01", 400),
    purchase("d3", "2026-02-01", 500),
    purchase("d4", "2026-06-01", 490),
    trial("winter", "Platinum", "2026-11-01", "2027-01-31", 800),
  ]

  with_tool(() => {
    expect shown_for(dee, "--on 2026-12-30").lines().last_items(10) == [
      "  To keep Platinum, and not drop to Silver on 2027-02-01:",
      "    spend 800.00 more by 2027-01-31 (target of trial winter)",
      "    or spend 2,010.00 more and make 1 more visit by 2026-12-31 (yearly threshold)",
      "    or spend 3,000.00 more and make 3 more visits by 2027-01-31 (yearly threshold, counting from 2027-01-01)",
      "  To keep Gold as the earned tier, and not drop to Silver on 2027-01-01:",
      "    spend 10.00 more by 2026-12-31 (yearly threshold)",
      "    or spend 800.00 more by 2026-12-31 (target of trial winter), which earns Platinum",
      "  To move up from Gold as the earned tier:",
      "    Platinum: spend 800.00 more by 2027-01-31 (target of trial winter)",
      "    Platinum: spend 2,010.00 more and make 1 more visit by 2026-12-31 (yearly threshold)",
    ]

    expect shown_for(dee, "--on 2026-12-30 --json").contains(
      `"earned_tier":{"level":2,"name":"Gold"},"earned_renewal":{"routes":[{"tier":{"level":2,`
    )
    before = shown_for(dee, "--on 2026-10-30 --json")
    expect before.contains(`"earned_tier":{"level":2,"name":"Gold"}`)
    expect not before.contains("earned_renewal")
    expect not shown_for(dee, "--on 2026-10-30").contains("earned tier")
  })
}

test "a won trial's soft landing is a way to keep the earned tier" with scenarios {
  dan = [
    purchase("d1", "2026-02-01", 600),
    purchase("d2", "2026-03-01", 400),
    trial("summer", "Platinum", "2026-05-01", "2026-07-31", 800),
  ]

  with_tool(() => {
    expect shown_for(dan, "--on 2026-06-01").lines().last_items(7) == [
      "  To keep Gold as the earned tier, and not drop to Silver on 2028-01-01:",
      "    spend 1,000.00 more and make 2 more visits by 2027-12-31 (yearly threshold, counting from 2027-01-01)",
      "    or spend 800.00 more by 2026-07-31 (target of trial summer), which earns Platinum",
      "    or spend 2,000.00 more and make 1 more visit by 2026-12-31 (yearly threshold), which earns Platinum",
      "  To move up from Gold as the earned tier:",
      "    Platinum: spend 800.00 more by 2026-07-31 (target of trial summer)",
      "    Platinum: spend 2,000.00 more and make 1 more visit by 2026-12-31 (yearly threshold)",
    ]
  })
}

test "an earned tier that's the base, or held for life, has no renewal" with scenarios {
  (name, date, tier, earned) =
    each(("bob", "2026-05-05", "Platinum", "Member"), ("cho", "2026-06-01", "Gold", "Silver"))
  offer = trial("t", "Gold", "2026-05-01", "2026-07-31", 800, member: "cho")
  with_tool(() => {
    shown = shown_for([demo_activity.utf8_lossy(), offer], "--on {date} --member {name} --json")
    standing = standing_in(shown)
    expect (standing.tier.name, standing.earned_tier.name) == (tier, earned)
    expect standing.earned_renewal is none
  })
}

test "a loan of the earned tier is its basis, and nothing speaks of the earned tier"
    with scenarios {
  ray = [
    purchase("r1", "2025-03-01", 600),
    purchase("r2", "2025-04-01", 400),
    trial("winter", "Gold", "2026-11-01", "2027-01-31", 300),
  ]

  with_tool(() => {
    shown = shown_for(ray, "--on 2026-12-01")
    expect shown.starts_with("m is Gold on 2026-12-01: lent by trial winter\n")
    expect not shown.contains("earned")
    expect shown.lines().last_items(6) == [
      "  To keep Gold, and not drop to Silver on 2027-02-01:",
      "    spend 300.00 more by 2027-01-31 (target of trial winter)",
      "    or spend 1,000.00 more and make 2 more visits by 2026-12-31 (yearly threshold)",
      "    or spend 1,000.00 more and make 2 more visits by 2027-01-31 (yearly threshold, counting from 2027-01-01)",
      "  To move up:",
      "    Platinum: spend 3,000.00 more and make 3 more visits by 2026-12-31 (yearly threshold)",
    ]
  })
}
