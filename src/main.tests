// These tests run the real main on a simulated machine.
import random
import shlex
import server/scenarios { CommandResult, run_command, write_file }
import ./end_to_end/lines { part, purchase, refund, trial }

const demo_terms: [u8] = embed "../demo/terms.json"
const demo_activity: [u8] = embed "../demo/activity.jsonl"
const demo_report: [u8] = embed "../test/demo.out"

fn with_tool(scene: fn()) {
  scenarios.run(
    main,
    autostart: false,
    files: [("terms", demo_terms), ("activity", demo_activity)],
    scene,
  )
}

fn refusal(exit_code: u8, message: Str) -> CommandResult {
  CommandResult { exit_code, stderr: "loyalty: {message}\n" }
}

// Returns what the command prints for these lines of activity, on the demo's terms.
fn shown_for(lines: [Text], options: Str) -> Text {
  run_command("terms - {options}", input: lines.join("\n")).stdout
}

test "the demo's whole report" with scenarios {
  with_tool(() => {
    expect run_command("terms activity --on 2026-06-01 --history")
      == CommandResult { stdout: demo_report.utf8_lossy() }
  })
}

test "one member, whose renewal is a year away" with scenarios {
  with_tool(() => {
    shown = run_command("terms activity --on 2026-08-01 --member bob").stdout
    expect shown.starts_with("bob is Silver on 2026-08-01: met the threshold")
    expect shown.contains("by 2027-12-31 (yearly threshold, counting from 2027-01-01)\n")
    expect shown.contains(
      "or spend 680.00 more and make 1 more visit by 2026-12-31 (yearly threshold), which earns Gold\n"
    )
    expect not shown.contains("Ended claims") and not shown.contains("cho is")
  })
}

test "a won trial, from standard input, for a name that would forge a line" with scenarios {
  lines = [
    purchase("p", "2026-01-01", 0, member: "a\nb"),
    trial("t", "Gold", "2026-01-01", "2026-01-01", spend: 0, visits: 1, member: "a\nb"),
  ]

  with_tool(() => {
    expect shown_for(lines, "--on 2026-01-01").lines()[0]
      == "a\u{fffd}b is Gold on 2026-01-01: met the target of trial t"
  })
}

test "JSON has a line for each member, with the whole standing" with scenarios {
  with_tool(() => {
    shown = run_command("terms activity --on 2026-06-01 --json").stdout
    rows = shown.lines().map(line => json.decode_strict<MemberStanding>(line))
    expect rows.map(row => "{row.member} {row.standing.tier.name} {row.standing.claims.size}")
      == ["ann Silver 3", "bob Platinum 2", "cho Silver 3"]
    expect shown.contains(`"way":{"trial":"summer"},"shortfall":{"spend":480.00,"visits":1}`)
  })
}

test "members are listed in the byte order of their names" with scenarios {
  lines = ["bob", "ann", "Cho"].map(name => purchase("p", "2026-01-01", 1, member: name))
  with_tool(() => {
    shown = run_command("terms - --json", input: lines.join("\n")).stdout
    expect shown.lines().map(line => json.decode_strict<MemberStanding>(line).member)
      == ["Cho", "ann", "bob"]
  })
}

// Asks for the member whose name has these bytes, which needn't be UTF-8.
fn run_for_member(name: [u8], lines: [Text], options: Str = "") -> CommandResult {
  argument = shlex.join(["--member={system.decode_file_name(name)}"])
  run_command("terms - --on 2026-03-01 {options} {argument}", input: lines.join("\n"))
}

test "a name with a private-use character is found by its own bytes alone" with scenarios {
  lines = [purchase("p", "2026-02-01", 600, member: "x\u{10fe80}")]
  with_tool(() => {
    everyone = shown_for(lines, "--on 2026-03-01")
    expect everyone.starts_with("x\u{fffd} is Silver ")
    expect run_for_member([0x78, 0xf4, 0x8f, 0xba, 0x80], lines)
      == CommandResult { stdout: everyone }
    expect run_for_member([0x78, 0x80], lines)
      == refusal(1, `there's no activity for member x\x{80}`)
  })
}

// Joins a few pieces that an argument might not carry as they are: control and private-use
// characters, parts of them, and what a command line gives a meaning to.
fn random_name(edit rng: random.Rng) -> List<u8> {
  characters = ["x", "X", "-", "=", " ", "'", "\n", "é", "e\u{301}", "\u{fffd}", "\u{10ffff}"]
  byte = u8(rng.between(0x80, 0xff))
  var name = List<u8>()
  for _ in 0..rng.between(1, 3) {
    match rng.below(4) {
      0 => name.push(byte)
      1 => name.extend(system.decode_file_name([byte]))
      else => name.extend(characters[rng.below(characters.size)])
    }
  }

  name
}

test "--member shows just the listed member whose name has the bytes given" (seed: u64)
    with scenarios {
  var rng = random.new(seed)

  // Each name comes with the texts that it could be taken for.
  asked = List.filled_by(4, _ => random_name(edit rng)).flat_map(name => {
    [name, system.decode_file_name(name).into_bytes(), concat([name.utf8_lossy()])]
  })

  names =
    Set.of(asked.filter_map(name => name.into_text())).keys().filter(name => not name.is_blank())
  lines = names.map(name => purchase("p", "2026-02-01", 600, member: name))
  with_tool(() => {
    rows = shown_for(lines, "--on 2026-03-01 --json").lines()
    expect rows.size == names.size
    for name in asked {
      found = run_for_member(name, lines, "--json")
      listed = rows.filter(row => json.decode_strict<MemberStanding>(row).member.bytes == name)
      expect found.stdout.lines() == listed
      expect found.exit_code == if listed.is_empty() { 1 } else { 0 }
    }
  })
}

test "two like trials go by their ids, in either order of lines" with scenarios {
  b = trial("b", "Gold", "2026-05-01", "2026-07-31", 800)
  a = trial("a", "Gold", "2026-05-01", "2026-07-31", 500)
  with_tool(() => {
    shown = shown_for([b, a], "--on 2026-06-01")
    expect shown == shown_for([a, b], "--on 2026-06-01")
    expect shown.starts_with("m is Gold on 2026-06-01: lent by trial a\n")
    expect shown.lines()[3..9] == [
      "  Claims:",
      "    Gold from 2026-05-01 through 2026-07-31: lent by trial a",
      "    Gold from 2026-05-01 through 2026-07-31: lent by trial b",
      "  To keep Gold, and not drop to Member on 2026-08-01:",
      "    spend 500.00 more by 2026-07-31 (target of trial a)",
      "    or spend 800.00 more by 2026-07-31 (target of trial b)",
    ]
  })
}

test "under a higher trial, the earned tier's renewal follows the loan's" with scenarios {
  dee = [
    purchase("d1", "2025-03-01", 600),
    purchase("d2", "2025-09-01", 400),
    purchase("d3", "2026-02-01", 500),
    purchase("d4", "2026-06-01", 490),
    trial("winter", "Platinum", "2026-11-01", "2027-01-31", 800),
  ]

  with_tool(() => {
    expect shown_for(dee, "--on 2026-12-30").lines().last_items(10) == [
      "  To keep Platinum, and not drop to Silver on 2027-02-01:",
      "    spend 800.00 more by 2027-01-31 (target of trial winter)",
      "    or spend 2,010.00 more and make 1 more visit by 2026-12-31 (yearly threshold)",
      "    or spend 3,000.00 more and make 3 more visits by 2027-01-31 (yearly threshold, counting from 2027-01-01)",
      "  To keep Gold as the earned tier, and not drop to Silver on 2027-01-01:",
      "    spend 10.00 more by 2026-12-31 (yearly threshold)",
      "    or spend 800.00 more by 2026-12-31 (target of trial winter), which earns Platinum",
      "  To move up from Gold as the earned tier:",
      "    Platinum: spend 800.00 more by 2027-01-31 (target of trial winter)",
      "    Platinum: spend 2,010.00 more and make 1 more visit by 2026-12-31 (yearly threshold)",
    ]

    expect shown_for(dee, "--on 2026-12-30 --json").contains(
      `"earned_tier":{"level":2,"name":"Gold"},"earned_renewal":{"routes":[{"tier":{"level":2,`
    )
    before = shown_for(dee, "--on 2026-10-30 --json")
    expect before.contains(`"earned_tier":{"level":2,"name":"Gold"}`)
    expect not before.contains("earned_renewal")
    expect not shown_for(dee, "--on 2026-10-30").contains("earned tier")
  })
}

test "a won trial's soft landing is a way to keep the earned tier" with scenarios {
  dan = [
    purchase("d1", "2026-02-01", 600),
    purchase("d2", "2026-03-01", 400),
    trial("summer", "Platinum", "2026-05-01", "2026-07-31", 800),
  ]

  with_tool(() => {
    expect shown_for(dan, "--on 2026-06-01").lines().last_items(7) == [
      "  To keep Gold as the earned tier, and not drop to Silver on 2028-01-01:",
      "    spend 1,000.00 more and make 2 more visits by 2027-12-31 (yearly threshold, counting from 2027-01-01)",
      "    or spend 800.00 more by 2026-07-31 (target of trial summer), which earns Platinum",
      "    or spend 2,000.00 more and make 1 more visit by 2026-12-31 (yearly threshold), which earns Platinum",
      "  To move up from Gold as the earned tier:",
      "    Platinum: spend 800.00 more by 2026-07-31 (target of trial summer)",
      "    Platinum: spend 2,000.00 more and make 1 more visit by 2026-12-31 (yearly threshold)",
    ]
  })
}

test "an earned tier that's the base, or held for life, has no renewal" with scenarios {
  (name, date, tier, earned) =
    each(("bob", "2026-05-05", "Platinum", "Member"), ("cho", "2026-06-01", "Gold", "Silver"))
  offer = trial("t", "Gold", "2026-05-01", "2026-07-31", 800, member: "cho")
  with_tool(() => {
    shown = shown_for([demo_activity.utf8_lossy(), offer], "--on {date} --member {name} --json")
    standing = json.decode_strict<MemberStanding>(shown).standing
    expect (standing.tier.name, standing.earned_tier.name) == (tier, earned)
    expect standing.earned_renewal is none
  })
}

// Returns the heading of the upgrades, and their lines.
fn upgrades_in(shown: Str) -> List<Text> {
  lines = shown.lines().map(line => "{line.trim()}")
  at = lines.find_where(line => line.starts_with("To move up")) else return []
  copy lines[at..]
}

// Hal is 10.00 short of Silver when Platinum is lent to him.
fn hal_with(more: [Text]) -> List<Text> {
  [purchase("h1", "2026-02-01", 240), trial("winter", "Platinum", "2026-11-01", "2027-01-31", 800)]
    + more
}

test "under a loan, the upgrades start from the earned tier" with scenarios {
  with_tool(() => {
    expect upgrades_in(shown_for(hal_with([]), "--on 2026-10-31")) == [
      "To move up:",
      "Silver: spend 10.00 more by 2026-12-31 (yearly threshold)",
      "Silver: spend 4,760.00 more (lifetime threshold)",
      "Gold: spend 760.00 more and make 1 more visit by 2026-12-31 (yearly threshold)",
      "Platinum: spend 2,760.00 more and make 2 more visits by 2026-12-31 (yearly threshold)",
    ]

    expect shown_for(hal_with([]), "--on 2026-12-30").lines()[5..] == [
      "  To keep Platinum, and not drop to Member on 2027-02-01:",
      "    spend 800.00 more by 2027-01-31 (target of trial winter)",
      "    or spend 2,760.00 more and make 2 more visits by 2026-12-31 (yearly threshold)",
      "    or spend 3,000.00 more and make 3 more visits by 2027-01-31 (yearly threshold, counting from 2027-01-01)",
      "  To move up from Member as the earned tier:",
      "    Silver: spend 10.00 more by 2026-12-31 (yearly threshold)",
      "    Silver: spend 4,760.00 more (lifetime threshold)",
      "    Gold: spend 760.00 more and make 1 more visit by 2026-12-31 (yearly threshold)",
      "    Platinum: spend 800.00 more by 2027-01-31 (target of trial winter)",
      "    Platinum: spend 2,760.00 more and make 2 more visits by 2026-12-31 (yearly threshold)",
    ]

    encoded = shown_for(hal_with([]), "--on 2026-12-30 --json")
    upgrades = json.decode_strict<MemberStanding>(encoded).standing.upgrades
    expect upgrades.map(route => "{route.tier.name} {route.shortfall.spend} {route.opens}") == [
      "Silver 10.00 2026-12-30",
      "Silver 4760.00 2026-12-30",
      "Gold 760.00 2026-12-30",
      "Platinum 800.00 2026-12-30",
      "Platinum 2760.00 2026-12-30",
    ]
  })
}

test "a tier that's earned under a loan is the one to move up from, and outlasts it"
    with scenarios {
  hal = hal_with([purchase("h2", "2026-12-30", 10)])
  with_tool(() => {
    expect upgrades_in(shown_for(hal, "--on 2026-12-30")) == [
      "To move up from Silver as the earned tier:",
      "Gold: spend 750.00 more by 2026-12-31 (yearly threshold)",
      "Platinum: spend 790.00 more by 2027-01-31 (target of trial winter)",
      "Platinum: spend 2,750.00 more and make 1 more visit by 2026-12-31 (yearly threshold)",
    ]

    after = shown_for(hal, "--on 2027-02-01")
    expect after.starts_with("m is Silver ") and upgrades_in(after)[0] == "To move up:"
  })
}

test "a lower trial's target is an upgrade until it's met or its offer ends" with scenarios {
  ivy = [
    trial("g", "Gold", "2026-05-01", "2026-06-30", 50),
    trial("p", "Platinum", "2026-05-01", "2026-07-31", 800),
  ]

  with_tool(() => {
    both = upgrades_in(shown_for(ivy, "--on 2026-06-01"))
    expect both == [
      "To move up from Member as the earned tier:",
      "Silver: spend 250.00 more and make 1 more visit by 2026-12-31 (yearly threshold)",
      "Silver: spend 5,000.00 more (lifetime threshold)",
      "Gold: spend 50.00 more by 2026-06-30 (target of trial g)",
      "Gold: spend 1,000.00 more and make 2 more visits by 2026-12-31 (yearly threshold)",
      "Platinum: spend 800.00 more by 2026-07-31 (target of trial p)",
      "Platinum: spend 3,000.00 more and make 3 more visits by 2026-12-31 (yearly threshold)",
    ]

    expect upgrades_in(shown_for(ivy, "--on 2026-07-01")) == both[..3] + both[4..]
    expect upgrades_in(shown_for(ivy + [purchase("i1", "2026-06-01", 50)], "--on 2026-06-01")) == [
      "To move up from Gold as the earned tier:",
      "Platinum: spend 750.00 more by 2026-07-31 (target of trial p)",
      "Platinum: spend 2,950.00 more and make 2 more visits by 2026-12-31 (yearly threshold)",
    ]
  })
}

// Eve earns Gold with two purchases.
fn eve_with(refunds: [Text]) -> List<Text> {
  [purchase("e1", "2026-02-01", 600), purchase("e2", "2026-03-01", 500)] + refunds
}

test "a refund that cost a tier is told of, after the claims" with scenarios {
  eve = eve_with([refund("e2", "2026-04-10")])
  lost = "  Lost to refunds:\n    2026-04-10: Silver in place of Gold, after the refund of e2\n"
  with_tool(() => {
    for date in ["2026-04-10", "2027-12-31"] {
      expect shown_for(eve, "--on {date}")
        .contains("in qualifying year 2026\n{lost}  To keep Silver")
    }

    for options in ["2026-04-09", "2026-04-09 --history", "2028-01-01"] {
      expect not shown_for(eve, "--on {options}").contains("refund")
    }

    expect shown_for(eve, "--on 2028-01-01 --history").contains(
      "  Ended claims:\n    Silver from 2026-02-01 through 2027-12-31: "
        + "met the threshold in qualifying year 2026\n{lost}"
    )
    expect shown_for(eve, "--on 2028-01-01 --json").contains(
      `"refund_losses":[{"date":"2026-04-10","purchases":["e2"],`
        + `"from":{"level":2,"name":"Gold"},"to":{"level":1,"name":"Silver"},"parts":[]}]`
    )
  })
}

test "two refunds on one day are one loss" with scenarios {
  eve = eve_with([refund("e2", "2026-04-10"), refund("e1", "2026-04-10")])
  with_tool(() => {
    expect shown_for(eve, "--on 2026-04-10").lines()[3..6] == [
      "  Lost to refunds:",
      "    2026-04-10: Member in place of Gold, after the refund of e1, e2",
      "  Member needs no renewal.",
    ]
  })
}

test "a refund on the purchase's own day, or one that leaves the tier, is no loss" with scenarios {
  with_tool(() => {
    expect shown_for(eve_with([refund("e2", "2026-03-01")]), "--on 2026-06-01 --json")
      .contains(`"refund_losses":[]`)
    expect run_command("terms activity --on 2026-06-01 --member ann --json").stdout
      .contains(`"refund_losses":[]`)
  })
}

fn eve_short_a_cent() -> List<Text> {
  eve_with([part("r1", "e2", "2026-04-10", "100"), part("r2", "e2", "2026-04-20", "0.01")])
}

fn losses_in(shown: Str) -> List<Text> {
  shown.lines().filter(line => line.contains(" in place of ")).map(line => "{line.trim()}")
}

test "an exchange that leaves the tier as it was is no loss" with scenarios {
  kim = [
    purchase("k1", "2026-02-01", 600),
    refund("k1", "2026-03-01"),
    purchase("k2", "2026-03-01", 600),
  ]

  with_tool(() => {
    shown = shown_for(kim, "--on 2026-03-01")
    expect shown.starts_with("m is Silver ") and losses_in(shown) == []
    expect shown_for(kim, "--on 2026-03-01 --json").contains(`"refund_losses":[]`)
  })
}

test "a loss is of no higher a tier than was held the day before" with scenarios {
  eve = eve_with([
    refund("e1", "2026-04-10"),
    refund("e2", "2026-04-10"),
    purchase("e3", "2026-04-10", 2000),
  ])

  with_tool(() => {
    expect losses_in(shown_for(eve, "--on 2026-04-10"))
      == ["2026-04-10: Silver in place of Gold, after the refund of e1, e2"]
    expect shown_for(eve, "--on 2026-04-10 --json")
      .contains(`"from":{"level":2,"name":"Gold"},"to":{"level":1,"name":"Silver"}`)
  })
}

test "a loss on a review's day is of the tier that the review would have left" with scenarios {
  lee = [
    purchase("l1", "2025-02-01", 600),
    purchase("l2", "2025-03-01", 400),
    refund("l2", "2027-01-01"),
  ]

  with_tool(() => {
    expect shown_for(lee, "--on 2026-12-31").starts_with("m is Gold ")
    expect losses_in(shown_for(lee, "--on 2027-01-01"))
      == ["2027-01-01: Member in place of Silver, after the refund of l2"]
  })
}

test "an even exchange costs a won trial, unless it's left unrecorded" with scenarios {
  mo: List<Text> = [
    trial("t", "Platinum", "2026-05-01", "2026-07-31", 800),
    purchase("m1", "2026-07-20", 800),
  ]
  exchange = [refund("m1", "2026-08-02"), purchase("m2", "2026-08-02", 800)]
  with_tool(() => {
    recorded = shown_for(mo + exchange, "--on 2026-08-02")
    expect recorded.starts_with("m is Silver ")
    expect losses_in(recorded)
      == ["2026-08-02: Silver in place of Platinum, after the refund of m1"]

    left_out = shown_for(mo, "--on 2026-08-02")
    expect left_out.starts_with("m is Platinum ")
    expect left_out.contains("    Platinum from 2026-07-20 through 2027-12-31: ")
  })
}

test "a part refund keeps the visit, and costs a tier at the first cent too many" with scenarios {
  with_tool(() => {
    before = shown_for(eve_short_a_cent(), "--on 2026-04-10")
    expect before.starts_with("m is Gold ") and losses_in(before) == []
    expect before.contains("2026-12-31): spent 1,000.00 in 2 visits\n")

    after = shown_for(eve_short_a_cent(), "--on 2026-04-20")
    expect after.starts_with("m is Silver ")
    expect after.contains("2026-12-31): spent 999.99 in 2 visits\n")
    expect after.contains("Gold: spend 0.01 more by 2026-12-31")
    expect losses_in(after)
      == ["2026-04-20: Silver in place of Gold, after the refund of 0.01 of e2"]
  })
}

test "the visit goes with the last of a purchase, in any order of lines" (seed: u64)
    with scenarios {
  whole = eve_short_a_cent() + [refund("e2", "2026-05-01")]
  in_parts = eve_short_a_cent() + [part("r3", "e2", "2026-05-01", "399.99")]
  var lines = each(copy whole, in_parts), rng = random.new(seed)
  rng.shuffle(edit lines)
  with_tool(() => {
    shown = shown_for(lines, "--on 2026-05-01")
    expect shown.contains("2026-12-31): spent 600.00 in 1 visit\n")
    expect shown.contains("Gold: spend 400.00 more and make 1 more visit by 2026-12-31")
    expect losses_in(shown)
      == ["2026-04-20: Silver in place of Gold, after the refund of 0.01 of e2"]
    expect shown_for(lines, "--on 2026-05-01 --json") == shown_for(whole, "--on 2026-05-01 --json")
  })
}

test "a part refund in a new year comes off the old one, with no soft landing" with scenarios {
  gus = [
    purchase("g1", "2025-03-01", 600),
    purchase("g2", "2025-12-20", 500),
    purchase("g3", "2026-01-05", 100),
    part("r1", "g2", "2026-01-08", "150"),
  ]

  with_tool(() => {
    expect shown_for(gus, "--on 2026-01-07").starts_with("m is Gold ")
    expect shown_for(gus, "--on 2026-01-08").lines()[..9] == [
      "m is Silver on 2026-01-08: met the threshold in qualifying year 2025",
      "  This year (2026-01-01 to 2026-12-31): spent 100.00 in 1 visit",
      "  Lifetime: spent 1,050.00 in 3 visits",
      "  Claims:",
      "    Silver from 2025-03-01 through 2026-12-31: met the threshold in qualifying year 2025",
      "  Lost to refunds:",
      "    2026-01-08: Silver in place of Gold, after the refund of 150.00 of g2",
      "  To keep Silver, and not drop to Member on 2027-01-01:",
      "    spend 150.00 more by 2026-12-31 (yearly threshold)",
    ]
  })
}

// Returns the report on one of the demo's members, with more activity of theirs.
fn demo_member_with(name: Str, more: [Text], date: Str) -> Text {
  shown_for(more + [demo_activity.utf8_lossy()], "--on {date} --member {name}")
}

test "a part refund undoes a won trial, which is a loss once the loan is over" with scenarios {
  won = purchase("b2", "2026-06-01", 500, member: "bob")
  early = part("r1", "b2", "2026-06-10", "50", member: "bob")
  late = part("r1", "b2", "2026-08-10", "50", member: "bob")
  with_tool(() => {
    during = demo_member_with("bob", [won, early], "2026-06-10")
    expect during.starts_with("bob is Platinum on 2026-06-10: lent by trial summer\n")
    expect during.contains("Platinum from 2026-05-01 through 2026-07-31: lent")
    expect during.contains("    spend 30.00 more by 2026-07-31 (target of trial summer)\n")
    expect during.contains("To keep Silver as the earned tier") and losses_in(during) == []

    after = demo_member_with("bob", [won, late], "2026-08-10")
    expect losses_in(after)
      == ["2026-08-10: Silver in place of Platinum, after the refund of 50.00 of b2"]
  })
}

test "a part refund takes lifetime status away" with scenarios {
  refunded = part("r1", "c2", "2026-06-01", "1", member: "cho")
  with_tool(() => {
    shown = demo_member_with("cho", [refunded], "2026-06-01")
    expect shown.starts_with("cho is Member ")
    expect shown.contains("Lifetime: spent 4,999.00 in 2 visits\n")
    expect shown.contains("Silver: spend 1.00 more (lifetime threshold)\n")
    expect losses_in(shown)
      == ["2026-06-01: Member in place of Silver, after the refund of 1.00 of c2"]
  })
}

test "a loss totals its day's parts, and doesn't put back one from the purchase's day"
    with scenarios {
  (first, left, lost) = each(("50", "240.00", "Gold"), ("150", "140.00", "Silver"))
  eve = eve_with([
    part("r1", "e2", "2026-03-01", first),
    part("r2", "e2", "2026-04-10", "120"),
    part("r3", "e2", "2026-04-10", "90"),
    part("r4", "e1", "2026-04-10", "200"),
    part("r5", "e1", "2026-04-10", "400"),
  ])

  with_tool(() => {
    shown = shown_for(eve, "--on 2026-04-10")
    expect shown.contains("2026-12-31): spent {left} in 1 visit\n")
    expect losses_in(shown)
      == ["2026-04-10: Member in place of {lost}, after the refund of e1, 210.00 of e2"]

    encoded = shown_for(eve, "--on 2026-04-10 --json")
    expect encoded.contains(`"refund_losses":[{"date":"2026-04-10","purchases":["e1","e2"],`)
    expect encoded.contains(`"parts":[{"purchase":"e2","amount":210.00}]}]`)
  })
}

test "refunds that clash refuse the file at the later line, whatever the day" with scenarios {
  (pair, reason) = each(
    (
      [part("r1", "e2", "2026-04-10", "300"), part("r2", "e2", "2026-04-20", "200.01")],
      "the part refunds add up to more than their purchase",
    ),
    (
      [part("r1", "e1", "2026-04-10", "10"), part("r1", "e2", "2026-04-10", "10")],
      "the member already has a refund with this id",
    ),
    (
      [refund("e2", "2026-04-10"), part("r1", "e2", "2026-04-11", "10")],
      "a part refund is dated after the purchase's refund without an amount",
    ),
    (
      [part("r1", "e2", "2026-04-10", "500"), refund("e2", "2026-04-20")],
      "part refunds take the whole purchase, and leave nothing for a refund without an amount",
    ),
  )
  input = eve_with(each([pair[0], pair[1]], [pair[1], pair[0]])).join("\n")
  with_tool(() => {
    for date in ["2026-03-15", "2026-06-01"] {
      expect run_command("terms - --on {date}", input: input) == refusal(1, "-:4: {reason}")
    }
  })
}

test "one bad part refund refuses the file" with scenarios {
  (line, reason) = each(
    (part("r1", "e2", "2026-04-10", "0"), `"amount": must be above 0`),
    (part("r1", "e2", "2026-04-10", "-1"), `"amount": must be above 0`),
    (
      part("r1", "e2", "2026-04-10", "1.005"),
      `"amount": must have at most 2 digits after the point`,
    ),
    (part(none, "e2", "2026-04-10", "10"), "a refund with an amount must have an id"),
    (part("r1", "e2", "2026-02-28", "10"), "the refund is dated before its purchase"),
  )
  with_tool(() => {
    expect run_command("terms - --on 2026-03-15", input: eve_with([line]).join("\n"))
      == refusal(1, "-:3: {reason}")
  })
}

test "a part and the rest on one day are a whole refund, in either order" with scenarios {
  (rest, ten) = (refund("e2", "2026-04-10"), part("r1", "e2", "2026-04-10", "10"))
  eve = eve_with(each([rest, ten], [ten, rest]))
  with_tool(() => {
    expect losses_in(shown_for(eve, "--on 2026-04-10"))
      == ["2026-04-10: Silver in place of Gold, after the refund of e2"]
  })
}

// Saves the demo's terms, or others, with a visit minimum.
fn set_minimum(minimum: Str, terms: [u8] = demo_terms) {
  write_file("terms", terms.replace(`"tiers"`, "\"visit_minimum\": {minimum}, \"tiers\""))
}

// Ida makes a large purchase and one of 0, and then these on one day.
fn ida_with(amounts: [loyalty.Money]) -> List<Text> {
  var lines: List<Text> = [purchase("i1", "2026-02-01", 3000), purchase("i2", "2026-02-02", 0)]
  for at, amount in amounts { lines.push(purchase("i{at + 3}", "2026-02-03", amount)) }
  lines
}

test "a purchase below the minimum earns its amount, and no visit" with scenarios {
  with_tool(() => {
    set_minimum("10")
    shown = shown_for(ida_with([9.99]), "--on 2026-03-01").lines()
    expect shown[..5] == [
      "m is Silver on 2026-03-01: met the threshold in qualifying year 2026",
      "  This year (2026-01-01 to 2026-12-31): spent 3,009.99 in 1 visit",
      "  Lifetime: spent 3,009.99 in 1 visit",
      "  A visit is a purchase of 10.00 or more.",
      "  Claims:",
    ]

    expect shown.last_items(2) == [
      "    Gold: make 1 more visit by 2026-12-31 (yearly threshold)",
      "    Platinum: make 2 more visits by 2026-12-31 (yearly threshold)",
    ]
  })
}

test "any minimum above 0 is shown, and written like other amounts" with scenarios {
  (minimum, written, tier, visits) =
    each(("0.01", "0.01", "Gold", "2 visits"), ("3000.1", "3,000.10", "Member", "0 visits"))
  with_tool(() => {
    set_minimum(minimum)
    shown = shown_for(ida_with([9.99]), "--on 2026-03-01")
    expect shown.starts_with("m is {tier} ")
    expect shown.contains("3,009.99 in {visits}\n  A visit is a purchase of {written} or more.\n")
  })
}

test "a minimum of 0 is the same as none" with scenarios {
  with_tool(() => {
    shown = shown_for(ida_with([9.99]), "--on 2026-03-01")
    expect shown.starts_with("m is Platinum ")
    expect shown.contains("  Lifetime: spent 3,009.99 in 3 visits\n  Claims:\n")

    set_minimum("0")
    expect shown_for(ida_with([9.99]), "--on 2026-03-01") == shown
    expect run_command("terms activity --on 2026-06-01 --history").stdout
      == demo_report.utf8_lossy()
  })
}

test "each member's words give the minimum, and the JSON doesn't" with scenarios {
  with_tool(() => {
    encoded = run_command("terms activity --on 2026-06-01 --json")
    set_minimum("10")
    expect run_command("terms activity --on 2026-06-01 --json") == encoded
    expect run_command("terms activity --on 2026-06-01").stdout.count("A visit is") == 3
  })
}

test "exactly the minimum is a visit, and small purchases never add up to one" with scenarios {
  with_tool(() => {
    set_minimum("10")
    exact = shown_for(ida_with([10]), "--on 2026-03-01")
    expect exact.starts_with("m is Gold ") and exact.contains("    Gold from 2026-02-03 ")
    expect exact.contains("2026-12-31): spent 3,010.00 in 2 visits\n")

    split = shown_for(ida_with([5, 5]), "--on 2026-03-01")
    expect split.starts_with("m is Silver ")
    expect split.contains("2026-12-31): spent 3,010.00 in 1 visit\n")
  })
}

test "a small purchase can complete a tier, and its refund takes no visit" with scenarios {
  jo = [
    purchase("j1", "2026-02-01", 600),
    purchase("j2", "2026-03-01", 395),
    purchase("j3", "2026-04-01", 5),
    refund("j3", "2026-04-10"),
  ]

  with_tool(() => {
    set_minimum("10")
    before = shown_for(jo, "--on 2026-04-01")
    expect before.starts_with("m is Gold ")
    expect before.contains("2026-12-31): spent 1,000.00 in 2 visits\n")

    after = shown_for(jo, "--on 2026-04-10")
    expect after.starts_with("m is Silver ")
    expect after.contains("2026-12-31): spent 995.00 in 2 visits\n")
    expect after.contains("Gold: spend 5.00 more by 2026-12-31")
    expect losses_in(after) == ["2026-04-10: Silver in place of Gold, after the refund of j3"]
  })
}

test "a part refund that leaves less than the minimum keeps the visit" with scenarios {
  ida = ida_with([10]) + [part("r1", "i3", "2026-02-10", "9.99"), refund("i3", "2026-02-20")]
  with_tool(() => {
    set_minimum("10")
    kept = shown_for(ida, "--on 2026-02-19")
    expect kept.starts_with("m is Gold ")
    expect kept.contains("2026-12-31): spent 3,000.01 in 2 visits\n")
    expect losses_in(shown_for(ida, "--on 2026-02-20"))
      == ["2026-02-20: Silver in place of Gold, after the refund of 0.01 of i3"]
  })
}

test "a small purchase is no visit toward a trial's target" with scenarios {
  kim = [
    trial("t", "Platinum", "2026-05-01", "2026-07-31", 800, visits: 2),
    purchase("k1", "2026-05-09", 800),
    purchase("k2", "2026-06-01", 2),
  ]

  with_tool(() => {
    set_minimum("10")
    during = shown_for(kim, "--on 2026-06-01")
    expect during.starts_with("m is Platinum on 2026-06-01: lent by trial t\n")
    expect during.contains("    make 1 more visit by 2026-07-31 (target of trial t)\n")
    expect shown_for(kim, "--on 2026-08-01").starts_with("m is Silver ")
  })
}

test "a month of small purchases is no visit toward a yearly threshold" with scenarios {
  lou = List.filled_by(30, at => purchase("l{at}", "2026-04-{(at + 1).zero_pad(2)}", 9))
  with_tool(() => {
    set_minimum("10")
    shown = shown_for(lou, "--on 2026-05-01")
    expect shown.starts_with("m is Member ")
    expect shown.contains("2026-12-31): spent 270.00 in 0 visits\n")
    expect shown.contains("    Silver: make 1 more visit by 2026-12-31 (yearly threshold)\n")
  })
}

test "a small purchase is no visit toward a lifetime threshold" with scenarios {
  terms = demo_terms.replace(`{"spend": 5000}`, `{"visits": 3}`)
  bought = [
    purchase("m1", "2020-06-01", 20),
    purchase("m2", "2021-06-01", 20),
    purchase("m3", "2022-06-01", 9),
  ]

  with_tool(() => {
    set_minimum("10", terms)
    shown = shown_for(bought, "--on 2026-06-01")
    expect shown.starts_with("m is Member ")
    expect shown.contains("  Lifetime: spent 49.00 in 2 visits\n")
    expect shown.contains("    Silver: make 1 more visit (lifetime threshold)\n")
  })
}

test "a bad minimum refuses the terms" with scenarios {
  (minimum, reason) = each(
    ("-1", "can't be negative"),
    ("1.005", "must have at most 2 digits after the point"),
    ("null", "is null"),
  )
  with_tool(() => {
    set_minimum(minimum)
    expect run_command("terms activity") == refusal(1, "terms: \"visit_minimum\": {reason}")
  })
}

test "terms with a misspelled field or a ladder that's out of order are refused" with scenarios {
  with_tool(() => {
    write_file("typo", `{"tiers":[{"name":"Gold","yearly":{"spend":5,"vists":2}}]}`)
    expect run_command("typo activity") == refusal(
      1,
      `typo: "tiers[0].yearly": line 1: vists isn't allowed here. Did you mean visits?`,
    )
    write_file(
      "down",
      `{"tiers":[{"name":"Gold","yearly":{"spend":5}},{"name":"Tin","yearly":{"spend":1}}]}`,
    )
    expect run_command("down activity")
      == refusal(1, "down: Tin is listed after Gold, so it must be harder to reach")
  })
}

test "the terms choose the base tier's name and the first month" with scenarios {
  with_tool(() => {
    write_file(
      "club",
      `{"base":"Guest","first_month":4,"tiers":[{"name":"Platinum","yearly":{"spend":300}}]}`,
    )
    expect run_command("club activity --on 2026-03-31 --member bob").stdout
      .starts_with("bob is Guest on 2026-03-31: ")

    shown = run_command("club activity --on 2026-06-01 --member bob").stdout
    expect shown.contains("  This year (2026-04-01 to 2027-03-31): ")
    expect shown.contains("  To keep Platinum, and not drop to Guest on 2028-04-01:\n")
  })
}

test "the date is today unless one is given" with scenarios {
  with_tool(() => {
    expect run_command("terms activity").stdout.contains(" on {time.date(Clock.now())}: ")
  })
}

test "bad data exits with 1, and a bad command line with 2" with scenarios {
  with_tool(() => {
    write_file("twice", `{"base":"Gold","tiers":[{"name":"Gold","yearly":{"visits":1}}]}`)
    expect run_command("twice activity") == refusal(1, "twice: two tiers are named Gold")
    expect run_command("terms -", input: "\n[]") == refusal(1, "-:2: must be an object")
    expect run_command("terms activity --member dee")
      == refusal(1, "there's no activity for member dee")
    expect run_command("terms x") == refusal(2, `"x": no such file or folder`)
    expect run_command("terms activity --on 9997-01-01")
      == refusal(2, "--on: must be in the years 1 to 9996 (see --help)")
  })
}

test "an empty activity file has no report, and no member to ask for" with scenarios {
  with_tool(() => {
    write_file("empty", "")
    for format in ["", "--json"] {
      expect run_command("terms empty {format}") == CommandResult {}
      expect run_command("terms empty {format} --member ann")
        == refusal(1, "there's no activity for member ann")
    }
  })
}

test "a member whose activity is all to come is listed, with no credit" with scenarios {
  pat = [purchase("p", "2026-07-01", 600, member: "pat")]
  with_tool(() => {
    expect shown_for(pat, each("--on 2026-06-01", "--on 2026-06-01 --member pat")).lines() == [
      "pat is Member on 2026-06-01: no claim to a higher tier",
      "  This year (2026-01-01 to 2026-12-31): spent 0.00 in 0 visits",
      "  Lifetime: spent 0.00 in 0 visits",
      "  Member needs no renewal.",
      "  To move up:",
      "    Silver: spend 250.00 more and make 1 more visit by 2026-12-31 (yearly threshold)",
      "    Silver: spend 5,000.00 more (lifetime threshold)",
      "    Gold: spend 1,000.00 more and make 2 more visits by 2026-12-31 (yearly threshold)",
      "    Platinum: spend 3,000.00 more and make 3 more visits by 2026-12-31 (yearly threshold)",
    ]
  })
}

test "terms with no tiers leave a member nothing to renew or move up to" with scenarios {
  with_tool(() => {
    write_file("terms", `{"tiers":[]}`)
    expect shown_for([purchase("p", "2026-02-01", 600, member: "pat")], "--on 2026-06-01").lines()
      == [
        "pat is Member on 2026-06-01: no claim to a higher tier",
        "  This year (2026-01-01 to 2026-12-31): spent 600.00 in 1 visit",
        "  Lifetime: spent 600.00 in 1 visit",
        "  Member needs no renewal.",
      ]
  })
}

test "a loan of the earned tier is its basis, and nothing speaks of the earned tier"
    with scenarios {
  ray = [
    purchase("r1", "2025-03-01", 600),
    purchase("r2", "2025-04-01", 400),
    trial("winter", "Gold", "2026-11-01", "2027-01-31", 300),
  ]

  with_tool(() => {
    shown = shown_for(ray, "--on 2026-12-01")
    expect shown.starts_with("m is Gold on 2026-12-01: lent by trial winter\n")
    expect not shown.contains("earned")
    expect shown.lines().last_items(6) == [
      "  To keep Gold, and not drop to Silver on 2027-02-01:",
      "    spend 300.00 more by 2027-01-31 (target of trial winter)",
      "    or spend 1,000.00 more and make 2 more visits by 2026-12-31 (yearly threshold)",
      "    or spend 1,000.00 more and make 2 more visits by 2027-01-31 (yearly threshold, counting from 2027-01-01)",
      "  To move up:",
      "    Platinum: spend 3,000.00 more and make 3 more visits by 2026-12-31 (yearly threshold)",
    ]
  })
}

test "an exchange's difference is a visit, unless it's below the minimum" with scenarios {
  sue = [purchase("s1", "2026-02-01", 1000), purchase("s2", "2026-02-10", 20)]
  with_tool(() => {
    counted = shown_for(sue, "--on 2026-02-10")
    expect counted.starts_with("m is Gold ")
    expect counted.contains("2026-12-31): spent 1,020.00 in 2 visits\n")

    set_minimum("25")
    too_small = shown_for(sue, "--on 2026-02-10")
    expect too_small.starts_with("m is Silver ")
    expect too_small.contains("2026-12-31): spent 1,020.00 in 1 visit\n")
    expect too_small.contains(
      "    or make 1 more visit by 2026-12-31 (yearly threshold), which earns Gold\n"
    )
  })
}

test "a name with U+0000 is in the full report, and isn't found by its start" with scenarios {
  line = `{"type":"purchase","member":"a\u0000b","id":"p","date":"2026-02-01","amount":600}`
  with_tool(() => {
    expect shown_for([line], "--on 2026-03-01").starts_with("a\u{fffd}b is Silver ")
    expect shown_for([line], "--on 2026-03-01 --json").starts_with(`{"member":"a\u0000b",`)
    expect run_for_member("a", [line]) == refusal(1, "there's no activity for member a")
  })
}
