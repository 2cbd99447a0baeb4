// Tests the command line, by running the real main on a simulated machine. The tests in end_to_end/
// use the same machine, with a file for each subject.
import random
import shlex
import server/scenarios { CommandResult, run_command, write_file }
import ./end_to_end/helpers { demo_activity, demo_report, demo_terms, refusal, shown_for }
import ./end_to_end/lines { purchase, trial }

// Runs a scene on a machine that has the demo's files, named "terms" and "activity".
pub fn with_tool(scene: fn()) {
  scenarios.run(
    main,
    autostart: false,
    files: [("terms", demo_terms), ("activity", demo_activity)],
    scene,
  )
}

// Reads back what --json printed for one member.
pub fn standing_in(shown: Str) -> Standing { json.decode_strict<MemberStanding>(shown).standing }

// Asks for the member whose name has these bytes, which needn't be UTF-8.
fn run_for_member(name: [u8], lines: [Text], options: Str = "") -> CommandResult {
  argument = shlex.join(["--member={system.decode_file_name(name)}"])
  run_command("terms - --on 2026-03-01 {options} {argument}", input: lines.join("\n"))
}

// Joins a few pieces that an argument might not carry as they are: control and private-use
// characters, parts of them, and what a command line gives a meaning to.
fn random_name(edit rng: random.Rng) -> List<u8> {
  characters = ["x", "X", "-", "=", " ", "'", "\n", "é", "e\u{301}", "\u{fffd}", "\u{10ffff}"]
  byte = u8(rng.between(0x80, 0xff))
  var name = List<u8>()
  for _ in 0..rng.between(1, 3) {
    match rng.below(4) {
      0 => name.push(byte)
      1 => name.extend(system.decode_file_name([byte]))
      else => name.extend(characters[rng.below(characters.size)])
    }
  }

  name
}

test "the demo's whole report" with scenarios {
  with_tool(() => {
    expect run_command("terms activity --on 2026-06-01 --history")
      == CommandResult { stdout: demo_report.utf8_lossy() }
  })
}

test "JSON has a line for each member, with the whole standing" with scenarios {
  with_tool(() => {
    shown = run_command("terms activity --on 2026-06-01 --json").stdout
    rows = shown.lines().map(line => json.decode_strict<MemberStanding>(line))
    expect rows.map(row => "{row.member} {row.standing.tier.name} {row.standing.claims.size}")
      == ["ann Silver 3", "bob Platinum 2", "cho Silver 3"]
    expect shown.contains(`"way":{"trial":"summer"},"shortfall":{"spend":480.00,"visits":1}`)
  })
}

test "the date is today unless one is given" with scenarios {
  with_tool(() => {
    expect run_command("terms activity").stdout.contains(" on {time.date(Clock.now())}: ")
  })
}

test "members are listed in the byte order of their names" with scenarios {
  lines = ["bob", "ann", "Cho"].map(name => purchase("p", "2026-01-01", 1, member: name))
  with_tool(() => {
    shown = run_command("terms - --json", input: lines.join("\n")).stdout
    expect shown.lines().map(line => json.decode_strict<MemberStanding>(line).member)
      == ["Cho", "ann", "bob"]
  })
}

test "an empty activity file has no report, and no member to ask for" with scenarios {
  with_tool(() => {
    write_file("empty", "")
    for format in ["", "--json"] {
      expect run_command("terms empty {format}") == CommandResult {}
      expect run_command("terms empty {format} --member ann")
        == refusal(1, "there's no activity for member ann")
    }
  })
}

test "a member whose activity is all to come is listed, with no credit" with scenarios {
  pat = [purchase("p", "2026-07-01", 600, member: "pat")]
  with_tool(() => {
    expect shown_for(pat, each("--on 2026-06-01", "--on 2026-06-01 --member pat")).lines() == [
      "pat is Member on 2026-06-01: no claim to a higher tier",
      "  This year (2026-01-01 to 2026-12-31): spent 0.00 in 0 visits",
      "  Lifetime: spent 0.00 in 0 visits",
      "  Member needs no renewal.",
      "  To move up:",
      "    Silver: spend 250.00 more and make 1 more visit by 2026-12-31 (yearly threshold)",
      "    Silver: spend 5,000.00 more (lifetime threshold)",
      "    Gold: spend 1,000.00 more and make 2 more visits by 2026-12-31 (yearly threshold)",
      "    Platinum: spend 3,000.00 more and make 3 more visits by 2026-12-31 (yearly threshold)",
    ]
  })
}

test "a won trial, from standard input, for a name that would forge a line" with scenarios {
  lines = [
    purchase("p", "2026-01-01", 0, member: "a\nb"),
    trial("t", "Gold", "2026-01-01", "2026-01-01", spend: 0, visits: 1, member: "a\nb"),
  ]

  with_tool(() => {
    expect shown_for(lines, "--on 2026-01-01").lines()[0]
      == "a\u{fffd}b is Gold on 2026-01-01: met the target of trial t"
  })
}

test "a name with a private-use character is found by its own bytes alone" with scenarios {
  lines = [purchase("p", "2026-02-01", 600, member: "x\u{10fe80}")]
  with_tool(() => {
    everyone = shown_for(lines, "--on 2026-03-01")
    expect everyone.starts_with("x\u{fffd} is Silver ")
    expect run_for_member([0x78, 0xf4, 0x8f, 0xba, 0x80], lines)
      == CommandResult { stdout: everyone }
    expect run_for_member([0x78, 0x80], lines)
      == refusal(1, `there's no activity for member x\x{80}`)
  })
}

test "a name with U+0000 is in the full report, and isn't found by its start" with scenarios {
  line = `{"type":"purchase","member":"a\u0000b","id":"p","date":"2026-02-01","amount":600}`
  with_tool(() => {
    expect shown_for([line], "--on 2026-03-01").starts_with("a\u{fffd}b is Silver ")
    expect shown_for([line], "--on 2026-03-01 --json").starts_with(`{"member":"a\u0000b",`)
    expect run_for_member("a", [line]) == refusal(1, "there's no activity for member a")
  })
}

test "--member shows just the listed member whose name has the bytes given" (seed: u64)
    with scenarios {
  var rng = random.new(seed)

  // Each name comes with the texts that it could be taken for.
  asked = List.filled_by(4, _ => random_name(edit rng)).flat_map(name => {
    [name, system.decode_file_name(name).into_bytes(), concat([name.utf8_lossy()])]
  })

  names =
    Set.of(asked.filter_map(name => name.into_text())).keys().filter(name => not name.is_blank())
  lines = names.map(name => purchase("p", "2026-02-01", 600, member: name))
  with_tool(() => {
    rows = shown_for(lines, "--on 2026-03-01 --json").lines()
    expect rows.size == names.size
    for name in asked {
      found = run_for_member(name, lines, "--json")
      listed = rows.filter(row => json.decode_strict<MemberStanding>(row).member.bytes == name)
      expect found.stdout.lines() == listed
      expect found.exit_code == if listed.is_empty() { 1 } else { 0 }
    }
  })
}

test "the terms choose the base tier's name and the first month" with scenarios {
  with_tool(() => {
    write_file(
      "club",
      `{"base":"Guest","first_month":4,"tiers":[{"name":"Platinum","yearly":{"spend":300}}]}`,
    )
    expect run_command("club activity --on 2026-03-31 --member bob").stdout
      .starts_with("bob is Guest on 2026-03-31: ")

    shown = run_command("club activity --on 2026-06-01 --member bob").stdout
    expect shown.contains("  This year (2026-04-01 to 2027-03-31): ")
    expect shown.contains("  To keep Platinum, and not drop to Guest on 2028-04-01:\n")
  })
}

test "terms with no tiers leave a member nothing to renew or move up to" with scenarios {
  with_tool(() => {
    write_file("terms", `{"tiers":[]}`)
    expect shown_for([purchase("p", "2026-02-01", 600, member: "pat")], "--on 2026-06-01").lines()
      == [
        "pat is Member on 2026-06-01: no claim to a higher tier",
        "  This year (2026-01-01 to 2026-12-31): spent 600.00 in 1 visit",
        "  Lifetime: spent 600.00 in 1 visit",
        "  Member needs no renewal.",
      ]
  })
}

test "terms with a misspelled field or a ladder that's out of order are refused" with scenarios {
  with_tool(() => {
    write_file("typo", `{"tiers":[{"name":"Gold","yearly":{"spend":5,"vists":2}}]}`)
    expect run_command("typo activity") == refusal(
      1,
      `typo: "tiers[0].yearly": line 1: vists isn't allowed here. Did you mean visits?`,
    )
    write_file(
      "down",
      `{"tiers":[{"name":"Gold","yearly":{"spend":5}},{"name":"Tin","yearly":{"spend":1}}]}`,
    )
    expect run_command("down activity")
      == refusal(1, "down: Tin is listed after Gold, so it must be harder to reach")
  })
}

test "bad data exits with 1, and a bad command line with 2" with scenarios {
  with_tool(() => {
    write_file("twice", `{"base":"Gold","tiers":[{"name":"Gold","yearly":{"visits":1}}]}`)
    expect run_command("twice activity") == refusal(1, "twice: two tiers are named Gold")
    expect run_command("terms -", input: "\n[]") == refusal(1, "-:2: must be an object")
    expect run_command("terms activity --member dee")
      == refusal(1, "there's no activity for member dee")
    expect run_command("terms x") == refusal(2, `"x": no such file or folder`)
    expect run_command("terms activity --on 9997-01-01")
      == refusal(2, "--on: must be in the years 1 to 9996 (see --help)")
  })
}
