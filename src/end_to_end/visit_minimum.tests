// What a visit minimum in the terms does to a report.
import server/scenarios { run_command, write_file }
import ../loyalty/loyalty { Money }
import ../main { with_tool }
import ./helpers { demo_report, demo_terms, losses_in, refusal, shown_for }
import ./lines { part, purchase, refund, trial }

// Saves the demo's terms, or others, with a visit minimum.
fn set_minimum(minimum: Str, terms: [u8] = demo_terms) {
  write_file("terms", terms.replace(`"tiers"`, "\"visit_minimum\": {minimum}, \"tiers\""))
}

// Ida makes a large purchase and one of 0, and then these on one day.
fn ida_with(amounts: [Money]) -> List<Text> {
  var lines: List<Text> = [purchase("i1", "2026-02-01", 3000), purchase("i2", "2026-02-02", 0)]
  for at, amount in amounts { lines.push(purchase("i{at + 3}", "2026-02-03", amount)) }
  lines
}

test "a purchase below the minimum earns its amount, and no visit" with scenarios {
  with_tool(() => {
    set_minimum("10")
    shown = shown_for(ida_with([9.99]), "--on 2026-03-01").lines()
    expect shown[..5] == [
      "m is Silver on 2026-03-01: met the threshold in qualifying year 2026",
      "  This year (2026-01-01 to 2026-12-31): spent 3,009.99 in 1 visit",
      "  Lifetime: spent 3,009.99 in 1 visit",
      "  A visit is a purchase of 10.00 or more.",
      "  Claims:",
    ]

    expect shown.last_items(2) == [
      "    Gold: make 1 more visit by 2026-12-31 (yearly threshold)",
      "    Platinum: make 2 more visits by 2026-12-31 (yearly threshold)",
    ]
  })
}

test "any minimum above 0 is shown, and written like other amounts" with scenarios {
  (minimum, written, tier, visits) =
    each(("0.01", "0.01", "Gold", "2 visits"), ("3000.1", "3,000.10", "Member", "0 visits"))
  with_tool(() => {
    set_minimum(minimum)
    shown = shown_for(ida_with([9.99]), "--on 2026-03-01")
    expect shown.starts_with("m is {tier} ")
    expect shown.contains("3,009.99 in {visits}\n  A visit is a purchase of {written} or more.\n")
  })
}

test "a minimum of 0 is the same as none" with scenarios {
  with_tool(() => {
    shown = shown_for(ida_with([9.99]), "--on 2026-03-01")
    expect shown.starts_with("m is Platinum ")
    expect shown.contains("  Lifetime: spent 3,009.99 in 3 visits\n  Claims:\n")

    set_minimum("0")
    expect shown_for(ida_with([9.99]), "--on 2026-03-01") == shown
    expect run_command("terms activity --on 2026-06-01 --history").stdout
      == demo_report.utf8_lossy()
  })
}

test "each member's words give the minimum, and the JSON doesn't" with scenarios {
  with_tool(() => {
    encoded = run_command("terms activity --on 2026-06-01 --json")
    set_minimum("10")
    expect run_command("terms activity --on 2026-06-01 --json") == encoded
    expect run_command("terms activity --on 2026-06-01").stdout.count("A visit is") == 3
  })
}

test "exactly the minimum is a visit, and small purchases never add up to one" with scenarios {
  with_tool(() => {
    set_minimum("10")
    exact = shown_for(ida_with([10]), "--on 2026-03-01")
    expect exact.starts_with("m is Gold ") and exact.contains("    Gold from 2026-02-03 ")
    expect exact.contains("2026-12-31): spent 3,010.00 in 2 visits\n")

    split = shown_for(ida_with([5, 5]), "--on 2026-03-01")
    expect split.starts_with("m is Silver ")
    expect split.contains("2026-12-31): spent 3,010.00 in 1 visit\n")
  })
}

test "an exchange's difference is a visit, unless it's below the minimum" with scenarios {
  sue = [purchase("s1", "2026-02-01", 1000), purchase("s2", "2026-02-10", 20)]
  with_tool(() => {
    counted = shown_for(sue, "--on 2026-02-10")
    expect counted.starts_with("m is Gold ")
    expect counted.contains("2026-12-31): spent 1,020.00 in 2 visits\n")

    set_minimum("25")
    too_small = shown_for(sue, "--on 2026-02-10")
    expect too_small.starts_with("m is Silver ")
    expect too_small.contains("2026-12-31): spent 1,020.00 in 1 visit\n")
    expect too_small.contains(
      "    or make 1 more visit by 2026-12-31 (yearly threshold), which earns Gold\n"
    )
  })
}

test "a small purchase can complete a tier, and its refund takes no visit" with scenarios {
  jo = [
    purchase("j1", "2026-02-01", 600),
    purchase("j2", "2026-03-01", 395),
    purchase("j3", "2026-04-01", 5),
    refund("j3", "2026-04-10"),
  ]

  with_tool(() => {
    set_minimum("10")
    before = shown_for(jo, "--on 2026-04-01")
    expect before.starts_with("m is Gold ")
    expect before.contains("2026-12-31): spent 1,000.00 in 2 visits\n")

    after = shown_for(jo, "--on 2026-04-10")
    expect after.starts_with("m is Silver ")
    expect after.contains("2026-12-31): spent 995.00 in 2 visits\n")
    expect after.contains("Gold: spend 5.00 more by 2026-12-31")
    expect losses_in(after) == ["2026-04-10: Silver in place of Gold, after the refund of j3"]
  })
}

test "a part refund that leaves less than the minimum keeps the visit" with scenarios {
  ida = ida_with([10]) + [part("r1", "i3", "2026-02-10", "9.99"), refund("i3", "2026-02-20")]
  with_tool(() => {
    set_minimum("10")
    kept = shown_for(ida, "--on 2026-02-19")
    expect kept.starts_with("m is Gold ")
    expect kept.contains("2026-12-31): spent 3,000.01 in 2 visits\n")
    expect losses_in(shown_for(ida, "--on 2026-02-20"))
      == ["2026-02-20: Silver in place of Gold, after the refund of 0.01 of i3"]
  })
}

test "a small purchase is no visit toward a trial's target" with scenarios {
  kim = [
    trial("t", "Platinum", "2026-05-01", "2026-07-31", 800, visits: 2),
    purchase("k1", "2026-05-09", 800),
    purchase("k2", "2026-06-01", 2),
  ]

  with_tool(() => {
    set_minimum("10")
    during = shown_for(kim, "--on 2026-06-01")
    expect during.starts_with("m is Platinum on 2026-06-01: lent by trial t\n")
    expect during.contains("    make 1 more visit by 2026-07-31 (target of trial t)\n")
    expect shown_for(kim, "--on 2026-08-01").starts_with("m is Silver ")
  })
}

test "a month of small purchases is no visit toward a yearly threshold" with scenarios {
  lou = List.filled_by(30, at => purchase("l{at}", "2026-04-{(at + 1).zero_pad(2)}", 9))
  with_tool(() => {
    set_minimum("10")
    shown = shown_for(lou, "--on 2026-05-01")
    expect shown.starts_with("m is Member ")
    expect shown.contains("2026-12-31): spent 270.00 in 0 visits\n")
    expect shown.contains("    Silver: make 1 more visit by 2026-12-31 (yearly threshold)\n")
  })
}

test "a small purchase is no visit toward a lifetime threshold" with scenarios {
  terms = demo_terms.replace(`{"spend": 5000}`, `{"visits": 3}`)
  bought = [
    purchase("m1", "2020-06-01", 20),
    purchase("m2", "2021-06-01", 20),
    purchase("m3", "2022-06-01", 9),
  ]

  with_tool(() => {
    set_minimum("10", terms)
    shown = shown_for(bought, "--on 2026-06-01")
    expect shown.starts_with("m is Member ")
    expect shown.contains("  Lifetime: spent 49.00 in 2 visits\n")
    expect shown.contains("    Silver: make 1 more visit (lifetime threshold)\n")
  })
}

test "a bad minimum refuses the terms" with scenarios {
  (minimum, reason) = each(
    ("-1", "can't be negative"),
    ("1.005", "must have at most 2 digits after the point"),
    ("null", "is null"),
  )
  with_tool(() => {
    set_minimum(minimum)
    expect run_command("terms activity") == refusal(1, "terms: \"visit_minimum\": {reason}")
  })
}
