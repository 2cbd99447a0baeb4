// What part refunds do to a report, and which of them the command refuses.
import random
import server/scenarios { run_command }
import ../main { with_tool }
import ./helpers { demo_activity, eve_with, losses_in, refusal, shown_for }
import ./lines { part, purchase, refund }

fn eve_short_a_cent() -> List<Text> {
  eve_with([part("r1", "e2", "2026-04-10", "100"), part("r2", "e2", "2026-04-20", "0.01")])
}

// Returns the report on one of the demo's members, with more activity of theirs.
fn demo_member_with(name: Str, more: [Text], date: Str) -> Text {
  shown_for(more + [demo_activity.utf8_lossy()], "--on {date} --member {name}")
}

test "a part refund keeps the visit, and costs a tier at the first cent too many" with scenarios {
  with_tool(() => {
    before = shown_for(eve_short_a_cent(), "--on 2026-04-10")
    expect before.starts_with("m is Gold ") and losses_in(before) == []
    expect before.contains("2026-12-31): spent 1,000.00 in 2 visits\n")

    after = shown_for(eve_short_a_cent(), "--on 2026-04-20")
    expect after.starts_with("m is Silver ")
    expect after.contains("2026-12-31): spent 999.99 in 2 visits\n")
    expect after.contains("Gold: spend 0.01 more by 2026-12-31")
    expect losses_in(after)
      == ["2026-04-20: Silver in place of Gold, after the refund of 0.01 of e2"]
  })
}

test "the visit goes with the last of a purchase, in any order of lines" (seed: u64)
    with scenarios {
  whole = eve_short_a_cent() + [refund("e2", "2026-05-01")]
  in_parts = eve_short_a_cent() + [part("r3", "e2", "2026-05-01", "399.99")]
  var lines = each(copy whole, in_parts), rng = random.new(seed)
  rng.shuffle(edit lines)
  with_tool(() => {
    shown = shown_for(lines, "--on 2026-05-01")
    expect shown.contains("2026-12-31): spent 600.00 in 1 visit\n")
    expect shown.contains("Gold: spend 400.00 more and make 1 more visit by 2026-12-31")
    expect losses_in(shown)
      == ["2026-04-20: Silver in place of Gold, after the refund of 0.01 of e2"]
    expect shown_for(lines, "--on 2026-05-01 --json") == shown_for(whole, "--on 2026-05-01 --json")
  })
}

test "a part refund in a new year comes off the old one, with no soft landing" with scenarios {
  gus = [
    purchase("g1", "2025-03-01", 600),
    purchase("g2", "2025-12-20", 500),
    purchase("g3", "2026-01-05", 100),
    part("r1", "g2", "2026-01-08", "150"),
  ]

  with_tool(() => {
    expect shown_for(gus, "--on 2026-01-07").starts_with("m is Gold ")
    expect shown_for(gus, "--on 2026-01-08").lines()[..9] == [
      "m is Silver on 2026-01-08: met the threshold in qualifying year 2025",
      "  This year (2026-01-01 to 2026-12-31): spent 100.00 in 1 visit",
      "  Lifetime: spent 1,050.00 in 3 visits",
      "  Claims:",
      "    Silver from 2025-03-01 through 2026-12-31: met the threshold in qualifying year 2025",
      "  Lost to refunds:",
      "    2026-01-08: Silver in place of Gold, after the refund of 150.00 of g2",
      "  To keep Silver, and not drop to Member on 2027-01-01:",
      "    spend 150.00 more by 2026-12-31 (yearly threshold)",
    ]
  })
}

test "a part refund undoes a won trial, which is a loss once the loan is over" with scenarios {
  won = purchase("b2", "2026-06-01", 500, member: "bob")
  early = part("r1", "b2", "2026-06-10", "50", member: "bob")
  late = part("r1", "b2", "2026-08-10", "50", member: "bob")
  with_tool(() => {
    during = demo_member_with("bob", [won, early], "2026-06-10")
    expect during.starts_with("bob is Platinum on 2026-06-10: lent by trial summer\n")
    expect during.contains("Platinum from 2026-05-01 through 2026-07-31: lent")
    expect during.contains("    spend 30.00 more by 2026-07-31 (target of trial summer)\n")
    expect during.contains("To keep Silver as the earned tier") and losses_in(during) == []

    after = demo_member_with("bob", [won, late], "2026-08-10")
    expect losses_in(after)
      == ["2026-08-10: Silver in place of Platinum, after the refund of 50.00 of b2"]
  })
}

test "a part refund takes lifetime status away" with scenarios {
  refunded = part("r1", "c2", "2026-06-01", "1", member: "cho")
  with_tool(() => {
    shown = demo_member_with("cho", [refunded], "2026-06-01")
    expect shown.starts_with("cho is Member ")
    expect shown.contains("Lifetime: spent 4,999.00 in 2 visits\n")
    expect shown.contains("Silver: spend 1.00 more (lifetime threshold)\n")
    expect losses_in(shown)
      == ["2026-06-01: Member in place of Silver, after the refund of 1.00 of c2"]
  })
}

test "a loss totals its day's parts, and doesn't put back one from the purchase's day"
    with scenarios {
  (first, left, lost) = each(("50", "240.00", "Gold"), ("150", "140.00", "Silver"))
  eve = eve_with([
    part("r1", "e2", "2026-03-01", first),
    part("r2", "e2", "2026-04-10", "120"),
    part("r3", "e2", "2026-04-10", "90"),
    part("r4", "e1", "2026-04-10", "200"),
    part("r5", "e1", "2026-04-10", "400"),
  ])

  with_tool(() => {
    shown = shown_for(eve, "--on 2026-04-10")
    expect shown.contains("2026-12-31): spent {left} in 1 visit\n")
    expect losses_in(shown)
      == ["2026-04-10: Member in place of {lost}, after the refund of e1, 210.00 of e2"]

    encoded = shown_for(eve, "--on 2026-04-10 --json")
    expect encoded.contains(`"refund_losses":[{"date":"2026-04-10","purchases":["e1","e2"],`)
    expect encoded.contains(`"parts":[{"purchase":"e2","amount":210.00}]}]`)
  })
}

test "a part and the rest on one day are a whole refund, in either order" with scenarios {
  (rest, ten) = (refund("e2", "2026-04-10"), part("r1", "e2", "2026-04-10", "10"))
  eve = eve_with(each([rest, ten], [ten, rest]))
  with_tool(() => {
    expect losses_in(shown_for(eve, "--on 2026-04-10"))
      == ["2026-04-10: Silver in place of Gold, after the refund of e2"]
  })
}

test "refunds that clash refuse the file at the later line, whatever the day" with scenarios {
  (pair, reason) = each(
    (
      [part("r1", "e2", "2026-04-10", "300"), part("r2", "e2", "2026-04-20", "200.01")],
      "the part refunds add up to more than their purchase",
    ),
    (
      [part("r1", "e1", "2026-04-10", "10"), part("r1", "e2", "2026-04-10", "10")],
      "the member already has a refund with this id",
    ),
    (
      [refund("e2", "2026-04-10"), part("r1", "e2", "2026-04-11", "10")],
      "a part refund is dated after the purchase's refund without an amount",
    ),
    (
      [part("r1", "e2", "2026-04-10", "500"), refund("e2", "2026-04-20")],
      "part refunds take the whole purchase, and leave nothing for a refund without an amount",
    ),
  )
  input = eve_with(each([pair[0], pair[1]], [pair[1], pair[0]])).join("\n")
  with_tool(() => {
    for date in ["2026-03-15", "2026-06-01"] {
      expect run_command("terms - --on {date}", input: input) == refusal(1, "-:4: {reason}")
    }
  })
}

test "one bad part refund refuses the file" with scenarios {
  (line, reason) = each(
    (part("r1", "e2", "2026-04-10", "0"), `"amount": must be above 0`),
    (part("r1", "e2", "2026-04-10", "-1"), `"amount": must be above 0`),
    (
      part("r1", "e2", "2026-04-10", "1.005"),
      `"amount": must have at most 2 digits after the point`,
    ),
    (part(none, "e2", "2026-04-10", "10"), "a refund with an amount must have an id"),
    (part("r1", "e2", "2026-02-28", "10"), "the refund is dated before its purchase"),
  )
  with_tool(() => {
    expect run_command("terms - --on 2026-03-15", input: eve_with([line]).join("\n"))
      == refusal(1, "-:3: {reason}")
  })
}
