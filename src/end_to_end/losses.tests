// What the command shows of the tiers that refunds and exchanges cost.
import server/scenarios { run_command }
import ../main { with_tool }
import ./helpers { eve_with, losses_in, shown_for }
import ./lines { purchase, refund, trial }

test "a refund that cost a tier is told of, after the claims" with scenarios {
  eve = eve_with([refund("e2", "2026-04-10")])
  lost = "  Lost to refunds:\n    2026-04-10: Silver in place of Gold, after the refund of e2\n"
  with_tool(() => {
    for date in ["2026-04-10", "2027-12-31"] {
      expect shown_for(eve, "--on {date}")
        .contains("in qualifying year 2026\n{lost}  To keep Silver")
    }

    for options in ["2026-04-09", "2026-04-09 --history", "2028-01-01"] {
      expect not shown_for(eve, "--on {options}").contains("refund")
    }

    expect shown_for(eve, "--on 2028-01-01 --history").contains(
      "  Ended claims:\n    Silver from 2026-02-01 through 2027-12-31: "
        + "met the threshold in qualifying year 2026\n{lost}"
    )
    expect shown_for(eve, "--on 2028-01-01 --json").contains(
      `"refund_losses":[{"date":"2026-04-10","purchases":["e2"],`
        + `"from":{"level":2,"name":"Gold"},"to":{"level":1,"name":"Silver"},"parts":[]}]`
    )
  })
}

test "two refunds on one day are one loss" with scenarios {
  eve = eve_with([refund("e2", "2026-04-10"), refund("e1", "2026-04-10")])
  with_tool(() => {
    expect shown_for(eve, "--on 2026-04-10").lines()[3..6] == [
      "  Lost to refunds:",
      "    2026-04-10: Member in place of Gold, after the refund of e1, e2",
      "  Member needs no renewal.",
    ]
  })
}

test "a refund on the purchase's own day, or one that leaves the tier, is no loss" with scenarios {
  with_tool(() => {
    expect shown_for(eve_with([refund("e2", "2026-03-01")]), "--on 2026-06-01 --json")
      .contains(`"refund_losses":[]`)
    expect run_command("terms activity --on 2026-06-01 --member ann --json").stdout
      .contains(`"refund_losses":[]`)
  })
}

test "an exchange that leaves the tier as it was is no loss" with scenarios {
  kim = [
    purchase("k1", "2026-02-01", 600),
    refund("k1", "2026-03-01"),
    purchase("k2", "2026-03-01", 600),
  ]

  with_tool(() => {
    shown = shown_for(kim, "--on 2026-03-01")
    expect shown.starts_with("m is Silver ") and losses_in(shown) == []
    expect shown_for(kim, "--on 2026-03-01 --json").contains(`"refund_losses":[]`)
  })
}

test "a loss is of no higher a tier than was held the day before" with scenarios {
  eve = eve_with([
    refund("e1", "2026-04-10"),
    refund("e2", "2026-04-10"),
    purchase("e3", "2026-04-10", 2000),
  ])

  with_tool(() => {
    expect losses_in(shown_for(eve, "--on 2026-04-10"))
      == ["2026-04-10: Silver in place of Gold, after the refund of e1, e2"]
    expect shown_for(eve, "--on 2026-04-10 --json")
      .contains(`"from":{"level":2,"name":"Gold"},"to":{"level":1,"name":"Silver"}`)
  })
}

test "a loss on a review's day is of the tier that the review would have left" with scenarios {
  lee = [
    purchase("l1", "2025-02-01", 600),
    purchase("l2", "2025-03-01", 400),
    refund("l2", "2027-01-01"),
  ]

  with_tool(() => {
    expect shown_for(lee, "--on 2026-12-31").starts_with("m is Gold ")
    expect losses_in(shown_for(lee, "--on 2027-01-01"))
      == ["2027-01-01: Member in place of Silver, after the refund of l2"]
  })
}

test "an even exchange costs a won trial, unless it's left unrecorded" with scenarios {
  mo: List<Text> = [
    trial("t", "Platinum", "2026-05-01", "2026-07-31", 800),
    purchase("m1", "2026-07-20", 800),
  ]
  exchange = [refund("m1", "2026-08-02"), purchase("m2", "2026-08-02", 800)]
  with_tool(() => {
    recorded = shown_for(mo + exchange, "--on 2026-08-02")
    expect recorded.starts_with("m is Silver ")
    expect losses_in(recorded)
      == ["2026-08-02: Silver in place of Platinum, after the refund of m1"]

    left_out = shown_for(mo, "--on 2026-08-02")
    expect left_out.starts_with("m is Platinum ")
    expect left_out.contains("    Platinum from 2026-07-20 through 2027-12-31: ")
  })
}
