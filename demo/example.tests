import server/scenarios { CommandResult, run_command }

test "the example shows a late refund taking Gold back" with scenarios {
  printed = [
    "2026-01-07: Gold\n",
    "  to renew: 1000.00, visits: 2\n",
    "2026-01-08: Silver\n",
    "  to renew: 250.00, visits: 1\n",
  ]

  scenarios.run(main, autostart: false, () => {
    expect run_command("") == CommandResult { stdout: printed.join("") }
  })
}
