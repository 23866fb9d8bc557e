test "violations are listed by flip-flop, and then by time" {
  flops = netlist.parse("flop a DFF rise clk da qa\nflop b DFF fall clk db qb")
  violations: List<Pair> = [
    Pair { clock: 1500, data: 1510, side: :hold, slack: -10 },
    Pair { clock: 500, data: 480, side: :setup, slack: -30 },
  ]
  outcome = Outcome.checked(-30, [
    Findings { worst_slack: none, violations: [] },
    Findings { worst_slack: -30, violations },
  ])
  expect corner("slow", flops, outcome, "all done") == """
    corner slow: fail, worst slack -30 ps
      a: not exercised
      b: setup slack -30 ps, db changes at 480 ps, clk falls at 500 ps
      b: hold slack -10 ps, db changes at 1510 ps, clk falls at 1500 ps

    """
}

test "a slow corner of 10,000 cycles has a line for each" {
  flops = netlist.parse("flop r DFF rise clk d q")
  violations = List.filled_by(10_000, cycle => {
    Pair { clock: cycle * 1000 + 1000, data: cycle * 1000 + 990, side: :setup, slack: -5 }
  })

  report = corner("slow", flops, :checked(-5, [Findings { worst_slack: -5, violations }]), "")
  lines = report.lines()
  expect lines.size == 10_001
  expect lines[10_000]
    == "  r: setup slack -5 ps, d changes at 9999990 ps, clk rises at 10000000 ps"
}

test "an unknown corner says why" {
  (doubt, reason) = each(
    (Doubt.bad_exit(:killed(11)), "the simulator was killed by signal 11"),
    (Doubt.bad_exit(:failed(:missing)), "the simulator couldn't be run: no such file or folder"),
    (
      Doubt.bad_trace(:malformed(7, :undeclared_net)),
      "line 7 of the trace: the net isn't declared",
    ),
    (Doubt.missing_net("d"), "the trace doesn't have the net d"),
  )
  expect corner("hot", [], :unknown(doubt), "") == "corner hot: unknown, {reason}\n"
}

expect corner("hot", [], :unknown(:bad_exit(:timed_out)), "slow\rpass")
  == "corner hot: unknown, the simulator timed out\n  simulator: slow\u{fffd}pass\n"

expect overall([:checked(3, []), :unknown(:nothing_exercised), :checked(0, [])])
  == "overall: unknown (2 pass, 0 fail, 1 unknown)\n"
