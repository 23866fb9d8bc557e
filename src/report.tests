import ./timing { Findings }

test "violations are listed by flip-flop, and then by time" {
  flops = netlist.parse("flop a DFF rise clk da qa\nflop b DFF fall clk db qb")
  violations: List<Pair> = [
    Pair { clock: 1500, data: 1510, side: :hold, slack: -10 },
    Pair { clock: 500, data: 480, side: :setup, slack: -30 },
  ]
  outcome = Outcome.checked(-30, [
    Findings { worst_slack: none, violations: [] },
    Findings { worst_slack: -30, violations },
  ])
  expect corner("slow", flops, outcome, "all done") == """
    corner slow: fail, worst slack -30 ps
      a: not exercised
      b: setup slack -30 ps, db changes at 480 ps, clk falls at 500 ps
      b: hold slack -10 ps, db changes at 1510 ps, clk falls at 1500 ps

    """
}

test "an unknown corner says why" {
  (doubt, reason) = each(
    (Doubt.bad_exit(:killed(11)), "the simulator was killed by signal 11"),
    (Doubt.bad_exit(:failed(:missing)), "the simulator couldn't be run: no such file or folder"),
    (
      Doubt.bad_trace(:malformed(7, :undeclared_net)),
      "line 7 of the trace: the net isn't declared",
    ),
    (Doubt.missing_net("d"), "the trace doesn't have the net d"),
  )
  expect corner("hot", [], :unknown(doubt), "") == "corner hot: unknown, {reason}\n"
}

expect corner("hot", [], :unknown(:bad_exit(:timed_out)), "slow\rpass")
  == "corner hot: unknown, the simulator timed out\n  simulator: slow\u{fffd}pass\n"

expect overall([:checked(3, []), :unknown(:nothing_exercised), :checked(0, [])])
  == "overall: unknown (2 pass, 0 fail, 1 unknown)\n"
