import ./timing { Pair }

const two_flops = "flop a DFF rise clk da qa\nflop b DFFN fall clk db qb"
const one_corner = "corner slow ss 0.81 125\nwindow DFF 50 20\nwindow DFFN 10 40"
const nets_and_clock = "net clk\nnet da\nnet db\n1000 clk rise\n1500 clk fall\n"

fn outcome_of(
  text: Str,
  status: exec.ExitStatus = :exited(0),
  is_output_whole: Bool = true,
) -> Outcome {
  flops = netlist.parse(two_flops)
  var reader = trace.Reader.new()
  reader.feed(copy text.bytes)
  recording = Recording.complete(reader.finish()) catch problem { Recording.unusable(problem) }
  judge(flops, corners.parse(one_corner, flops)[0], Run { status, is_output_whole, recording })
}

test "each flip-flop has its own active edge and window" {
  outcome = outcome_of("{nets_and_clock}1499 da rise\n1000 db rise\n1530 db fall\nend 5\n")
  expect outcome.verdict() is :fail
  expect outcome == :checked(-10, [
    Findings { worst_slack: 479, violations: [] },
    Findings {
      worst_slack: -10,
      violations: [Pair { clock: 1500, data: 1530, side: :hold, slack: -10 }],
    },
  ])
}

test "a slack of zero passes, beside a flip-flop whose data never changes" {
  outcome = outcome_of("{nets_and_clock}950 da fall\nend 3\n")
  expect outcome is :checked(0, _) and outcome.verdict() is :pass
}

test "a clean trace doesn't make up for a run that went wrong" {
  clean = "{nets_and_clock}500 da rise\nend 3\n"
  status = each(exec.ExitStatus.exited(1), :killed(11), :timed_out, :not_runnable, :canceled)
  expect outcome_of(clean, status) == :unknown(:bad_exit(status))
  expect outcome_of(clean, is_output_whole: false) == :unknown(:output_left_open)
}

// A truncated trace is unknown even if it already shows a violation.
expect outcome_of("{nets_and_clock}999 da rise\n") == :unknown(:bad_trace(:truncated))

expect outcome_of("oops\n", :canceled) == :unknown(:bad_trace(:malformed(1, :unrecognized)))
expect outcome_of("net clk\nnet da\nend 0\n") == :unknown(:missing_net("db"))
expect outcome_of("net da\nnet db\nend 0\n") == :unknown(:missing_net("clk"))
expect outcome_of("{nets_and_clock}end 2\n") == :unknown(:nothing_exercised)

test "a failure outweighs an unknown, which outweighs a pass" {
  passed = Outcome.checked(0, [])
  failed = Outcome.checked(-1, [])
  unknown = Outcome.unknown(:nothing_exercised)
  expect overall([passed, passed]) is :pass
  expect overall([passed, unknown]) is :unknown
  expect overall([unknown, failed, passed]) is :fail
}
