// Words the results of a sweep.
import exec
import printf { replace_control_chars }
import ./netlist { Flop }
import ./signoff { Doubt, Outcome, Verdict }
import ./timing { Pair }

// `last_message` is the simulator's, and is shown only if it may explain an unknown.
pub fn corner(name: Str, flops: [Flop], outcome: Outcome, last_message: Str) -> Text {
  var report = ""
  heading = "corner {name}: {outcome.verdict().name}"
  match outcome {
    :checked(worst_slack, findings) => {
      add_line(edit report, "{heading}, worst slack {worst_slack} ps")
      for at, flop in flops {
        if findings[at].worst_slack is none {
          add_line(edit report, "  {flop.name}: not exercised")
        }

        for pair in findings[at].violations.sorted_by(violation => violation.data) {
          add_line(edit report, "  {describe_violation(flop, pair)}")
        }
      }
    }
    :unknown(doubt) => {
      add_line(edit report, "{heading}, {describe_doubt(doubt)}")
      if not last_message.is_empty() { add_line(edit report, "  simulator: {last_message}") }
    }
  }

  report
}

pub fn overall(outcomes: [Outcome]) -> Text {
  counts = Verdict.all.map(verdict => {
    "{outcomes.count(outcome => outcome.verdict() == verdict)} {verdict.name}"
  })

  "overall: {signoff.overall(outcomes).name} ({counts.join(", ")})\n"
}

// A simulator's message mustn't be able to redraw the lines above it.
fn add_line(edit report: Text, line: Str) { report.add("{replace_control_chars(line)}\n") }

fn describe_violation(flop: Flop, pair: Pair) -> Text {
  data = "{flop.data} changes at {pair.data} ps"
  clock = "{flop.clock} {flop.active_edge.name}s at {pair.clock} ps"
  "{flop.name}: {pair.side.name} slack {pair.slack} ps, {data}, {clock}"
}

fn describe_doubt(doubt: Doubt) -> Text {
  match doubt {
    :bad_exit(status) => "the simulator {describe_status(status)}"
    :output_left_open => "the simulator left a process running, which may have had more to write"
    :bad_trace(:truncated) => "the trace is truncated"
    :bad_trace(:malformed(line_number, flaw)) => "line {line_number} of the trace: {flaw.message}"
    :missing_net(net) => "the trace doesn't have the net {net}"
    :nothing_exercised => "no flip-flop had both an active clock edge and a data edge"
  }
}

fn describe_status(status: exec.ExitStatus) -> Text {
  match status {
    :exited(code) => "exited with code {code}"
    :killed(signal) => "was killed by signal {signal}"
    :timed_out => "timed out"
    :not_runnable => "couldn't be run"
    :failed(cause) => "couldn't be run: {cause.error()}"
    :needs_terminal => "tried to use the terminal"
    :too_large => "wrote too much"
    :canceled => "was stopped"
  }
}
