// Words the results of a sweep.
import exec
import printf { replace_control_chars }
import ./netlist { Flop }
import ./signoff { Doubt, Outcome, Verdict }
import ./timing { Findings, Pair }

// Only claims call this. To a proof, it's none if memory runs out.
fn printable(line: Str) -> Text? { replace_control_chars(line) }

// The line as it's printed. Every line that code can make has a text.
spec fn line_text(line: Str) -> [u8] {
  if line.size <= Size.max_items() and printable(line) is some(text) { text + "\n" } else { "" }
}

spec fn violation_text(flop: Flop, pair: Pair) -> [u8] {
  data = "{flop.data} changes at {pair.data} ps"
  clock = "{flop.clock} {flop.active_edge.name}s at {pair.clock} ps"
  line_text("  {flop.name}: {pair.side.name} slack {pair.slack} ps, {data}, {clock}")
}

// A line for each violation, however many there are, and for no other edge.
spec fn flop_text(flop: Flop, found: Findings) -> [u8] {
  note = if found.worst_slack is none { line_text("  {flop.name}: not exercised") } else { "" }
  note + found.violations.sorted_by(pair => pair.data).flat_map(pair => violation_text(flop, pair))
}

spec fn flops_text(flops: [Flop], findings: [Findings], count: Int) -> [u8] {
  range_list(0, count)
    .flat_map(at => if flops.get(at) is some(flop) and findings.get(at) is some(found) {
      flop_text(flop, found)
    } else {
      []
    })
}

// All that's printed for a corner.
pub spec fn corner_text(name: Str, flops: [Flop], outcome: Outcome, last_message: Str) -> [u8] {
  opaque

  match outcome {
    :checked(worst, findings) => line_text(
      "corner {name}: {if worst < 0 { "fail" } else { "pass" }}, worst slack {worst} ps"
    ) + flops_text(flops, findings, flops.size)
    :unknown(doubt) => line_text("corner {name}: unknown, {describe_doubt(doubt)}")
      + if last_message.size == 0 { "" } else { line_text("  simulator: {last_message}") }
  }
}

// `last_message` is the simulator's, and is shown only if it may explain an unknown.
pub fn corner(name: Str, flops: [Flop], outcome: Outcome, last_message: Str) -> Text {
  claim result == corner_text(name, flops, outcome, last_message)

  var report = ""
  heading = "corner {name}: {outcome.verdict().name}"
  match outcome {
    :checked(worst_slack, findings) => {
      add_line(edit report, "{heading}, worst slack {worst_slack} ps")
      spec first_line = report
      for at, flop in flops {
        invariant report == first_line + flops_text(flops, findings, at)

        add_flop(edit report, flop, findings[at])
      }
    }
    :unknown(doubt) => {
      add_line(edit report, "{heading}, {describe_doubt(doubt)}")
      if not last_message.is_empty() { add_line(edit report, "  simulator: {last_message}") }
    }
  }

  report
}

spec fn count_of(outcomes: [Outcome], verdict: Verdict) -> Int {
  outcomes.count(outcome => outcome.verdict() == verdict)
}

// The report's last line.
pub spec fn overall_text(verdict: Verdict, outcomes: [Outcome]) -> [u8] {
  counts = "{count_of(outcomes, :pass)} pass, {count_of(outcomes, :fail)} fail"
  "overall: {verdict.name} ({counts}, {count_of(outcomes, :unknown)} unknown)\n"
}

pub fn overall(outcomes: [Outcome]) -> Text {
  claim result == overall_text(signoff.overall(outcomes), outcomes)

  counts = Verdict.all.map(verdict => {
    "{outcomes.count(outcome => outcome.verdict() == verdict)} {verdict.name}"
  })

  "overall: {signoff.overall(outcomes).name} ({counts.join(", ")})\n"
}

fn add_flop(edit report: Text, flop: Flop, found: Findings) {
  claim report == old report + flop_text(flop, found)

  if found.worst_slack is none { add_line(edit report, "  {flop.name}: not exercised") }
  by_time = found.violations.sorted_by(pair => pair.data)
  spec start = report
  for at, pair in by_time {
    invariant report == start + by_time[..at].flat_map(done => violation_text(flop, done))

    add_line(edit report, "  {describe_violation(flop, pair)}")
  }
}

// A simulator's message mustn't be able to redraw the lines above it.
fn add_line(edit report: Text, line: Str) {
  claim report == old report + line_text(line)

  report.add("{replace_control_chars(line)}\n")
}

fn describe_violation(flop: Flop, pair: Pair) -> Text {
  data = "{flop.data} changes at {pair.data} ps"
  clock = "{flop.clock} {flop.active_edge.name}s at {pair.clock} ps"
  "{flop.name}: {pair.side.name} slack {pair.slack} ps, {data}, {clock}"
}

fn describe_doubt(doubt: Doubt) -> Text {
  match doubt {
    :bad_exit(status) => "the simulator {describe_status(status)}"
    :output_left_open => "the simulator left a process running, which may have had more to write"
    :bad_trace(:truncated) => "the trace is truncated"
    :bad_trace(:malformed(line_number, flaw)) => "line {line_number} of the trace: {flaw.message}"
    :bad_trace(:too_large) => "the traces didn't fit in memory, and this was the largest"
    :missing_net(net) => "the trace doesn't have the net {net}"
    :nothing_exercised => "no flip-flop had both an active clock edge and a data edge"
  }
}

fn describe_status(status: exec.ExitStatus) -> Text {
  match status {
    :exited(code) => "exited with code {code}"
    :killed(signal) => "was killed by signal {signal}"
    :timed_out => "timed out"
    :not_runnable => "couldn't be run"
    :failed(cause) => "couldn't be run: {cause.error()}"
    :needs_terminal => "tried to use the terminal"
    :too_large => "wrote too much"
    :canceled => "was stopped"
  }
}
