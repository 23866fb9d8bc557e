// Decides each corner's verdict from its simulator's run, and the overall verdict from those.
import exec
import ./corners { Corner }
import ./netlist { Flop }
import ./timing { Findings, Time }
import ./trace { Problem, Trace }

pub type Recording = complete(Trace) | unusable(Problem)

// What came of one simulator.
pub data Run {
  status: exec.ExitStatus,
  // It's false if a process that was left behind may have had more to write.
  is_output_whole: Bool,
  recording: Recording,
  last_message: Text = "",  // The last line of its standard error.
}

// Why a corner is unknown.
pub type Doubt =
  | bad_exit(exec.ExitStatus)
  | output_left_open
  | bad_trace(Problem)
  | missing_net(Text)
  | nothing_exercised

// `findings` has an item for each flip-flop, in the netlist's order.
pub type Outcome = checked(worst_slack: Int, findings: List<Findings>) | unknown(Doubt)

pub type Verdict = pass | fail | unknown

pub fn Outcome.verdict(self) -> Verdict {
  match self {
    :checked(worst_slack, _) => if worst_slack >= 0 { :pass } else { :fail }
    :unknown(_) => :unknown
  }
}

pub fn overall(outcomes: [Outcome]) -> Verdict {
  claim (result is :pass) == every outcome in outcomes { outcome.verdict() is :pass }
  claim (result is :fail) == any outcome in outcomes { outcome.verdict() is :fail }

  if outcomes.any(outcome => outcome.verdict() is :fail) { return :fail }
  if outcomes.all(outcome => outcome.verdict() is :pass) { :pass } else { :unknown }
}

// The simulator ended by itself and without an error, and all that it wrote was read.
pub spec fn ended_well(run: Run) -> Bool { run.status is :exited(0) and run.is_output_whole }

spec fn has_nets(trace: Trace, flop: Flop) -> Bool {
  trace.waves.has(flop.clock) and trace.waves.has(flop.data)
}

spec fn active_edges(trace: Trace, flop: Flop) -> [Time] {
  wave = trace.waves.get(flop.clock) else return []
  if flop.active_edge is :rise { wave.rises } else { wave.falls }
}

spec fn data_edges(trace: Trace, flop: Flop) -> [Time] {
  wave = trace.waves.get(flop.data) else return []
  wave.rises + wave.falls
}

spec fn is_exercised(trace: Trace, flop: Flop) -> Bool {
  active_edges(trace, flop).size > 0 and data_edges(trace, flop).size > 0
}

// The trace has every net that's needed, and at least one pair of edges to check.
spec fn can_check(flops: [Flop], trace: Trace) -> Bool {
  (every flop in flops { has_nets(trace, flop) })
    and any flop in flops { is_exercised(trace, flop) }
}

spec fn meets_timing(flop: Flop, corner: Corner, trace: Trace) -> Bool {
  window = corner.windows.get(flop.cell) else return false
  every clock in active_edges(trace, flop) {
    every data in data_edges(trace, flop) { not timing.violates(window, clock, data) }
  }
}

spec fn has_no_slack_below(worst: Int, flop: Flop, corner: Corner, trace: Trace) -> Bool {
  window = corner.windows.get(flop.cell) else return false
  timing.is_lower_bound(worst, window, active_edges(trace, flop), data_edges(trace, flop))
}

spec fn has_slack(worst: Int, flop: Flop, corner: Corner, trace: Trace) -> Bool {
  window = corner.windows.get(flop.cell) else return false
  timing.is_reached(worst, window, active_edges(trace, flop), data_edges(trace, flop))
}

spec fn lists_violations(found: Findings, flop: Flop, corner: Corner, trace: Trace) -> Bool {
  window = corner.windows.get(flop.cell) else return false
  timing.lists_violations(
    found.violations,
    window,
    active_edges(trace, flop),
    data_edges(trace, flop),
  )
}

// What has to be true of a corner that isn't unknown.
spec fn is_right(outcome: Outcome, flops: [Flop], corner: Corner, trace: Trace) -> Bool {
  :checked(worst, findings) = outcome else return false
  (outcome.verdict() is :pass) == (every flop in flops { meets_timing(flop, corner, trace) })
    and (every flop in flops { has_no_slack_below(worst, flop, corner, trace) })
    and (any flop in flops { has_slack(worst, flop, corner, trace) })
    and findings.size == flops.size
    and every at, flop in flops {
      lists_violations(findings[at], flop, corner, trace)
        and (findings[at].worst_slack is not none) == is_exercised(trace, flop)
    }
}

// The reason that's given for an unknown corner is something that really happened.
spec fn is_true_of(doubt: Doubt, flops: [Flop], run: Run) -> Bool {
  match doubt {
    :bad_exit(status) => status == run.status and status is not :exited(0)
    :output_left_open => not run.is_output_whole
    :bad_trace(problem) => run.recording is :unusable(found) and found == problem
    :missing_net(net) => run.recording is :complete(trace)
      and not trace.waves.has(net)
      and any flop in flops { net == flop.clock or net == flop.data }
    :nothing_exercised => run.recording is :complete(trace)
      and every flop in flops { not is_exercised(trace, flop) }
  }
}

// Every corner was simulated to the end, and has no data edge inside any flip-flop's window.
pub spec fn is_safe(flops: [Flop], corners: [Corner], runs: [Run]) -> Bool {
  every at, corner in corners {
    runs.get(at) is some(run)
      and ended_well(run)
      and run.recording is :complete(trace)
      and every flop in flops { has_nets(trace, flop) and meets_timing(flop, corner, trace) }
  }
}

// Judges each corner by the run at the same position.
pub fn judge_all(flops: [Flop], corners: [Corner], runs: [Run]) -> List<Outcome> {
  require runs.size == corners.size, every corner in corners { corner.covers(flops) }
  claim result.size == corners.size
  claim every at, corner in corners { identical(result[at], judge(flops, corner, runs[at])) }

  // A block is never signed off with a corner that wasn't simulated to the end, or that misses
  // timing.
  claim if overall(result) is :pass { is_safe(flops, corners, runs) }

  List.filled_by(corners.size, at => judge(flops, corners[at], runs[at]))
}

fn judge(flops: [Flop], corner: Corner, run: Run) -> Outcome {
  require corner.covers(flops)
  claim if ended_well(run) and run.recording is :complete(trace) and can_check(flops, trace) {
    is_right(result, flops, corner, trace)
  } else {
    result.verdict() is :unknown
  }

  // The reason is true, and nothing that a simulator writes hides that it ran out of time.
  claim if result is :unknown(doubt) { is_true_of(doubt, flops, run) }
  claim if run.status is :timed_out { result is :unknown(:bad_exit(:timed_out)) }

  if run.status is :timed_out { return :unknown(:bad_exit(run.status)) }

  // Otherwise a simulator is only stopped for its trace. One that wrote a bad line may exit before
  // it can be stopped, and that mustn't change the reason.
  if run.recording is :unusable(problem)
      and (run.status is :canceled or problem is :malformed(_, _)) {
    return :unknown(:bad_trace(problem))
  }

  if run.status is not :exited(0) { return :unknown(:bad_exit(run.status)) }
  if not run.is_output_whole { return :unknown(:output_left_open) }
  match run.recording {
    :complete(trace) => judge_trace(flops, corner, trace)
    :unusable(problem) => :unknown(:bad_trace(problem))
  }
}

fn judge_trace(flops: [Flop], corner: Corner, trace: Trace) -> Outcome {
  proved require corner.covers(flops)
  claim if can_check(flops, trace) {
    is_right(result, flops, corner, trace)
  } else {
    result is :unknown(_)
  }

  for flop in flops {
    if not trace.waves.has(flop.clock) { return :unknown(:missing_net(flop.clock)) }
    if not trace.waves.has(flop.data) { return :unknown(:missing_net(flop.data)) }
  }

  findings = flops.map(flop => check_flop(flop, corner, trace))
  worst_slack =
    findings.filter_map(found => found.worst_slack).min() else return :unknown(:nothing_exercised)

  :checked(worst_slack, findings)
}

fn check_flop(flop: Flop, corner: Corner, trace: Trace) -> Findings {
  proved require has_nets(trace, flop) and corner.windows.has(flop.cell)
  claim (result.worst_slack is not none) == is_exercised(trace, flop)
  claim if result.worst_slack is some(worst) {
    has_no_slack_below(worst, flop, corner, trace) and has_slack(worst, flop, corner, trace)
  }

  claim meets_timing(flop, corner, trace) == not (result.worst_slack is some(worst) and worst < 0)
  claim lists_violations(result, flop, corner, trace)

  clock = trace.waves[flop.clock]
  data = trace.waves[flop.data]
  timing.check(corner.windows[flop.cell], clock.edges(flop.active_edge), data.rises + data.falls)
}
