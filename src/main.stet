// corner-sweep NETLIST CORNERS --simulator PROGRAM [--timeout TIME]
import cli
import io
import runtime
import system
import ./corners { Corner }
import ./netlist { Flop }
import ./report
import ./signoff { Outcome, Run, Verdict }
import ./simulators
import ./statements { Mistake }

// Simulates a netlist at every corner at once, and checks each flip-flop's setup and hold times.
// Exits with 0 for pass, 1 for fail, 2 for bad input, 3 for unknown and 4 if the report was lost.
data Options {
  netlist: cli.File,
  corners: cli.File,
  simulator: cli.Setting,   // the program to run for each corner
  timeout: TimeLimit = 1h,  // how long each run may take
}

Options is cli.Cli {
  netlist as "NETLIST", corners as "CORNERS", simulator as "--simulator PROGRAM"
}

type TimeLimit = Duration where it > 0s, "has to be more than 0s"

type Failure = bad_input(Text) | report_lost(Text)

table exit_code(verdict: Verdict) -> u8 {
  :pass    => 0
  :fail    => 1
  :unknown => 3
}

fn load<T: Owned>(file: cli.File, parse: fn(Str) -> T fails Mistake) -> T {
  text = io.read_text(file.path()) catch e { fail Failure.bad_input(e.unquoted()) }
  parse(text) catch mistake {
    line = if mistake.line_number is some(number) { ":{number}" } else { "" }
    fail Failure.bad_input("{file.text()}{line}: {mistake.message}")
  }
}

spec fn corners_text(
  flops: [Flop],
  all_corners: [Corner],
  runs: [Run],
  outcomes: [Outcome],
  count: Int,
) -> [u8] {
  range_list(0, count).flat_map(at => {
    if all_corners.get(at) is some(corner)
        and runs.get(at) is some(run)
        and outcomes.get(at) is some(outcome) {
      report.corner_text(corner.name, flops, outcome, run.last_message)
    } else {
      []
    }
  })
}

// These are the flip-flops and the corners that the two files list.
spec fn are_the_inputs(options: Options, flops: [Flop], all_corners: [Corner]) -> Bool {
  (any io.read_text(path) returned text {
    path == options.netlist.path()
      and netlist.are_read_from(flops, statements.worded_lines(text.lines()))
  })
    and any io.read_text(path) returned text {
      path == options.corners.path()
        and corners.are_read_from(all_corners, statements.worded_lines(text.lines()))
    }
}

// These are the runs of those corners, with the simulator and the time limit that were asked for.
spec fn are_the_runs(options: Options, all_corners: [Corner], runs: [Run]) -> Bool {
  any simulators.run_all(simulator, path, simulated, timeout, _) returned ended {
    simulator == options.simulator.setting()
      and path == options.netlist.path()
      and timeout == options.timeout
      and identical(simulated, all_corners)
      and identical(ended, runs)
  }
}

// This is the verdict on those runs, and all that was printed is their whole report, which ends
// with it.
spec fn has_reported(options: Options, verdict: Verdict) -> Bool {
  any signoff.judge_all(flops, all_corners, runs) returned outcomes {
    are_the_inputs(options, flops, all_corners)
      and are_the_runs(options, all_corners, runs)
      and verdict == signoff.overall(outcomes)
      and io.printed()
        == corners_text(flops, all_corners, runs, outcomes, all_corners.size)
          + report.overall_text(verdict, outcomes)
  }
}

spec fn is_signed_off(options: Options) -> Bool {
  any signoff.judge_all(flops, all_corners, runs) returned _ {
    are_the_inputs(options, flops, all_corners)
      and are_the_runs(options, all_corners, runs)
      and signoff.is_safe(flops, all_corners, runs)
  }
}

// The other half is left for lists to grow in, for the check, and for the simulators.
fn room_for_traces() -> Size { (runtime.read(:memory_limit) else system.no_limit) / 2 }

fn sweep(options: Options) -> Verdict {
  claim if succeeds { has_reported(options, result) }
  claim if succeeds and result is :pass { is_signed_off(options) }
  claim if fails :bad_input(_) {
    simulators.run_all never called and io.write_stdout never called
  }

  claim if fails :report_lost(_) { print failed _ }

  flops = load(options.netlist, netlist.parse)
  all_corners = load(options.corners, text => corners.parse(text, flops))
  runs = simulators.run_all(
    options.simulator.setting(),
    options.netlist.path(),
    all_corners,
    options.timeout,
    room_for_traces(),
  )

  // Checking waits until now, so that it doesn't use up a running simulator's time.
  outcomes = signoff.judge_all(flops, all_corners, runs)
  print_report(flops, all_corners, runs, outcomes)
  signoff.overall(outcomes)
}

fn print_report(flops: [Flop], all_corners: [Corner], runs: [Run], outcomes: [Outcome]) {
  claim if succeeds {
    io.printed()
      == corners_text(flops, all_corners, runs, outcomes, all_corners.size)
        + report.overall_text(signoff.overall(outcomes), outcomes)
  }

  for at, corner in all_corners {
    invariant io.printed() == corners_text(flops, all_corners, runs, outcomes, at)

    print(report.corner(corner.name, flops, outcomes[at], runs[at].last_message))
  }

  print(report.overall(outcomes))
}

fn print(text: Str) {
  io.write_stdout(text) catch e { fail Failure.report_lost(e.unquoted()) }
}

fn main() -> u8 {
  // The exit code is that of the verdict that was printed.
  claim cli.read<Options> failed _ or any cli.read<Options>(_) returned options {
    match result {
      0 => has_reported(options, :pass)
      1 => has_reported(options, :fail)
      3 => has_reported(options, :unknown)
      else => result is 2 | 4
    }
  }

  // The other two codes never take a verdict's place.
  claim if result == 2 { simulators.run_all never called }
  claim if result == 2 { cli.read<Options> failed _ or io.write_stdout never called }
  claim if result == 4 { cli.read<Options> failed _ or print failed _ }

  // A build that trusts an exit code of 0 never ships a block that was left unchecked or misses
  // timing.
  claim cli.read<Options> failed _ or any cli.read<Options>(_) returned options {
    if result == 0 { is_signed_off(options) }
  }

  // Nothing is printed while a simulator runs.
  claim before io.write_stdout(_) { simulators.run_all returned _ }

  options = cli.read<Options>("corner-sweep") catch e { return cli.report(e) }
  verdict = sweep(options) catch failure {
    (code, message) = match failure {
      :bad_input(reason) => (u8(2), reason)
      :report_lost(reason) => (u8(4), "the report is incomplete: {reason}")
    }

    return io.report(code, "corner-sweep: {system.unquoted_line(message)}")
  }

  exit_code(verdict)
}
