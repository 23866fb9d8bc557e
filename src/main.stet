// corner-sweep NETLIST CORNERS --simulator PROGRAM [--timeout TIME]
import cli
import io
import system
import ./corners
import ./netlist
import ./report
import ./signoff { Verdict }
import ./simulators
import ./statements { Mistake }

// Simulates a netlist at every corner at once, and checks each flip-flop's setup and hold times.
// Exits with 0 for pass, 1 for fail, 2 for bad input, 3 for unknown and 4 if the report was lost.
data Options {
  netlist: cli.File,
  corners: cli.File,
  simulator: cli.Setting,   // the program to run for each corner
  timeout: TimeLimit = 1h,  // how long each run may take
}

Options is cli.Cli {
  netlist as "NETLIST", corners as "CORNERS", simulator as "--simulator PROGRAM"
}

type TimeLimit = Duration where it > 0s, "has to be more than 0s"

type Failure = bad_input(Text) | report_lost(Text)

table exit_code(verdict: Verdict) -> u8 {
  :pass    => 0
  :fail    => 1
  :unknown => 3
}

fn load<T: Owned>(file: cli.File, parse: fn(Str) -> T fails Mistake) -> T {
  text = io.read_text(file.path()) catch e { fail Failure.bad_input(e.unquoted()) }
  parse(text) catch mistake {
    line = if mistake.line_number is some(number) { ":{number}" } else { "" }
    fail Failure.bad_input("{file.text()}{line}: {mistake.message}")
  }
}

fn sweep(options: Options) -> Verdict {
  flops = load(options.netlist, netlist.parse)
  all_corners = load(options.corners, text => corners.parse(text, flops))
  runs = simulators.run_all(
    options.simulator.setting(),
    options.netlist.path(),
    all_corners,
    options.timeout,
  )

  // Checking waits until now, so that it doesn't use up a running simulator's time.
  outcomes = signoff.judge_all(flops, all_corners, runs)
  for at, corner in all_corners {
    print(report.corner(corner.name, flops, outcomes[at], runs[at].last_message))
  }

  print(report.overall(outcomes))
  signoff.overall(outcomes)
}

fn print(text: Str) {
  io.write_stdout(text) catch e { fail Failure.report_lost(e.unquoted()) }
}

fn main() -> u8 {
  options = cli.read<Options>("corner-sweep") catch e { return cli.report(e) }
  verdict = sweep(options) catch failure {
    (code, message) = match failure {
      :bad_input(reason) => (u8(2), reason)
      :report_lost(reason) => (u8(4), "the report is incomplete: {reason}")
    }

    return io.report(code, "corner-sweep: {system.unquoted_line(message)}")
  }

  exit_code(verdict)
}
