// These tests run the real main on a simulated machine, with scripted simulators.
import exec { Script }
import server/scenarios { CommandResult, run_command, start_command, write_file }

with scenarios

const sweep_command = "block.net corners.txt --simulator /bin/sim"

const two_corners = """
  corner slow ss 0.81 125
    window DFF 60 25
  corner fast ff 0.99 -40
    window DFF 30 35
  """

fn with_tool(scene: fn()) {
  scenarios.run(
    main,
    autostart: false,
    files: [("block.net", "flop r DFF rise clk d q\n"), ("corners.txt", two_corners)],
    scene,
  )
}

// A trace in which the clock rises at 1000 ps, and the data changes at `time`.
fn trace_with_change_at(time: Int) -> Text {
  "net clk\nnet d\n1000 clk rise\n{time} d rise\nend 2\n"
}

fn writing(text: Str) -> Script { Script { steps: [:stdout(text)] } }

fn script_corners(slow: Script, fast: Script) {
  Exec.register("/bin/sim", slow, ["--corner=slow"])
  Exec.register("/bin/sim", fast, ["--corner=fast"])
}

test "the sweep passes when every corner does" {
  with_tool(() => {
    script_corners(writing(trace_with_change_at(900)), writing(trace_with_change_at(1035)))
    expect run_command(sweep_command) == CommandResult {
      stdout: """
        corner slow: pass, worst slack 40 ps
        corner fast: pass, worst slack 0 ps
        overall: pass (2 pass, 0 fail, 0 unknown)

        """,
    }
  })
}

test "the same edges can pass at one corner and fail at another" {
  with_tool(() => {
    script_corners(writing(trace_with_change_at(1030)), writing(trace_with_change_at(1030)))
    expect run_command(sweep_command) == CommandResult {
      exit_code: 1,
      stdout: """
        corner slow: pass, worst slack 5 ps
        corner fast: fail, worst slack -5 ps
          r: hold slack -5 ps, d changes at 1030 ps, clk rises at 1000 ps
        overall: fail (1 pass, 1 fail, 0 unknown)

        """,
    }
  })
}

test "a corner that crashed, timed out or was cut short is unknown" {
  clean = trace_with_change_at(900)
  (script, reason) = each(
    (
      Script { code: 7, steps: [:stdout(clean), :stderr("out of memory\n")] },
      "the simulator exited with code 7\n  simulator: out of memory",
    ),
    (Script { steps: [:stdout(clean), :sleep(11s)] }, "the simulator timed out"),
    (
      Script { steps: [:sleep(11s), :stdout("Received SIGTERM\n")], ignores_signals: true },
      "the simulator timed out",
    ),
    (writing(clean.trim_suffix("end 2\n")), "the trace is truncated"),
    (Script {}, "the trace is truncated"),
    (Script { runnable: false }, "the simulator couldn't be run"),
  )
  with_tool(() => {
    script_corners(script, writing(clean))
    expect run_command("{sweep_command} --timeout 10s") == CommandResult {
      exit_code: 3,
      stdout: """
        corner slow: unknown, {reason}
        corner fast: pass, worst slack 70 ps
        overall: unknown (1 pass, 0 fail, 1 unknown)

        """,
    }
  })
}

// Sweeps a corner for each verdict, and expects the whole report and the exit code.
fn expect_sweep(verdicts: [Verdict], overall: Str, exit_code: Int) {
  with_tool(() => {
    var list = "", stdout = ""
    for at, verdict in verdicts {
      (script, lines) = match verdict {
        :pass => (writing(trace_with_change_at(900)), "pass, worst slack 40 ps")
        :fail => (
          writing(trace_with_change_at(950)),
          """
            fail, worst slack -10 ps
              r: setup slack -10 ps, d changes at 950 ps, clk rises at 1000 ps
            """,
        )
        :unknown => (Script { code: 9 }, "unknown, the simulator exited with code 9")
      }

      list.add("corner c{at} tt 0.9 25\nwindow DFF 60 25\n")
      Exec.register("/bin/sim", script, ["--corner=c{at}"])
      stdout.add("corner c{at}: {lines}\n")
    }

    write_file("corners.txt", list)
    expect run_command(sweep_command)
      == CommandResult { exit_code, stdout: "{stdout}overall: {overall}\n" }
  })
}

test "any one of many corners can stop a pass" {
  var verdicts = List.filled(9, Verdict.pass)
  at = each(0..9)
  verdicts[at] = each(Verdict.all)
  match verdicts[at] {
    :pass => expect_sweep(verdicts, "pass (9 pass, 0 fail, 0 unknown)", 0)
    :fail => expect_sweep(verdicts, "fail (8 pass, 1 fail, 0 unknown)", 1)
    :unknown => expect_sweep(verdicts, "unknown (8 pass, 0 fail, 1 unknown)", 3)
  }
}

test "a failing corner beside an unknown one exits as a failure" {
  expect_sweep([:fail, :unknown], "fail (0 pass, 1 fail, 1 unknown)", 1)
  expect_sweep([:unknown, :pass, :fail], "fail (1 pass, 1 fail, 1 unknown)", 1)
}

test "the time limit is an hour unless it's set" {
  clean = trace_with_change_at(900)
  with_tool(() => {
    script_corners(
      Script { steps: [:sleep(1h + 1s), :stdout(clean)] },
      Script { steps: [:sleep(1h - 1s), :stdout(clean)] },
    )
    expect run_command(sweep_command).stdout.lines().first_items(2)
      == ["corner slow: unknown, the simulator timed out", "corner fast: pass, worst slack 70 ps"]
  })
}

test "bad input is refused before any simulator starts" {
  (arguments, message) = each(
    ("missing corners.txt", "missing: no such file or folder"),
    ("corners.txt block.net", "corners.txt:1: expected flop, gate, input or output"),
    ("block.net empty", "empty: there are no corners"),
  )
  with_tool(() => {
    write_file("empty", "")
    expect run_command("{arguments} --simulator /bin/sim")
      == CommandResult { exit_code: 2, stderr: "corner-sweep: {message}\n" }
    expect run_command("{sweep_command} --timeout 0s").exit_code == 2
    expect Exec.calls.is_empty()
  })
}

test "a lone CR can't hide a flip-flop or a corner that would fail" {
  (file, text) = each(
    ("block.net", "flop r DFF rise clk d q\n# a race\rflop s DFF rise clk clk q\n"),
    ("corners.txt", "corner fast ff 1 0\nwindow DFF 1 1 #\rcorner slow ss 1 0\rwindow DFF 999 1\r"),
  )
  with_tool(() => {
    script_corners(writing(trace_with_change_at(900)), writing(trace_with_change_at(900)))
    write_file(file, text)
    expect run_command(sweep_command) == CommandResult {
      exit_code: 2,
      stderr: "corner-sweep: {file}:2: a line has to end with LF or CR LF\n",
    }
  })
}

test "a pass that nobody could read doesn't exit with 0" {
  with_tool(() => {
    script_corners(writing(trace_with_change_at(900)), writing(trace_with_change_at(900)))
    process = start_command(sweep_command)
    process.close_output()
    expect process.wait_for_exit(1m) == 4
  })
}

// A recorded wait doesn't say which child it was for, so the two always end differently.
test "the verdict is printed only after every simulator has exited" {
  (early_code, late_code) = each((0, 5), (5, 0))
  is_late_killed = each(false, true)
  early = Script { ..writing(trace_with_change_at(each(900, 999))), code: early_code }

  // This one has written its whole trace long before it exits, or is killed at its limit.
  late = Script {
    code: late_code,
    steps: [:stdout(trace_with_change_at(900)), :sleep(if is_late_killed { 2h } else { 30m })],
    ignores_signals: true,
  }

  with_tool(() => {
    if each(true, false) { script_corners(early, late) } else { script_corners(late, early) }
    expect run_command(sweep_command).stdout.contains("overall: ")
    expect Stdout.write_unbuffered called
    expect before Stdout.write_unbuffered(_, _) {
      any Exec.wait(_) returned status { status == :exited(early_code) }
    }

    expect before Stdout.write_unbuffered(_, _) {
      any Exec.wait(_) returned status {
        status == if is_late_killed { :killed(9) } else { :exited(late_code) }
      }
    }
  })
}

test "whatever fails, a corner with a violation at the end of its trace never passes" {
  with_tool(() => {
    start = "net clk\nnet d\n500 d fall\n1000 clk rise\n"
    slow = Script { steps: [:stdout(start), :sleep(1s), :stdout("1001 d rise\nend 3\n")] }
    script_corners(slow, writing(trace_with_change_at(900)))
    result = simulate(() => run_command(sweep_command))
    expect result.exit_code != 0
    expect not result.stdout.contains("slow: pass") and not result.stdout.contains("overall: pass")
  })
}

// The generated times are small, so that edges often tie and windows often overlap.
type Gap = Int where 0 <= it <= 6
type Width = Int where -2 <= it <= 6

table Net {
  clk
  a
  b
}

data Toggle { gap: Gap, net: Net }
type Cell = small | large

data ModelFlop { cell: Cell, clock: Net, data: Net, is_rising: Bool }
data ModelEdge { time: Int, net: Net, is_rising: Bool }
data ModelWindow { setup: Width, hold: Width } where setup + hold > 0
data ModelCorner { toggles: List<Toggle>, windows: [ModelWindow; 2] }
data ModelPair { clock: Int, side: Text, slack: Int }

fn direction_word(is_rising: Bool) -> Str {
  if is_rising { "rise" } else { "fall" }
}

fn model_edges(toggles: [Toggle]) -> List<ModelEdge> {
  var edges = List<ModelEdge>(), now = 0
  for toggle in toggles {
    now += toggle.gap
    is_rising = edges.count(edge => edge.net == toggle.net) % 2 == 0
    edges.push(ModelEdge { time: now, net: toggle.net, is_rising })
  }

  edges
}

// Tries a data edge with every active clock edge, on each side that it's on.
fn model_worst_pair(
  edges: [ModelEdge],
  flop: ModelFlop,
  window: ModelWindow,
  time: Int,
) -> ModelPair? {
  var pairs = List<ModelPair>()
  for tick in edges.filter(edge => edge.net == flop.clock and edge.is_rising == flop.is_rising) {
    clock = tick.time
    if time <= clock {
      pairs.push(ModelPair { clock, side: "setup", slack: clock - time - window.setup })
    }

    if time >= clock {
      pairs.push(ModelPair { clock, side: "hold", slack: time - clock - window.hold })
    }
  }

  pairs.min_by(pair => (pair.slack, -pair.clock, pair.side == "hold"))
}

// Returns a corner's verdict, and what follows that in the report.
fn model_report(flops: [ModelFlop], corner: ModelCorner) -> (Verdict, Text) {
  edges = model_edges(corner.toggles)
  var slacks = List<Int>(), lines = ""
  for at, flop in flops {
    earlier_count = slacks.size
    for change in edges.filter(edge => edge.net == flop.data) {
      pair =
        model_worst_pair(edges, flop, corner.windows[Int(flop.cell)], change.time) else continue
      slacks.push(pair.slack)
      if pair.slack < 0 {
        lines.add("  f{at}: {pair.side} slack {pair.slack} ps, ")
        lines.add("{flop.data.name} changes at {change.time} ps, ")
        lines.add("{flop.clock.name} {direction_word(flop.is_rising)}s at {pair.clock} ps\n")
      }
    }

    if slacks.size == earlier_count { lines.add("  f{at}: not exercised\n") }
  }

  worst = slacks.min()
    else return (:unknown, "no flip-flop had both an active clock edge and a data edge\n")
  (if worst < 0 { :fail } else { :pass }, "worst slack {worst} ps\n{lines}")
}

fn set_up_model(flops: [ModelFlop], all_corners: [ModelCorner]) {
  var block = "", list = ""
  for at, flop in flops {
    block.add("flop f{at} {flop.cell.name} {direction_word(flop.is_rising)} ")
    block.add("{flop.clock.name} {flop.data.name} q\n")
  }

  for at, corner in all_corners {
    list.add("corner c{at} tt 1 25\n")
    for cell in Cell.all {
      window = corner.windows[Int(cell)]
      list.add("window {cell.name} {window.setup} {window.hold}\n")
    }

    lines = model_edges(corner.toggles)
      .map(edge => "{edge.time} {edge.net.name} {direction_word(edge.is_rising)}\n")
    text = "net clk\nnet a\nnet b\n{lines.join("")}end {lines.size}\n"
    Exec.register("/bin/sim", writing(text), ["--corner=c{at}"])
  }

  write_file("block.net", block)
  write_file("corners.txt", list)
}

test "the report agrees with a check of every pair of edges" (
  flops: [ModelFlop; 3],
  all_corners: [ModelCorner; 2],
) {
  var stdout = "", counts = [0, 0, 0]
  for at, corner in all_corners {
    (verdict, details) = model_report(flops, corner)
    stdout.add("corner c{at}: {verdict.name}, {details}")
    counts[Int(verdict)] += 1
  }

  [passed, failed, unknown] = counts
  (overall, exit_code) = if failed > 0 {
    ("fail", 1)
  } else if unknown > 0 {
    ("unknown", 3)
  } else {
    ("pass", 0)
  }

  stdout.add("overall: {overall} ({passed} pass, {failed} fail, {unknown} unknown)\n")

  with_tool(() => {
    set_up_model(flops, all_corners)
    expect run_command(sweep_command) == CommandResult { exit_code, stdout }
  })
}
