// These tests run the real main on a simulated machine, with scripted simulators.
import exec { Script }
import server/scenarios { CommandResult, run_command, start_command, write_file }

with scenarios

const sweep_command = "block.net corners.txt --simulator /bin/sim"

const two_corners = """
  corner slow ss 0.81 125
    window DFF 60 25
  corner fast ff 0.99 -40
    window DFF 30 35
  """

fn with_tool(scene: fn()) {
  scenarios.run(
    main,
    autostart: false,
    files: [("block.net", "flop r DFF rise clk d q\n"), ("corners.txt", two_corners)],
    scene,
  )
}

// A trace in which the clock rises at 1000 ps, and the data changes at `time`.
fn trace_with_change_at(time: Int) -> Text {
  "net clk\nnet d\n1000 clk rise\n{time} d rise\nend 2\n"
}

fn writing(text: Str) -> Script { Script { steps: [:stdout(text)] } }

fn script_corners(slow: Script, fast: Script) {
  Exec.register("/bin/sim", slow, ["--corner=slow"])
  Exec.register("/bin/sim", fast, ["--corner=fast"])
}

test "the sweep passes when every corner does" {
  with_tool(() => {
    script_corners(writing(trace_with_change_at(900)), writing(trace_with_change_at(1035)))
    expect run_command(sweep_command) == CommandResult {
      stdout: """
        corner slow: pass, worst slack 40 ps
        corner fast: pass, worst slack 0 ps
        overall: pass (2 pass, 0 fail, 0 unknown)

        """,
    }
  })
}

test "the same edges can pass at one corner and fail at another" {
  with_tool(() => {
    script_corners(writing(trace_with_change_at(1030)), writing(trace_with_change_at(1030)))
    expect run_command(sweep_command) == CommandResult {
      exit_code: 1,
      stdout: """
        corner slow: pass, worst slack 5 ps
        corner fast: fail, worst slack -5 ps
          r: hold slack -5 ps, d changes at 1030 ps, clk rises at 1000 ps
        overall: fail (1 pass, 1 fail, 0 unknown)

        """,
    }
  })
}

test "a corner that crashed, timed out or was cut short is unknown" {
  clean = trace_with_change_at(900)
  (script, reason) = each(
    (
      Script { code: 7, steps: [:stdout(clean), :stderr("out of memory\n")] },
      "the simulator exited with code 7\n  simulator: out of memory",
    ),
    (Script { steps: [:stdout(clean), :sleep(11s)] }, "the simulator timed out"),
    (writing(clean.trim_suffix("end 2\n")), "the trace is truncated"),
    (Script {}, "the trace is truncated"),
    (Script { runnable: false }, "the simulator couldn't be run"),
  )
  with_tool(() => {
    script_corners(script, writing(clean))
    expect run_command("{sweep_command} --timeout 10s") == CommandResult {
      exit_code: 3,
      stdout: """
        corner slow: unknown, {reason}
        corner fast: pass, worst slack 70 ps
        overall: unknown (1 pass, 0 fail, 1 unknown)

        """,
    }
  })
}

test "bad input is refused before any simulator starts" {
  (arguments, message) = each(
    ("missing corners.txt", "missing: no such file or folder"),
    ("corners.txt block.net", "corners.txt:1: expected flop, gate, input or output"),
    ("block.net empty", "empty: there are no corners"),
  )
  with_tool(() => {
    write_file("empty", "")
    expect run_command("{arguments} --simulator /bin/sim")
      == CommandResult { exit_code: 2, stderr: "corner-sweep: {message}\n" }
    expect run_command("{sweep_command} --timeout 0s").exit_code == 2
    expect Exec.calls.is_empty()
  })
}

test "a pass that nobody could read doesn't exit with 0" {
  with_tool(() => {
    script_corners(writing(trace_with_change_at(900)), writing(trace_with_change_at(900)))
    process = start_command(sweep_command)
    process.close_output()
    expect process.wait_for_exit(1m) == 4
  })
}
