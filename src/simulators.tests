import exec { FakeExec, FakeStreams, Script, Scripts }

with Exec, Scripts = FakeExec.new(), Net = FakeStreams.new()

// Sweeps corners 0, 1 and so on, whose simulators play these scripts, with a limit of an hour.
fn sweep(scripts: [Script], room: Size = 1 << 20) -> List<Run> {
  var all = List<Corner>()
  for index, script in scripts {
    Exec.register("/bin/sim", script, ["--corner={index}"])
    all.push(Corner { name: "{index}", process: "ff", voltage: "0.99", temperature: "-40" })
  }

  run_all("/bin/sim", "block.net", all, 1h, room)
}

// Writes a trace that has just this net, in two pieces with a pause between them.
fn tracing(net: Str, pause: Duration) -> Script {
  Script { steps: [:stdout("net {net}"), :sleep(pause), :stdout("\nend 0\n")] }
}

fn nets_of(run: Run) -> List<Text>? {
  if run.recording is :complete(found) { found.waves.keys() } else { none }
}

test "the simulator is told the netlist and the corner" {
  _ = sweep([Script {}])
  expect Exec.calls.map(words => words.join(" "))
    == ["/bin/sim --netlist=block.net --corner=0 --process=ff --voltage=0.99 --temperature=-40"]
}

test "the corners run at once, and each keeps its own trace" {
  began = Clock.monotonic()
  runs = sweep([tracing("a", 50m), tracing("b", 10m), tracing("c", 30m)])
  expect 50m <= Clock.monotonic() - began < 51m
  expect runs.map(nets_of) == [["a"], ["b"], ["c"]]
  expect runs.all(run => run.status is :exited(0) and run.is_output_whole)
}

test "a simulator is ended at its time limit, even if it ignores SIGTERM" {
  began = Clock.monotonic()
  stuck = Script { ..tracing("a", 9h), ignores_signals: each(false, true) }
  runs = sweep([stuck, tracing("b", 59m)])
  expect 1h <= Clock.monotonic() - began < 1h + 3s
  expect runs.map(run => run.status) == [:timed_out, :exited(0)]
}

test "a simulator is stopped at its first bad line, and the others go on" {
  began = Clock.monotonic()
  runs = sweep([Script { steps: [:stdout("Welcome!\n"), :sleep(50m)] }, tracing("b", 1m)])
  expect Clock.monotonic() - began < 2m
  expect runs[0].recording is :unusable(:malformed(1, :unrecognized))
  expect nets_of(runs[1]) == ["b"]
}

test "a crash keeps its exit code and its last message" {
  noise = "warning\n".repeat(500)
  [run] = sweep([Script { code: 3, steps: [:stderr(noise), :stderr("no "), :stderr("license\n")] }])
    else panic("one corner")
  expect run.status is :exited(3) and run.last_message == "no license"
}

test "a simulator that can't start doesn't hold up the others" {
  runs = sweep([Script { runnable: false }, tracing("b", 1m)])
  expect runs.map(run => run.status) == [:not_runnable, :exited(0)]
}

test "each simulator is told its own corner" {
  Exec.register("/bin/sim", Script {})
  all = [
    Corner { name: "slow", process: "ss", voltage: "0.81", temperature: "125" },
    Corner { name: "-x;$y", process: "ff", voltage: "0.99", temperature: "-40" },
  ]
  _ = run_all("/bin/sim", "my block.net", all, 1h, 1 << 20)
  expect Exec.calls.map(words => words.join("|")).sorted() == [
    "/bin/sim|--netlist=my block.net|--corner=-x;$y|--process=ff|--voltage=0.99|--temperature=-40",
    "/bin/sim|--netlist=my block.net|--corner=slow|--process=ss|--voltage=0.81|--temperature=125",
  ]
}

type Minutes = Int where 0 <= it <= 3
data Behavior { pause: Minutes, code: u8, is_cut_short: Bool, is_stuck: Bool }
type Behaviors = List<Behavior> where 1 <= it.size <= 12

test "however their output interleaves, no corner gets any of another's run" (all: Behaviors) {
  scripts = List.filled_by(all.size, at => {
    Behavior { pause, code, is_cut_short, is_stuck } = all[at]
    Script {
      code,
      steps: [
        :stdout("net n"),
        :stderr("message "),
        :sleep(1m * pause),
        :stderr("{at}\n"),
        :stdout(if is_cut_short { "{at}\nend 0" } else { "{at}\nend 0\n" }),
        :sleep(if is_stuck { 2h } else { 0s }),
      ],
    }
  })

  runs = simulate(only: [], () => sweep(scripts))
  for at, behavior in all {
    expect runs[at].status == if behavior.is_stuck { :timed_out } else { :exited(behavior.code) }
    expect runs[at].last_message == "message {at}"
    if behavior.is_cut_short {
      expect runs[at].recording is :unusable(:truncated)
    } else {
      expect nets_of(runs[at]) == ["n{at}"]
    }
  }
}

test "a simulator that's stopped gets SIGTERM, and SIGKILL 2 s later" {
  (script, stopped_at) =
    each((tracing("a", 9h), 1h), (Script { steps: [:stdout("Welcome!\n"), :sleep(9h)] }, 0s))
  (ignores_signals, delay) = each((false, 0s), (true, 2s))
  began = Clock.monotonic()
  _ = sweep([Script { ..script, ignores_signals }])
  expect stopped_at + delay <= Clock.monotonic() - began < stopped_at + delay + 100ms
}

test "no piece of a trace is lost, however small" {
  var script = Script {}
  for piece in "net d\n1234 d rise\nend 1\n".bytes.chunks(each(1..=4)) {
    script.steps.push(:stdout(piece.utf8_lossy()))
    script.steps.push(:sleep(1s))
  }

  expect sweep([script])[0].recording is :complete(found) and found.waves["d"].rises == [1234]
}

type Filler = edges | nets | long_names
type Minute = Int where 0 <= it <= 5
data Flood { filler: Filler, start: Minute }
type Floods = List<Flood> where 1 <= it.size <= 3

// Writes a valid trace that takes over 12,000 bytes to hold, in four pieces, and never ends it.
fn flooding(flood: Flood) -> Script {
  var script = Script { steps: [:sleep(1m * flood.start), :stdout("net clk\n")] }
  for piece in 0..4 {
    lines = match flood.filler {
      :edges => "{piece} clk rise\n{piece} clk fall\n".repeat(200)
      :nets => List.filled_by(40, at => "net n{piece}_{at}\n").join("")
      :long_names => "net {"n".repeat(3200)}{piece}\n"
    }

    script.steps.push(:stdout(lines))
    script.steps.push(:sleep(1m))
  }

  script.steps.push(:sleep(9h))
  script
}

test "traces that outgrow their room are stopped, and cost no other corner its own" (
  floods: Floods,
) {
  began = Clock.monotonic()
  scripts = [tracing("early", 0s), tracing("late", 20m)] + floods.map(flooding)
  runs = simulate(only: [], () => sweep(scripts, room: 12_000))
  expect Clock.monotonic() - began < 21m
  expect runs[..2].map(nets_of) == [["early"], ["late"]]
  expect runs[..2].all(run => run.status is :exited(0))
  expect runs[2..].all(run => run.status is :canceled and run.recording is :unusable(:too_large))
}

test "traces that just fit are kept, and otherwise the largest is lost, even if it has ended" {
  // A net counts as 200 bytes and its name, and an edge as 8.
  scripts = [
    Script { steps: [:sleep(1m), :stdout("net a\nend 0\n")] },
    Script { steps: [:stdout("net b\n5 b rise\nend 1\n")] },
  ]
  expect sweep(scripts, room: 410).map(nets_of) == [["a"], ["b"]]

  runs = sweep(scripts, room: 409)
  expect nets_of(runs[0]) == ["a"]
  expect runs[1].status is :exited(0) and runs[1].recording is :unusable(:too_large)
}
