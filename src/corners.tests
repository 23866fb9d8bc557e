fn one_flop() -> List<Flop> { netlist.parse("flop r DFF rise clk d q") }

fn mistake_in(text: Str) -> Mistake? {
  _ = parse(text, one_flop()) catch mistake { return mistake }
  none
}

test "each corner has its own windows" {
  text = """
    corner slow ss 0.81 125
      window DFF 60 25
      window UNUSED 1 1
    corner fast ff 0.99 -40
      window DFF 30 -5
    """
  corners = parse(text, one_flop())
  expect corners.map(it => "{it.name} {it.process} {it.voltage} {it.temperature}")
    == ["slow ss 0.81 125", "fast ff 0.99 -40"]
  expect corners.map(corner => corner.windows["DFF"])
    == [Window { setup: 60, hold: 25 }, Window { setup: 30, hold: -5 }]
}

test "a bad statement is refused with its line number" {
  bad_time = "setup and hold have to be whole picoseconds, within 10^18 of 0"
  (line, message) = each(
    ("corner slow ss 0.9 25", "a second corner slow"),
    ("corner fast ff 0.9", "expected corner NAME PROCESS VOLTAGE TEMPERATURE"),
    ("window DFF 1 1", "a second window for DFF"),
    ("window X 1", "expected window CELL SETUP HOLD"),
    ("window X 1.5 1", bad_time),
    ("window X 1 1000000000000000001", bad_time),
    ("window X 5 -5", "setup plus hold has to be more than 0"),
    ("fast ff 0.9 25", "expected corner or window"),
  )
  expect mistake_in("corner slow ss 0.81 125\nwindow DFF 60 25\n{line}")
    == Mistake { line_number: 3, message }
}

expect mistake_in("window DFF 1 1")
  == Mistake { line_number: 1, message: "a window has to follow its corner" }

expect mistake_in("# nothing") == Mistake { message: "there are no corners" }

expect mistake_in("corner a ss 1 0\nwindow DFF 1 1\ncorner b ff 1 0")
  == Mistake { message: "corner b has no window for DFF" }
