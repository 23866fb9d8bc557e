fn mistake_in(text: Str) -> Mistake? {
  _ = parse(text) catch mistake { return mistake }
  none
}

test "flip-flops are read in order, and the simulator's statements are skipped" {
  text = """
    # Two stages
    input clk d
    flop first DFF rise clk d q0
    gate invert NOT q0 n0
    flop second DFFN fall clk n0 q1  # on the other edge
    output q1
    """
  expect parse(text) == [
    Flop { name: "first", cell: "DFF", active_edge: :rise, clock: "clk", data: "d" },
    Flop { name: "second", cell: "DFFN", active_edge: :fall, clock: "clk", data: "n0" },
  ]
}

test "flip-flops that differ only in their names or cells are all kept" {
  text = "flop a DFF rise clk d q\nflop b SLOW rise clk d q\nflop c DFF rise clk d q"
  expect parse(text).map(flop => "{flop.name} {flop.cell}") == ["a DFF", "b SLOW", "c DFF"]
}

// With so few names, flip-flops often share all of them.
type Name = a | b | flop
data Wiring { cell: Name, active_edge: Direction, clock: Name, data: Name }

test "a valid netlist is accepted" (first: Wiring, rest: List<Wiring>) {
  var flops = List<Flop>(), text = ""
  for at, Wiring { cell, active_edge, clock, data } in [first] + rest {
    flops.push(Flop {
      name: "f{at}",
      cell: cell.name,
      active_edge,
      clock: clock.name,
      data: data.name,
    })

    text.add("\tflop f{at} {cell.name} {active_edge.name}  {clock.name} {data.name} q# flop\r\n")
    text.add("gate flop NOT q n\n\n")
  }

  expect parse(text) == flops
}

test "a bad statement is refused with its line number" {
  (line, message) = each(
    ("flpo b DFF rise clk d q", "expected flop, gate, input or output"),
    ("flop b DFF rise clk d", "expected flop NAME CELL rise|fall CLOCK DATA OUTPUT"),
    ("flop b DFF up clk d q", "the active edge has to be rise or fall"),
    ("flop a DFF rise clk d q", "a second flip-flop a"),
  )
  expect mistake_in("flop a DFF rise clk d q\n{line}") == Mistake { line_number: 2, message }
}

expect mistake_in("input clk\n") == Mistake { message: "there are no flip-flops" }
