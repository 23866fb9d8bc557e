// Reads the list of corners, with the setup-hold window that each gives each type of flip-flop.
import ./netlist { Flop }
import ./statements { Mistake, Statement }
import ./timing { Margin, Window }

// Only the simulator interprets the process, voltage and temperature. `windows` is keyed by cell.
pub data Corner {
  name: Text,
  process: Text,
  voltage: Text,
  temperature: Text,
  windows: Map<Text, Window> = Map(),
}

pub fn Corner.covers(self, flops: [Flop]) -> Bool { flops.all(flop => @windows.has(flop.cell)) }

spec fn corner_count(lines: [List<List<u8>>]) -> Int {
  lines.count(words => words.first() == "corner")
}

// The corner has what a line with these words says of it.
spec fn is_described(corner: Corner, words: [List<u8>]) -> Bool {
  match words {
    ["corner", name, process, voltage, temperature] => corner.name == name
      and corner.process == process
      and corner.voltage == voltage
      and corner.temperature == temperature
    ["window", cell, setup, hold] => any name, window in corner.windows {
      name == cell and parsed_int(setup) == window.setup and parsed_int(hold) == window.hold
    }
    else => false
  }
}

// There's a corner for each `corner` line, in the same order, with the windows that follow that
// line and no others.
pub spec fn are_read_from(corners: [Corner], lines: [List<List<u8>>]) -> Bool {
  has_every_line = every at, words in lines {
    corners.get(corner_count(lines[..at + 1]) - 1) is some(corner) and is_described(corner, words)
  }

  has_no_other_window = every index, corner in corners {
    every cell, _ in corner.windows {
      any at, words in lines {
        corner_count(lines[..at + 1]) - 1 == index
          and words.first() == "window"
          and words.get(1) == cell
      }
    }
  }

  corners.size == corner_count(lines) and has_every_line and has_no_other_window
}

pub fn parse(text: Str, flops: [Flop]) -> List<Corner> {
  claim if succeeds { are_read_from(result, statements.worded_lines(text.lines())) }
  claim if succeeds {
    result.size > 0 and every corner in result { corner.covers(flops) }
  }

  var corners = List<Corner>()
  for at, statement in statements.split(text) {
    invariant are_read_from(corners, statements.worded_lines(text.lines())[..at])

    match statement.words {
      ["corner", name, process, voltage, temperature] => {
        if corners.any(corner => corner.name == name) {
          fail statement.mistake("a second corner {name}")
        }

        corners.push(Corner { name, process, voltage, temperature })
      }
      ["corner", ..] => fail statement.mistake("expected corner NAME PROCESS VOLTAGE TEMPERATURE")
      ["window", cell, setup, hold] => {
        if corners.is_empty() { fail statement.mistake("a window has to follow its corner") }
        edit windows = corners[corners.size - 1].windows
        if windows.has(cell) { fail statement.mistake("a second window for {cell}") }
        windows[cell] = parse_window(statement, setup, hold)
      }
      ["window", ..] => fail statement.mistake("expected window CELL SETUP HOLD")
      else => fail statement.mistake("expected corner or window")
    }
  }

  if corners.is_empty() { fail Mistake { message: "there are no corners" } }
  for corner in corners {
    if flops.first_where(flop => not corner.windows.has(flop.cell)) is some(flop) {
      fail Mistake { message: "corner {corner.name} has no window for {flop.cell}" }
    }
  }

  corners
}

fn parse_window(statement: Statement, setup_text: Str, hold_text: Str) -> Window {
  (some(setup), some(hold)) = (parse_margin(setup_text), parse_margin(hold_text))
    else fail statement.mistake("setup and hold have to be whole picoseconds, within 10^18 of 0")

  if setup + hold <= 0 {
    fail statement.mistake("setup plus hold has to be more than 0")
  }

  Window { setup, hold }
}

fn parse_margin(text: Str) -> Margin? { Margin.of(try text.to_int()) }
