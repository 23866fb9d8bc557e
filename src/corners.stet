// Reads the list of corners, with the setup-hold window that each gives each type of flip-flop.
import ./netlist { Flop }
import ./statements { Mistake, Statement }
import ./timing { Margin, Window }

// Only the simulator interprets the process, voltage and temperature. `windows` is keyed by cell.
pub data Corner {
  name: Text,
  process: Text,
  voltage: Text,
  temperature: Text,
  windows: Map<Text, Window> = Map(),
}

pub fn Corner.covers(self, flops: [Flop]) -> Bool { flops.all(flop => @windows.has(flop.cell)) }

pub fn parse(text: Str, flops: [Flop]) -> List<Corner> {
  claim if succeeds {
    result.size > 0 and every corner in result { corner.covers(flops) }
  }

  var corners = List<Corner>()
  for statement in statements.split(text) {
    match statement.words {
      ["corner", name, process, voltage, temperature] => {
        if corners.any(corner => corner.name == name) {
          fail statement.mistake("a second corner {name}")
        }

        corners.push(Corner { name, process, voltage, temperature })
      }
      ["corner", ..] => fail statement.mistake("expected corner NAME PROCESS VOLTAGE TEMPERATURE")
      ["window", cell, setup, hold] => {
        if corners.is_empty() { fail statement.mistake("a window has to follow its corner") }
        edit windows = corners[corners.size - 1].windows
        if windows.has(cell) { fail statement.mistake("a second window for {cell}") }
        windows[cell] = parse_window(statement, setup, hold)
      }
      ["window", ..] => fail statement.mistake("expected window CELL SETUP HOLD")
      else => fail statement.mistake("expected corner or window")
    }
  }

  if corners.is_empty() { fail Mistake { message: "there are no corners" } }
  for corner in corners {
    if flops.first_where(flop => not corner.windows.has(flop.cell)) is some(flop) {
      fail Mistake { message: "corner {corner.name} has no window for {flop.cell}" }
    }
  }

  corners
}

fn parse_window(statement: Statement, setup_text: Str, hold_text: Str) -> Window {
  (some(setup), some(hold)) = (parse_margin(setup_text), parse_margin(hold_text))
    else fail statement.mistake("setup and hold have to be whole picoseconds, within 10^18 of 0")

  if setup + hold <= 0 {
    fail statement.mistake("setup plus hold has to be more than 0")
  }

  Window { setup, hold }
}

fn parse_margin(text: Str) -> Margin? { Margin.of(try text.to_int()) }
