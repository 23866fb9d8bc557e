// Reads the flip-flops from a netlist. The rest of it is the simulator's business.
import ./statements { Mistake, Statement }

pub type Direction = rise | fall

// `cell` is its type in the cell library, and `clock` and `data` are nets.
pub data Flop { name: Text, cell: Text, active_edge: Direction, clock: Text, data: Text }

pub fn parse(text: Str) -> List<Flop> {
  var flops = List<Flop>(), names = Set<Text>()
  for statement in statements.split(text) {
    match statement.words {
      ["flop", ..] => {
        flop = parse_flop(statement)
        if not names.add(flop.name) { fail statement.mistake("a second flip-flop {flop.name}") }
        flops.push(flop)
      }
      ["gate" | "input" | "output", ..] => {}
      // Skipping a misspelled `flop` would leave a flip-flop unchecked.
      else => fail statement.mistake("expected flop, gate, input or output")
    }
  }

  if flops.is_empty() { fail Mistake { message: "there are no flip-flops" } }
  flops
}

fn parse_flop(statement: Statement) -> Flop {
  [_, name, cell, edge, clock, data, _output] = statement.words
    else fail statement.mistake("expected flop NAME CELL rise|fall CLOCK DATA OUTPUT")

  active_edge =
    Direction.from_name(edge) else fail statement.mistake("the active edge has to be rise or fall")

  Flop { name, cell, active_edge, clock, data }
}
