// Reads the flip-flops from a netlist. The rest of it is the simulator's business.
import ./statements { Mistake, Statement }

pub type Direction = rise | fall

// `cell` is its type in the cell library, and `clock` and `data` are nets.
pub data Flop { name: Text, cell: Text, active_edge: Direction, clock: Text, data: Text }

// The flip-flop is the one that a line with these words describes.
spec fn is_described(flop: Flop, words: [List<u8>]) -> Bool {
  words.size == 7
    and flop.name == words[1]
    and flop.cell == words[2]
    and flop.active_edge.name == words[3]
    and flop.clock == words[4]
    and flop.data == words[5]
}

spec fn flop_lines(lines: [List<List<u8>>]) -> List<List<List<u8>>> {
  lines.filter(words => words.first() == "flop")
}

// There's a flip-flop for each `flop` line, in the same order, and no other.
pub spec fn are_read_from(flops: [Flop], lines: [List<List<u8>>]) -> Bool {
  described = flop_lines(lines)
  flops.size == described.size and every at, flop in flops { is_described(flop, described[at]) }
}

pub fn parse(text: Str) -> List<Flop> {
  spec lines = statements.worded_lines(text.lines())
  claim if succeeds { result.size > 0 and are_read_from(result, lines) }

  // No flip-flop goes unchecked because its line is misspelled.
  claim if succeeds {
    every words in lines {
      ["flop", "gate", "input", "output"].any(word => words.first() == word)
    }
  }

  var flops = List<Flop>(), names = Set<Text>()
  for statement in statements.split(text) {
    match statement.words {
      ["flop", ..] => {
        flop = parse_flop(statement)
        if not names.add(flop.name) { fail statement.mistake("a second flip-flop {flop.name}") }
        flops.push(flop)
      }
      ["gate" | "input" | "output", ..] => {}
      // Skipping a misspelled `flop` would leave a flip-flop unchecked.
      else => fail statement.mistake("expected flop, gate, input or output")
    }
  }

  if flops.is_empty() { fail Mistake { message: "there are no flip-flops" } }
  flops
}

fn parse_flop(statement: Statement) -> Flop {
  [_, name, cell, edge, clock, data, _output] = statement.words
    else fail statement.mistake("expected flop NAME CELL rise|fall CLOCK DATA OUTPUT")

  active_edge =
    Direction.from_name(edge) else fail statement.mistake("the active edge has to be rise or fall")

  Flop { name, cell, active_edge, clock, data }
}
