import sim

const sample =
  "net clk\nnet d\nnet idle\n0 clk rise\n5 clk fall\n3 d fall\n\n10 clk rise\r\nend 4\n"

fn read_in_chunks(bytes: [u8], chunk_size: Int) -> Trace {
  var reader = Reader.new()
  for chunk in bytes.chunks(chunk_size) { reader.feed(copy chunk) }
  reader.finish()
}

fn read_whole(bytes: [u8]) -> Trace { read_in_chunks(bytes, 65536) }

test "a trace reads the same wherever its chunks end" {
  waves = read_in_chunks(sample, each(1..=sample.size)).waves
  expect waves.keys() == ["clk", "d", "idle"]
  expect waves["clk"].rises == [0, 10] and waves["clk"].falls == [5]
  expect waves["d"].rises.is_empty() and waves["d"].falls == [3]
  expect waves["idle"] == Wave {}
}

test "a trace that's cut at any byte is truncated" {
  expect read_whole(sample.bytes[..each(0..sample.size)]) fails Problem.truncated
}

test "a trace that lost any one edge is refused" {
  lost = each("0 clk rise\n", "5 clk fall\n", "3 d fall\n", "10 clk rise\r\n")
  expect read_whole(sample.replace("\n{lost}", "\n")) fails Problem.malformed(_, _)
}

test "a bad line is refused with its number, whatever follows it" {
  (line, flaw) = each(
    ("Segmentation fault", Flaw.unrecognized),
    ("20 clk x", Flaw.unrecognized),
    ("20 clk fall now", Flaw.unrecognized),
    ("20.5 clk fall", Flaw.bad_time),
    ("-1 clk fall", Flaw.bad_time),
    ("1000000000000000001 clk fall", Flaw.bad_time),
    ("net clk", Flaw.repeated_net),
    ("20 d rise", Flaw.undeclared_net),
    ("9 clk fall", Flaw.backward),
    ("20 clk rise", Flaw.lost_edge),
    ("end 0", Flaw.wrong_count),
    ("end 2", Flaw.wrong_count),
    ("end -1", Flaw.wrong_count),
    ("end all", Flaw.wrong_count),
  )
  expect read_whole("net clk\n10 clk rise\n{line}\nend 1\n") fails Problem.malformed(3, found)
    and found == flaw
}

test "nothing may follow the end line" {
  rest = each("end 0\n", "net a\n", "unfinished")
  expect read_whole("end 0\n{rest}") fails Problem.malformed(2, :after_end)
}

test "a line that isn't text is refused" {
  expect read_whole(concat(["net ", [0xff], "\nend 0\n"])) fails Problem.malformed(1, :unrecognized)
}

test "an endless line is refused before it ends" {
  var reader = Reader.new()
  reader.feed(List.filled(max_line_bytes + 10, u8('x')))
  expect reader.is_rejected()
  expect reader.finish() fails Problem.malformed(1, :too_long)
}

test "an edge may not come before the net's last fall" {
  expect read_whole("net d\n10 d fall\n9 d rise\nend 2\n") fails Problem.malformed(3, :backward)
}

// The generated times are small, so that edges often tie.
type Tick = Int where 0 <= it <= 3
type ChunkSize = Int where 1 <= it <= 40

// A net may be named like a keyword.
type Net = clk | end | net

data Toggle { gap: Tick, net: Net }
data Edge { time: Int, net: Net, direction: Direction }

fn edges_of(toggles: [Toggle]) -> List<Edge> {
  var edges = List<Edge>(), time = 0
  for Toggle { gap, net } in toggles {
    time += gap
    is_rising = edges.count(edge => edge.net == net) % 2 == 0
    edges.push(Edge { time, net, direction: if is_rising { :rise } else { :fall } })
  }

  edges
}

// The edges start at line 4.
fn written(edges: [Edge], count: Int) -> Text {
  lines = edges.map(edge => "{edge.time} {edge.net.name} {edge.direction.name}\n")
  "net clk\nnet end\nnet net\n{lines.join("")}end {count}\n"
}

test "a valid trace is accepted, with each edge in its place" (
  toggles: List<Toggle>,
  size: ChunkSize,
) {
  edges = edges_of(toggles)
  waves = read_in_chunks(written(edges, edges.size), size).waves
  for net in Net.all {
    for direction in Direction.all {
      expected = edges.filter(edge => edge.net == net and edge.direction == direction)
      expect waves[net.name].edges(direction) == expected.map(edge => edge.time)
    }
  }
}

test "any trace is truncated without its last bytes" (toggles: List<Toggle>, size: ChunkSize) {
  text = written(edges_of(toggles), toggles.size)

  // Half of the cuts are in or near the end line.
  lost = 1 + Sim.below(if Sim.below(2) == 0 { 12 } else { text.size })
  expect read_in_chunks(text.bytes[..text.size - lost], size) fails Problem.truncated
}

test "any count but the number of edges is refused" (toggles: List<Toggle>) {
  edges = edges_of(toggles)
  for count in -1..=edges.size + 2 {
    if count == edges.size { continue }
    expect read_whole(written(edges, count)) fails Problem.malformed(line_number, :wrong_count)
      and line_number == edges.size + 4
  }
}

test "a net's edges are accepted just if they're in order and alternate" (
  drawn: [(Tick, Direction); 3],
) {
  edges = drawn.map(((time, direction)) => Edge { time, net: :clk, direction })
  for at in 1..edges.size {
    is_repeat = edges[at].direction == edges[at - 1].direction
    if is_repeat or edges[at].time < edges[at - 1].time {
      expect read_whole(written(edges, 3)) fails Problem.malformed(line_number, flaw)
        and line_number == at + 4
        and flaw == if is_repeat { Flaw.lost_edge } else { Flaw.backward }
      return
    }
  }

  expect read_whole(written(edges, 3)) succeeds
}

test "a line may have 1 MiB, with its line break" {
  declaration = "net {"n".repeat(1024 * 1024 - 5)}"
  expect read_whole("{declaration}\nend 0\n").waves.size == 1
  expect read_whole("{declaration}n\nend 0\n") fails Problem.malformed(1, :too_long)
}
