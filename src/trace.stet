// Reads a simulator's trace as it arrives:
//
//     net clk          each net is declared before its edges
//     1000 clk rise    an edge, with its time in picoseconds
//     end 1            the number of edges, which shows that none was lost
import streams
import ./netlist { Direction }
import ./timing { Time }

// Keeps output that isn't a trace, and has no line breaks, from filling the memory.
const max_line_bytes = 1 << 20

// About how much memory an edge takes, and a net apart from its name and its edges.
const edge_bytes = 8
const net_bytes = 200

pub table Flaw   | message: Str {
  unrecognized   | "expected net NET, TIME NET rise|fall, or end COUNT"
  too_long       | "the line is longer than 1 MiB"
  bad_time       | "the time has to be whole picoseconds, from 0 to 10^18"
  repeated_net   | "the net is already declared"
  undeclared_net | "the net isn't declared"
  backward       | "the edge is earlier than the net's last one"
  lost_edge      | "the net's last edge went the same way, so one is missing"
  wrong_count    | "the count isn't the number of edges"
  after_end      | "there's more after the end line"
}

// Why a trace can't be used.
pub type Problem = truncated | malformed(line_number: Int, flaw: Flaw) | too_large

// The edges of one net. The two directions are kept apart, so that all the flip-flops on a clock
// can search one list.
pub type Wave {
  pub readonly rises: List<Time> = [],
  pub readonly falls: List<Time> = [],
  latest: Direction? = none,
}
  claim @rises.is_sorted() and @falls.is_sorted()

pub fn Wave.edges(self, direction: Direction) -> [Time] {
  match direction {
    :rise => @rises
    :fall => @falls
  }
}

fn Wave.add(edit self, time: Time, direction: Direction) {
  if @latest == direction { fail Flaw.lost_edge }
  if @rises.last() is some(rise) and time < rise { fail Flaw.backward }
  if @falls.last() is some(fall) and time < fall { fail Flaw.backward }
  match direction {
    :rise => @rises.push(time)
    :fall => @falls.push(time)
  }

  @latest = direction
}

// The words of each line that isn't blank.
type Lines = List<List<List<u8>>>

spec fn is_edge(words: [List<u8>]) -> Bool {
  words is [digits, _, "rise" | "fall"] and parsed_int(digits) is not none
}

spec fn has_only_nets_and_edges(lines: Lines) -> Bool {
  every words in lines { words is ["net", _] or is_edge(words) }
}

// The last line, and no other, is an end line, and it has the number of edges.
spec fn is_complete(lines: Lines) -> Bool {
  lines.last() is some(["end", count])
    and parsed_int(count) == lines.count(words => is_edge(words))
    and has_only_nets_and_edges(lines[..lines.size - 1])
}

spec fn times_of(lines: Lines, net: [u8], way: [u8]) -> List<Int> {
  lines.flat_map(words => match words {
    [digits, name, direction]
      if name == net and direction == way and parsed_int(digits) is some(time) => [time]
    else => []
  })
}

// The waves have the nets that the lines declare, each with all of its edges and no others.
spec fn are_read_from(waves: Map<Text, Wave>, lines: Lines) -> Bool {
  every net: Text {
    if waves.get(net) is some(wave) {
      lines.has(["net", net])
        and wave.rises == times_of(lines, net, "rise")
        and wave.falls == times_of(lines, net, "fall")
    } else {
      every words in lines { words.get(1) != net or words is ["end", _] }
    }
  }
}

// A complete trace. Only `Reader.finish` makes one, and `source` is the lines that it accepted.
pub type Trace { pub readonly waves: Map<Text, Wave>, source: ProofOnly<Lines> }
  claim is_complete(@source)
  claim are_read_from(@waves, @source)

type Progress = reading | ended | rejected(Problem)

pub type Reader {
  lines: streams.LineReader,
  waves: Map<Text, Wave> = Map(),
  edge_count: Int = 0,
  pub readonly held_bytes: Int = 0,  // About how much memory `waves` takes.
  progress: Progress = :reading,
  accepted: ProofOnly<Lines> = proof_only([]),  // The lines so far, which only proofs keep.
}
  claim are_read_from(@waves, @accepted)
  claim @edge_count == @accepted.count(words => is_edge(words))
  claim @held_bytes >= @edge_count * edge_bytes + @waves.size * net_bytes
  claim if @progress is :reading { has_only_nets_and_edges(@accepted) }
  claim if @progress is :ended { is_complete(@accepted) }
  // Nothing that comes later makes up for a bad line.
  claim every method {
    if (old self).is_rejected() { @is_rejected() }
  }

pub fn Reader.new() -> Reader {
  Reader { lines: streams.LineReader.new_fail_fast(max_line_bytes) }
}

// Takes the next piece of the trace, which may stop in the middle of a line.
pub fn Reader.feed(edit self, take chunk: List<u8>) { @read_lines(chunk, is_last: false) }

// Returns true once no further input could make the trace usable.
pub fn Reader.is_rejected(self) -> Bool { @progress is :rejected(_) }

// Gives up on the trace, to free its memory.
pub fn Reader.discard(edit self) {
  claim @is_rejected() and @held_bytes == 0

  if not @is_rejected() { @progress = :rejected(:too_large) }
  @waves = Map()
  @edge_count = 0
  @held_bytes = 0
  @accepted = proof_only([])
}

pub fn Reader.finish(take self) -> Trace fails Problem {
  claim if succeeds { old @progress is :ended and result.source == old @accepted }

  // Before the end line, an unfinished line was cut short, and isn't read. After it, it's a flaw.
  if @progress is :ended { @read_lines([], is_last: true) }
  match @progress {
    :reading => fail Problem.truncated
    :rejected(problem) => fail problem
    :ended => Trace { waves: @waves, source: @accepted }
  }
}

fn Reader.read_lines(edit self, take chunk: List<u8>, is_last: Bool) {
  // One bad line rejects the trace.
  claim if Reader.read_line failed _ { @is_rejected() }
  claim if old @progress is :ended { @accepted == old @accepted }

  while not @is_rejected() {
    invariant if old @progress is :ended {
      @progress is not :reading and @accepted == old @accepted
    }

    has_line = @lines.next_from_buffer(edit chunk, is_last) catch too_long {
      @progress = :rejected(:malformed(too_long.number, :too_long))
      return
    }

    if not has_line { return }
    @read_line() catch flaw { @progress = :rejected(:malformed(@lines.number, flaw)) }
  }
}

fn Reader.read_line(edit self) {
  proved require @progress is not :rejected(_)

  // A line is either refused or accepted as it stands. Only a blank one is skipped.
  spec words = (old self).lines.line().word_list()
  claim if succeeds {
    @accepted == old @accepted + if words.size == 0 { [] } else { [words] }
  }

  line = @lines.line().utf8() else fail Flaw.unrecognized
  match line.words().list() {
    [] => return
    _ if @progress is :ended => fail Flaw.after_end
    ["net", net] => {
      if @waves.has(net) { fail Flaw.repeated_net }
      @waves[net] = Wave {}
      @held_bytes += net_bytes + net.size
    }
    ["end", count] => {
      if count.to_int() != @edge_count { fail Flaw.wrong_count }
      @progress = :ended
    }
    [digits, net, way] => {
      direction = Direction.from_name(way) else fail Flaw.unrecognized
      time = parse_time(digits) else fail Flaw.bad_time
      edit wave = @waves.get(net) else fail Flaw.undeclared_net
      wave.add(time, direction)
      @edge_count += 1
      @held_bytes += edge_bytes
    }
    else => fail Flaw.unrecognized
  }

  @accepted = proof_only(@accepted + [words])
}

fn parse_time(digits: Str) -> Time? { Time.of(try digits.to_int()) }

// A trace that's cut short at any line is never taken for a complete one.
pub proof fn a_cut_is_noticed(lines: Lines, kept: Int) {
  require is_complete(lines), 0 <= kept < lines.size
  claim not is_complete(lines[..kept])
}

// Nor is one that has lost some of its edges, or gained some.
pub proof fn a_lost_or_added_edge_is_noticed(head: Lines, edges: Lines, tail: Lines) {
  require edges.size > 0, every words in edges { is_edge(words) }
  claim not (is_complete(head + edges + tail) and is_complete(head + tail))
}
