// The setup-hold check of one flip-flop. All times are in picoseconds.

// Over eleven days, and small enough that every slack fits in an Int.
pub const max_time = 1_000_000_000_000_000_000

pub type Time = Int where 0 <= it <= max_time

// Cell libraries often give a negative setup or hold time.
pub type Margin = Int where -max_time <= it <= max_time

// How long data has to be stable before and after an active clock edge.
pub data Window { setup: Margin, hold: Margin } where setup + hold > 0

pub type Side = setup | hold

// A clock edge and a data edge, with the side of the window that sets their slack.
pub data Pair { clock: Time, data: Time, side: Side, slack: Int }

// `worst_slack` is none if there was no pair of edges to check.
pub data Findings { worst_slack: Int?, violations: List<Pair> }

// The spec's words: the data edge lies within setup before, or hold after, the clock edge.
pub spec fn violates(window: Window, clock: Int, data: Int) -> Bool {
  clock - window.setup < data <= clock or clock <= data < clock + window.hold
}

// How far the data edge is from the window's border on its side of the clock edge. An edge at the
// very time of the clock edge is on both sides.
pub spec fn slack(window: Window, clock: Int, data: Int) -> Int {
  if data < clock { return clock - window.setup - data }
  if data > clock { return data - (clock + window.hold) }
  -max(window.setup, window.hold)
}

// No pair of edges has less slack than `worst`.
pub spec fn is_lower_bound(worst: Int, window: Window, clocks: [Time], changes: [Time]) -> Bool {
  every clock in clocks {
    every data in changes { worst <= slack(window, clock, data) }
  }
}

// Some pair of edges has just that slack.
pub spec fn is_reached(worst: Int, window: Window, clocks: [Time], changes: [Time]) -> Bool {
  any clock in clocks {
    any data in changes { worst == slack(window, clock, data) }
  }
}

// The pair has the clock edge that leaves its data edge the least slack, or the later of two that
// leave the same.
spec fn is_tightest(pair: Pair, window: Window, clocks: [Time]) -> Bool {
  every clock in clocks {
    if clock > pair.clock {
      pair.slack < slack(window, clock, pair.data)
    } else {
      pair.slack <= slack(window, clock, pair.data)
    }
  }
}

// A data edge at the very time of the clock edge is on the longer side, or else on the setup side.
spec fn has_right_side(pair: Pair, window: Window) -> Bool {
  (pair.side is :setup)
    == if pair.data == pair.clock { window.setup >= window.hold } else { pair.data < pair.clock }
}

spec fn violates_any(window: Window, clocks: [Time], data: Int) -> Bool {
  any clock in clocks { violates(window, clock, data) }
}

// Every violating data edge is listed once, with the clock edge that it violates most, and all
// that's listed is a violation.
pub spec fn lists_violations(
  listed: [Pair],
  window: Window,
  clocks: [Time],
  changes: [Time],
) -> Bool {
  is_complete = every clock in clocks {
    every data in changes {
      if violates(window, clock, data) {
        any pair in listed { pair.data == data }
      }
    }
  }

  is_sound = every pair in listed {
    clocks.has(pair.clock)
      and changes.has(pair.data)
      and violates(window, pair.clock, pair.data)
      and pair.slack == slack(window, pair.clock, pair.data)
      and is_tightest(pair, window, clocks)
      and has_right_side(pair, window)
  }

  // Both edges of a glitch may have the same time, and then each is listed.
  is_once_each =
    listed.map(pair => pair.data) == changes.filter(data => violates_any(window, clocks, data))

  is_complete and is_sound and is_once_each
}

fn measure(window: Window, clock: Time, data: Time) -> Pair {
  claim result.clock == clock and result.data == data
  claim result.slack == slack(window, clock, data)
  claim (result.slack < 0) == violates(window, clock, data)
  claim has_right_side(result, window)

  // Data that changes together with the clock is a race, whatever the window is.
  claim if data == clock { result.slack < 0 }

  if data < clock or (data == clock and window.setup >= window.hold) {
    Pair { clock, data, side: :setup, slack: clock - data - window.setup }
  } else {
    Pair { clock, data, side: :hold, slack: data - clock - window.hold }
  }
}

// Pairs a data edge with the clock edge that leaves it the least slack. Slack grows with distance,
// so that's the nearest one on one side or the other.
fn tightest_pair(window: Window, clocks: [Time], data: Time) -> Pair {
  proved require clocks.size > 0 and clocks.is_sorted()
  claim result.data == data and clocks.has(result.clock)
  claim result.slack == slack(window, result.clock, data)
  claim is_tightest(result, window, clocks) and has_right_side(result, window)

  next = clocks.partition_point(clock => clock < data)
  if next == 0 { return measure(window, clocks[next], data) }
  earlier = measure(window, clocks[next - 1], data)
  if next == clocks.size { return earlier }
  later = measure(window, clocks[next], data)
  if earlier.slack < later.slack { earlier } else { later }
}

// Checks every data edge against every active clock edge. A violating data edge is listed once,
// with the clock edge that it violates most.
pub fn check(window: Window, clocks: [Time], changes: [Time]) -> Findings {
  proved require clocks.is_sorted()

  claim (result.worst_slack is none) == (clocks.size == 0 or changes.size == 0)
  claim if result.worst_slack is some(worst) {
    is_lower_bound(worst, window, clocks, changes) and is_reached(worst, window, clocks, changes)
  }

  claim lists_violations(result.violations, window, clocks, changes)

  if clocks.is_empty() { return Findings { worst_slack: none, violations: [] } }
  pairs = changes.map(data => tightest_pair(window, clocks, data))
  proof negative_pairs_are_the_violations(pairs, window, clocks, changes)
  Findings {
    worst_slack: pairs.map(pair => pair.slack).min(),
    violations: pairs.filter(pair => pair.slack < 0),
  }
}

proof fn negative_pairs_are_the_violations(
  pairs: [Pair],
  window: Window,
  clocks: [Time],
  changes: [Time],
) {
  require pairs.size == changes.size
  require every at, pair in pairs {
    pair.data == changes[at] and (pair.slack < 0) == violates_any(window, clocks, pair.data)
  }

  claim pairs.filter(pair => pair.slack < 0).map(pair => pair.data)
    == changes.filter(data => violates_any(window, clocks, data))

  if pairs.size > 0 {
    negative_pairs_are_the_violations(
      pairs[..pairs.size - 1],
      window,
      clocks,
      changes[..pairs.size - 1],
    )
  }
}
