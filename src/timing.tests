const usual = Window { setup: 50, hold: 20 }

test "the window's borders are met, and a picosecond inside them is not" {
  (data, side, expected) = each(
    (949, Side.setup, 1),
    (950, Side.setup, 0),
    (951, Side.setup, -1),
    (1000, Side.setup, -50),
    (1001, Side.hold, -19),
    (1019, Side.hold, -1),
    (1020, Side.hold, 0),
  )
  pair = Pair { clock: 1000, data, side, slack: expected }
  expect check(usual, [1000], [data])
    == Findings { worst_slack: expected, violations: if expected < 0 { [pair] } else { [] } }
}

test "an edge together with the clock violates the longer side" {
  expect check(Window { setup: 0, hold: 5 }, [7], [7]).violations
    == [Pair { clock: 7, data: 7, side: :hold, slack: -5 }]
}

test "an edge together with the clock violates setup if the sides are as long" {
  expect check(Window { setup: 5, hold: 5 }, [7], [7]).violations
    == [Pair { clock: 7, data: 7, side: :setup, slack: -5 }]
}

test "of two clock edges that are violated equally, the later is named" {
  expect check(usual, [1000, 1060], [1015]).violations
    == [Pair { clock: 1060, data: 1015, side: :setup, slack: -5 }]
}

test "both edges of a glitch are listed" {
  pair = Pair { clock: 1000, data: 990, side: :setup, slack: -40 }
  expect check(usual, [1000], [990, 990]).violations == [pair, pair]
}

test "the nearest clock edge need not be the tightest" {
  expect check(usual, [1000, 1070], [1025]).violations
    == [Pair { clock: 1070, data: 1025, side: :setup, slack: -5 }]
}

test "a negative hold time adds to the slack" {
  expect check(Window { setup: 50, hold: -10 }, [1000], [1001]).worst_slack == 11
}

test "without both kinds of edge there is no slack" {
  expect check(usual, [], [5]) == Findings { worst_slack: none, violations: [] }
  expect check(usual, [5], []) == Findings { worst_slack: none, violations: [] }
}

test "the largest times don't overflow" {
  window = Window { setup: max_time, hold: 1 - max_time }
  expect check(window, [0], [max_time]).worst_slack == 2 * max_time - 1
  expect check(window, [max_time], [max_time]).worst_slack == -max_time
}
