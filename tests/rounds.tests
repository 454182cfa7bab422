// Routes that are worked out by hand, and ways to read them.

import time_windows { IndexedRoute, Route, Run, Span, Stop }

pub table named(letter: Char) -> Stop {
  'D'  => Stop(0, 0, 300)
  'A'  => Stop(10, 20, 40)
  'B'  => Stop(10, 100, 120)
  'C'  => Stop(10, 50, 70)
  'E'  => Stop(10, 130, 200)
  'P'  => Stop(5, 10, 30)
  'Q'  => Stop(5, 60, 90)
  'R'  => Stop(5, 150, 180)
  'F'  => Stop(0, 0, 190)
  'X'  => Stop(0)
  'O'  => Stop(30, opens: 480)
  'K'  => Stop(30, closes: 600)
  else => panic("no stop has that name")
}

pub fn round(letters: Str, legs: [Span]) -> IndexedRoute {
  IndexedRoute(Route(letters.char_list().map(letter => named(letter)), legs))
}

pub fn round_one() -> IndexedRoute { round("DABCED", [10, 11, 12, 13, 14]) }
pub fn round_two() -> IndexedRoute { round("DPQRF", [5, 6, 7, 8]) }

pub const huge = 1_000_000_000_000_000_000

// Its middle two stops fit forwards, but would be too late backwards.
pub fn one_way_round() -> IndexedRoute {
  stops = [Stop(0), Stop(0, -4 * huge, -4 * huge), Stop(0, 4 * huge, 4 * huge), Stop(0)]
  IndexedRoute(Route(stops, [0, 2 * huge, 0]))
}

// The duration, waiting, lateness, and earliest and latest starts, with none for no limit.
pub fn numbers(run: Run) -> (Int, Int, Int, Int?, Int?) {
  (
    run.duration,
    run.waiting,
    run.lateness,
    if run.has_earliest_start() { run.earliest_start } else { none },
    if run.has_latest_start() { run.latest_start } else { none },
  )
}
