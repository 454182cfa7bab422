// Tries a short shift at every position of a route of a million stops, and then makes long ones.
// That takes a second or two, and would take hours if a trial replayed the stops outside its
// stretch, or if the route were prepared again for each stop that's shifted.

import time_windows { IndexedRoute, Run }
import ./million { check, long_route, size }

fn main() {
  original = long_route()
  start = Clock.monotonic()
  for from in 0..size - 3 {
    check("a short trial", original.try_shift(from, from + 3, 7).lateness == 2)
    check("the time taken", Clock.monotonic() - start < 60s)
  }

  // The last offset takes the times out of 32 bits.
  var round = IndexedRoute(original)
  for (from, to, offset) in [(0, size, 1440), (0, 600_000, -30), (300_000, size, 1 << 40)] {
    expected = long_route(from, to, offset)
    check("a long trial", round.route.try_shift(from, to, offset) == expected.summary())
    round.shift(from, to, offset)
    check("a shift", round == IndexedRoute(expected))
    check("a reading", round.stretch(0, size) == Run.of_stops(expected.stops, expected.legs))
    round.shift(from, to, -offset)
    check("a shift back", round.route == original)
  }
}
