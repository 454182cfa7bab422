// Prepares a route of a million stops, and tries an insertion and a join at every position. That
// would take hours if a trial, or reading a summary, replayed the stops.

import time_windows { Route, Span, Stop }

const size = 1_000_000

fn main() -> u8 {
  // Each stop is fixed to the minute, and is followed by 5 minutes of travel and 5 of waiting.
  stops = List.filled_by(size, i => Stop(10, i * 20, i * 20))
  route = Route(stops, List<Span>.filled(size - 1, 5))

  // The new stop uses up the waiting at just one position, and is late at all the others.
  extra = Stop(5, 10_000_012, 10_000_012)
  var feasible = List<(Int, Int, Int)>()
  for at in 1..size {
    run = route.try_insert(at, 2, extra, 3)
    if run.is_feasible() { feasible.push((at, run.duration, run.waiting)) }
    if route.beginning(at).join(5, route.ending(at)) != route.summary() {
      Log.line("the beginning and ending at {at} don't join to the route's summary")
      return 1
    }
  }

  if feasible == [(500_001, size * 20 - 10, (size - 2) * 5)] { return 0 }
  Log.line("the wrong insertions were feasible: {feasible.size} of them")
  1
}
