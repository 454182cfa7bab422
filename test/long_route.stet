// Prepares a route of a million stops, and tries an insertion and a join at every position. That
// would take hours if a trial, or reading a summary, replayed the stops.

import time_windows { Stop }
import ./million { long_route, size }

fn main() -> u8 {
  route = long_route()

  // The new stop uses up the waiting at just one position, and is late at all the others.
  extra = Stop(5, 10_000_012, 10_000_012)
  var feasible = List<(Int, Int, Int)>()
  for at in 1..size {
    run = route.try_insert(at, 2, extra, 3)
    if run.is_feasible() { feasible.push((at, run.duration, run.waiting)) }
    if route.beginning(at).join(5, route.ending(at)) != route.summary() {
      Log.line("the beginning and ending at {at} don't join to the route's summary")
      return 1
    }
  }

  if feasible == [(500_001, size * 20 - 10, (size - 2) * 5)] { return 0 }
  Log.line("the wrong insertions were feasible: {feasible.size} of them")
  1
}
