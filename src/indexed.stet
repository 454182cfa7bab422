// A route whose stretches are prepared too, so that any of them can be read, and a rearrangement
// can be tried, in logarithmic time.

import ./route { Route }
import ./run { Overflow, Run }
import ./stop { Span, Stop }
import ./stretches { Stretches }

// This is a type of its own so that a plain Route pays nothing for it, and so that equal routes
// can't differ in what has been prepared.
pub type IndexedRoute {
  // Read the stops and the summary here, and try insertions, removals and replacements.
  pub readonly route: Route,

  forwards: Stretches,
  backwards: Stretches,
} where forwards.size() == route.stops.size and backwards.size() == route.stops.size

pub IndexedRoute is Equal

// Prepares a route's stretches, in linear time.
pub fn IndexedRoute.new(take route: Route) -> IndexedRoute {
  forwards = Stretches(:forwards, route.stops, route.legs)
  backwards = Stretches(:backwards, route.stops, route.legs)
  IndexedRoute { route, forwards, backwards }
}

// The number of stops.
pub inline fn IndexedRoute.size(self) -> Int { @route.stops.size }

// The summary of `stops[from..to]`.
pub fn IndexedRoute.stretch(self, from: Int, to: Int) -> Run {
  require 0 <= from < to <= @size()

  // This never fails, since the whole route fits. As in Prepared.update, an importer's
  // `must not panic` would refuse a `panic` here.
  @forwards.run(:forwards, @route.stops, @route.legs, from, to - 1) catch _ { Run.empty() }
}

// The summary of `stops[from..to]` in the opposite order, with the same legs between them. That
// only suits travel that takes as long each way.
pub fn IndexedRoute.stretch_backwards(self, from: Int, to: Int) -> Run fails Overflow {
  require 0 <= from < to <= @size()

  @backwards.run(:backwards, @route.stops, @route.legs, from, to - 1)
}

// Makes the change that `route.try_insert` describes.
pub fn IndexedRoute.insert(edit self, at: Int, travel_in: Span, stop: Stop, travel_out: Span)
    fails Overflow {
  require 1 <= at < @size()

  @replace(at, at, [stop], [travel_in, travel_out])
}

// Makes the change that `route.try_remove` describes.
pub fn IndexedRoute.remove(edit self, from: Int, to: Int, travel: Span) fails Overflow {
  require 1 <= from <= to < @size()

  @replace(from, to, [], [travel])
}

// Makes the same change as Route.replace. If it fails, nothing changes.
pub fn IndexedRoute.replace(edit self, from: Int, to: Int, stops: [Stop], legs: [Span])
    fails Overflow {
  require 1 <= from <= to < @size(), legs.size == stops.size + 1

  @route.replace(from, to, stops, legs)
  @forwards.update(:forwards, @route.stops, @route.legs, from)
  @backwards.update(:backwards, @route.stops, @route.legs, from)
}

// The summary that the route would have with `stops[from..to]` in the opposite order, as
// `stretch_backwards` reads them.
pub fn IndexedRoute.try_reverse(self, from: Int, to: Int, travel_in: Span, travel_out: Span) -> Run
    fails Overflow {
  require 1 <= from < to < @size()

  @route.try_replace(from, to, travel_in, @stretch_backwards(from, to), travel_out)
}

// Makes the change that `try_reverse` describes. If it fails, nothing changes.
pub fn IndexedRoute.reverse(edit self, from: Int, to: Int, travel_in: Span, travel_out: Span)
    fails Overflow {
  require 1 <= from < to < @size()

  legs = [travel_in] + @route.legs[from..to - 1].reversed() + [travel_out]
  @replace(from, to, @route.stops[from..to].reversed(), legs)
}

// The summary that the route would have with `stops[from..to]` and `stops[other_from..other_to]`
// in each other's place. Either may come first. `seams` has the travel across each seam, in the
// order of the changed route. There are three if the stretches are next to each other, and
// otherwise four.
pub fn IndexedRoute.try_swap(
  self,
  from: Int,
  to: Int,
  other_from: Int,
  other_to: Int,
  seams: [Span],
) -> Run fails Overflow {
  require 1 <= from < to < @size(), 1 <= other_from < other_to < @size()
  require to <= other_from or other_to <= from
  require seams.size == if to == other_from or other_to == from { 3 } else { 4 }

  (start, gap_from, gap_to, end) = in_order(from, to, other_from, other_to)
  var run = @stretch(gap_to, end)
  if gap_from < gap_to { run = run.join(seams[1], @stretch(gap_from, gap_to)) }
  run = run.join(seams[seams.size - 2], @stretch(start, gap_from))
  @route.try_replace(start, end, seams[0], run, seams[seams.size - 1])
}

// Makes the change that `try_swap` describes. If it fails, nothing changes.
pub fn IndexedRoute.swap(
  edit self,
  from: Int,
  to: Int,
  other_from: Int,
  other_to: Int,
  seams: [Span],
) fails Overflow {
  require 1 <= from < to < @size(), 1 <= other_from < other_to < @size()
  require to <= other_from or other_to <= from
  require seams.size == if to == other_from or other_to == from { 3 } else { 4 }

  (start, gap_from, gap_to, end) = in_order(from, to, other_from, other_to)
  var stops = copy @route.stops[gap_to..end]
  var legs = [seams[0]] + @route.legs[gap_to..end - 1]
  if gap_from < gap_to {
    stops.extend(@route.stops[gap_from..gap_to])
    legs += [seams[1]] + @route.legs[gap_from..gap_to - 1]
  }

  stops.extend(@route.stops[start..gap_from])
  legs += [seams[seams.size - 2]] + @route.legs[start..gap_from - 1] + [seams[seams.size - 1]]
  @replace(start, end, stops, legs)
}

// The ends of two stretches that don't overlap, from the first to the last.
inline fn in_order(from: Int, to: Int, other_from: Int, other_to: Int) -> (Int, Int, Int, Int) {
  if to <= other_from { (from, to, other_from, other_to) } else { (other_from, other_to, from, to) }
}

// The summary that the route would have with `stops[from..to]` moved to before the stop that's now
// `stops[before]`. `seams` has the travel across the three seams, in the order of the changed
// route.
pub fn IndexedRoute.try_move(self, from: Int, to: Int, before: Int, seams: [Span]) -> Run
    fails Overflow {
  require 1 <= from < to < @size(), 1 <= before < from or to < before < @size(), seams.size == 3

  // A stretch swaps places with the stops that it passes.
  if before < from { return @try_swap(before, from, from, to, seams) }
  @try_swap(from, to, to, before, seams)
}

// Makes the change that `try_move` describes. If it fails, nothing changes.
pub fn IndexedRoute.move(edit self, from: Int, to: Int, before: Int, seams: [Span]) fails Overflow {
  require 1 <= from < to < @size(), 1 <= before < from or to < before < @size(), seams.size == 3

  if before < from { return @swap(before, from, from, to, seams) }
  @swap(from, to, to, before, seams)
}
