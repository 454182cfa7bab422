// A route whose stretches are prepared too, so that any of them can be read, and a rearrangement
// can be tried, in logarithmic time.

import ./route { Route }
import ./run { Overflow, Run }
import ./stop { Span, Stop }
import ./stretches { Stretches }

// This is a type of its own so that a plain Route pays nothing for it, and so that equal routes
// can't differ in what has been prepared.
pub type IndexedRoute {
  // Read the stops and the summary here, and try insertions, removals and replacements.
  pub readonly route: Route,

  forwards: Stretches,
  backwards: Stretches,
} where forwards.size() == route.stops.size and backwards.size() == route.stops.size

pub IndexedRoute is Equal

// Prepares a route's stretches, in linear time.
pub fn IndexedRoute.new(take route: Route) -> IndexedRoute {
  forwards = Stretches(:forwards, route.stops, route.legs)
  backwards = Stretches(:backwards, route.stops, route.legs)
  IndexedRoute { route, forwards, backwards }
}

// The number of stops.
pub inline fn IndexedRoute.size(self) -> Int { @route.stops.size }

// The summary of `stops[from..to]`.
pub fn IndexedRoute.stretch(self, from: Int, to: Int) -> Run {
  require 0 <= from < to <= @size()

  // This never fails, since the whole route fits. As in Prepared.update, an importer's
  // `must not panic` would refuse a `panic` here.
  @forwards.run(:forwards, @route.stops, @route.legs, from, to - 1) catch _ { Run.empty() }
}

// The summary of `stops[from..to]` in the opposite order, with the same legs between them. That
// only suits travel that takes as long each way.
pub fn IndexedRoute.stretch_backwards(self, from: Int, to: Int) -> Run fails Overflow {
  require 0 <= from < to <= @size()

  @backwards.run(:backwards, @route.stops, @route.legs, from, to - 1)
}

// Makes the change that `route.try_insert` describes.
pub fn IndexedRoute.insert(edit self, at: Int, travel_in: Span, stop: Stop, travel_out: Span)
    fails Overflow {
  require 1 <= at < @size()

  @replace(at, at, [stop], [travel_in, travel_out])
}

// Makes the change that `route.try_remove` describes.
pub fn IndexedRoute.remove(edit self, from: Int, to: Int, travel: Span) fails Overflow {
  require 1 <= from <= to < @size()

  @replace(from, to, [], [travel])
}

// Makes the same change as Route.replace. If it fails, nothing changes.
pub fn IndexedRoute.replace(edit self, from: Int, to: Int, stops: [Stop], legs: [Span])
    fails Overflow {
  require 1 <= from <= to < @size(), legs.size == stops.size + 1

  @route.replace(from, to, stops, legs)
  @forwards.update(:forwards, @route.stops, @route.legs, from)
  @backwards.update(:backwards, @route.stops, @route.legs, from)
}
