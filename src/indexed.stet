// A route whose stretches are prepared too, so that any of them can be read, and a rearrangement
// can be tried, in logarithmic time. This file has the type and its readings, and its parts have
// the changes.

part indexed/changes, indexed/within, indexed/between, indexed/proofs

import ./definitions/changes { exchanged, moved, replaced, reversed, swapped, with_tail }
import ./definitions/piece { Piece, whole }
import ./definitions/shifted { shift_fits, shifted }
import ./lemmas { any_part_fits, middle_is_replaced, summaries_join, swap_splits }
import ./route { Route, stops_and_legs_decide_the_rest }
import ./run { Overflow, Run }
import ./stop { Span, Stop }
import ./stretches { Stretches, earlier_blocks_stay_right, right_stretches_are_equal }

// This is a type of its own so that a plain Route pays nothing for it, and so that equal routes
// can't differ in what has been prepared.
pub type IndexedRoute {
  // Read the stops and the summary here, and try insertions, removals, replacements and shifts.
  pub readonly route: Route,

  forwards: Stretches,
  backwards: Stretches,
} where forwards.size() == route.stops.size and backwards.size() == route.stops.size
  claim @forwards.is_right(:forwards, @route.stops, @route.legs, @route.stops.size)
  claim @backwards.is_right(:backwards, @route.stops, @route.legs, @route.stops.size)

pub IndexedRoute is Equal

// Prepares a route's stretches, in linear time.
pub fn IndexedRoute.new(take route: Route) -> IndexedRoute {
  claim result.route == old route

  forwards = Stretches(:forwards, route.stops, route.legs)
  backwards = Stretches(:backwards, route.stops, route.legs)
  IndexedRoute { route, forwards, backwards }
}

// The number of stops.
pub inline fn IndexedRoute.size(self) -> Int { @route.stops.size }

// The summary of `stops[from..to]`.
pub fn IndexedRoute.stretch(self, from: Int, to: Int) -> Run {
  require 0 <= from < to <= @size()
  claim result.exact() == whole(@route).part(from, to).summary()
  claim never allocates

  proof any_part_fits(whole(@route), from, to)
  @forwards.run(:forwards, @route.stops, @route.legs, from, to - 1) catch _ {
    // This is never reached, since the whole route fits. As in Prepared.update, an importer's
    // `must not panic` would refuse a `panic` here.
    prove false
    Run.empty()
  }
}

// The summary of `stops[from..to]` in the opposite order, with the same legs between them. That
// only suits travel that takes as long each way.
pub fn IndexedRoute.stretch_backwards(self, from: Int, to: Int) -> Run fails Overflow {
  require 0 <= from < to <= @size()
  spec summary = whole(@route).part(from, to).backwards().summary()

  claim fails == not summary.fits()
  claim if succeeds { result.exact() == summary }
  claim never allocates

  @backwards.run(:backwards, @route.stops, @route.legs, from, to - 1)
}
