// A route whose stretches are prepared too, so that any of them can be read, and a rearrangement
// can be tried, in logarithmic time.

import ./definitions/changes { exchanged, moved, replaced, reversed, swapped, with_tail }
import ./definitions/piece { whole }
import ./definitions/shifted { shift_fits, shifted }
import ./lemmas { any_part_fits, middle_is_replaced, summaries_join, swap_splits }
import ./route { Route, stops_and_legs_decide_the_rest }
import ./run { Overflow, Run }
import ./stop { Span, Stop }
import ./stretches { Stretches, earlier_blocks_stay_right, right_stretches_are_equal }

// This is a type of its own so that a plain Route pays nothing for it, and so that equal routes
// can't differ in what has been prepared.
pub type IndexedRoute {
  // Read the stops and the summary here, and try insertions, removals, replacements and shifts.
  pub readonly route: Route,

  forwards: Stretches,
  backwards: Stretches,
} where forwards.size() == route.stops.size and backwards.size() == route.stops.size
  claim @forwards.is_right(:forwards, @route.stops, @route.legs, @route.stops.size)
  claim @backwards.is_right(:backwards, @route.stops, @route.legs, @route.stops.size)

pub IndexedRoute is Equal

// Prepares a route's stretches, in linear time.
pub fn IndexedRoute.new(take route: Route) -> IndexedRoute {
  claim result.route == old route

  forwards = Stretches(:forwards, route.stops, route.legs)
  backwards = Stretches(:backwards, route.stops, route.legs)
  IndexedRoute { route, forwards, backwards }
}

// The number of stops.
pub inline fn IndexedRoute.size(self) -> Int { @route.stops.size }

// The summary of `stops[from..to]`.
pub fn IndexedRoute.stretch(self, from: Int, to: Int) -> Run {
  require 0 <= from < to <= @size()
  claim result.exact() == whole(@route).part(from, to).summary()
  claim never allocates

  prove @route.summary().exact() == whole(@route).summary()
  proof any_part_fits(whole(@route), from, to)
  @forwards.run(:forwards, @route.stops, @route.legs, from, to - 1) catch _ {
    // This is never reached, since the whole route fits. As in Prepared.update, an importer's
    // `must not panic` would refuse a `panic` here.
    prove false
    Run.empty()
  }
}

// The summary of `stops[from..to]` in the opposite order, with the same legs between them. That
// only suits travel that takes as long each way.
pub fn IndexedRoute.stretch_backwards(self, from: Int, to: Int) -> Run fails Overflow {
  require 0 <= from < to <= @size()
  spec summary = whole(@route).part(from, to).backwards().summary()

  claim fails == not summary.fits()
  claim if succeeds { result.exact() == summary }
  claim never allocates

  @backwards.run(:backwards, @route.stops, @route.legs, from, to - 1)
}

// Makes the change that `route.try_insert` describes.
pub fn IndexedRoute.insert(edit self, at: Int, travel_in: Span, stop: Stop, travel_out: Span)
    fails Overflow {
  require 1 <= at < @size()
  spec changed = replaced(whole(old @route), at, at, [stop], [travel_in, travel_out])

  claim fails == not changed.summary().fits()
  claim if succeeds { whole(@route) == changed } else { self == old self }

  @replace(at, at, [stop], [travel_in, travel_out])
}

// Makes the change that `route.try_remove` describes.
pub fn IndexedRoute.remove(edit self, from: Int, to: Int, travel: Span) fails Overflow {
  require 1 <= from <= to < @size()
  spec changed = replaced(whole(old @route), from, to, [], [travel])

  claim fails == not changed.summary().fits()
  claim if succeeds { whole(@route) == changed } else { self == old self }

  @replace(from, to, [], [travel])
}

// Makes the same change as Route.replace. If it fails, nothing changes.
pub fn IndexedRoute.replace(edit self, from: Int, to: Int, stops: [Stop], legs: [Span])
    fails Overflow {
  require 1 <= from <= to < @size(), legs.size == stops.size + 1
  spec changed = replaced(whole(old @route), from, to, stops, legs)

  claim fails == not changed.summary().fits()
  claim if succeeds { whole(@route) == changed } else { self == old self }

  @route.replace(from, to, stops, legs)

  proof {
    earlier_blocks_stay_right(@forwards, :forwards, whole(old @route), whole(@route), from)
    earlier_blocks_stay_right(@backwards, :backwards, whole(old @route), whole(@route), from)
  }

  @forwards.update(:forwards, @route.stops, @route.legs, from)
  @backwards.update(:backwards, @route.stops, @route.legs, from)
}

// Makes the change that `route.try_shift` describes. If it fails, nothing changes.
pub fn IndexedRoute.shift(edit self, from: Int, to: Int, offset: Int) fails Overflow {
  require 0 <= from < to <= @size()
  spec changed = shifted(whole(old @route), from, to, offset)

  claim succeeds == shift_fits(whole(old @route), from, to, offset)
  claim if succeeds { whole(@route) == changed } else { self == old self }

  @route.shift(from, to, offset)

  proof if from > 0 {
    earlier_blocks_stay_right(@forwards, :forwards, whole(old @route), whole(@route), from)
    earlier_blocks_stay_right(@backwards, :backwards, whole(old @route), whole(@route), from)
  }

  @forwards.update(:forwards, @route.stops, @route.legs, from)
  @backwards.update(:backwards, @route.stops, @route.legs, from)
}

// The summary that the route would have with `stops[from..to]` in the opposite order, as
// `stretch_backwards` reads them.
pub fn IndexedRoute.try_reverse(self, from: Int, to: Int, travel_in: Span, travel_out: Span) -> Run
    fails Overflow {
  require 1 <= from < to < @size()
  spec changed = reversed(whole(@route), from, to, travel_in, travel_out)

  claim fails == not changed.summary().fits()
  claim if succeeds { result.exact() == changed.summary() }
  claim never allocates

  proof middle_is_replaced(
    whole(@route),
    from,
    to,
    travel_in,
    whole(@route).part(from, to).backwards(),
    travel_out,
  )
  @route.try_replace(from, to, travel_in, @stretch_backwards(from, to), travel_out)
}

// Makes the change that `try_reverse` describes. If it fails, nothing changes.
pub fn IndexedRoute.reverse(edit self, from: Int, to: Int, travel_in: Span, travel_out: Span)
    fails Overflow {
  require 1 <= from < to < @size()
  spec changed = reversed(whole(old @route), from, to, travel_in, travel_out)

  claim fails == not changed.summary().fits()
  claim if succeeds { whole(@route) == changed } else { self == old self }

  legs = [travel_in] + @route.legs[from..to - 1].reversed() + [travel_out]
  @replace(from, to, @route.stops[from..to].reversed(), legs)
}

// The summary that the route would have with `stops[from..to]` and `stops[other_from..other_to]`
// in each other's place. Either may come first. `seams` has the travel across each seam, in the
// order of the changed route. There are three if the stretches are next to each other, and
// otherwise four.
pub fn IndexedRoute.try_swap(
  self,
  from: Int,
  to: Int,
  other_from: Int,
  other_to: Int,
  seams: [Span],
) -> Run fails Overflow {
  require 1 <= from < to < @size(), 1 <= other_from < other_to < @size()
  require to <= other_from or other_to <= from
  require seams.size == if to == other_from or other_to == from { 3 } else { 4 }
  spec changed = swapped(whole(@route), from, to, other_from, other_to, seams)

  claim fails == not changed.summary().fits()
  claim if succeeds { result.exact() == changed.summary() }
  claim never allocates

  (start, gap_from, gap_to, end) = in_order(from, to, other_from, other_to)
  proof swap_splits(whole(@route), start, gap_from, gap_to, end, seams)

  var run = @stretch(gap_to, end)
  if gap_from < gap_to { run = run.join(seams[1], @stretch(gap_from, gap_to)) }
  run = run.join(seams[seams.size - 2], @stretch(start, gap_from))
  @route.try_replace(start, end, seams[0], run, seams[seams.size - 1])
}

// Makes the change that `try_swap` describes. If it fails, nothing changes.
pub fn IndexedRoute.swap(
  edit self,
  from: Int,
  to: Int,
  other_from: Int,
  other_to: Int,
  seams: [Span],
) fails Overflow {
  require 1 <= from < to < @size(), 1 <= other_from < other_to < @size()
  require to <= other_from or other_to <= from
  require seams.size == if to == other_from or other_to == from { 3 } else { 4 }
  spec changed = swapped(whole(old @route), from, to, other_from, other_to, seams)

  claim fails == not changed.summary().fits()
  claim if succeeds { whole(@route) == changed } else { self == old self }

  (start, gap_from, gap_to, end) = in_order(from, to, other_from, other_to)
  var stops = copy @route.stops[gap_to..end]
  var legs = [seams[0]] + @route.legs[gap_to..end - 1]
  if gap_from < gap_to {
    stops.extend(@route.stops[gap_from..gap_to])
    legs += [seams[1]] + @route.legs[gap_from..gap_to - 1]
  }

  stops.extend(@route.stops[start..gap_from])
  legs += [seams[seams.size - 2]] + @route.legs[start..gap_from - 1] + [seams[seams.size - 1]]
  @replace(start, end, stops, legs)
}

// The ends of two stretches that don't overlap, from the first to the last.
inline fn in_order(from: Int, to: Int, other_from: Int, other_to: Int) -> (Int, Int, Int, Int) {
  if to <= other_from { (from, to, other_from, other_to) } else { (other_from, other_to, from, to) }
}

// The summary that the route would have with `stops[from..to]` moved to before the stop that's now
// `stops[before]`. `seams` has the travel across the three seams, in the order of the changed
// route.
pub fn IndexedRoute.try_move(self, from: Int, to: Int, before: Int, seams: [Span]) -> Run
    fails Overflow {
  require 1 <= from < to < @size(), 1 <= before < from or to < before < @size(), seams.size == 3
  spec changed = moved(whole(@route), from, to, before, seams)

  claim fails == not changed.summary().fits()
  claim if succeeds { result.exact() == changed.summary() }
  claim never allocates

  // A stretch swaps places with the stops that it passes.
  if before < from { return @try_swap(before, from, from, to, seams) }
  @try_swap(from, to, to, before, seams)
}

// Makes the change that `try_move` describes. If it fails, nothing changes.
pub fn IndexedRoute.move(edit self, from: Int, to: Int, before: Int, seams: [Span]) fails Overflow {
  require 1 <= from < to < @size(), 1 <= before < from or to < before < @size(), seams.size == 3
  spec changed = moved(whole(old @route), from, to, before, seams)

  claim fails == not changed.summary().fits()
  claim if succeeds { whole(@route) == changed } else { self == old self }

  if before < from { return @swap(before, from, from, to, seams) }
  @swap(from, to, to, before, seams)
}

// The summaries that this route and `other` would have with `stops[from..to]` and the other's
// `stops[other_from..other_to]` in each other's place. One of the two may be empty. `seams` has the
// travel into and out of the stops that this route gets, or just across the gap if it gets none,
// and `other_seams` has the same for the other.
pub fn IndexedRoute.try_exchange(
  self,
  from: Int,
  to: Int,
  seams: [Span],
  other: IndexedRoute,
  other_from: Int,
  other_to: Int,
  other_seams: [Span],
) -> (Run, Run) fails Overflow {
  require 1 <= from <= to < @size(), 1 <= other_from <= other_to < other.size()
  require from < to or other_from < other_to
  require seams.size == seams_around(other_from, other_to)
  require other_seams.size == seams_around(from, to)
  spec one = whole(@route)
  spec two = whole(other.route)
  spec changed = exchanged(one, from, to, seams, two, other_from, other_to)
  spec other_changed = exchanged(two, other_from, other_to, other_seams, one, from, to)

  claim succeeds == (changed.summary().fits() and other_changed.summary().fits())
  claim if succeeds {
    result.0.exact() == changed.summary() and result.1.exact() == other_changed.summary()
  }

  claim never allocates

  (
    @try_taking(from, to, seams, other, other_from, other_to),
    other.try_taking(other_from, other_to, other_seams, self, from, to),
  )
}

// Makes the change that `try_exchange` describes. If it fails, neither route changes.
pub fn IndexedRoute.exchange(
  edit self,
  from: Int,
  to: Int,
  seams: [Span],
  edit other: IndexedRoute,
  other_from: Int,
  other_to: Int,
  other_seams: [Span],
) fails Overflow {
  require 1 <= from <= to < @size(), 1 <= other_from <= other_to < other.size()
  require from < to or other_from < other_to
  require seams.size == seams_around(other_from, other_to)
  require other_seams.size == seams_around(from, to)
  spec one = whole(old @route)
  spec two = whole(old other.route)
  spec changed = exchanged(one, from, to, seams, two, other_from, other_to)
  spec other_changed = exchanged(two, other_from, other_to, other_seams, one, from, to)

  claim succeeds == (changed.summary().fits() and other_changed.summary().fits())
  claim if succeeds {
    whole(@route) == changed and whole(other.route) == other_changed
  }

  claim if fails { self == old self and other == old other }

  // If the trial passes, so will both of the replacements.
  _ = @try_exchange(from, to, seams, other, other_from, other_to, other_seams)

  (stops, legs) = other.copy_stretch(other_from, other_to, seams)
  (other_stops, other_legs) = @copy_stretch(from, to, other_seams)
  @replace(from, to, stops, legs)
  other.replace(other_from, other_to, other_stops, other_legs)
}

// How many seams a route has where these stops are put into it.
inline fn seams_around(from: Int, to: Int) -> Int {
  if from == to { 1 } else { 2 }
}

// One route's half of `try_exchange`.
fn IndexedRoute.try_taking(
  self,
  from: Int,
  to: Int,
  seams: [Span],
  giver: IndexedRoute,
  giver_from: Int,
  giver_to: Int,
) -> Run fails Overflow {
  require 1 <= from <= to < @size(), 1 <= giver_from <= giver_to < giver.size()
  require seams.size == seams_around(giver_from, giver_to)
  spec changed = exchanged(whole(@route), from, to, seams, whole(giver.route), giver_from, giver_to)

  claim fails == not changed.summary().fits()
  claim if succeeds { result.exact() == changed.summary() }

  if giver_from == giver_to { return @route.try_remove(from, to, seams[0]) }

  proof {
    given = whole(giver.route).part(giver_from, giver_to)
    middle_is_replaced(whole(@route), from, to, seams[0], given, seams[1])
  }

  @route.try_replace(from, to, seams[0], giver.stretch(giver_from, giver_to), seams[1])
}

// The stops and legs with which `replace` would put `stops[from..to]` into another route.
inline fn IndexedRoute.copy_stretch(
  self,
  from: Int,
  to: Int,
  seams: [Span],
) -> (List<Stop>, List<Span>) {
  require 1 <= from <= to < @size(), seams.size == seams_around(from, to)

  if from == to { return ([], [seams[0]]) }
  (copy @route.stops[from..to], [seams[0]] + @route.legs[from..to - 1] + [seams[1]])
}

// The summaries that this route and `other` would have with `stops[from..]` and the other's
// `stops[other_from..]` in each other's place. `travel` leads into this route's new tail, and
// `other_travel` into the other's.
pub fn IndexedRoute.try_swap_tails(
  self,
  from: Int,
  travel: Span,
  other: IndexedRoute,
  other_from: Int,
  other_travel: Span,
) -> (Run, Run) fails Overflow {
  require 1 <= from < @size(), 1 <= other_from < other.size()
  spec one = whole(@route)
  spec two = whole(other.route)
  spec changed = with_tail(one, from, travel, two, other_from)
  spec other_changed = with_tail(two, other_from, other_travel, one, from)

  claim succeeds == (changed.summary().fits() and other_changed.summary().fits())
  claim if succeeds {
    result.0.exact() == changed.summary() and result.1.exact() == other_changed.summary()
  }

  claim never allocates

  proof summaries_join(one.part(0, from), travel, two.tail(other_from))
  proof summaries_join(two.part(0, other_from), other_travel, one.tail(from))
  (
    @route.beginning(from).join(travel, other.route.ending(other_from)),
    other.route.beginning(other_from).join(other_travel, @route.ending(from)),
  )
}

// Makes the change that `try_swap_tails` describes. If it fails, neither route changes.
pub fn IndexedRoute.swap_tails(
  edit self,
  from: Int,
  travel: Span,
  edit other: IndexedRoute,
  other_from: Int,
  other_travel: Span,
) fails Overflow {
  require 1 <= from < @size(), 1 <= other_from < other.size()
  spec one = whole(old @route)
  spec two = whole(old other.route)
  spec changed = with_tail(one, from, travel, two, other_from)
  spec other_changed = with_tail(two, other_from, other_travel, one, from)

  claim succeeds == (changed.summary().fits() and other_changed.summary().fits())
  claim if succeeds {
    whole(@route) == changed and whole(other.route) == other_changed
  }

  claim if fails { self == old self and other == old other }

  // `replace` can't change a last stop, so both routes are prepared afresh before either is stored.
  route = prepare_with_tail(@route, from, travel, other.route, other_from)
  other_route = prepare_with_tail(other.route, other_from, other_travel, @route, from)
  self = IndexedRoute(route)
  other = IndexedRoute(other_route)
}

fn prepare_with_tail(route: Route, from: Int, travel: Span, giver: Route, giver_from: Int) -> Route
    fails Overflow {
  require 1 <= from < route.stops.size, 1 <= giver_from < giver.stops.size

  Route(
    route.stops[..from] + giver.stops[giver_from..],
    route.legs[..from - 1] + [travel] + giver.legs[giver_from..],
  )
}

pub proof fn stops_and_legs_decide_the_index(a: IndexedRoute, b: IndexedRoute) {
  require a.route.stops == b.route.stops, a.route.legs == b.route.legs
  claim a == b

  stops_and_legs_decide_the_rest(a.route, b.route)

  // A block's size depends only on its position, and not on the changes that led to it.
  proof {
    right_stretches_are_equal(a.forwards, b.forwards, :forwards, a.route.stops, a.route.legs)
    right_stretches_are_equal(a.backwards, b.backwards, :backwards, a.route.stops, a.route.legs)
  }
}
