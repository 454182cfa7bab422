// Rearrangements between two routes: exchanging stretches, and swapping tails.

part of indexed

// The summaries that this route and `other` would have with `stops[from..to]` and the other's
// `stops[other_from..other_to]` in each other's place. One of the two may be empty. `seams` has the
// travel into and out of the stops that this route gets, or just across the gap if it gets none,
// and `other_seams` has the same for the other.
pub fn IndexedRoute.try_exchange(
  self,
  from: Int,
  to: Int,
  seams: [Span],
  other: IndexedRoute,
  other_from: Int,
  other_to: Int,
  other_seams: [Span],
) -> (Run, Run) fails Overflow {
  require 1 <= from <= to < @size(), 1 <= other_from <= other_to < other.size()
  require from < to or other_from < other_to
  require seams.size == seams_around(other_from, other_to)
  require other_seams.size == seams_around(from, to)
  spec one = whole(@route)
  spec two = whole(other.route)
  spec changed = exchanged(one, from, to, seams, two, other_from, other_to)
  spec other_changed = exchanged(two, other_from, other_to, other_seams, one, from, to)

  claim succeeds == (changed.summary().fits() and other_changed.summary().fits())
  claim if succeeds {
    result.0.exact() == changed.summary() and result.1.exact() == other_changed.summary()
  }

  claim never allocates

  (
    @try_taking(from, to, seams, other, other_from, other_to),
    other.try_taking(other_from, other_to, other_seams, self, from, to),
  )
}

// Makes the change that `try_exchange` describes. If it fails, neither route changes.
pub fn IndexedRoute.exchange(
  edit self,
  from: Int,
  to: Int,
  seams: [Span],
  edit other: IndexedRoute,
  other_from: Int,
  other_to: Int,
  other_seams: [Span],
) fails Overflow {
  require 1 <= from <= to < @size(), 1 <= other_from <= other_to < other.size()
  require from < to or other_from < other_to
  require seams.size == seams_around(other_from, other_to)
  require other_seams.size == seams_around(from, to)
  spec one = whole(old @route)
  spec two = whole(old other.route)
  spec changed = exchanged(one, from, to, seams, two, other_from, other_to)
  spec other_changed = exchanged(two, other_from, other_to, other_seams, one, from, to)

  claim succeeds == (changed.summary().fits() and other_changed.summary().fits())
  claim if succeeds {
    whole(@route) == changed and whole(other.route) == other_changed
  }

  claim if fails { self == old self and other == old other }

  // If the trial passes, so will both of the replacements.
  _ = @try_exchange(from, to, seams, other, other_from, other_to, other_seams)

  (stops, legs) = other.copy_stretch(other_from, other_to, seams)
  (other_stops, other_legs) = @copy_stretch(from, to, other_seams)
  @replace(from, to, stops, legs)
  other.replace(other_from, other_to, other_stops, other_legs)
}

// How many seams a route has where these stops are put into it.
inline fn seams_around(from: Int, to: Int) -> Int {
  if from == to { 1 } else { 2 }
}

// One route's half of `try_exchange`.
fn IndexedRoute.try_taking(
  self,
  from: Int,
  to: Int,
  seams: [Span],
  giver: IndexedRoute,
  giver_from: Int,
  giver_to: Int,
) -> Run fails Overflow {
  require 1 <= from <= to < @size(), 1 <= giver_from <= giver_to < giver.size()
  require seams.size == seams_around(giver_from, giver_to)
  spec changed = exchanged(whole(@route), from, to, seams, whole(giver.route), giver_from, giver_to)

  claim fails == not changed.summary().fits()
  claim if succeeds { result.exact() == changed.summary() }

  if giver_from == giver_to { return @route.try_remove(from, to, seams[0]) }

  proof {
    given = whole(giver.route).part(giver_from, giver_to)
    middle_is_replaced(whole(@route), from, to, seams[0], given, seams[1])
  }

  @route.try_replace(from, to, seams[0], giver.stretch(giver_from, giver_to), seams[1])
}

// The stops and legs with which `replace` would put `stops[from..to]` into another route.
inline fn IndexedRoute.copy_stretch(
  self,
  from: Int,
  to: Int,
  seams: [Span],
) -> (List<Stop>, List<Span>) {
  require 1 <= from <= to < @size(), seams.size == seams_around(from, to)

  if from == to { return ([], [seams[0]]) }
  (copy @route.stops[from..to], [seams[0]] + @route.legs[from..to - 1] + [seams[1]])
}

// The summaries that this route and `other` would have with `stops[from..]` and the other's
// `stops[other_from..]` in each other's place. `travel` leads into this route's new tail, and
// `other_travel` into the other's.
pub fn IndexedRoute.try_swap_tails(
  self,
  from: Int,
  travel: Span,
  other: IndexedRoute,
  other_from: Int,
  other_travel: Span,
) -> (Run, Run) fails Overflow {
  require 1 <= from < @size(), 1 <= other_from < other.size()
  spec one = whole(@route)
  spec two = whole(other.route)
  spec changed = with_tail(one, from, travel, two, other_from)
  spec other_changed = with_tail(two, other_from, other_travel, one, from)

  claim succeeds == (changed.summary().fits() and other_changed.summary().fits())
  claim if succeeds {
    result.0.exact() == changed.summary() and result.1.exact() == other_changed.summary()
  }

  claim never allocates

  proof summaries_join(one.part(0, from), travel, two.tail(other_from))
  proof summaries_join(two.part(0, other_from), other_travel, one.tail(from))
  (
    @route.beginning(from).join(travel, other.route.ending(other_from)),
    other.route.beginning(other_from).join(other_travel, @route.ending(from)),
  )
}

// Makes the change that `try_swap_tails` describes. If it fails, neither route changes.
pub fn IndexedRoute.swap_tails(
  edit self,
  from: Int,
  travel: Span,
  edit other: IndexedRoute,
  other_from: Int,
  other_travel: Span,
) fails Overflow {
  require 1 <= from < @size(), 1 <= other_from < other.size()
  spec one = whole(old @route)
  spec two = whole(old other.route)
  spec changed = with_tail(one, from, travel, two, other_from)
  spec other_changed = with_tail(two, other_from, other_travel, one, from)

  claim succeeds == (changed.summary().fits() and other_changed.summary().fits())
  claim if succeeds {
    whole(@route) == changed and whole(other.route) == other_changed
  }

  claim if fails { self == old self and other == old other }

  // `replace` can't change a last stop, so both routes are prepared afresh before either is stored.
  route = prepare_with_tail(@route, from, travel, other.route, other_from)
  other_route = prepare_with_tail(other.route, other_from, other_travel, @route, from)
  self = IndexedRoute(route)
  other = IndexedRoute(other_route)
}

fn prepare_with_tail(route: Route, from: Int, travel: Span, giver: Route, giver_from: Int) -> Route
    fails Overflow {
  require 1 <= from < route.stops.size, 1 <= giver_from < giver.stops.size

  Route(
    route.stops[..from] + giver.stops[giver_from..],
    route.legs[..from - 1] + [travel] + giver.legs[giver_from..],
  )
}
