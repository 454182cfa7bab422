// Rearrangements within one route: reversing, swapping and moving stretches.

part of indexed

// The summary that the route would have with `stops[from..to]` in the opposite order, as
// `stretch_backwards` reads them.
pub fn IndexedRoute.try_reverse(self, from: Int, to: Int, travel_in: Span, travel_out: Span) -> Run
    fails Overflow {
  require 1 <= from < to < @size()
  spec changed = reversed(whole(@route), from, to, travel_in, travel_out)

  claim fails == not changed.summary().fits()
  claim if succeeds { result.exact() == changed.summary() }
  claim never allocates

  proof middle_is_replaced(
    whole(@route),
    from,
    to,
    travel_in,
    whole(@route).part(from, to).backwards(),
    travel_out,
  )
  @route.try_replace(from, to, travel_in, @stretch_backwards(from, to), travel_out)
}

// Makes the change that `try_reverse` describes. If it fails, nothing changes.
pub fn IndexedRoute.reverse(edit self, from: Int, to: Int, travel_in: Span, travel_out: Span)
    fails Overflow {
  require 1 <= from < to < @size()
  spec changed = reversed(whole(old @route), from, to, travel_in, travel_out)

  claim fails == not changed.summary().fits()
  claim if succeeds { whole(@route) == changed } else { self == old self }

  legs = [travel_in] + @route.legs[from..to - 1].reversed() + [travel_out]
  @replace(from, to, @route.stops[from..to].reversed(), legs)
}

// The summary that the route would have with `stops[from..to]` and `stops[other_from..other_to]`
// in each other's place. Either may come first. `seams` has the travel across each seam, in the
// order of the changed route. There are three if the stretches are next to each other, and
// otherwise four.
pub fn IndexedRoute.try_swap(
  self,
  from: Int,
  to: Int,
  other_from: Int,
  other_to: Int,
  seams: [Span],
) -> Run fails Overflow {
  require 1 <= from < to < @size(), 1 <= other_from < other_to < @size()
  require to <= other_from or other_to <= from
  require seams.size == if to == other_from or other_to == from { 3 } else { 4 }
  spec changed = swapped(whole(@route), from, to, other_from, other_to, seams)

  claim fails == not changed.summary().fits()
  claim if succeeds { result.exact() == changed.summary() }
  claim never allocates

  (start, gap_from, gap_to, end) = in_order(from, to, other_from, other_to)
  proof swap_splits(whole(@route), start, gap_from, gap_to, end, seams)

  var run = @stretch(gap_to, end)
  if gap_from < gap_to { run = run.join(seams[1], @stretch(gap_from, gap_to)) }
  run = run.join(seams[seams.size - 2], @stretch(start, gap_from))
  @route.try_replace(start, end, seams[0], run, seams[seams.size - 1])
}

// Makes the change that `try_swap` describes. If it fails, nothing changes.
pub fn IndexedRoute.swap(
  edit self,
  from: Int,
  to: Int,
  other_from: Int,
  other_to: Int,
  seams: [Span],
) fails Overflow {
  require 1 <= from < to < @size(), 1 <= other_from < other_to < @size()
  require to <= other_from or other_to <= from
  require seams.size == if to == other_from or other_to == from { 3 } else { 4 }
  spec changed = swapped(whole(old @route), from, to, other_from, other_to, seams)

  claim fails == not changed.summary().fits()
  claim if succeeds { whole(@route) == changed } else { self == old self }

  (start, gap_from, gap_to, end) = in_order(from, to, other_from, other_to)
  var stops = copy @route.stops[gap_to..end]
  var legs = [seams[0]] + @route.legs[gap_to..end - 1]
  if gap_from < gap_to {
    stops.extend(@route.stops[gap_from..gap_to])
    legs += [seams[1]] + @route.legs[gap_from..gap_to - 1]
  }

  stops.extend(@route.stops[start..gap_from])
  legs += [seams[seams.size - 2]] + @route.legs[start..gap_from - 1] + [seams[seams.size - 1]]
  @replace(start, end, stops, legs)
}

// The ends of two stretches that don't overlap, from the first to the last.
inline fn in_order(from: Int, to: Int, other_from: Int, other_to: Int) -> (Int, Int, Int, Int) {
  if to <= other_from { (from, to, other_from, other_to) } else { (other_from, other_to, from, to) }
}

// The summary that the route would have with `stops[from..to]` moved to before the stop that's now
// `stops[before]`. `seams` has the travel across the three seams, in the order of the changed
// route.
pub fn IndexedRoute.try_move(self, from: Int, to: Int, before: Int, seams: [Span]) -> Run
    fails Overflow {
  require 1 <= from < to < @size(), 1 <= before < from or to < before < @size(), seams.size == 3
  spec changed = moved(whole(@route), from, to, before, seams)

  claim fails == not changed.summary().fits()
  claim if succeeds { result.exact() == changed.summary() }
  claim never allocates

  // A stretch swaps places with the stops that it passes.
  if before < from { return @try_swap(before, from, from, to, seams) }
  @try_swap(from, to, to, before, seams)
}

// Makes the change that `try_move` describes. If it fails, nothing changes.
pub fn IndexedRoute.move(edit self, from: Int, to: Int, before: Int, seams: [Span]) fails Overflow {
  require 1 <= from < to < @size(), 1 <= before < from or to < before < @size(), seams.size == 3
  spec changed = moved(whole(old @route), from, to, before, seams)

  claim fails == not changed.summary().fits()
  claim if succeeds { whole(@route) == changed } else { self == old self }

  if before < from { return @swap(before, from, from, to, seams) }
  @swap(from, to, to, before, seams)
}
