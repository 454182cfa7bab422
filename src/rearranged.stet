// What each rearrangement makes of a route's stops and legs. The package's claims rest on these
// definitions, which are never compiled.

import ./piece { Piece, summaries_join }
import ./stop { Span }

pub spec fn reversed(route: Piece, from: Int, to: Int, travel_in: Span, travel_out: Span) -> Piece {
  require 1 <= from < to < route.stops.size

  route.part(0, from)
    .then(travel_in, route.part(from, to).backwards())
    .then(travel_out, route.tail(to))
}

pub spec fn moved(route: Piece, from: Int, to: Int, before: Int, seams: [Span]) -> Piece {
  require 1 <= from < to < route.stops.size, 1 <= before < from or to < before < route.stops.size
  require seams.size == 3

  if before < from {
    route.part(0, before)
      .then(seams[0], route.part(from, to))
      .then(seams[1], route.part(before, from))
      .then(seams[2], route.tail(to))
  } else {
    route.part(0, from)
      .then(seams[0], route.part(to, before))
      .then(seams[1], route.part(from, to))
      .then(seams[2], route.tail(before))
  }
}

pub spec fn swapped(
  route: Piece,
  from: Int,
  to: Int,
  other_from: Int,
  other_to: Int,
  seams: [Span],
) -> Piece {
  require 1 <= from < to < route.stops.size, 1 <= other_from < other_to < route.stops.size
  require to <= other_from or other_to <= from
  require seams.size == if to == other_from or other_to == from { 3 } else { 4 }

  (early_from, early_to) = (min(from, other_from), min(to, other_to))
  (late_from, late_to) = (max(from, other_from), max(to, other_to))
  start = route.part(0, early_from).then(seams[0], route.part(late_from, late_to))
  if early_to == late_from {
    start.then(seams[1], route.part(early_from, early_to)).then(seams[2], route.tail(late_to))
  } else {
    start
      .then(seams[1], route.part(early_to, late_from))
      .then(seams[2], route.part(early_from, early_to))
      .then(seams[3], route.tail(late_to))
  }
}

// One of the two routes after an exchange, in which it gets the giver's `giver_from..giver_to`.
pub spec fn exchanged(
  route: Piece,
  from: Int,
  to: Int,
  seams: [Span],
  giver: Piece,
  giver_from: Int,
  giver_to: Int,
) -> Piece {
  require 1 <= from <= to < route.stops.size, 1 <= giver_from <= giver_to < giver.stops.size
  require seams.size == if giver_from == giver_to { 1 } else { 2 }

  if giver_from == giver_to { return route.part(0, from).then(seams[0], route.tail(to)) }
  route.part(0, from)
    .then(seams[0], giver.part(giver_from, giver_to))
    .then(seams[1], route.tail(to))
}

// One of the two routes after their tails are swapped.
pub spec fn with_tail(
  route: Piece,
  from: Int,
  travel: Span,
  giver: Piece,
  giver_from: Int,
) -> Piece {
  require 1 <= from < route.stops.size, 1 <= giver_from < giver.stops.size

  route.part(0, from).then(travel, giver.tail(giver_from))
}

pub proof fn middle_is_replaced(
  route: Piece,
  from: Int,
  to: Int,
  travel_in: Span,
  middle: Piece,
  travel_out: Span,
) {
  require 1 <= from <= to < route.stops.size

  spec start = route.part(0, from)
  spec end = route.tail(to)

  claim start.then(travel_in, middle).then(travel_out, end).summary()
    == start.summary().then(travel_in, middle.summary()).then(travel_out, end.summary())

  summaries_join(start, travel_in, middle)
  summaries_join(start.then(travel_in, middle), travel_out, end)
}

// A swap's summary can be had by joining the stretches in the middle first.
pub proof fn swap_splits(
  route: Piece,
  start: Int,
  gap_from: Int,
  gap_to: Int,
  end: Int,
  seams: [Span],
) {
  require 1 <= start < gap_from <= gap_to < end < route.stops.size
  require seams.size == if gap_from == gap_to { 3 } else { 4 }

  spec early = route.part(start, gap_from)
  spec late = route.part(gap_to, end)
  spec before_early = if gap_from == gap_to {
    late.summary()
  } else {
    late.summary().then(seams[1], route.part(gap_from, gap_to).summary())
  }

  claim swapped(route, start, gap_from, gap_to, end, seams).summary()
    == route.part(0, start)
      .summary()
      .then(seams[0], before_early.then(seams[seams.size - 2], early.summary()))
      .then(seams[seams.size - 1], route.tail(end).summary())

  first = if gap_from == gap_to { late } else { late.then(seams[1], route.part(gap_from, gap_to)) }
  middle = first.then(seams[seams.size - 2], early)
  if gap_from < gap_to { summaries_join(late, seams[1], route.part(gap_from, gap_to)) }
  summaries_join(first, seams[seams.size - 2], early)
  middle_is_replaced(route, start, end, seams[0], middle, seams[seams.size - 1])
  prove swapped(route, start, gap_from, gap_to, end, seams)
    == route.part(0, start).then(seams[0], middle).then(seams[seams.size - 1], route.tail(end))
}
