// What each change, apart from a shift, makes of a route's stops and legs. The package's claims
// rest on these definitions, which are never compiled.

import ../stop { Span, Stop }
import ./piece { Piece }

// `stops` take the place of the route's `from..to`, and `legs` lead into, between and out of them.
// An insertion and a removal are replacements too.
pub spec fn replaced(route: Piece, from: Int, to: Int, stops: [Stop], legs: [Span]) -> Piece {
  require 1 <= from <= to < route.stops.size, legs.size == stops.size + 1

  Piece {
    stops: route.stops[..from] + stops + route.stops[to..],
    legs: route.legs[..from - 1] + legs + route.legs[to..],
  }
}

pub spec fn reversed(route: Piece, from: Int, to: Int, travel_in: Span, travel_out: Span) -> Piece {
  require 1 <= from < to < route.stops.size

  route.part(0, from)
    .then(travel_in, route.part(from, to).backwards())
    .then(travel_out, route.tail(to))
}

pub spec fn moved(route: Piece, from: Int, to: Int, before: Int, seams: [Span]) -> Piece {
  require 1 <= from < to < route.stops.size, 1 <= before < from or to < before < route.stops.size
  require seams.size == 3

  if before < from {
    route.part(0, before)
      .then(seams[0], route.part(from, to))
      .then(seams[1], route.part(before, from))
      .then(seams[2], route.tail(to))
  } else {
    route.part(0, from)
      .then(seams[0], route.part(to, before))
      .then(seams[1], route.part(from, to))
      .then(seams[2], route.tail(before))
  }
}

pub spec fn swapped(
  route: Piece,
  from: Int,
  to: Int,
  other_from: Int,
  other_to: Int,
  seams: [Span],
) -> Piece {
  require 1 <= from < to < route.stops.size, 1 <= other_from < other_to < route.stops.size
  require to <= other_from or other_to <= from
  require seams.size == if to == other_from or other_to == from { 3 } else { 4 }

  (early_from, early_to) = (min(from, other_from), min(to, other_to))
  (late_from, late_to) = (max(from, other_from), max(to, other_to))
  start = route.part(0, early_from).then(seams[0], route.part(late_from, late_to))
  if early_to == late_from {
    start.then(seams[1], route.part(early_from, early_to)).then(seams[2], route.tail(late_to))
  } else {
    start
      .then(seams[1], route.part(early_to, late_from))
      .then(seams[2], route.part(early_from, early_to))
      .then(seams[3], route.tail(late_to))
  }
}

// One of the two routes after an exchange, in which it gets the giver's `giver_from..giver_to`.
pub spec fn exchanged(
  route: Piece,
  from: Int,
  to: Int,
  seams: [Span],
  giver: Piece,
  giver_from: Int,
  giver_to: Int,
) -> Piece {
  require 1 <= from <= to < route.stops.size, 1 <= giver_from <= giver_to < giver.stops.size
  require seams.size == if giver_from == giver_to { 1 } else { 2 }

  if giver_from == giver_to { return route.part(0, from).then(seams[0], route.tail(to)) }
  route.part(0, from)
    .then(seams[0], giver.part(giver_from, giver_to))
    .then(seams[1], route.tail(to))
}

// One of the two routes after their tails are swapped.
pub spec fn with_tail(
  route: Piece,
  from: Int,
  travel: Span,
  giver: Piece,
  giver_from: Int,
) -> Piece {
  require 1 <= from < route.stops.size, 1 <= giver_from < giver.stops.size

  route.part(0, from).then(travel, giver.tail(giver_from))
}
