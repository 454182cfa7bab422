// An importer can't name a Piece, so its own claims use these two halves of `replaced`. No claim in
// this package rests on them. None of this is compiled.

part of route

// The route's stops, with others in place of `stops[from..to]`.
pub spec fn Route.stops_with(self, from: Int, to: Int, stops: [Stop]) -> [Stop] {
  require 1 <= from <= to < @stops.size

  @stops[..from] + stops + @stops[to..]
}

// The route's legs, with others in place of those that lead into, through and out of
// `stops[from..to]`.
pub spec fn Route.legs_with(self, from: Int, to: Int, legs: [Span]) -> [Span] {
  require 1 <= from <= to < @stops.size

  @legs[..from - 1] + legs + @legs[to..]
}
