// A slow model of rearranging: routes are cut into pieces, which are put together in a new order.

import time_windows { Span, Stop }
import ./route_model { ModelRoute }

pub data Piece { stops: List<Stop>, legs: List<Span> }

// Cuts the route before each of these positions, which are in order. A piece may be empty.
pub fn cut(model: ModelRoute, positions: [Int]) -> List<Piece> {
  var pieces = List.filled(positions.size + 1, Piece { stops: [], legs: [] })
  for at, stop in model.stops {
    edit piece = pieces[positions.count(position => position <= at)]
    if not piece.stops.is_empty() { piece.legs.push(model.legs[at - 1]) }
    piece.stops.push(stop)
  }

  pieces
}

pub fn Piece.backwards(self) -> Piece { Piece { stops: @stops.reversed(), legs: @legs.reversed() } }

// Uses each of `seams` once. It's none if the route is too large.
pub fn put_together(pieces: [Piece], seams: [Span]) -> ModelRoute? {
  expect seams.size == pieces.count(piece => not piece.stops.is_empty()) - 1

  var stops = List<Stop>(), legs = List<Span>()
  for i, piece in pieces.filter(each_piece => not each_piece.stops.is_empty()) {
    if i > 0 { legs.push(seams[i - 1]) }
    stops.extend(piece.stops)
    legs.extend(piece.legs)
  }

  ModelRoute(stops, legs) catch _ { none }
}
