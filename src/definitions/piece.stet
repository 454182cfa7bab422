// Stops with the legs between them, which can be cut, turned around and put together. The claims
// about changes and stretches are written in these terms. None of this is compiled.

import ../route { Route }
import ../stop { Span, Stop }
import ./exact { Summary, summary_of }

pub spec data Piece { stops: [Stop], legs: [Span] } where stops.size == legs.size + 1

pub spec fn whole(route: Route) -> Piece { Piece { stops: route.stops, legs: route.legs } }

pub spec fn Piece.part(self, from: Int, to: Int) -> Piece {
  require 0 <= from < to <= @stops.size

  Piece { stops: @stops[from..to], legs: @legs[from..to - 1] }
}

pub spec fn Piece.tail(self, from: Int) -> Piece {
  require 0 <= from < @stops.size

  @part(from, @stops.size)
}

pub spec fn Piece.backwards(self) -> Piece {
  Piece { stops: @stops.reversed(), legs: @legs.reversed() }
}

pub spec fn Piece.then(self, travel: Span, next: Piece) -> Piece {
  Piece { stops: @stops + next.stops, legs: @legs + [travel] + next.legs }
}

pub spec fn Piece.summary(self) -> Summary { summary_of(@stops, @legs) }
