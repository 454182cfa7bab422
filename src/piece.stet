// Stops with the legs between them, which can be cut, turned around and put together. The claims
// about stretches are written in these terms. None of this is compiled.

import ./exact { Summary, summary_of, summary_splits }
import ./stop { Span, Stop }

pub spec data Piece { stops: [Stop], legs: [Span] } where stops.size == legs.size + 1

pub spec fn Piece.part(self, from: Int, to: Int) -> Piece {
  require 0 <= from < to <= @stops.size

  Piece { stops: @stops[from..to], legs: @legs[from..to - 1] }
}

pub spec fn Piece.tail(self, from: Int) -> Piece {
  require 0 <= from < @stops.size

  @part(from, @stops.size)
}

pub spec fn Piece.backwards(self) -> Piece {
  Piece { stops: @stops.reversed(), legs: @legs.reversed() }
}

pub spec fn Piece.then(self, travel: Span, next: Piece) -> Piece {
  Piece { stops: @stops + next.stops, legs: @legs + [travel] + next.legs }
}

pub spec fn Piece.summary(self) -> Summary { summary_of(@stops, @legs) }

pub proof fn summaries_join(first: Piece, travel: Span, next: Piece) {
  claim first.then(travel, next).summary() == first.summary().then(travel, next.summary())

  joined = first.then(travel, next)
  summary_splits(joined.stops, joined.legs, first.legs.size)
}

// Totals only grow as stops are added.
pub proof fn any_part_fits(whole: Piece, from: Int, to: Int) {
  require 0 <= from < to <= whole.stops.size, whole.summary().fits()
  claim whole.part(from, to).summary().fits()

  if to < whole.stops.size { summary_splits(whole.stops, whole.legs, to - 1) }
  if from > 0 {
    summary_splits(whole.stops[..to], whole.legs[..to - 1], from - 1)
  }
}
