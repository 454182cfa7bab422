// A route is summarized from both of its ends. On each side, summary 0 has just the stop at that
// end, and each of the others has one more stop. So a change leaves the ones before it in place.

import ./definitions/exact { Summary, summary_of_stop }
import ./definitions/piece { Piece }
import ./lemmas { summary_splits }
import ./run { Overflow, Run }
import ./stop { Span, Stop }

pub type Side = beginnings | endings

// The stop that summary `number` adds to the one before it, and the leg between them.
pub inline fn Side.step(self, stops: [Stop], legs: [Span], number: Int) -> (Span, Stop) {
  require stops.size == legs.size + 1, 1 <= number < stops.size

  match self {
    :beginnings => (legs[number - 1], stops[number])
    :endings => (legs[legs.size - number], stops[legs.size - number])
  }
}

pub inline fn Side.extend(self, run: Run, leg: Span, stop: Stop) -> Run fails Overflow {
  match self {
    :beginnings => run.join(leg, Run(stop))
    :endings => Run(stop).join(leg, run)
  }
}

pub fn Side.first(self, stops: [Stop]) -> Stop {
  require stops.size > 0

  match self {
    :beginnings => stops[0]
    :endings => stops[stops.size - 1]
  }
}

// The claims are written in terms of these definitions, which are never compiled.

// A summary with one more stop, at the end that's away from this side.
pub spec fn Side.extended(self, summary: Summary, leg: Int, stop: Stop) -> Summary {
  match self {
    :beginnings => summary.then(leg, summary_of_stop(stop))
    :endings => summary_of_stop(stop).then(leg, summary)
  }
}

// The index of the item that's `number` in from this side, in a list of `size`.
pub spec fn Side.index(self, size: Int, number: Int) -> Int {
  match self {
    :beginnings => number
    :endings => size - 1 - number
  }
}

// The stops that summary `number` covers, which are the `number + 1` that are nearest this side.
pub spec fn Side.range(self, size: Int, number: Int) -> (Int, Int) {
  match self {
    :beginnings => (0, number + 1)
    :endings => (size - 1 - number, size)
  }
}

// What summary `number` has to be.
pub spec fn Side.summary(self, stops: [Stop], legs: [Span], number: Int) -> Summary {
  require stops.size == legs.size + 1, 0 <= number < stops.size

  (from, to) = @range(stops.size, number)
  Piece { stops, legs }.part(from, to).summary()
}

// Summary `number`, worked out from the one before it.
pub spec fn Side.next(self, before: Summary, stops: [Stop], legs: [Span], number: Int) -> Summary {
  require stops.size == legs.size + 1, 1 <= number < stops.size

  @extended(before, legs[@index(legs.size, number - 1)], stops[@index(stops.size, number)])
}

pub proof fn summary_follows(side: Side, stops: [Stop], legs: [Span], number: Int) {
  require stops.size == legs.size + 1, 1 <= number < stops.size
  claim side.summary(stops, legs, number)
    == side.next(side.summary(stops, legs, number - 1), stops, legs, number)

  summary_splits(stops[legs.size - number..], legs[legs.size - number..], 0)
}
