// The summaries of all of a route's beginnings, or all of its endings.
//
// Both are counted from their own end of the route: number 0 has just the stop at that end, and
// each of the others has one more stop. So a change leaves the ones before it where they are.

import ./run { Overflow, Run }
import ./stop { Span, Stop }

pub type Side = beginnings | endings

// The stop that summary `number` adds to the one before it, and the leg between them.
inline fn Side.step(self, stops: [Stop], legs: [Span], number: Int) -> (Span, Stop) {
  require stops.size == legs.size + 1, 1 <= number < stops.size

  match self {
    :beginnings => (legs[number - 1], stops[number])
    :endings => (legs[legs.size - number], stops[legs.size - number])
  }
}

inline fn Side.extend(self, run: Run, leg: Span, stop: Stop) -> Run fails Overflow {
  match self {
    :beginnings => run.join(leg, Run(stop))
    :endings => Run(stop).join(leg, run)
  }
}

pub type Prepared { pub readonly runs: List<Run> }

pub Prepared is Equal

pub fn Prepared.new(side: Side, stops: [Stop], legs: [Span]) -> Prepared fails Overflow {
  require stops.size == legs.size + 1

  var prepared = Prepared { runs: [Run(stops[if side is :beginnings { 0 } else { legs.size }])] }
  prepared.update(side, stops, legs, 1)
  prepared
}

// Keeps the first `kept` summaries, and works out the rest for these stops and legs.
pub inline fn Prepared.update(edit self, side: Side, stops: [Stop], legs: [Span], kept: Int)
    fails Overflow {
  require stops.size == legs.size + 1, 1 <= kept <= min(@runs.size, stops.size)

  @runs.truncate(kept)
  var run = copy @runs[kept - 1]
  for number in kept..stops.size {
    (leg, stop) = side.step(stops, legs, number)
    run = side.extend(run, leg, stop)
    @runs.push(run)
  }
}
