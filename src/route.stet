// A sequence of stops with every beginning and ending summarized ahead of time, so that a change
// can be tried in constant time.

import ./exact { summary_of, summary_splits }
import ./run { Overflow, Run }
import ./stop { Span, Stop }

// Changes are made between the first stop and the last, which are usually the depot, or the start
// and end of the working day.
pub type Route {
  pub readonly stops: List<Stop>,

  // `legs[i]` is the travel time from stop i to the next.
  pub readonly legs: List<Span>,

  beginnings: List<Run>,
  endings: List<Run>,
} where stops.size == legs.size + 1 and beginnings.size == stops.size and endings.size == stops.size
  claim every i, run in @beginnings { run.summarizes(@stops[..i + 1], @legs[..i]) }
  claim every i, run in @endings { run.summarizes(@stops[i..], @legs[i..]) }

// Prepares a route, with two joins for each leg.
pub fn Route.new(take stops: List<Stop>, take legs: List<Span>) -> Route fails Overflow {
  require stops.size == legs.size + 1
  claim fails == not summary_of(old stops, old legs).fits()
  claim if succeeds { result.stops == old stops and result.legs == old legs }

  beginnings = summarize_beginnings(stops, legs)
  endings = summarize_endings(stops, legs)
  Route { stops, legs, beginnings, endings }
}

// The summary of the whole route.
pub fn Route.summary(self) -> Run {
  claim result.summarizes(@stops, @legs)

  @endings[0]
}

// The summary of `stops[..to]`.
pub fn Route.beginning(self, to: Int) -> Run {
  require 1 <= to <= @stops.size
  claim result.summarizes(@stops[..to], @legs[..to - 1])

  @beginnings[to - 1]
}

// The summary of `stops[from..]`.
pub fn Route.ending(self, from: Int) -> Run {
  require 0 <= from < @stops.size
  claim result.summarizes(@stops[from..], @legs[from..])

  @endings[from]
}

fn summarize_beginnings(stops: [Stop], legs: [Span]) -> List<Run> fails Overflow {
  require stops.size == legs.size + 1
  claim fails == not summary_of(stops, legs).fits()
  claim if succeeds { result.size == stops.size }
  claim if succeeds {
    every i, run in result { run.summarizes(stops[..i + 1], legs[..i]) }
  }

  var runs = List.filled(stops.size, Run(stops[0]))
  for i, leg in legs {
    invariant every j in 0..=i { runs[j].summarizes(stops[..j + 1], legs[..j]) }

    proof if i + 1 < legs.size { summary_splits(stops, legs, i + 1) }
    runs[i + 1] = runs[i].join(leg, Run(stops[i + 1]))
  }

  runs
}

fn summarize_endings(stops: [Stop], legs: [Span]) -> List<Run> fails Overflow {
  require stops.size == legs.size + 1
  claim fails == not summary_of(stops, legs).fits()
  claim if succeeds { result.size == stops.size }
  claim if succeeds {
    every i, run in result { run.summarizes(stops[i..], legs[i..]) }
  }

  var runs = List.filled(stops.size, Run(stops[legs.size]))
  for i, leg in reverse legs {
    invariant every j in i..stops.size { runs[j].summarizes(stops[j..], legs[j..]) }

    proof summary_splits(stops[i..], legs[i..], 0)
    proof if i > 0 { summary_splits(stops, legs, i - 1) }
    runs[i] = Run(stops[i]).join(leg, runs[i + 1])
  }

  runs
}
