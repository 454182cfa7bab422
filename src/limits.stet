// Why a real limit on a run's starts can be told from none by its size. None of this is compiled.

import ./exact { summary_of }
import ./stop { Span, Stop }

pub const moderate = 1_000_000_000_000_000_000

// Whether the duration, the lateness and every limit that a window has are within 10^18 of zero.
pub spec fn is_moderate(stops: [Stop], legs: [Span]) -> Bool {
  require stops.size == legs.size + 1

  summary = summary_of(stops, legs)
  max(summary.duration, summary.lateness) <= moderate and every stop in stops {
    (stop.opens == Int.min_value() or stop.opens.abs() <= moderate)
      and (stop.closes == Int.max_value() or stop.closes.abs() <= moderate)
  }
}

// A real limit on the starts is at most the duration before some window's. A missing one is at most
// the duration from its end of Int's range.
pub proof fn range_follows_the_windows(stops: [Stop], legs: [Span]) {
  require stops.size == legs.size + 1, is_moderate(stops, legs)

  spec summary = summary_of(stops, legs)
  spec lowest = -moderate - summary.duration

  claim summary.earliest <= moderate, summary.latest >= lowest
  claim if stops.any(stop => stop.opens != Int.min_value()) {
    summary.earliest >= lowest
  } else {
    summary.earliest == Int.min_value() and summary.lateness == 0
  }

  claim if stops.any(stop => stop.closes != Int.max_value()) {
    summary.latest <= moderate
  } else {
    summary.latest >= Int.max_value() - summary.duration and summary.lateness == 0
  }

  last = legs.size
  if last > 0 { range_follows_the_windows(stops[..last], legs[..last - 1]) }
}
