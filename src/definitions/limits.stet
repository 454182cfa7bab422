// The sizes within which a run knows exactly whether its starts have limits. None of this is
// compiled.

import ../stop { Span, Stop }
import ./exact { summary_of }

pub const moderate = 1_000_000_000_000_000_000

// Whether the duration, the lateness and every limit that a window has are within 10^18 of zero.
pub spec fn is_moderate(stops: [Stop], legs: [Span]) -> Bool {
  require stops.size == legs.size + 1

  summary = summary_of(stops, legs)
  max(summary.duration, summary.lateness) <= moderate and every stop in stops {
    (stop.opens == Int.min_value() or stop.opens.abs() <= moderate)
      and (stop.closes == Int.max_value() or stop.closes.abs() <= moderate)
  }
}
