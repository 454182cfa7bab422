// The laws that the package promises, stated about its real functions. This file is only here for
// its proofs, and the package's users can't import it.

import ./src/exact { summary_predicts_replay, summary_splits }
import ./src/replay { replay }
import ./src/run { Run }
import ./src/stop { Span, Stop }

// Three runs join to the same summary in either grouping. If one grouping overflows, so does the
// other.
pub fn grouping_makes_no_difference(a: Run, to_b: Span, b: Run, to_c: Span, c: Run) -> Bool {
  claim result

  from_the_left: Run? = a.join(to_b, b).join(to_c, c) catch _ { none }
  from_the_right: Run? = a.join(to_b, b.join(to_c, c)) catch _ { none }
  from_the_left == from_the_right
}

// These two say that a run summarizes its stops, however it was put together.
pub proof fn one_stop_is_summarized(stop: Stop) { claim Run(stop).summarizes([stop], []) }

pub proof fn joined_stops_are_summarized(
  a: Run,
  a_stops: [Stop],
  a_legs: [Span],
  travel: Span,
  b: Run,
  b_stops: [Stop],
  b_legs: [Span],
) {
  require a.summarizes(a_stops, a_legs), b.summarizes(b_stops, b_legs)
  claim if a.join(travel, b) returns run {
    run.summarizes(a_stops + b_stops, a_legs + [travel] + b_legs)
  }

  summary_splits(a_stops + b_stops, a_legs + [travel] + b_legs, a_legs.size)
}

// `starting_at` gives what a replay of the stops would, whenever that fits.
pub proof fn any_start_is_predicted(run: Run, stops: [Stop], legs: [Span], start: Int) {
  require run.summarizes(stops, legs), Int.min_value() <= start <= Int.max_value()

  spec trip = replay(stops, legs, start)

  claim (run.starting_at(start) returns _) == trip.fits()
  claim if run.starting_at(start) returns outcome {
    outcome.duration == trip.duration
      and outcome.waiting == trip.waiting
      and outcome.lateness == trip.lateness
      and outcome.finish == trip.finish
  }

  summary_predicts_replay(stops, legs, start)
}
