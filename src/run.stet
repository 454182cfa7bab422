// The summary of a sequence of stops, and the join of two such summaries. This is the time window
// concatenation of Vidal, Crainic, Gendreau and Prins (2013), who call lateness "time warp".

import ./definitions/exact { Summary, summary_of, summary_of_stop }
import ./definitions/replay { Trip }
import ./lemmas { summary_splits }
import ./stop { Span, Stop }

// A range of starts that reaches past this, or below its negative, has no limit on that side. Joins
// move a missing limit in from the end of Int's range, so no one number stands for it.
const horizon = 4_000_000_000_000_000_000

// Summarizes one or more stops that are visited in order. A run starts on arrival at its first
// stop, and ends when its last stop is done.
pub type Run {
  // The shortest that the run can take, counting visits, travel and waiting.
  pub readonly duration: Span,

  // The part of the duration that's spent waiting for windows to open, whenever the run starts.
  pub readonly waiting: Span,

  // The time that would have to be won back to meet every window, whenever the run starts.
  pub readonly lateness: Span,

  // The recommended range of starts, including both ends. An earlier start adds waiting, and a
  // later one adds lateness. A side with no limit holds a huge number that isn't a time, so ask
  // `has_earliest_start` or `has_latest_start` first.
  pub readonly earliest_start: Int,
  pub readonly latest_start: Int,
} where waiting <= duration and earliest_start <= latest_start

// What comes of starting a run at a chosen time.
pub data Outcome {
  duration: Span,
  waiting: Span,
  lateness: Span,

  // When the last stop is done. This is the start plus the duration, less the lateness.
  finish: Int,
}

// A total or a time is too large for an Int.
pub data Overflow {}

Overflow is Shown {
  fn text(self) -> Text { "a run's times are too large for a 64-bit integer" }
}

// The run that has just this stop.
pub fn Run.new(stop: Stop) -> Run {
  claim result.exact() == summary_of_stop(stop)

  Run {
    duration: stop.duration,
    waiting: 0,
    lateness: 0,
    earliest_start: stop.opens,
    latest_start: stop.closes,
  }
}

// The run that makes no difference when it's joined between two others.
internal inline fn Run.empty() -> Run { Run.of_parts(0, 0, 0, Int.min_value(), Int.max_value()) }

internal inline fn Run.of_parts(
  duration: Span,
  waiting: Span,
  lateness: Span,
  earliest_start: Int,
  latest_start: Int,
) -> Run {
  require waiting <= duration, earliest_start <= latest_start

  Run { duration, waiting, lateness, earliest_start, latest_start }
}

// Summarizes `stops` in order, where `legs[i]` is the travel time from stop i to the next.
pub inline fn Run.of_stops(stops: [Stop], legs: [Span]) -> Run fails Overflow {
  require stops.size == legs.size + 1
  claim fails == not summary_of(stops, legs).fits()
  claim if succeeds { result.summarizes(stops, legs) }

  var run = Run(stops[0])
  for i, leg in legs {
    invariant run.summarizes(stops[..i + 1], legs[..i])

    proof if i + 1 < legs.size { summary_splits(stops, legs, i + 1) }
    run = run.join(leg, Run(stops[i + 1]))
  }

  run
}

// Whether some start meets every window.
pub fn Run.is_feasible(self) -> Bool { @lateness == 0 }

// Whether the recommended range has an earliest start, which it does if any stop has an opening
// time. That's exact if the duration, the lateness and the windows' limits are within 10^18 of
// zero.
pub fn Run.has_earliest_start(self) -> Bool { @earliest_start >= -horizon }

// Likewise for a latest start, and a closing time.
pub fn Run.has_latest_start(self) -> Bool { @latest_start <= horizon }

// What comes of any start, recommended or not, in constant time. It fails only if part of the
// outcome doesn't fit in an Int.
pub fn Run.starting_at(self, start: Int) -> Outcome fails Overflow {
  spec trip = @exact().predict(start)

  claim fails == not trip.fits()
  claim if succeeds { result.exact() == trip }

  added_waiting = excess(@earliest_start, start)
  added_lateness = excess(start, @latest_start)
  in_range = @nearest_start(start)

  Outcome {
    duration: add(@duration, added_waiting),
    waiting: @waiting + added_waiting,
    lateness: add(@lateness, added_lateness),
    finish: in_range.checked_add(@duration - @lateness) else fail Overflow {},
  }
}

// Summarizes this run, then `travel`, then `next`, in constant time. It fails only if the joined
// duration or lateness doesn't fit in an Int.
pub inline fn Run.join(self, travel: Span, next: Run) -> Run fails Overflow {
  spec joined = @exact().then(travel, next.exact())

  claim fails == not joined.fits()
  claim if succeeds { result.exact() == joined }
  claim never allocates

  // After a recommended start, the clock moves on by `lead` before the next run is reached.
  elapsed = add(@duration, travel)
  lead = elapsed - @lateness

  // If that can't land in the next run's recommended range, the gap is waited out or won back.
  (earliest_start, added_waiting) = @arriving_from(next.earliest_start, lead)
  (latest_start, added_lateness) = @arriving_by(next.latest_start, lead)

  Run {
    duration: add(add(elapsed, added_waiting), next.duration),
    waiting: @waiting + added_waiting + next.waiting,
    lateness: add(add(@lateness, added_lateness), next.lateness),
    earliest_start,
    latest_start,
  }
}

// The recommended start that comes closest to being `lead` ahead of `opens`, and the waiting that
// it leaves.
inline fn Run.arriving_from(self, opens: Int, lead: Int) -> (Int, Span) fails Overflow {
  if opens.checked_sub(lead) is some(ideal) {
    return (@nearest_start(ideal), excess(ideal, @latest_start))
  }

  if lead > 0 { return (@earliest_start, 0) }
  (@latest_start, Span.of(i128(opens) - lead - @latest_start) else fail Overflow {})
}

// Likewise for `closes`, and the lateness.
inline fn Run.arriving_by(self, closes: Int, lead: Int) -> (Int, Span) fails Overflow {
  if closes.checked_sub(lead) is some(ideal) {
    return (@nearest_start(ideal), excess(@earliest_start, ideal))
  }

  if lead < 0 { return (@latest_start, 0) }
  (@earliest_start, Span.of(i128(@earliest_start) + lead - closes) else fail Overflow {})
}

inline fn Run.nearest_start(self, time: Int) -> Int { time.clamp(@earliest_start, @latest_start) }

// How far `time` is past `limit`, or 0 if it isn't.
inline fn excess(time: Int, limit: Int) -> Span fails Overflow {
  max(time, limit).checked_sub(limit) else fail Overflow {}
}

inline fn add(a: Span, b: Span) -> Span fails Overflow { a.checked_add(b) else fail Overflow {} }

// The claims are written in terms of these definitions, which are never compiled.

pub spec fn Run.summarizes(self, stops: [Stop], legs: [Span]) -> Bool {
  stops.size == legs.size + 1 and @exact() == summary_of(stops, legs)
}

internal spec fn Run.exact(self) -> Summary {
  Summary {
    duration: @duration,
    waiting: @waiting,
    lateness: @lateness,
    earliest: @earliest_start,
    latest: @latest_start,
  }
}

internal spec fn Outcome.exact(self) -> Trip {
  Trip { duration: @duration, waiting: @waiting, lateness: @lateness, finish: @finish }
}
