// A route's beginning or ending in 32-bit numbers. It's half the size of a Run, and sums of a few
// such numbers can't overflow an Int, so its joins only have to test their arguments.
//
// Each function here gives up if a number is too large for it, and its caller then uses Runs.

import ./run { Run }
import ./side { Side }
import ./stop { Span, Stop }

const lowest = Int(i32.min_value())
const highest = Int(i32.max_value())

type ShortSpan = i32 where it >= 0

pub type Packed {
  duration: ShortSpan,
  waiting: ShortSpan,
  lateness: ShortSpan,

  // The recommended times at the end where it's joined: when a beginning finishes, or when an
  // ending starts.
  earliest: i32,
  latest: i32,
} where waiting <= duration and earliest <= latest

pub Packed is Equal

// How long after its start a summary on this side is joined.
inline fn lead(side: Side, duration: Span, lateness: Span) -> Int {
  match side {
    :beginnings => duration - lateness
    :endings => 0
  }
}

pub inline fn pack(side: Side, run: Run) -> Packed? {
  shift = lead(side, run.duration, run.lateness)
  earliest = try run.earliest_start.checked_add(shift)
  latest = try run.latest_start.checked_add(shift)
  pack_parts(run.duration, run.waiting, run.lateness, earliest, latest)
}

inline fn pack_parts(
  duration: Span,
  waiting: Span,
  lateness: Span,
  earliest: Int,
  latest: Int,
) -> Packed? {
  require waiting <= duration, earliest <= latest

  if duration > highest or lateness > highest or earliest < lowest or latest > highest {
    return none
  }

  Packed {
    duration: i32(duration),
    waiting: i32(waiting),
    lateness: i32(lateness),
    earliest: i32(earliest),
    latest: i32(latest),
  }
}

pub inline fn Packed.unpack(self, side: Side) -> Run {
  shift = lead(side, @duration, @lateness)
  Run.of_parts(@duration, @waiting, @lateness, @earliest - shift, @latest - shift)
}

// Fills `next` with the summaries that follow this one, where `legs[i]` joins `stops[i]` to those
// that are nearer this side's end of the route. It returns how many could be packed.
//
// `next[fresh..]` must hold the summaries that ended at the same stops before the route changed.
pub inline fn Packed.extend(
  self,
  side: Side,
  stops: [Stop],
  legs: [Span],
  edit next: [Packed],
  fresh: Int,
) -> Int {
  require stops.size == next.size, legs.size == next.size

  var duration = Int(@duration), waiting = Int(@waiting), lateness = Int(@lateness)
  var earliest = Int(@earliest), latest = Int(@latest)
  for done in 0..next.size {
    invariant 0 <= waiting <= duration <= highest and 0 <= lateness <= highest
    invariant lowest <= earliest <= latest <= highest

    at = if side is :beginnings { done } else { next.size - 1 - done }
    (leg, stop) = (legs[at], stops[at])
    if leg > highest or stop.duration > highest or stop.opens > highest or stop.closes < lowest {
      return done
    }

    // But for its window, the visit would begin from `low` to `high`.
    to_visit = if side is :beginnings { leg } else { -(leg + stop.duration) }
    (low, high) = (earliest + to_visit, latest + to_visit)
    (lowered, raised) = (min(low, stop.closes), max(high, stop.opens))
    (added_waiting, added_lateness) = match side {
      :beginnings => (raised - high, low - lowered)
      :endings => (low - lowered, raised - high)
    }

    duration += leg + stop.duration + added_waiting
    waiting += added_waiting
    lateness += added_lateness
    earliest = max(lowered, stop.opens) + lead(side, stop.duration, 0)
    latest = min(raised, stop.closes) + lead(side, stop.duration, 0)
    packed = pack_parts(duration, waiting, lateness, earliest, latest) else return done

    // A window usually absorbs a change within a few stops, and the rest are visited as before.
    former = copy next[done]
    if earliest == former.earliest and latest == former.latest and done >= fresh {
      return done + add_to_totals(
        edit next[done..],
        duration - former.duration,
        waiting - former.waiting,
        lateness - former.lateness,
      )
    }

    next[done] = packed
  }

  next.size
}

type Difference = Int where -highest <= it <= highest

// Returns how many of the summaries could still be packed.
inline fn add_to_totals(
  edit summaries: [Packed],
  duration: Difference,
  waiting: Difference,
  lateness: Difference,
) -> Int {
  for done, edit packed in summaries {
    (d, w, l) = (packed.duration + duration, packed.waiting + waiting, packed.lateness + lateness)
    if not (0 <= w <= d <= highest and 0 <= l <= highest) { return done }
    (packed.duration, packed.waiting, packed.lateness) = (i32(d), i32(w), i32(l))
  }

  summaries.size
}

// Joins a beginning, a run and an ending, with less work than two joins take.
pub inline fn join_through(
  before: Packed,
  travel_in: Span,
  run: Run,
  travel_out: Span,
  after: Packed,
) -> Run? {
  if not is_moderate(travel_in, run, travel_out) { return none }

  // Each of the three has a range of times at which it would have the run start.
  (arrives_from, arrives_by) = (before.earliest + travel_in, before.latest + travel_in)
  onward = run.duration - run.lateness + travel_out
  (suits_from, suits_by) = (after.earliest - onward, after.latest - onward)

  // The widest gap between two of those ranges is waited out, or won back.
  waiting = max(max(run.earliest_start, suits_from) - min(arrives_by, run.latest_start), 0)
  lateness = max(max(arrives_from, run.earliest_start) - min(run.latest_start, suits_by), 0)

  to_run = lead(:beginnings, before.duration, before.lateness) + travel_in
  Run.of_parts(
    before.duration + travel_in + run.duration + travel_out + after.duration + waiting,
    before.waiting + run.waiting + after.waiting + waiting,
    before.lateness + run.lateness + after.lateness + lateness,
    run.nearest_start(suits_from).clamp(arrives_from, arrives_by) - to_run,
    run.nearest_start(suits_by).clamp(arrives_from, arrives_by) - to_run,
  )
}

// A window may have no limit on either side, since the joins only compare with that end of it.
inline fn is_moderate(travel_in: Span, run: Run, travel_out: Span) -> Bool {
  // A caller usually tries one run in many places, and its loop only has to work this out once.
  fits = (max(run.duration, max(run.lateness, run.earliest_start)) <= highest)
    & (run.latest_start >= lowest)
  longest = if fits { highest } else { -1 }
  travel_in <= longest and travel_out <= longest
}
