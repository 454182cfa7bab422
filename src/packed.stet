// A route's beginning or ending in 32-bit numbers. It's half the size of a Run, and sums of a few
// such numbers can't overflow an Int, so its joins only have to test their arguments.
//
// Each function here gives up if a number is too large for it, and its caller then uses Runs.

import ./definitions/exact { Summary }
import ./run { Run }
import ./side { Side }
import ./stop { Span, Stop }

const lowest = Int(i32.min_value())
const highest = Int(i32.max_value())

// The spans are side by side so that one vector instruction can change them all. None of them is
// more than `highest`.
pub type Packed { spans: [u32; 4], earliest: i32 }

pub Packed is Equal

// The time that's spent on visits and travel.
inline fn Packed.busy(self) -> Span { @spans[0] }
inline fn Packed.waiting(self) -> Span { @spans[1] }
inline fn Packed.lateness(self) -> Span { @spans[2] }
inline fn Packed.duration(self) -> Span { @busy() + @waiting() }

// The recommended times at the end where it's joined are from `earliest` to `slack` after that.
// They're when a beginning finishes, or when an ending starts.
inline fn Packed.slack(self) -> Span { @spans[3] }

// How long after its start a summary on this side is joined.
inline fn lead(side: Side, duration: Span, lateness: Span) -> Int {
  match side {
    :beginnings => duration - lateness
    :endings => 0
  }
}

pub inline fn pack(side: Side, run: Run) -> Packed? {
  claim (result is not none) == can_pack(side, run.exact())
  claim if result is some(packed) { packed.is_valid() and packed.exact(side) == run.exact() }

  slack = try run.latest_start.checked_sub(run.earliest_start)
  earliest = try run.earliest_start.checked_add(lead(side, run.duration, run.lateness))
  pack_parts(run.duration - run.waiting, run.waiting, run.lateness, slack, earliest)
}

inline fn pack_parts(
  busy: Span,
  waiting: Span,
  lateness: Span,
  slack: Span,
  earliest: Int,
) -> Packed? {
  if (busy | waiting | lateness | slack) > highest { return none }
  Packed {
    spans: [u32(busy), u32(waiting), u32(lateness), u32(slack)],
    earliest: try i32.of(earliest),
  }
}

pub inline fn Packed.unpack(self, side: Side) -> Run {
  claim result.exact() == @exact(side)

  start = @earliest - lead(side, @duration(), @lateness())
  Run.of_parts(@duration(), @waiting(), @lateness(), start, start + @slack())
}

// Fills `next` with the summaries that follow this one, where `legs[i]` joins `stops[i]` to those
// that are nearer this side's end of the route. It returns how many could be packed.
//
// `next[fresh..]` must hold the summaries that ended at the same stops before the route changed.
pub inline fn Packed.extend(
  self,
  side: Side,
  stops: [Stop],
  legs: [Span],
  edit next: [Packed],
  fresh: Int,
) -> Int {
  require stops.size == next.size, legs.size == next.size
  proved require @is_valid(), are_reusable(side, stops, legs, next, fresh)
  claim 0 <= result <= next.size
  claim @is_extended_by(side, stops, legs, next[..result])

  var busy = @busy(), waiting = @waiting(), lateness = @lateness()
  var earliest = Int(@earliest), latest = Int(@earliest) + @slack()
  for done in 0..next.size {
    // These bounds on the totals are why none of their sums below can overflow.
    invariant 0 <= busy < 1 << 32 and 0 <= waiting < 1 << 32 and 0 <= lateness < 1 << 32

    // Likewise for the times.
    invariant lowest <= earliest <= latest < 1 << 33

    spec last = if done == 0 { self } else { next[done - 1] }

    invariant busy == last.busy() and waiting == last.waiting() and lateness == last.lateness()
    invariant earliest == last.earliest and latest == last.earliest + last.slack()
    invariant @is_extended_by(side, stops, legs, next[..done])
    invariant every i in done..next.size { next[i] == (old next)[i] }

    at = if side is :beginnings { done } else { next.size - 1 - done }
    (leg, stop) = (legs[at], stops[at])
    if leg > highest or stop.duration > highest or stop.opens > highest or stop.closes < lowest {
      return done
    }

    // But for its window, the visit would begin from `low` to `high`.
    to_visit = if side is :beginnings { leg } else { -(leg + stop.duration) }
    (low, high) = (earliest + to_visit, latest + to_visit)
    (lowered, raised) = (min(low, stop.closes), max(high, stop.opens))
    (added_waiting, added_lateness) = match side {
      :beginnings => (raised - high, low - lowered)
      :endings => (low - lowered, raised - high)
    }

    busy += leg + stop.duration
    waiting += added_waiting
    lateness += added_lateness

    // A beginning is joined when its last visit ends, and an ending when its first visit begins.
    to_join = if side is :beginnings { stop.duration } else { 0 }
    earliest = max(lowered, stop.opens) + to_join
    latest = min(raised, stop.closes) + to_join
    packed = pack_parts(busy, waiting, lateness, latest - earliest, earliest) else return done
    prove packed.extends(last, side, stops, legs, done)

    // A window usually absorbs a change within a few stops, and the rest are visited as before.
    if packed.earliest == next[done].earliest
        and packed.slack() == next[done].slack()
        and done >= fresh {
      return if follow_first(edit next[done..], packed) { next.size } else { done }
    }

    next[done] = packed
  }

  next.size
}

// Changes all the summaries' spans by the amounts that turn the first one's into those of `first`.
// It returns false if any no longer fits, and the summaries then have to be worked out again.
simd fn follow_first(edit summaries: [Packed], first: Packed) -> Bool {
  require summaries.size > 0
  proved require first.is_valid(), every packed in summaries { packed.is_valid() }
  spec before = old summaries

  claim if result {
    every i, packed in summaries { packed.has_followed(before[i], before[0], first) }
  }

  // A span that ends up below 0 or above `highest` has its top bit set, so one test finds both.
  var change = first.spans, seen = [u32(0); 4]
  for k in 0..4 { change[k] -%= summaries[0].spans[k] }

  for at, edit packed in summaries {
    invariant if are_small(seen) {
      every i in 0..at { summaries[i].has_followed(before[i], before[0], first) }
    }

    spec seen_before = seen
    var spans = packed.spans
    for k in 0..4 {
      invariant every j in 0..4 {
        if j < k {
          spans[j] == packed.spans[j] +% change[j] and seen[j] == seen_before[j] | spans[j]
        } else {
          spans[j] == packed.spans[j] and seen[j] == seen_before[j]
        }
      }

      spans[k] +%= change[k]
      seen[k] |= spans[k]
    }

    packed.spans = spans
  }

  (seen[0] | seen[1] | seen[2] | seen[3]) <= highest
}

// Joins a beginning, a run and an ending, with less work than two joins take.
pub inline fn join_through(
  before: Packed,
  travel_in: Span,
  run: Run,
  travel_out: Span,
  after: Packed,
) -> Run? {
  claim if result is some(joined) {
    joined.exact() == before.unpack(:beginnings)
      .exact()
      .then(travel_in, run.exact())
      .then(travel_out, after.unpack(:endings).exact())
  }

  if not is_small_enough(travel_in, run, travel_out) { return none }

  // Each of the three has a range of times at which it would have the run start.
  arrives_from = before.earliest + travel_in
  arrives_by = arrives_from + before.slack()
  onward = run.duration - run.lateness + travel_out
  suits_from = after.earliest - onward
  suits_by = suits_from + after.slack()

  // The widest gap between two of those ranges is waited out, or won back.
  wanted_from = max(run.earliest_start, suits_from)
  wanted_by = min(run.latest_start, suits_by)
  waiting = max(wanted_from - min(arrives_by, run.latest_start), 0)
  lateness = max(max(arrives_from, run.earliest_start) - wanted_by, 0)

  to_run = lead(:beginnings, before.duration(), before.lateness()) + travel_in
  Run.of_parts(
    before.duration() + travel_in + run.duration + travel_out + after.duration() + waiting,
    before.waiting() + run.waiting + after.waiting() + waiting,
    before.lateness() + run.lateness + after.lateness() + lateness,
    max(wanted_from - waiting, arrives_from) - to_run,
    min(wanted_by + lateness, arrives_by) - to_run,
  )
}

// Whether `join_through` can take these without overflow. A window may have no limit on either
// side, since the joins only compare with that end of it.
inline fn is_small_enough(travel_in: Span, run: Run, travel_out: Span) -> Bool {
  // A caller usually tries one run in many places, and its loop only has to work this out once.
  fits = (max(run.duration, max(run.lateness, run.earliest_start)) <= highest)
    & (run.latest_start >= lowest)
  longest = if fits { highest } else { -1 }
  travel_in <= longest and travel_out <= longest
}

// The claims are written in terms of these definitions, which are never compiled.

// Only `follow_first` leaves summaries that aren't, and it says when it has.
pub spec fn Packed.is_valid(self) -> Bool { are_small(@spans) }

// This goes by position, since `follow_first` also asks it of the bits that it has seen in each
// lane.
spec fn are_small(spans: [u32; 4]) -> Bool {
  spans[0] <= highest and spans[1] <= highest and spans[2] <= highest and spans[3] <= highest
}

pub spec fn Packed.exact(self, side: Side) -> Summary {
  (duration, lateness) = (@busy() + @waiting(), @lateness())
  earliest = if side is :beginnings { @earliest - (duration - lateness) } else { @earliest }
  Summary { duration, waiting: @waiting(), lateness, earliest, latest: earliest + @slack() }
}

// Whether a valid Packed can hold it.
pub spec fn can_pack(side: Side, summary: Summary) -> Bool {
  Summary { duration, waiting, lateness, earliest, latest } = summary
  joined_at = if side is :beginnings { earliest + duration - lateness } else { earliest }
  max(max(duration - waiting, waiting), max(lateness, latest - earliest)) <= highest
    and lowest <= joined_at <= highest
}

// Whether it's valid, and its spans differ from `former`'s just as `to`'s differ from `from`'s.
spec fn Packed.has_followed(self, former: Packed, from: Packed, to: Packed) -> Bool {
  @is_valid()
    and @earliest == former.earliest
    and @busy() - former.busy() == to.busy() - from.busy()
    and @waiting() - former.waiting() == to.waiting() - from.waiting()
    and @lateness() - former.lateness() == to.lateness() - from.lateness()
    and @slack() - former.slack() == to.slack() - from.slack()
}

// Whether it's valid, and is `before` with the stop that's `number` in from this side.
pub spec fn Packed.extends(
  self,
  before: Packed,
  side: Side,
  stops: [Stop],
  legs: [Span],
  number: Int,
) -> Bool {
  require 0 <= number < stops.size, legs.size == stops.size

  at = side.index(stops.size, number)
  @is_valid() and @exact(side) == side.extended(before.exact(side), legs[at], stops[at])
}

// Whether each of `next` adds its stop to the summary before it, starting from this one.
pub spec fn Packed.is_extended_by(
  self,
  side: Side,
  stops: [Stop],
  legs: [Span],
  next: [Packed],
) -> Bool {
  require next.size <= stops.size, legs.size == stops.size

  every i in 0..next.size {
    next[i].extends(if i == 0 { self } else { next[i - 1] }, side, stops, legs, i)
  }
}

// Whether `next[fresh..]` are right relative to one another, whatever came before them.
pub spec fn are_reusable(
  side: Side,
  stops: [Stop],
  legs: [Span],
  next: [Packed],
  fresh: Int,
) -> Bool {
  require next.size == stops.size, legs.size == stops.size

  fresh >= 0
    and (fresh >= next.size or next[fresh].is_valid())
    and every i in fresh + 1..next.size { next[i].extends(next[i - 1], side, stops, legs, i) }
}
