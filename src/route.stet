// A sequence of stops with every beginning and ending summarized ahead of time, so that a change
// can be tried in constant time.

part definitions/for_importers

import ./definitions/changes { replaced }
import ./definitions/exact { summary_of }
import ./definitions/piece { Piece, whole }
import ./definitions/shifted { can_shift, shift_fits, shifted, shifted_stop }
import ./lemmas { any_part_fits, middle_is_replaced, summary_splits }
import ./lists { splice }
import ./packed { join_through }
import ./prepared { Prepared, complete_sides_are_equal, complete_summaries_are_right }
import ./run { Overflow, Run }
import ./side { summary_follows }
import ./stop { Span, Stop }

// Stops are added and removed between the first stop and the last, which are usually the depot, or
// the start and end of the working day.
pub type Route {
  pub readonly stops: List<Stop>,

  // `legs[i]` is the travel time from stop i to the next.
  pub readonly legs: List<Span>,

  beginnings: Prepared,
  endings: Prepared,
}
  where stops.size == legs.size + 1
    and beginnings.size() == stops.size
    and endings.size() == stops.size
  claim every i in 0..@stops.size {
    @beginnings.run(:beginnings, i).summarizes(@stops[..i + 1], @legs[..i])
  }
  claim every i in 0..@stops.size {
    @endings.run(:endings, @legs.size - i).summarizes(@stops[i..], @legs[i..])
  }

  // A change starts from these. They also leave just one layout for the same stops and legs.
  claim @beginnings.is_complete(:beginnings, @stops, @legs)
  claim @endings.is_complete(:endings, @stops, @legs)

pub Route is Equal

// Prepares a route, with two joins for each leg.
pub fn Route.new(take stops: List<Stop>, take legs: List<Span>) -> Route fails Overflow {
  require stops.size == legs.size + 1
  claim fails == not summary_of(old stops, old legs).fits()
  claim if succeeds { result.stops == old stops and result.legs == old legs }
  claim terminates

  beginnings = Prepared(:beginnings, stops, legs)
  endings = Prepared(:endings, stops, legs)

  // Each summary follows from the one before it, so all of them are right.
  proof {
    complete_summaries_are_right(beginnings, :beginnings, stops, legs)
    complete_summaries_are_right(endings, :endings, stops, legs)
  }

  Route { stops, legs, beginnings, endings }
}

// The summary of the whole route.
pub inline fn Route.summary(self) -> Run {
  claim result.summarizes(@stops, @legs)

  @endings.run(:endings, @legs.size)
}

// The summary of `stops[..to]`.
pub inline fn Route.beginning(self, to: Int) -> Run {
  require 1 <= to <= @stops.size
  claim result.summarizes(@stops[..to], @legs[..to - 1])

  @beginnings.run(:beginnings, to - 1)
}

// The summary of `stops[from..]`.
pub inline fn Route.ending(self, from: Int) -> Run {
  require 0 <= from < @stops.size
  claim result.summarizes(@stops[from..], @legs[from..])

  @endings.run(:endings, @legs.size - from)
}

// The summary that the route would have with `stop` inserted before `stops[at]`.
pub inline fn Route.try_insert(self, at: Int, travel_in: Span, stop: Stop, travel_out: Span) -> Run
    fails Overflow {
  require 1 <= at < @stops.size
  spec changed = replaced(whole(self), at, at, [stop], [travel_in, travel_out])

  claim fails == not changed.summary().fits()
  claim if succeeds { result.exact() == changed.summary() }
  claim never allocates

  proof middle_is_replaced(
    whole(self),
    at,
    at,
    travel_in,
    Piece { stops: [stop], legs: [] },
    travel_out,
  )
  @try_replace(at, at, travel_in, Run(stop), travel_out)
}

// The summary that the route would have with the stops of `run` in place of `stops[from..to]`. If
// `from == to`, they're inserted.
pub inline fn Route.try_replace(
  self,
  from: Int,
  to: Int,
  travel_in: Span,
  run: Run,
  travel_out: Span,
) -> Run fails Overflow {
  require 1 <= from <= to < @stops.size
  spec joined = whole(self)
    .part(0, from)
    .summary()
    .then(travel_in, run.exact())
    .then(travel_out, whole(self).tail(to).summary())

  claim fails == not joined.fits()
  claim if succeeds { result.exact() == joined }
  claim never allocates

  if @beginnings.packed_at(from - 1) is some(before)
      and @endings.packed_from_last(to) is some(after)
      and join_through(before, travel_in, run, travel_out, after) is some(joined) {
    return joined
  }

  @try_replace_unpacked(from, to, travel_in, run, travel_out)
}

// This isn't `inline`, since it would take up registers in the callers' loops.
fn Route.try_replace_unpacked(
  self,
  from: Int,
  to: Int,
  travel_in: Span,
  run: Run,
  travel_out: Span,
) -> Run fails Overflow {
  require 1 <= from <= to < @stops.size

  @beginning(from).join(travel_in, run).join(travel_out, @ending(to))
}

// The summary that the route would have without `stops[from..to]`, given the travel time across
// the gap.
pub inline fn Route.try_remove(self, from: Int, to: Int, travel: Span) -> Run fails Overflow {
  require 1 <= from <= to < @stops.size
  spec changed = replaced(whole(self), from, to, [], [travel])

  claim fails == not changed.summary().fits()
  claim if succeeds { result.exact() == changed.summary() }
  claim never allocates

  proof summary_splits(changed.stops, changed.legs, from - 1)
  @try_replace(from, to, travel, Run.empty(), 0)
}

// Makes the change that `try_insert` describes.
pub fn Route.insert(edit self, at: Int, travel_in: Span, stop: Stop, travel_out: Span)
    fails Overflow {
  require 1 <= at < @stops.size
  spec changed = replaced(whole(old self), at, at, [stop], [travel_in, travel_out])

  claim fails == not changed.summary().fits()
  claim if succeeds { whole(self) == changed } else { self == old self }

  @replace(at, at, [stop], [travel_in, travel_out])
}

// Makes the change that `try_remove` describes.
pub fn Route.remove(edit self, from: Int, to: Int, travel: Span) fails Overflow {
  require 1 <= from <= to < @stops.size
  spec changed = replaced(whole(old self), from, to, [], [travel])

  claim fails == not changed.summary().fits()
  claim if succeeds { whole(self) == changed } else { self == old self }

  @replace(from, to, [], [travel])
}

// Puts `stops` in place of the route's `stops[from..to]`, where `legs` has the travel into,
// between and out of the new stops. If it fails, nothing changes.
pub fn Route.replace(edit self, from: Int, to: Int, stops: [Stop], legs: [Span]) fails Overflow {
  require 1 <= from <= to < @stops.size, legs.size == stops.size + 1
  spec changed = replaced(whole(old self), from, to, stops, legs)

  claim fails == not changed.summary().fits()
  claim if succeeds { whole(self) == changed } else { self == old self }
  claim terminates

  // This follows from the above, but is short enough for an importer's `must not panic` to use.
  claim @stops.size == (old @stops).size + if succeeds { stops.size - (to - from) } else { 0 }

  // The changed route is summarized first, so that a failure changes nothing.
  var run = @beginning(from)
  for i, stop in stops {
    invariant run.exact() == changed.part(0, from + i).summary()

    proof summary_follows(:beginnings, changed.stops, changed.legs, from + i)
    proof any_part_fits(changed, 0, from + i + 1)
    run = run.join(legs[i], Run(stop))
  }

  proof summary_splits(changed.stops, changed.legs, from - 1 + stops.size)
  _ = run.join(legs[stops.size], @ending(to))

  kept_endings = @stops.size - to
  splice(edit @stops, from, to, stops)
  splice(edit @legs, from - 1, to, legs)
  @beginnings.update(:beginnings, @stops, @legs, from, stops.size)
  @endings.update(:endings, @stops, @legs, kept_endings, stops.size)

  proof complete_summaries_are_right(@beginnings, :beginnings, @stops, @legs)
  proof complete_summaries_are_right(@endings, :endings, @stops, @legs)
}

// The summary that the route would have with the windows of `stops[from..to]` later by `offset`,
// or earlier if that's negative. It takes time in proportion to the number of those stops.
pub fn Route.try_shift(self, from: Int, to: Int, offset: Int) -> Run fails Overflow {
  require 0 <= from < to <= @stops.size
  spec changed = shifted(whole(self), from, to, offset)

  claim succeeds == shift_fits(whole(self), from, to, offset)
  claim if succeeds { result.exact() == changed.summary() }
  claim never allocates

  var run = Run(shift_or_fail(@stops[from], offset))
  if from > 0 {
    proof any_part_fits(changed, 0, from + 1)
    run = @beginning(from).join(@legs[from - 1], run)
  }

  for at in from + 1..to {
    invariant run.exact() == changed.part(0, at).summary()
    invariant every done in from..at { can_shift(@stops[done], offset) }

    proof any_part_fits(changed, 0, at + 1)
    run = run.join(@legs[at - 1], Run(shift_or_fail(@stops[at], offset)))
  }

  if to == @stops.size { return run }
  proof summary_splits(changed.stops, changed.legs, to - 1)
  run.join(@legs[to - 1], @ending(to))
}

// Makes the change that `try_shift` describes. If it fails, nothing changes.
pub fn Route.shift(edit self, from: Int, to: Int, offset: Int) fails Overflow {
  require 0 <= from < to <= @stops.size
  spec changed = shifted(whole(old self), from, to, offset)

  claim succeeds == shift_fits(whole(old self), from, to, offset)
  claim if succeeds { whole(self) == changed } else { self == old self }

  // As in `replace`, this is short enough for an importer's `must not panic` to use.
  claim @stops.size == (old @stops).size

  // `replace` can't change a first or last stop, so the route is prepared afresh.
  var stops = copy @stops
  for at in from..to { stops[at] = shift_or_fail(@stops[at], offset) }

  self = Route(stops, copy @legs)
}

// `shifted_stop` says what this has to give. The two share no code, so one slip can't change both.
inline fn shift_or_fail(stop: Stop, offset: Int) -> Stop fails Overflow {
  claim succeeds == can_shift(stop, offset)
  claim if succeeds { result == shifted_stop(stop, offset) }

  stop.checked_shift(offset) else fail Overflow {}
}

pub proof fn stops_and_legs_decide_the_rest(a: Route, b: Route) {
  require a.stops == b.stops, a.legs == b.legs
  claim a == b

  complete_sides_are_equal(a.beginnings, b.beginnings, :beginnings, a.stops, a.legs)
  complete_sides_are_equal(a.endings, b.endings, :endings, a.stops, a.legs)
}
