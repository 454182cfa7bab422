// The laws that the package promises, stated about its real functions. They have the order and the
// numbers of README.md's list. This file is only here for its proofs, and the package's users can't
// import it.

import ./src/definitions/changes { replaced }
import ./src/definitions/exact { summary_of }
import ./src/definitions/limits { is_moderate, moderate }
import ./src/definitions/piece { Piece, whole }
import ./src/definitions/replay {
  is_timetable, meets_every_window, replay, time_taken, time_to_win_back,
}
import ./src/definitions/shifted { shifted }
import ./src/indexed { IndexedRoute, stops_and_legs_decide_the_index }
import ./src/lemmas {
  middle_is_replaced, range_follows_the_windows, replay_follows_the_clock, replay_wins_back_least,
  summary_predicts_replay, summary_splits,
}
import ./src/route { Route, stops_and_legs_decide_the_rest }
import ./src/run { Overflow, Run }
import ./src/stop { Span, Stop }

// Law 1. A run summarizes its stops, however it was put together. A join only fails if that summary
// doesn't fit.
pub proof fn one_stop_is_summarized(stop: Stop) { claim Run(stop).summarizes([stop], []) }

pub proof fn joined_stops_are_summarized(
  a: Run,
  a_stops: [Stop],
  a_legs: [Span],
  travel: Span,
  b: Run,
  b_stops: [Stop],
  b_legs: [Span],
) {
  require a.summarizes(a_stops, a_legs), b.summarizes(b_stops, b_legs)
  claim if a.join(travel, b) returns run {
    run.summarizes(a_stops + b_stops, a_legs + [travel] + b_legs)
  } else {
    not summary_of(a_stops + b_stops, a_legs + [travel] + b_legs).fits()
  }

  summary_splits(a_stops + b_stops, a_legs + [travel] + b_legs, a_legs.size)
}

// Law 2. Three runs join to the same summary in either grouping. If one grouping overflows, so does
// the other.
pub fn grouping_makes_no_difference(a: Run, to_b: Span, b: Run, to_c: Span, c: Run) -> Bool {
  claim result

  from_the_left: Run? = a.join(to_b, b).join(to_c, c) catch _ { none }
  from_the_right: Run? = a.join(to_b, b.join(to_c, c)) catch _ { none }
  from_the_left == from_the_right
}

// Law 3. A run is called feasible exactly when some start meets every window.
pub proof fn feasible_means_some_start_works(run: Run, stops: [Stop], legs: [Span]) {
  require run.summarizes(stops, legs)
  claim run.is_feasible() == any start: Int { meets_every_window(stops, legs, start) }

  which_starts_work(run, stops, legs, run.latest_start)
  prove every start: Int {
    if meets_every_window(stops, legs, start) { run.is_feasible() }
  } by {
    which_starts_work(run, stops, legs, start)
  }
}

// By a real clock, the starts that work are those up to the latest. None of them takes less than
// the duration, and the recommended ones take just that.
pub proof fn which_starts_work(run: Run, stops: [Stop], legs: [Span], start: Int) {
  require run.summarizes(stops, legs)
  claim meets_every_window(stops, legs, start) == (run.is_feasible() and start <= run.latest_start)
  claim if meets_every_window(stops, legs, start) {
    time_taken(stops, legs, start) >= run.duration
      and (time_taken(stops, legs, start) == run.duration) == (start >= run.earliest_start)
  }

  summary_predicts_replay(stops, legs, start)
  replay_follows_the_clock(stops, legs, start)
}

// Law 4. Feasible or not, no start beats the summary in any way, and just the recommended ones
// equal it.
pub proof fn recommended_starts_are_best(run: Run, stops: [Stop], legs: [Span], start: Int) {
  require run.summarizes(stops, legs)

  spec trip = replay(stops, legs, start)

  claim trip.duration >= run.duration, trip.waiting >= run.waiting, trip.lateness >= run.lateness
  claim (run.earliest_start <= start <= run.latest_start)
    == (trip.duration == run.duration
      and trip.waiting == run.waiting
      and trip.lateness == run.lateness)

  summary_predicts_replay(stops, legs, start)
}

// Law 5. A planner is never told to win back more than it has to, even if it could pick the time of
// every visit. So a run that some timetable can keep is never called infeasible.
pub proof fn no_timetable_wins_back_less(run: Run, stops: [Stop], legs: [Span], timetable: [Int]) {
  require run.summarizes(stops, legs), is_timetable(stops, timetable)
  claim run.lateness <= time_to_win_back(stops, legs, timetable)

  summary_predicts_replay(stops, legs, timetable[0])
  replay_wins_back_least(stops, legs, timetable)
}

// Law 6. `starting_at` gives what a replay of the stops would, whenever that fits.
pub proof fn any_start_is_predicted(run: Run, stops: [Stop], legs: [Span], start: Int) {
  require run.summarizes(stops, legs), Int.min_value() <= start <= Int.max_value()

  spec trip = replay(stops, legs, start)

  claim (run.starting_at(start) returns _) == trip.fits()
  claim if run.starting_at(start) returns outcome {
    outcome.duration == trip.duration
      and outcome.waiting == trip.waiting
      and outcome.lateness == trip.lateness
      and outcome.finish == trip.finish
  }

  summary_predicts_replay(stops, legs, start)
}

// Law 7. A run says that a side of its range has no limit just when none of its stops has one on
// that side, as long as its totals and those limits are within 10^18 of zero.
pub proof fn no_limit_means_no_stop_has_one(run: Run, stops: [Stop], legs: [Span]) {
  require run.summarizes(stops, legs), is_moderate(stops, legs)
  claim run.has_earliest_start() == any stop in stops { stop.opens != Int.min_value() }
  claim run.has_latest_start() == any stop in stops { stop.closes != Int.max_value() }

  range_follows_the_windows(stops, legs)
}

// Law 8. Within those sizes, a planner who goes by the answers never leaves at a number that stands
// for no limit. Any limit that a run says it has is a good time to leave, and if it has neither, so
// is any usual time.
pub proof fn chosen_start_is_a_real_time(run: Run, stops: [Stop], legs: [Span], usual: Int) {
  require run.summarizes(stops, legs), is_moderate(stops, legs), usual.abs() <= moderate
  claim if run.has_earliest_start() { is_good_start(run, stops, legs, run.earliest_start) }
  claim if run.has_latest_start() { is_good_start(run, stops, legs, run.latest_start) }
  claim run.has_earliest_start() or run.has_latest_start() or is_good_start(run, stops, legs, usual)

  range_follows_the_windows(stops, legs)
  summary_predicts_replay(stops, legs, run.earliest_start)
}

// Whether it's far from the ends of Int's range, and visiting the stops from then gives the run's
// totals, in an outcome that fits.
spec fn is_good_start(run: Run, stops: [Stop], legs: [Span], start: Int) -> Bool {
  require stops.size == legs.size + 1

  trip = replay(stops, legs, start)
  start.abs() <= 2 * moderate
    and trip.fits()
    and (trip.duration, trip.waiting, trip.lateness) == (run.duration, run.waiting, run.lateness)
}

// Law 9. Every reading is a true summary, as `summary`, `beginning`, `ending`, `stretch` and
// `stretch_backwards` each claim. So a stretch reads as its stops and legs do when prepared afresh.
pub fn reading_is_as_if_afresh(round: IndexedRoute, from: Int, to: Int) -> Bool {
  require 0 <= from < to <= round.route.stops.size
  claim result

  (stops, legs) = (round.route.stops[from..to], round.route.legs[from..to - 1])
  forwards: Run? = Route(stops, legs).summary() catch _ { none }
  backwards: Run? = Route(stops.reversed(), legs.reversed()).summary() catch _ { none }
  read_backwards: Run? = round.stretch_backwards(from, to) catch _ { none }
  forwards == round.stretch(from, to) and backwards == read_backwards
}

// Law 10. Every trial is a true summary of the changed route, as each `try_` function claims. The
// exception is `try_replace`, which only sees a run, so its stops are brought in here.
//
// `replacement_is_as_tried` doesn't say all of this, since it only has a run from `Run.of_stops`,
// and a planner may have joined or read one. Nor does this say all of that, as it makes no change.
pub proof fn replacement_is_summarized(
  route: Route,
  from: Int,
  to: Int,
  travel_in: Span,
  run: Run,
  middle: Piece,
  travel_out: Span,
) {
  require 1 <= from <= to < route.stops.size, run.summarizes(middle.stops, middle.legs)

  spec legs = [travel_in] + middle.legs + [travel_out]
  spec changed = replaced(whole(route), from, to, middle.stops, legs)

  claim if route.try_replace(from, to, travel_in, run, travel_out) returns tried {
    tried.summarizes(changed.stops, changed.legs)
  } else {
    not changed.summary().fits()
  }

  middle_is_replaced(whole(route), from, to, travel_in, middle, travel_out)
}

// Law 11. A change leaves just the stops and legs that src/definitions gives for it, and one that
// fails changes nothing. The function that makes each change claims both.

// Law 12. A planner never gets a route other than the one that it tried, and a change is refused
// just when its trial was. Each `_is_as_tried` tries a change and then makes it, and returns
// whether the two agreed. They make the real calls, so they don't rest on how a change is
// specified.
//
// Each also claims that its calls return, for law 18. A lone travel time is an Int here, so that a
// narrower Span would be noticed.
pub fn insertion_is_as_tried(
  edit route: Route,
  at: Int,
  travel_in: Int,
  stop: Stop,
  travel_out: Int,
) -> Bool {
  require 1 <= at < route.stops.size, travel_in >= 0, travel_out >= 0
  claim result
  claim never panics
  claim terminates

  tried: Run? = route.try_insert(at, travel_in, stop, travel_out) catch _ { none }
  route.insert(at, travel_in, stop, travel_out) catch _ { return tried is none }
  tried == route.summary()
}

pub fn removal_is_as_tried(edit route: Route, from: Int, to: Int, travel: Int) -> Bool {
  require 1 <= from <= to < route.stops.size, travel >= 0
  claim result
  claim never panics
  claim terminates

  tried: Run? = route.try_remove(from, to, travel) catch _ { none }
  route.remove(from, to, travel) catch _ { return tried is none }
  tried == route.summary()
}

pub fn replacement_is_as_tried(
  edit route: Route,
  from: Int,
  to: Int,
  stops: [Stop],
  legs: [Span],
) -> Bool {
  require 1 <= from <= to < route.stops.size, legs.size == stops.size + 1
  claim result
  claim never panics
  claim terminates

  tried: Run? = try_replacement(route, from, to, stops, legs) catch _ { none }
  route.replace(from, to, stops, legs) catch _ { return tried is none }
  tried == route.summary()
}

pub fn shift_is_as_tried(edit route: Route, from: Int, to: Int, offset: Int) -> Bool {
  require 0 <= from < to <= route.stops.size
  claim result
  claim never panics
  claim terminates

  tried: Run? = route.try_shift(from, to, offset) catch _ { none }
  route.shift(from, to, offset) catch _ { return tried is none }
  tried == route.summary()
}

// How a planner tries what `replace` would do.
fn try_replacement(route: Route, from: Int, to: Int, stops: [Stop], legs: [Span]) -> Run
    fails Overflow {
  require 1 <= from <= to < route.stops.size, legs.size == stops.size + 1

  if stops.is_empty() { return route.try_remove(from, to, legs[0]) }

  (travel_in, between, travel_out) = (legs[0], legs[1..stops.size], legs[stops.size])
  proof middle_is_replaced(
    whole(route),
    from,
    to,
    travel_in,
    Piece { stops, legs: between },
    travel_out,
  )
  route.try_replace(from, to, travel_in, Run.of_stops(stops, between), travel_out)
}

pub fn indexed_insertion_is_as_tried(
  edit round: IndexedRoute,
  at: Int,
  travel_in: Int,
  stop: Stop,
  travel_out: Int,
) -> Bool {
  require 1 <= at < round.route.stops.size, travel_in >= 0, travel_out >= 0
  claim result
  claim never panics
  claim terminates

  tried: Run? = round.route.try_insert(at, travel_in, stop, travel_out) catch _ { none }
  round.insert(at, travel_in, stop, travel_out) catch _ { return tried is none }
  tried == round.route.summary()
}

pub fn indexed_removal_is_as_tried(
  edit round: IndexedRoute,
  from: Int,
  to: Int,
  travel: Int,
) -> Bool {
  require 1 <= from <= to < round.route.stops.size, travel >= 0
  claim result
  claim never panics
  claim terminates

  tried: Run? = round.route.try_remove(from, to, travel) catch _ { none }
  round.remove(from, to, travel) catch _ { return tried is none }
  tried == round.route.summary()
}

pub fn indexed_replacement_is_as_tried(
  edit round: IndexedRoute,
  from: Int,
  to: Int,
  stops: [Stop],
  legs: [Span],
) -> Bool {
  require 1 <= from <= to < round.route.stops.size, legs.size == stops.size + 1
  claim result
  claim never panics
  claim terminates

  tried: Run? = try_replacement(round.route, from, to, stops, legs) catch _ { none }
  round.replace(from, to, stops, legs) catch _ { return tried is none }
  tried == round.route.summary()
}

pub fn indexed_shift_is_as_tried(
  edit round: IndexedRoute,
  from: Int,
  to: Int,
  offset: Int,
) -> Bool {
  require 0 <= from < to <= round.route.stops.size
  claim result
  claim never panics
  claim terminates

  tried: Run? = round.route.try_shift(from, to, offset) catch _ { none }
  round.shift(from, to, offset) catch _ { return tried is none }
  tried == round.route.summary()
}

// Laws 12 and 13. The five rearrangements are as tried too, and never lose, repeat or alter a stop.
pub fn reversal_is_as_tried(
  edit round: IndexedRoute,
  from: Int,
  to: Int,
  travel_in: Int,
  travel_out: Int,
) -> Bool {
  require 1 <= from < to < round.route.stops.size, travel_in >= 0, travel_out >= 0
  claim result
  claim keeps_every_stop(round.route.stops, old round.route.stops)
  claim never panics
  claim terminates

  tried: Run? = round.try_reverse(from, to, travel_in, travel_out) catch _ { none }
  round.reverse(from, to, travel_in, travel_out) catch _ { return tried is none }
  tried == round.route.summary()
}

pub fn move_is_as_tried(
  edit round: IndexedRoute,
  from: Int,
  to: Int,
  before: Int,
  seams: [Span],
) -> Bool {
  require 1 <= from < to < round.route.stops.size, 1 <= before < round.route.stops.size
  require not (from <= before <= to), seams.size == 3
  claim result
  claim keeps_every_stop(round.route.stops, old round.route.stops)
  claim never panics
  claim terminates

  tried: Run? = round.try_move(from, to, before, seams) catch _ { none }
  round.move(from, to, before, seams) catch _ { return tried is none }

  // This step only makes the proof quicker.
  prove is_permutation(round.route.stops, old round.route.stops) by { cases before < from }
  tried == round.route.summary()
}

pub fn swap_is_as_tried(
  edit round: IndexedRoute,
  from: Int,
  to: Int,
  other_from: Int,
  other_to: Int,
  seams: [Span],
) -> Bool {
  require 1 <= from < to < round.route.stops.size,
    1 <= other_from < other_to < round.route.stops.size
  require max(from, other_from) >= min(to, other_to)
  require seams.size == if max(from, other_from) == min(to, other_to) { 3 } else { 4 }
  claim result
  claim keeps_every_stop(round.route.stops, old round.route.stops)
  claim never panics
  claim terminates

  tried: Run? = round.try_swap(from, to, other_from, other_to, seams) catch _ { none }
  round.swap(from, to, other_from, other_to, seams) catch _ { return tried is none }
  tried == round.route.summary()
}

pub fn exchange_is_as_tried(
  edit a: IndexedRoute,
  a_from: Int,
  a_to: Int,
  a_seams: [Span],
  edit b: IndexedRoute,
  b_from: Int,
  b_to: Int,
  b_seams: [Span],
) -> Bool {
  require 1 <= a_from <= a_to < a.route.stops.size, 1 <= b_from <= b_to < b.route.stops.size
  require a_from < a_to or b_from < b_to
  require a_seams.size == 1 + Int(b_from < b_to), b_seams.size == 1 + Int(a_from < a_to)
  claim result
  claim is_permutation(a.route.stops + b.route.stops, old a.route.stops + old b.route.stops)
  claim never panics
  claim terminates

  tried: (Run, Run)? = a.try_exchange(a_from, a_to, a_seams, b, b_from, b_to, b_seams) catch _ {
    none
  }

  a.exchange(a_from, a_to, a_seams, edit b, b_from, b_to, b_seams) catch _ { return tried is none }
  tried == (a.route.summary(), b.route.summary())
}

pub fn swap_of_tails_is_as_tried(
  edit a: IndexedRoute,
  a_from: Int,
  a_travel: Int,
  edit b: IndexedRoute,
  b_from: Int,
  b_travel: Int,
) -> Bool {
  require 1 <= a_from < a.route.stops.size, 1 <= b_from < b.route.stops.size
  require a_travel >= 0, b_travel >= 0
  claim result
  claim is_permutation(a.route.stops + b.route.stops, old a.route.stops + old b.route.stops)
  claim never panics
  claim terminates

  tried: (Run, Run)? = a.try_swap_tails(a_from, a_travel, b, b_from, b_travel) catch _ { none }
  a.swap_tails(a_from, a_travel, edit b, b_from, b_travel) catch _ { return tried is none }
  tried == (a.route.summary(), b.route.summary())
}

// No stop is lost, repeated or altered, and the first and the last stay put.
spec fn keeps_every_stop(after: [Stop], before: [Stop]) -> Bool {
  is_permutation(after, before)
    and after.first() == before.first()
    and after.last() == before.last()
}

// Law 14. A shift moves its stretch's windows by just its offset, and changes nothing else. Like
// law 15, this doesn't rest on how a shift is specified.
pub fn shift_moves_only_its_windows(edit route: Route, from: Int, to: Int, offset: Int) {
  require 0 <= from < to <= route.stops.size
  claim if succeeds {
    moves_only_the_windows(route.stops, old route.stops, from, to, offset)
  }

  claim route.legs == old route.legs
  claim if offset == 0 { succeeds and route == old route }

  route.shift(from, to, offset)
  proof if offset == 0 { stops_and_legs_decide_the_rest(route, old route) }
}

// Whether each stop is in its place with its duration, and each side of its window has moved by
// just `offset` if it's in the stretch and has a limit, and otherwise not at all.
spec fn moves_only_the_windows(
  after: [Stop],
  before: [Stop],
  from: Int,
  to: Int,
  offset: Int,
) -> Bool {
  after.size == before.size and every at, stop in before {
    moved = if from <= at < to { offset } else { 0 }
    after[at].duration == stop.duration
      and after[at].opens - stop.opens == (if stop.opens == Int.min_value() { 0 } else { moved })
      and after[at].closes - stop.closes == (if stop.closes == Int.max_value() { 0 } else { moved })
  }
}

// Law 15. A shift that was made can always be shifted back, and that leaves the route as it was.
pub fn shift_is_undone(take route: Route, from: Int, to: Int, offset: Int, back: Int) -> Bool {
  require 0 <= from < to <= route.stops.size, i128(offset) + back == 0
  claim result

  before = copy route
  route.shift(from, to, offset) catch _ { return route == before }
  prove shifted(whole(route), from, to, back) == whole(before)
  route.shift(from, to, back) catch _ { return false }
  proof stops_and_legs_decide_the_rest(route, before)
  route == before
}

// A shift does the same to an indexed route, so laws 14 and 15 hold of those too.
pub fn index_makes_no_difference_to_a_shift(
  edit round: IndexedRoute,
  from: Int,
  to: Int,
  offset: Int,
) -> Bool {
  require 0 <= from < to <= round.route.stops.size
  claim result
  claim never panics
  claim terminates

  var route = copy round.route
  is_made = {
    route.shift(from, to, offset)
    true
  } catch _ {
    false
  }

  round.shift(from, to, offset) catch _ { return not is_made and round.route == route }
  proof stops_and_legs_decide_the_rest(round.route, route)
  is_made and round.route == route
}

// Law 16. Two routes are equal exactly when their stops and legs are, whatever changes led to them.
pub fn history_makes_no_difference(a: Route, b: Route) -> Bool {
  claim result

  proof if a.stops == b.stops and a.legs == b.legs { stops_and_legs_decide_the_rest(a, b) }
  (a == b) == (a.stops == b.stops and a.legs == b.legs)
}

pub fn history_makes_no_difference_to_an_index(a: IndexedRoute, b: IndexedRoute) -> Bool {
  claim result

  is_same = a.route.stops == b.route.stops and a.route.legs == b.route.legs
  proof if is_same { stops_and_legs_decide_the_index(a, b) }
  (a == b) == is_same
}

// Law 17. Each call claims to report Overflow just when a summary doesn't fit. That means that the
// stops' totals are too large for an Int from the best start, and so from any. No lower limit is
// hidden in `fits`.
pub proof fn only_huge_totals_overflow(stops: [Stop], legs: [Span], start: Int) {
  require stops.size == legs.size + 1

  spec summary = summary_of(stops, legs)
  spec best = replay(stops, legs, summary.latest)
  spec trip = replay(stops, legs, start)

  claim summary.fits() == (max(best.duration, best.lateness) <= Int.max_value())
  claim trip.duration >= best.duration and trip.lateness >= best.lateness

  summary_predicts_replay(stops, legs, summary.latest)
}

// Law 18. Every call that README.md allows comes to an end without a panic. Most claims are only
// about calls that return, so a stricter `require` or a narrower Span would leave them true. The
// changes are under law 12, and these are all the other calls.
pub fn making_a_stop_returns(duration: Int, opens: Int, closes: Int) {
  claim never panics
  claim terminates

  _ = Stop(duration, opens, closes) catch _ {}
}

pub fn run_calls_return(run: Run, travel: Int, next: Run, stop: Stop, start: Int) {
  require travel >= 0
  claim never panics
  claim terminates

  _ = Run(stop)
  _ = (run.is_feasible(), run.has_earliest_start(), run.has_latest_start())
  _ = run.starting_at(start) catch _ {}
  _ = run.join(travel, next) catch _ {}
}

pub fn summarizing_returns(stops: [Stop], legs: [Span]) {
  require stops.size == legs.size + 1
  claim never panics
  claim terminates

  _ = Run.of_stops(stops, legs) catch _ {}
  _ = Route(stops, legs) catch _ {}
}

pub fn reading_a_route_returns(route: Route, at: Int) {
  require 0 <= at < route.stops.size
  claim never panics
  claim terminates

  _ = (route.summary(), route.beginning(at + 1), route.ending(at))
}

pub fn indexing_and_reading_return(route: Route, from: Int, to: Int) {
  require 0 <= from < to <= route.stops.size
  claim never panics
  claim terminates

  round = IndexedRoute(route)
  _ = (round.size(), round.stretch(from, to))
  _ = round.stretch_backwards(from, to) catch _ {}
}

pub fn trying_any_run_returns(
  route: Route,
  from: Int,
  to: Int,
  travel_in: Int,
  run: Run,
  travel_out: Int,
) {
  require 1 <= from <= to < route.stops.size, travel_in >= 0, travel_out >= 0
  claim never panics
  claim terminates

  _ = route.try_replace(from, to, travel_in, run, travel_out) catch _ {}
}

// Law 19. `join`, each trial and each reading of a stretch have their own `claim never allocates`.
