// Facts about the definitions, which the proofs of the code and of the laws share. These are all
// proved, so a reader needn't trust them. None of this is compiled.

import ./definitions/changes { swapped }
import ./definitions/exact { summary_of }
import ./definitions/limits { is_moderate, moderate }
import ./definitions/piece { Piece }
import ./definitions/replay {
  is_timetable, meets_every_window, replay, time_taken, time_to_win_back,
}
import ./stop { Span, Stop }

pub proof fn summary_predicts_replay(stops: [Stop], legs: [Span], start: Int) {
  require stops.size == legs.size + 1
  claim summary_of(stops, legs).predict(start) == replay(stops, legs, start)

  last = legs.size
  if last > 0 {
    summary_predicts_replay(stops[..last], legs[..last - 1], start)
  }
}

// The summary of a sequence is the join of its two parts, wherever it's cut.
pub proof fn summary_splits(stops: [Stop], legs: [Span], cut: Int) {
  require stops.size == legs.size + 1, 0 <= cut < legs.size
  claim summary_of(stops, legs) == summary_of(stops[..cut + 1], legs[..cut])
    .then(legs[cut], summary_of(stops[cut + 1..], legs[cut + 1..]))

  last = legs.size
  if cut < last - 1 { summary_splits(stops[..last], legs[..last - 1], cut) }
}

pub proof fn summaries_join(first: Piece, travel: Span, next: Piece) {
  claim first.then(travel, next).summary() == first.summary().then(travel, next.summary())

  joined = first.then(travel, next)
  summary_splits(joined.stops, joined.legs, first.legs.size)
}

// Totals only grow as stops are added.
pub proof fn any_part_fits(route: Piece, from: Int, to: Int) {
  require 0 <= from < to <= route.stops.size
  claim if route.summary().fits() { route.part(from, to).summary().fits() }

  if to < route.stops.size { summary_splits(route.stops, route.legs, to - 1) }
  if from > 0 {
    summary_splits(route.stops[..to], route.legs[..to - 1], from - 1)
  }
}

pub proof fn middle_is_replaced(
  route: Piece,
  from: Int,
  to: Int,
  travel_in: Span,
  middle: Piece,
  travel_out: Span,
) {
  require 1 <= from <= to < route.stops.size

  spec start = route.part(0, from)
  spec end = route.tail(to)

  claim start.then(travel_in, middle).then(travel_out, end).summary()
    == start.summary().then(travel_in, middle.summary()).then(travel_out, end.summary())

  summaries_join(start, travel_in, middle)
  summaries_join(start.then(travel_in, middle), travel_out, end)
}

// A swap's summary can be had by joining the stretches in the middle first.
pub proof fn swap_splits(
  route: Piece,
  start: Int,
  gap_from: Int,
  gap_to: Int,
  end: Int,
  seams: [Span],
) {
  require 1 <= start < gap_from <= gap_to < end < route.stops.size
  require seams.size == if gap_from == gap_to { 3 } else { 4 }

  spec early = route.part(start, gap_from)
  spec late = route.part(gap_to, end)
  spec before_early = if gap_from == gap_to {
    late.summary()
  } else {
    late.summary().then(seams[1], route.part(gap_from, gap_to).summary())
  }

  claim swapped(route, start, gap_from, gap_to, end, seams).summary()
    == route.part(0, start)
      .summary()
      .then(seams[0], before_early.then(seams[seams.size - 2], early.summary()))
      .then(seams[seams.size - 1], route.tail(end).summary())

  first = if gap_from == gap_to { late } else { late.then(seams[1], route.part(gap_from, gap_to)) }
  middle = first.then(seams[seams.size - 2], early)
  if gap_from < gap_to { summaries_join(late, seams[1], route.part(gap_from, gap_to)) }
  summaries_join(first, seams[seams.size - 2], early)
  middle_is_replaced(route, start, end, seams[0], middle, seams[seams.size - 1])
  prove swapped(route, start, gap_from, gap_to, end, seams)
    == route.part(0, start).then(seams[0], middle).then(seams[seams.size - 1], route.tail(end))
}

// A replay has no lateness exactly when a real clock meets every window, and then the two agree.
pub proof fn replay_follows_the_clock(stops: [Stop], legs: [Span], start: Int) {
  require stops.size == legs.size + 1

  spec trip = replay(stops, legs, start)

  claim trip.lateness >= 0 and trip.finish == start + trip.duration - trip.lateness
  claim (trip.lateness == 0) == meets_every_window(stops, legs, start)
  claim if trip.lateness == 0 { trip.duration == time_taken(stops, legs, start) }

  last = legs.size
  if last > 0 {
    replay_follows_the_clock(stops[..last], legs[..last - 1], start)
  }
}

// The replay wins back no more than a timetable does, even counting what it would take to catch up
// with that timetable at the last stop.
pub proof fn replay_wins_back_least(stops: [Stop], legs: [Span], timetable: [Int]) {
  require stops.size == legs.size + 1, is_timetable(stops, timetable)

  spec last = legs.size
  spec trip = replay(stops, legs, timetable[0])

  claim trip.lateness + max(trip.finish - stops[last].duration - timetable[last], 0)
    <= time_to_win_back(stops, legs, timetable)

  if last > 0 {
    replay_wins_back_least(stops[..last], legs[..last - 1], timetable[..last])
  }
}

// A real limit on the starts is at most the duration before some window's. A missing one is at most
// the duration from its end of Int's range.
pub proof fn range_follows_the_windows(stops: [Stop], legs: [Span]) {
  require stops.size == legs.size + 1, is_moderate(stops, legs)

  spec summary = summary_of(stops, legs)
  spec lowest = -moderate - summary.duration

  claim summary.earliest <= moderate, summary.latest >= lowest
  claim if stops.any(stop => stop.opens != Int.min_value()) {
    summary.earliest >= lowest
  } else {
    summary.earliest == Int.min_value() and summary.lateness == 0
  }

  claim if stops.any(stop => stop.closes != Int.max_value()) {
    summary.latest <= moderate
  } else {
    summary.latest >= Int.max_value() - summary.duration and summary.lateness == 0
  }

  last = legs.size
  if last > 0 { range_follows_the_windows(stops[..last], legs[..last - 1]) }
}
