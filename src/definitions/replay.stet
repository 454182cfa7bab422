// What it means to visit stops, one after another. The package's claims rest on these definitions,
// which are never compiled, and whose numbers have no limits.
//
// Here and elsewhere, `legs[i]` is the travel time from `stops[i]` to the next stop.

import ../stop { Span, Stop }

pub spec data Trip { duration: Int, waiting: Int, lateness: Int, finish: Int }

// Whether an Outcome can hold it.
pub spec fn Trip.fits(self) -> Bool {
  max(@duration, @lateness) <= Int.max_value() and Int.min_value() <= @finish <= Int.max_value()
}

// Visits the stops from `start`. A late visit wins back the time that it's late by.
pub spec fn replay(stops: [Stop], legs: [Span], start: Int) -> Trip {
  require stops.size == legs.size + 1

  last = legs.size
  if last == 0 {
    return visit(Trip { duration: 0, waiting: 0, lateness: 0, finish: start }, 0, stops[0])
  }

  visit(replay(stops[..last], legs[..last - 1], start), legs[last - 1], stops[last])
}

spec fn visit(before: Trip, travel: Int, stop: Stop) -> Trip {
  arrival = before.finish + travel
  waiting = max(stop.opens - arrival, 0)
  lateness = max(arrival - stop.closes, 0)
  Trip {
    duration: before.duration + travel + waiting + stop.duration,
    waiting: before.waiting + waiting,
    lateness: before.lateness + lateness,
    finish: arrival + waiting - lateness + stop.duration,
  }
}

// When the visit to `stops[at]` begins by a real clock, which wins no time back.
pub spec fn begins(stops: [Stop], legs: [Span], start: Int, at: Int) -> Int {
  require stops.size == legs.size + 1, 0 <= at < stops.size

  if at == 0 { return max(start, stops[0].opens) }
  max(begins(stops, legs, start, at - 1) + stops[at - 1].duration + legs[at - 1], stops[at].opens)
}

pub spec fn meets_every_window(stops: [Stop], legs: [Span], start: Int) -> Bool {
  require stops.size == legs.size + 1

  every at in 0..stops.size { begins(stops, legs, start, at) <= stops[at].closes }
}

// The time from `start` until the last stop is done, by a real clock.
pub spec fn time_taken(stops: [Stop], legs: [Span], start: Int) -> Int {
  require stops.size == legs.size + 1

  begins(stops, legs, start, legs.size) + stops[legs.size].duration - start
}

// A timetable gives each visit a time to begin, in its window. This is the time that would have to
// be cut from visits and travel to keep to it.
pub spec fn time_to_win_back(stops: [Stop], legs: [Span], timetable: [Int]) -> Int {
  require stops.size == legs.size + 1, timetable.size == stops.size

  last = legs.size
  if last == 0 { return 0 }
  arrival = timetable[last - 1] + stops[last - 1].duration + legs[last - 1]
  time_to_win_back(stops[..last], legs[..last - 1], timetable[..last])
    + max(arrival - timetable[last], 0)
}

pub spec fn is_timetable(stops: [Stop], timetable: [Int]) -> Bool {
  timetable.size == stops.size
    and every at, stop in stops { stop.opens <= timetable[at] <= stop.closes }
}
