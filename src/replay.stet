// What it means to visit stops, one after another. The package's claims rest on these definitions,
// which are never compiled, and whose numbers have no limits.
//
// Here and elsewhere, `legs[i]` is the travel time from `stops[i]` to the next stop.

import ./stop { Span, Stop }

pub spec data Trip { duration: Int, waiting: Int, lateness: Int, finish: Int }

// Whether an Outcome can hold it.
pub spec fn Trip.fits(self) -> Bool {
  max(@duration, @lateness) <= Int.max_value() and Int.min_value() <= @finish <= Int.max_value()
}

// Visits the stops from `start`. A late visit wins back the time that it's late by.
pub spec fn replay(stops: [Stop], legs: [Span], start: Int) -> Trip {
  require stops.size == legs.size + 1

  last = legs.size
  if last == 0 {
    return visit(Trip { duration: 0, waiting: 0, lateness: 0, finish: start }, 0, stops[0])
  }

  visit(replay(stops[..last], legs[..last - 1], start), legs[last - 1], stops[last])
}

spec fn visit(before: Trip, travel: Int, stop: Stop) -> Trip {
  arrival = before.finish + travel
  waiting = max(stop.opens - arrival, 0)
  lateness = max(arrival - stop.closes, 0)
  Trip {
    duration: before.duration + travel + waiting + stop.duration,
    waiting: before.waiting + waiting,
    lateness: before.lateness + lateness,
    finish: arrival + waiting - lateness + stop.duration,
  }
}
