// Books a plumber's calls one at a time, each where it fits best, and prints the day. Then it
// rearranges that round and a mate's, for as long as that makes them better.
// Times are in minutes after midnight.

part improve

import time_windows { IndexedRoute, Route, Run, Span, Stop }

// The town is a grid, and a block takes a minute to drive.
data Place { name: Text, east: u8, north: u8 }

// The route only knows about times, so its places are kept beside it.
type Day { places: List<Place>, round: IndexedRoute }

// Where a call could go, and what the day would then be like.
data Slot { at: Int, travel_in: Span, travel_out: Span, run: Run }

fn travel(from: Place, to: Place) -> Span {
  (Int(from.east) - to.east).abs() + (Int(from.north) - to.north).abs()
}

// Being on time comes first, and then a short day.
fn cost(run: Run) -> (Int, Int) { (run.lateness, run.duration) }

fn Day.best_slot(self, place: Place, stop: Stop) -> Slot {
  var best: Slot? = none
  for at in 1..@places.size {
    travel_in = travel(@places[at - 1], place)
    travel_out = travel(place, @places[at])
    run = @round.route.try_insert(at, travel_in, stop, travel_out)
    if best is some(slot) and cost(slot.run) <= cost(run) { continue }
    best = Slot { at, travel_in, travel_out, run }
  }

  best else panic("a day has two ends")
}

fn Day.book(edit self, place: Place, stop: Stop) {
  slot = @best_slot(place, stop)
  if not slot.run.is_feasible() {
    Console.print("Can't fit {place.name}: {slot.run.lateness} minutes short.")
    return
  }

  @round.insert(slot.at, slot.travel_in, stop, slot.travel_out)
  @places.insert(slot.at, place)
}

// Puts a call after all the others, whether it fits there or not.
fn Day.add_last(edit self, place: Place, stop: Stop) {
  at = @places.size - 1
  @round.insert(at, travel(@places[at - 1], place), stop, travel(place, @places[at]))
  @places.insert(at, place)
}

// The start that the timetable is worked out from, and the recommended range in words.
fn when_to_leave(run: Run) -> (Int, Text) {
  (earliest, latest) = (run.earliest_start, run.latest_start)
  match (run.has_earliest_start(), run.has_latest_start()) {
    (true, true) => (earliest, "between {clock(earliest)} and {clock(latest)}")
    (true, false) => (earliest, "at {clock(earliest)} or later")
    (false, true) => (latest, "by {clock(latest)}")
    (false, false) => (time(9), "at any time")
  }
}

fn Day.print(self) {
  run = @round.route.summary()
  (start, advice) = when_to_leave(run)
  Console.print("Leave {advice}.")
  Console.print("The day takes {run.duration} minutes, with {run.waiting} of waiting.")
  for i, place in @places {
    done = @round.route.beginning(i + 1).starting_at(start).finish
    Console.print("  {clock(done - @round.route.stops[i].duration)}  {place.name}")
  }
}

fn time(hour: Int, minute: Int = 0) -> Int { hour * 60 + minute }

fn clock(minutes: Int) -> Text { "{(minutes / 60).zero_pad(2)}:{(minutes % 60).zero_pad(2)}" }

fn main() {
  yard = Place { name: "the yard", east: 10, north: 10 }
  working_day = Stop(0, opens: time(7), closes: time(17))
  var day = Day {
    places: [yard, yard],
    round: IndexedRoute(Route([working_day, working_day], [0])),
  }

  var mate = copy day

  day.book(Place { name: "the bakery", east: 25, north: 5 }, Stop(45, time(8), time(9, 30)))
  day.book(Place { name: "the school", east: 5, north: 30 }, Stop(60, time(11), time(12)))
  day.book(Place { name: "the clinic", east: 30, north: 20 }, Stop(40, time(9), time(10, 15)))
  day.book(Place { name: "the farm", east: 60, north: 45 }, Stop(90, time(9), time(10)))
  day.book(Place { name: "the library", east: 0, north: 15 }, Stop(30, opens: time(12)))
  day.print()

  mate.add_last(Place { name: "the hotel", east: 35, north: 30 }, Stop(30, time(13), time(15)))
  mate.add_last(Place { name: "the dairy", east: 50, north: 40 }, Stop(45, time(8), time(11)))
  mate.add_last(Place { name: "the mill", east: 5, north: 25 }, Stop(20, time(10), time(14)))
  mate.add_last(Place { name: "the chapel", east: 45, north: 10 }, Stop(30, closes: time(12)))
  mate.add_last(Place { name: "the garage", east: 20, north: 40 }, Stop(40, time(9), time(13)))
  mate.add_last(Place { name: "the inn", east: 15, north: 0 }, Stop(25, time(8), time(10)))
  improve(edit day, edit mate)
  day.print()
  mate.print()
}
