// Indexes two routes of a million stops, makes each rearrangement, and then reads and tries long
// stretches all along them. That takes a second or two, and would take an hour if readings and
// trials replayed the stops.

import time_windows { IndexedRoute, Run }
import ./million { check, long_route, size }

// Every leg and seam is 5 and every visit is 10, so the time that isn't waiting is always known.
fn is_busy_for(run: Run, count: Int) -> Bool { run.duration - run.waiting == count * 15 - 5 }

fn try_everywhere(one: IndexedRoute, two: IndexedRoute) {
  start = Clock.monotonic()
  for from in 1..size / 4 by 3 {
    (middle, to) = (size / 2 - from, size - 2 * from)
    check("a reading", is_busy_for(one.stretch(from, to), to - from))
    check("a backward reading", is_busy_for(one.stretch_backwards(from, to), to - from))
    check("a reversal", is_busy_for(one.try_reverse(from, to, 5, 5), size))
    check("a move", is_busy_for(one.try_move(from, middle, to, [5, 5, 5]), size))
    swapped = one.try_swap(from, middle, size / 2, to, [5, 5, 5, 5])
    check("a swap", is_busy_for(swapped, size))
    (run, _) = one.try_exchange(from, to, [5, 5], two, from, middle, [5, 5])
    check("an exchange", is_busy_for(run, size - to + middle))
    (_, other_run) = one.try_swap_tails(from, 5, two, to, 5)
    check("a swap of tails", is_busy_for(other_run, size - from + to))
    check("the time taken", Clock.monotonic() - start < 60s)
  }
}

fn check_made(what: Str, round: IndexedRoute, tried: Run) {
  (stops, legs) = (round.route.stops, round.route.legs)
  check(what, tried == round.route.summary() and tried == Run.of_stops(stops, legs))
  check(what, round.stretch(7, 900_000) == Run.of_stops(stops[7..900_000], legs[7..899_999]))
  check(what, round.stretch_backwards(0, size) == Run.of_stops(stops.reversed(), legs.reversed()))
}

fn main() {
  // The second route's times don't fit in 32 bits.
  var one = IndexedRoute(long_route()), two = IndexedRoute(long_route(offset: 1 << 40))

  var tried = one.try_reverse(1, size - 1, 5, 5)
  one.reverse(1, size - 1, 5, 5)
  check_made("a reversal", one, tried)

  tried = one.try_move(600_000, 900_000, 1, [5, 5, 5])
  one.move(600_000, 900_000, 1, [5, 5, 5])
  check_made("a move", one, tried)

  tried = one.try_swap(700_000, 990_000, 5, 400_000, [5, 5, 5, 5])
  one.swap(700_000, 990_000, 5, 400_000, [5, 5, 5, 5])
  check_made("a swap", one, tried)

  var both = one.try_exchange(10, 500_010, [5, 5], two, 400_000, 900_000, [5, 5])
  one.exchange(10, 500_010, [5, 5], edit two, 400_000, 900_000, [5, 5])
  check_made("an exchange", one, both.0)
  check_made("an exchange", two, both.1)

  both = one.try_swap_tails(300_000, 5, two, 300_000, 5)
  one.swap_tails(300_000, 5, edit two, 300_000, 5)
  check_made("a swap of tails", one, both.0)
  check_made("a swap of tails", two, both.1)

  try_everywhere(one, two)
}
