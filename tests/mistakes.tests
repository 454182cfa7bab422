// A caller's mistake in preparing, reading or changing a route panics, and never gives an answer.

import sim
import tasks
import time_windows { IndexedRoute, InvalidStop, Overflow, Route, Span, Stop }
import ./changes { Change }
import ./rounds { round_one, round_two }

fn expect_panic(call: concurrent fn() fails Overflow | InvalidStop) {
  sim.allow_panics(1)
  expect tasks.isolated(f: call) fails tasks.StopReport { .. }
}

type Call = trial | indexed_change | plain_change

// Expects each call that the change has to panic.
fn expect_mistake(change: Change) {
  call = if change.is_plain() { each(Call.all) } else { each(Call.trial, :indexed_change) }
  expect_call_panics(call, change)
}

// The change is to round one, and to round two if it needs another.
fn expect_call_panics(call: Call, change: Change) {
  expect_panic(() => {
    var rounds: List<IndexedRoute> = [round_one(), round_two()]
    var route = round_one().route
    match call {
      :trial => _ = change.try_on(rounds)
      :indexed_change => change.make(edit rounds)
      :plain_change => change.make_on_plain(edit route)
    }
  })
}

fn seams(count: Size) -> List<Span> { List<Span>.filled(count, 1) }

test "preparing a route with too few legs, or too many" {
  count = each(1, 3)
  expect_panic(() => { _ = Route([Stop(0), Stop(0), Stop(0)], seams(count)) })
}

// Round one has six stops, and round two has five.
test "reading a beginning or an ending that's empty" {
  if each(true, false) {
    expect_panic(() => { _ = round_one().route.beginning(0) })
  } else {
    expect_panic(() => { _ = round_one().route.ending(6) })
  }
}

test "inserting outside the route's ends, or with a negative travel time" {
  (at, travel_in, travel_out) = each((0, 1, 1), (6, 1, 1), (2, -1, 1), (2, 1, -1))
  expect_mistake(:insert(at, travel_in, Stop(0), travel_out))
}

test "removing an end of the route, or with a negative travel time" {
  (from, to, travel) = each((0, 1, 1), (5, 6, 1), (2, 3, -1))
  expect_mistake(:remove(from, to, travel))
}

// A trial of a replacement takes no list of legs, so only the change can be given this mistake.
test "putting in a stop with too few legs, or too many" {
  change = Change.replace(2, 3, [Stop(0)], seams(each(1, 3)))
  expect_call_panics(each(Call.indexed_change, :plain_change), change)
}

test "reading a stretch that's empty or out of range" {
  (from, to) = each((2, 2), (3, 2), (-1, 2), (2, 7))
  if each(true, false) {
    expect_panic(() => { _ = round_one().stretch(from, to) })
  } else {
    expect_panic(() => { _ = round_one().stretch_backwards(from, to) })
  }
}

test "shifting a stretch that's empty or out of range, even by 0" {
  (from, to) = each((2, 2), (0, 0), (6, 6), (3, 2), (-1, 2), (2, 7))
  expect_mistake(:shift(from, to, each(0, 5)))
}

test "reversing a stretch that's empty, or has an end of the route" {
  (from, to) = each((2, 2), (0, 2), (2, 6))
  expect_mistake(:reverse(from, to, 1, 1))
}

test "a move that's empty, goes nowhere or inside itself, has an end or has the wrong seams" {
  (from, to, before, count) = each(
    (2, 2, 4, 3),
    (2, 4, 2, 3),
    (2, 4, 4, 3),
    (2, 4, 3, 3),
    (2, 4, 0, 3),
    (2, 4, 6, 3),
    (0, 2, 4, 3),
    (4, 6, 1, 3),
    (2, 4, 1, 2),
    (2, 4, 1, 4),
  )
  expect_mistake(:move(from, to, before, seams(count)))
}

test "a swap that's empty, overlaps, has an end or has the wrong seams" {
  (a, b, c, d, count) = each(
    (1, 1, 3, 4, 4),
    (1, 2, 3, 3, 4),
    (1, 3, 2, 4, 4),
    (2, 4, 1, 3, 4),
    (1, 5, 2, 3, 4),
    (2, 3, 2, 3, 4),
    (0, 1, 3, 4, 4),
    (1, 2, 4, 6, 4),
    (1, 2, 2, 3, 4),
    (1, 2, 3, 4, 3),
  )
  expect_mistake(:swap(a, b, c, d, seams(count)))
}

test "an exchange of two empty stretches, of an end, or with the wrong seams" {
  (a, b, count, c, d, other_count) = each(
    (2, 2, 1, 3, 3, 1),
    (0, 1, 2, 2, 3, 2),
    (2, 3, 2, 3, 5, 2),
    (3, 2, 2, 2, 3, 2),
    (2, 3, 2, 3, 3, 2),
    (2, 3, 1, 3, 3, 1),
    (2, 2, 2, 2, 3, 2),
  )
  expect_mistake(:exchange(a, b, seams(count), c, d, seams(other_count)))
}

test "a tail that's empty, or has the first stop" {
  (a, b) = each((0, 2), (2, 0), (6, 2), (2, 5))
  expect_mistake(:swap_tails(a, 1, b, 1))
}
