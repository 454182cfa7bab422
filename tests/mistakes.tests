// A caller's mistake in reading, shifting or rearranging a stretch panics, and never gives an
// answer.

import sim
import tasks
import time_windows { IndexedRoute, InvalidStop, Overflow, Span }
import ./changes { Change }
import ./rounds { round_one, round_two }

fn expect_panic(call: concurrent fn() fails Overflow | InvalidStop) {
  sim.allow_panics(1)
  expect tasks.isolated(f: call) fails tasks.StopReport { .. }
}

// Expects each way of calling it to panic, on round one, and on round two if it needs another.
fn expect_mistake(change: Change) {
  call = each(0..if change.is_plain() { 3 } else { 2 })
  expect_panic(() => {
    var rounds: List<IndexedRoute> = [round_one(), round_two()]
    var route = round_one().route
    match call {
      0 => _ = change.try_on(rounds)
      1 => change.make(edit rounds)
      else => change.make_on_plain(edit route)
    }
  })
}

fn seams(count: Size) -> List<Span> { List<Span>.filled(count, 1) }

// Round one has six stops, and round two has five.
test "reading a stretch that's empty or out of range" {
  (from, to) = each((2, 2), (3, 2), (-1, 2), (2, 7))
  if each(true, false) {
    expect_panic(() => { _ = round_one().stretch(from, to) })
  } else {
    expect_panic(() => { _ = round_one().stretch_backwards(from, to) })
  }
}

test "shifting a stretch that's empty or out of range, even by 0" {
  (from, to) = each((2, 2), (0, 0), (6, 6), (3, 2), (-1, 2), (2, 7))
  expect_mistake(:shift(from, to, each(0, 5)))
}

test "reversing a stretch that's empty, or has an end of the route" {
  (from, to) = each((2, 2), (0, 2), (2, 6))
  expect_mistake(:reverse(from, to, 1, 1))
}

test "a move that's empty, goes nowhere or inside itself, has an end or has the wrong seams" {
  (from, to, before, count) = each(
    (2, 2, 4, 3),
    (2, 4, 2, 3),
    (2, 4, 4, 3),
    (2, 4, 3, 3),
    (2, 4, 0, 3),
    (2, 4, 6, 3),
    (0, 2, 4, 3),
    (4, 6, 1, 3),
    (2, 4, 1, 2),
    (2, 4, 1, 4),
  )
  expect_mistake(:move(from, to, before, seams(count)))
}

test "a swap that's empty, overlaps, has an end or has the wrong seams" {
  (a, b, c, d, count) = each(
    (1, 1, 3, 4, 4),
    (1, 2, 3, 3, 4),
    (1, 3, 2, 4, 4),
    (2, 4, 1, 3, 4),
    (1, 5, 2, 3, 4),
    (2, 3, 2, 3, 4),
    (0, 1, 3, 4, 4),
    (1, 2, 4, 6, 4),
    (1, 2, 2, 3, 4),
    (1, 2, 3, 4, 3),
  )
  expect_mistake(:swap(a, b, c, d, seams(count)))
}

test "an exchange of two empty stretches, of an end, or with the wrong seams" {
  (a, b, count, c, d, other_count) = each(
    (2, 2, 1, 3, 3, 1),
    (0, 1, 2, 2, 3, 2),
    (2, 3, 2, 3, 5, 2),
    (3, 2, 2, 2, 3, 2),
    (2, 3, 2, 3, 3, 2),
    (2, 3, 1, 3, 3, 1),
    (2, 2, 2, 2, 3, 2),
  )
  expect_mistake(:exchange(a, b, seams(count), c, d, seams(other_count)))
}

test "a tail that's empty, or has the first stop" {
  (a, b) = each((0, 2), (2, 0), (6, 2), (2, 5))
  expect_mistake(:swap_tails(a, 1, b, 1))
}
