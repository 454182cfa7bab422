// A caller's mistake in reading, shifting or rearranging a stretch panics, and never gives an
// answer.

import sim
import tasks
import time_windows { InvalidStop, Overflow, Span }
import ./rounds { round_one, round_two }

fn expect_panic(call: concurrent fn() fails Overflow | InvalidStop) {
  sim.allow_panics(1)
  expect tasks.isolated(f: call) fails tasks.StopReport { .. }
}

fn seams(count: Size) -> List<Span> { List<Span>.filled(count, 1) }

// Round one has six stops, and round two has five.
test "reading a stretch that's empty or out of range" {
  (from, to) = each((2, 2), (3, 2), (-1, 2), (2, 7))
  if each(true, false) {
    expect_panic(() => { _ = round_one().stretch(from, to) })
  } else {
    expect_panic(() => { _ = round_one().stretch_backwards(from, to) })
  }
}

test "shifting a stretch that's empty or out of range, even by 0" {
  (from, to) = each((2, 2), (0, 0), (6, 6), (3, 2), (-1, 2), (2, 7))
  offset = each(0, 5)
  call = each(0..3)
  expect_panic(() => {
    var one = round_one()
    var route = copy one.route
    match call {
      0 => _ = route.try_shift(from, to, offset)
      1 => route.shift(from, to, offset)
      else => one.shift(from, to, offset)
    }
  })
}

test "reversing a stretch that's empty, or has an end of the route" {
  (from, to) = each((2, 2), (0, 2), (2, 6))
  is_trial = each(true, false)
  expect_panic(() => {
    var one = round_one()
    if is_trial { _ = one.try_reverse(from, to, 1, 1) } else { one.reverse(from, to, 1, 1) }
  })
}

test "a move that's empty, goes nowhere or inside itself, shifts an end or has the wrong seams" {
  (from, to, before, count) = each(
    (2, 2, 4, 3),
    (2, 4, 2, 3),
    (2, 4, 4, 3),
    (2, 4, 3, 3),
    (2, 4, 0, 3),
    (2, 4, 6, 3),
    (0, 2, 4, 3),
    (4, 6, 1, 3),
    (2, 4, 1, 2),
    (2, 4, 1, 4),
  )
  is_trial = each(true, false)
  expect_panic(() => {
    var one = round_one()
    if is_trial {
      _ = one.try_move(from, to, before, seams(count))
    } else {
      one.move(from, to, before, seams(count))
    }
  })
}

test "a swap that's empty, overlaps, shifts an end or has the wrong seams" {
  (a, b, c, d, count) = each(
    (1, 1, 3, 4, 4),
    (1, 2, 3, 3, 4),
    (1, 3, 2, 4, 4),
    (2, 4, 1, 3, 4),
    (1, 5, 2, 3, 4),
    (2, 3, 2, 3, 4),
    (0, 1, 3, 4, 4),
    (1, 2, 4, 6, 4),
    (1, 2, 2, 3, 4),
    (1, 2, 3, 4, 3),
  )
  is_trial = each(true, false)
  expect_panic(() => {
    var one = round_one()
    if is_trial {
      _ = one.try_swap(a, b, c, d, seams(count))
    } else {
      one.swap(a, b, c, d, seams(count))
    }
  })
}

test "an exchange of two empty stretches, of an end, or with the wrong seams" {
  (a, b, count, c, d, other_count) = each(
    (2, 2, 1, 3, 3, 1),
    (0, 1, 2, 2, 3, 2),
    (2, 3, 2, 3, 5, 2),
    (3, 2, 2, 2, 3, 2),
    (2, 3, 2, 3, 3, 2),
    (2, 3, 1, 3, 3, 1),
    (2, 2, 2, 2, 3, 2),
  )
  is_trial = each(true, false)
  expect_panic(() => {
    var one = round_one(), two = round_two()
    if is_trial {
      _ = one.try_exchange(a, b, seams(count), two, c, d, seams(other_count))
    } else {
      one.exchange(a, b, seams(count), edit two, c, d, seams(other_count))
    }
  })
}

test "a tail that's empty, or has the first stop" {
  (a, b) = each((0, 2), (2, 0), (6, 2), (2, 5))
  is_trial = each(true, false)
  expect_panic(() => {
    var one = round_one(), two = round_two()
    if is_trial {
      _ = one.try_swap_tails(a, 1, two, b, 1)
    } else {
      one.swap_tails(a, 1, edit two, b, 1)
    }
  })
}
