// Shifts the windows of stretches.

import time_windows { IndexedRoute, Route, Stop }
import ./changes { changed, compare, expect_refused, indexed }
import ./dice { Dice, Mix }
import ./rounds { huge, named, numbers, round_one }

const bottom = Int.min_value()
const top = Int.max_value()

fn shifted(route: Route, from: Int, to: Int, offset: Int) -> Route {
  changed(IndexedRoute(route), :shift(from, to, offset)).route
}

fn window(stop: Stop) -> (Int, Int) { (stop.opens, stop.closes) }

test "a whole round is shifted to the next day, and back" {
  route = shifted(round_one().route, 0, 6, 1440)
  expect window(route.stops[1]) == (1460, 1480)
  expect window(route.stops[0]) == (1440, 1740) and window(route.stops[5]) == (1440, 1740)
  expect numbers(route.summary()) == (176, 76, 52, 1470, 1470)
  expect shifted(route, 0, 6, -1440) == round_one().route
}

test "a round can be shifted to negative times" {
  route = shifted(round_one().route, 0, 6, -1000)
  expect window(route.stops[1]) == (-980, -960)
  expect numbers(route.summary()) == (176, 76, 52, -970, -970)
}

test "putting C back makes the round feasible" {
  route = shifted(round_one().route, 3, 4, 70)
  expect window(route.stops[3]) == (120, 140)
  expect route.summary().is_feasible()
  expect numbers(route.summary()) == (139, 39, 0, 30, 30)
}

test "bringing A and B forward is allowed, though it leaves lateness" {
  route = shifted(round_one().route, 1, 3, -30)
  expect window(route.stops[1]) == (-10, 10) and window(route.stops[2]) == (70, 90)
  expect numbers(route.summary()) == (176, 76, 22, 0, 0)
}

test "the first and last stops are shifted apart, though they're the same depot" {
  first = shifted(round_one().route, 0, 1, 35)
  expect window(first.stops[0]) == (35, 335) and window(first.stops[5]) == (0, 300)
  expect numbers(first.summary()) == (176, 76, 57, 35, 35)

  last = shifted(round_one().route, 5, 6, -150)
  expect window(last.stops[0]) == (0, 300) and window(last.stops[5]) == (-150, 150)
  expect numbers(last.summary()) == (176, 76, 56, 30, 30)
}

test "a shift of 0 changes nothing" {
  expect shifted(round_one().route, 2, 5, 0) == round_one().route
}

test "stretches are read and rearranged with their shifted windows" {
  var one = round_one()
  expect numbers(one.route.try_shift(3, 4, 70)) == (139, 39, 0, 30, 30)
  one.shift(3, 4, 70)
  expect numbers(one.stretch(1, 4)) == (92, 39, 0, 40, 40)
  expect numbers(one.stretch_backwards(1, 4)) == (53, 0, 123, 120, 120)

  expect numbers(one.try_move(3, 4, 2, [15, 16, 17])) == (167, 55, 26, 30, 30)
  one.move(3, 4, 2, [15, 16, 17])
  expect numbers(one.route.summary()) == (167, 55, 26, 30, 30)
}

test "a route of one stop can be shifted" {
  expect shifted(Route([Stop(5, 0, 9)], []), 0, 1, 3) == Route([Stop(5, 3, 12)], [])
}

test "a side of a window that has no limit still has none" {
  offset = each(1440, -1440)
  route = Route([Stop(0), Stop(5, closes: 60), Stop(5, opens: 90), Stop(0)], [0, 7, 0])
  moved = shifted(route, 0, 4, offset)
  expect moved.stops
    == [Stop(0), Stop(5, closes: 60 + offset), Stop(5, opens: 90 + offset), Stop(0)]
  expect shifted(moved, 0, 4, -offset) == route
}

test "a limit can't leave Int's range, or land where it would mean no limit" {
  route = Route([Stop(0, -9, 9), Stop(0, bottom + 5, top - 5)], [0])
  expect_refused([IndexedRoute(route)], :shift(0, 2, each(5, 6, top, -5, -6, bottom)))
}

test "a closing time is a limit unless it's the very top of Int's range" {
  limited = Route([named('D'), Stop(0, 0, top - 1)], [10])
  expect_refused([IndexedRoute(limited)], :shift(0, 2, 1440))
  expect numbers(shifted(limited, 0, 2, -1440).summary()) == (10, 0, 0, -1440, -1140)

  unlimited = shifted(Route([named('D'), Stop(0, 0, top)], [10]), 0, 2, 1440)
  expect numbers(unlimited.summary()) == (10, 0, 0, 1440, 1740)
  expect unlimited.stops[1] == Stop(0, opens: 1440)
}

test "a limit can go as far as a stop can hold it, and back" {
  (stop, offset, expected) = each(
    (Stop(0, bottom + 5, top - 5), 4, (bottom + 9, top - 1)),
    (Stop(0, bottom + 5, top - 5), -4, (bottom + 1, top - 9)),
    (Stop(0, opens: 0), top, (top, top)),
    (Stop(0, closes: -1), -top, (bottom, bottom)),
  )
  moved = shifted(Route([stop], []), 0, 1, offset)
  expect window(moved.stops[0]) == expected
  expect shifted(moved, 0, 1, -offset) == Route([stop], [])
}

test "a shift whose windows fit is refused if its waiting or lateness doesn't" {
  route = Route([Stop(0, -4 * huge, -4 * huge), Stop(0, 4 * huge, 4 * huge)], [0])
  expect_refused([IndexedRoute(route)], :shift(1, 2, 2 * huge))
  expect_refused([IndexedRoute(Route(route.stops.reversed(), [0]))], :shift(0, 1, 2 * huge))
  expect shifted(route, 0, 2, 2 * huge).summary().waiting == 8 * huge
}

// Returns whether the shift was made. If so, shifting back has to undo it.
fn compare_shift(edit rounds: List<IndexedRoute>, from: Int, to: Int, offset: Int) -> Bool {
  before = copy rounds[0]
  if not compare(edit rounds, :shift(from, to, offset)) { return false }
  if offset != bottom {
    expect changed(rounds[0], :shift(from, to, -offset)) == before
  }

  true
}

fn random_offset(edit dice: Dice) -> Int {
  size = dice.pick([dice.span(), dice.span(), 1 << 31, 1 << 62])
  if dice.roll(0, 1) == 0 { size } else { -size }
}

test "shifts of every stretch of a short route agree with the model, one after another" {
  set_time_limit(120s)
  var made = 0, refused = 0
  for seed in 0..200 {
    var dice = Dice(:scattered, seed)
    var rounds: List<IndexedRoute> = [indexed(dice.route(2 + seed % 7))]
    count = rounds[0].size()
    for from in 0..count {
      for to in from + 1..=count {
        is_made = compare_shift(edit rounds, from, to, random_offset(edit dice))
        if is_made { made += 1 } else { refused += 1 }
      }
    }
  }

  expect made > 1000 and refused > 200
}

test "shifts of a generated route agree with the model" (seed: u32, size: u8, offset: Int) {
  var dice = Dice(each(Mix.all), seed)
  var rounds: List<IndexedRoute> = [indexed(dice.route(Int(size) % 40))]
  count = rounds[0].size()
  for each_offset in [random_offset(edit dice), offset, random_offset(edit dice)] {
    from = dice.roll(0, count - 1)
    _ = compare_shift(edit rounds, from, dice.roll(from + 1, count), each_offset)
  }
}
