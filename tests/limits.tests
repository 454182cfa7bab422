// Asks whether a run's recommended range has an earliest start, and whether it has a latest.

import time_windows { IndexedRoute, Overflow, Route, Run, Span, Stop }
import ./dice { Dice }
import ./rounds { huge, numbers }

test "with no closing time, there's no latest start" {
  visit = Stop(30, opens: 480)
  var route = Route([Stop(0), visit, Stop(0)], [0, 0])
  expect numbers(route.summary()) == (30, 0, 0, 480, none)
  expect route.summary().latest_start == 9223372036854775777

  expect numbers(route.try_shift(0, 3, 1440)) == (30, 0, 0, 1920, none)
  route.shift(0, 3, 1440)
  expect numbers(route.summary()) == (30, 0, 0, 1920, none)

  expect numbers(Run(visit)) == (30, 0, 0, 480, none)
  expect Run(visit).starting_at(9223372036854775807) fails Overflow {}
}

test "with no opening time, there's no earliest start" {
  route = Route([Stop(0), Stop(30, closes: 600), Stop(0)], [0, 0])
  expect numbers(route.summary()) == (30, 0, 0, none, 600)
}

test "the limits come and go with the only stop that has a window" {
  var route = Route([Stop(0), Stop(30), Stop(0)], [10, 20])
  expect numbers(route.summary()) == (60, 0, 0, none, none)

  visit = Stop(15, 540, 600)
  expect numbers(route.try_insert(2, 5, visit, 20)) == (80, 0, 0, 495, 555)
  route.insert(2, 5, visit, 20)
  expect numbers(route.summary()) == (80, 0, 0, 495, 555)

  expect numbers(route.try_remove(2, 3, 20)) == (60, 0, 0, none, none)
  route.remove(2, 3, 20)
  expect numbers(route.summary()) == (60, 0, 0, none, none)
}

test "the two limits may come from different stops, feasible or not" {
  (opening, closing) = (Run(Stop(10, opens: 100)), Run(Stop(10, closes: 50)))
  expect numbers(opening.join(5, closing)) == (25, 0, 65, 100, 100)
  expect numbers(closing.join(5, opening)) == (60, 35, 0, 50, 50)
}

test "a stretch has only the limits of its own stops, in either direction" {
  stops = [Stop(0), Stop(10, opens: 100), Stop(10, closes: 500), Stop(0)]
  round = IndexedRoute(Route(stops, [5, 6, 7]))
  expect numbers(round.route.summary()) == (38, 0, 0, 95, 479)
  expect numbers(round.stretch(0, 2)) == (15, 0, 0, 95, none)
  expect numbers(round.stretch_backwards(0, 2)) == (15, 0, 0, 100, none)
  expect numbers(round.stretch(2, 4)) == (17, 0, 0, none, 500)
  expect numbers(round.stretch_backwards(2, 4)) == (17, 0, 0, none, 493)
}

test "a real limit is still one at the largest sizes that are exact" {
  wide = Run(Stop(0, -huge, huge))
  expect numbers(wide) == (0, 0, 0, -huge, huge)
  expect numbers(Run(Stop(0)).join(huge, wide)) == (huge, 0, 0, -2 * huge, 0)
}

test "the longest travel that's exact doesn't make a limit" {
  expect numbers(Run(Stop(0)).join(huge, Run(Stop(0)))) == (huge, 0, 0, none, none)
}

test "beyond those sizes, a start is a limit unless it's past 4 × 10^18 on its own side" {
  edge = 4 * huge
  expect numbers(Run(Stop(0, -edge, edge))) == (0, 0, 0, -edge, edge)
  expect numbers(Run(Stop(0, -edge - 1, edge + 1))) == (0, 0, 0, none, none)
  expect numbers(Run(Stop(0, opens: 5 * huge))) == (0, 0, 0, 5 * huge, none)
  expect numbers(Run(Stop(0, closes: -5 * huge))) == (0, 0, 0, none, -5 * huge)
  expect Run(Stop(0)).join(6 * huge, Run(Stop(0))).has_latest_start()
}

// Says nothing of a run that's beyond the sizes that are exact.
fn expect_limits_of(stops: [Stop], run: Run) {
  if max(run.duration, run.lateness) > huge { return }
  expect run.has_earliest_start() == stops.any(stop => stop.opens != Int.min_value())
  expect run.has_latest_start() == stops.any(stop => stop.closes != Int.max_value())
}

test "every run of three stops at the largest exact sizes has just the limits of its stops" {
  var choices = List<Stop>()
  for opens in [Int.min_value(), -huge, 0, huge] {
    for closes in [-huge, 0, huge, Int.max_value()] {
      if opens <= closes { choices.push(Stop(0, opens, closes)) }
    }
  }

  legs = each([0, 0], [1, 1], [huge, 0], [0, huge], [huge / 2, huge / 2])
  for a in choices {
    for b in choices {
      for c in choices {
        expect_limits_of([a, b, c], Run.of_stops([a, b, c], [legs[0], legs[1]]))
      }
    }
  }
}

// Most sides of these windows have no limit, so that many stretches have none.
fn sparse_stop(edit dice: Dice, unit: Int) -> Stop {
  opens = dice.roll(-50, 30) * unit
  Stop(
    dice.roll(0, 3) * unit,
    if dice.roll(1, 4) == 1 { opens } else { Int.min_value() },
    if dice.roll(1, 4) == 1 { opens + dice.roll(0, 20) * unit } else { Int.max_value() },
  )
}

test "readings and trials have just the limits of their stops" (seed: Int) {
  var dice = Dice(:scattered, seed)
  unit = dice.pick([1, 40_000_000, huge / 50])
  stops = List.filled_by(dice.roll(2, 10), _ => sparse_stop(edit dice, unit))
  legs = List<Span>.filled_by(stops.size - 1, _ => dice.roll(0, 6) * unit)
  round = IndexedRoute(Route(stops, legs))
  extra = sparse_stop(edit dice, unit)

  for from in 0..stops.size {
    expect_limits_of(stops[..=from], round.route.beginning(from + 1))
    expect_limits_of(stops[from..], round.route.ending(from))
    for to in from + 1..=stops.size {
      expect_limits_of(stops[from..to], round.stretch(from, to))
      expect_limits_of(stops[from..to], round.stretch_backwards(from, to))
      if from == 0 or to == stops.size { continue }

      kept = stops[..from] + stops[to..]
      expect_limits_of(kept, round.route.try_remove(from, to, unit))
      expect_limits_of(kept + [extra], round.route.try_replace(from, to, unit, Run(extra), unit))
      expect_limits_of(stops, round.try_reverse(from, to, unit, unit))
    }
  }
}
