// Routes for the tests of stretches: two that are worked out by hand, and random ones.

import random
import time_windows { IndexedRoute, Overflow, Route, Run, Span, Stop }
import ./route_model { ModelRoute, ModelRun }

table named(letter: Char) -> Stop {
  'D'  => Stop(0, 0, 300)
  'A'  => Stop(10, 20, 40)
  'B'  => Stop(10, 100, 120)
  'C'  => Stop(10, 50, 70)
  'E'  => Stop(10, 130, 200)
  'P'  => Stop(5, 10, 30)
  'Q'  => Stop(5, 60, 90)
  'R'  => Stop(5, 150, 180)
  'F'  => Stop(0, 0, 190)
  else => panic("no stop has that name")
}

pub fn round(letters: Str, legs: [Span]) -> IndexedRoute {
  IndexedRoute(Route(letters.char_list().map(letter => named(letter)), legs))
}

pub fn round_one() -> IndexedRoute { round("DABCED", [10, 11, 12, 13, 14]) }
pub fn round_two() -> IndexedRoute { round("DPQRF", [5, 6, 7, 8]) }

pub const huge = 1_000_000_000_000_000_000

// Its middle two stops fit forwards, but would be too late backwards.
pub fn one_way_round() -> IndexedRoute {
  stops = [Stop(0), Stop(0, -4 * huge, -4 * huge), Stop(0, 4 * huge, 4 * huge), Stop(0)]
  IndexedRoute(Route(stops, [0, 2 * huge, 0]))
}

// The duration, waiting, lateness, and earliest and latest starts.
pub fn numbers(run: Run) -> (Int, Int, Int, Int, Int) {
  (run.duration, run.waiting, run.lateness, run.earliest_start, run.latest_start)
}

// Makes stops and travel times. With the largest units, a few stops add up to more than an Int.
pub type Dice { rng: random.Rng, unit: Int }

pub fn Dice.new(seed: Int) -> Dice {
  var rng = random.new(seed)
  unit = [1, 60, 10_000_000, 1 << 52, 1 << 55, 1 << 56][rng.below(6)]
  Dice { rng, unit }
}

// A number from `low` to `high`, including both.
pub fn Dice.roll(edit self, low: Int, high: Int) -> Int { low + @rng.below(high - low + 1) }

pub fn Dice.span(edit self) -> Span {
  if @roll(1, 20) == 1 { Int.max_value() } else { @roll(0, 6) * @unit }
}

pub fn Dice.spans(edit self, count: Size) -> List<Span> {
  List<Span>.filled_by(count, _ => @span())
}

pub fn Dice.stop(edit self) -> Stop {
  opens = @roll(-50, 50) * @unit
  Stop(
    @roll(0, 3) * @unit,
    if @roll(1, 8) == 1 { Int.min_value() } else { opens },
    if @roll(1, 8) == 1 { Int.max_value() } else { opens + @roll(0, 30) * @unit },
  )
}

// A route of up to `size` stops. It leaves out those that would make it too large.
pub fn Dice.route(edit self, size: Int) -> ModelRoute {
  var model = ModelRoute([Stop(0), @stop()], [0])
  if @roll(0, 1) == 0 { model = ModelRoute([@stop(), Stop(0)], [0]) }
  for _ in 2..size {
    at = @roll(1, model.stops.size - 1)
    model = model.replaced(at, at, [@stop()], @spans(2)) catch _ { continue }
  }

  model
}

pub fn indexed(model: ModelRoute) -> IndexedRoute { IndexedRoute(Route(model.stops, model.legs)) }

// Expects the same stops and legs, and that every stretch reads as a replay of it does.
pub fn expect_same(round: IndexedRoute, model: ModelRoute) {
  expect round.route.stops == model.stops and round.route.legs == model.legs
  expect round == indexed(model)

  for from, first in model.stops {
    var forwards = ModelRun(Run(first))
    var backwards: ModelRun? = forwards
    for to in from + 1..=model.stops.size {
      if to > from + 1 {
        (leg, last) = (model.legs[to - 2], ModelRun(Run(model.stops[to - 1])))
        forwards = forwards.join(leg, last)
        if backwards is some(rest) {
          backwards = last.join(leg, rest) catch _ { none }
        }
      }

      expect ModelRun(round.stretch(from, to)) == forwards
      if backwards is some(expected) {
        expect ModelRun(round.stretch_backwards(from, to)) == expected
      } else {
        expect round.stretch_backwards(from, to) fails Overflow {}
      }
    }
  }
}
