// Draws stops, travel times and routes for the tests. The same seed always gives the same ones.

import random
import time_windows { Span, Stop }
import ./route_model { ModelRoute }

// What sort of numbers are drawn. A new test should usually try `each(Mix.all)`.
pub type Mix =
  // Windows are in no order, and some sides have no limit. With the largest units, a few stops add
  // up to more than an Int, so many changes are refused.
  | scattered

  // Windows follow the route, as a planner's do, so they absorb changes. Some times are near the
  // limits of 32 or 64 bits, where a route changes how it keeps its summaries.
  | paced

const top32 = (1 << 31) - 1
const odd_spans = [top32 / 2, top32 - 9000, top32, top32 + 1, 1 << 32, 1 << 62, Int.max_value()]

const odd_times = [
  Int.min_value(),
  -1 << 62,
  -top32 - 2,
  -top32 - 1,
  top32,
  top32 + 1,
  Int.max_value(),
]

pub type Dice {
  rng: random.Rng,
  mix: Mix,
  unit: Int = 1,

  // Paced windows open from `origin` on, about `pace` units apart. Of every 100 paced numbers,
  // about `oddness` are extreme.
  origin: Int = 0,
  pace: Int = 0,
  oddness: Int = 0,
}

pub fn Dice.new(mix: Mix, seed: Int) -> Dice {
  var dice = Dice { rng: random.new(seed), mix }
  match mix {
    :scattered => dice.unit = dice.pick([1, 60, 10_000_000, 1 << 52, 1 << 55, 1 << 56])
    :paced => {
      dice.origin = dice.pick([0, 0, 0, -9000, top32 - 9000, -top32 - 900, 1 << 41])
      dice.unit = dice.pick([1, 1, 60, 60, 200_000, 4_000_000])
      dice.pace = dice.pick([0, 12, 17, 30])
      dice.oddness = dice.pick([0, 0, 1, 5, 30])
    }
  }

  dice
}

// A number from `low` to `high`, including both.
pub fn Dice.roll(edit self, low: Int, high: Int) -> Int { low + @rng.below(high - low + 1) }

pub fn Dice.pick(edit self, choices: [Int]) -> Int { choices[@rng.below(choices.size)] }

pub fn Dice.chance(edit self, probability: F64) -> Bool { @rng.chance(probability) }

fn Dice.is_odd(edit self) -> Bool { @roll(1, 100) <= @oddness }

pub fn Dice.span(edit self) -> Span {
  match @mix {
    :scattered => if @roll(1, 20) == 1 { Int.max_value() } else { @roll(0, 6) * @unit }
    :paced => if @is_odd() { @pick(odd_spans) } else { @roll(0, 17) * @unit }
  }
}

pub fn Dice.spans(edit self, count: Size) -> List<Span> {
  List<Span>.filled_by(count, _ => @span())
}

// A stop that's meant for this position in a route.
pub fn Dice.stop(edit self, position: Int) -> Stop {
  match @mix {
    :scattered => @scattered_stop()
    :paced => @paced_stop(position)
  }
}

// A route of up to `size` stops, and at least two.
pub fn Dice.route(edit self, size: Int) -> ModelRoute {
  match @mix {
    :scattered => @scattered_route(size)
    :paced => @paced_route(max(size, 2))
  }
}

fn Dice.scattered_stop(edit self) -> Stop {
  opens = @roll(-50, 50) * @unit
  Stop(
    @roll(0, 3) * @unit,
    if @roll(1, 8) == 1 { Int.min_value() } else { opens },
    if @roll(1, 8) == 1 { Int.max_value() } else { opens + @roll(0, 30) * @unit },
  )
}

// It leaves out the stops that would make it too large.
fn Dice.scattered_route(edit self, size: Int) -> ModelRoute {
  var model = ModelRoute([Stop(0), @scattered_stop()], [0])
  if @roll(0, 1) == 0 { model = ModelRoute([@scattered_stop(), Stop(0)], [0]) }
  for _ in 2..size {
    at = @roll(1, model.stops.size - 1)
    model = model.replaced(at, at, [@scattered_stop()], @spans(2)) else continue
  }

  model
}

fn Dice.paced_stop(edit self, position: Int) -> Stop {
  var opens = @origin + (position * @pace + @roll(0, 59)) * @unit
  var closes = opens + @roll(0, 179) * @unit
  if @is_odd() { opens = @pick(odd_times) }
  if @is_odd() { closes = @pick(odd_times) }
  Stop(@span(), min(opens, closes), max(opens, closes))
}

// It starts with no extreme numbers, so it always fits. Each end may have a few stops whose windows
// have no limit on one side, or on both.
fn Dice.paced_route(edit self, size: Size) -> ModelRoute {
  oddness = replace(edit @oddness, 0)
  var stops = List.filled_by(size, position => @paced_stop(position))
  legs = @spans(size - 1)
  @oddness = oddness

  open_ends = @pick([0, 0, 1, 3])
  for i, edit stop in stops {
    if min(i, size - 1 - i) >= open_ends { continue }
    opens = @pick([Int.min_value(), stop.opens])
    stop = Stop(stop.duration, opens, @pick([stop.closes, Int.max_value()]))
  }

  ModelRoute(stops, legs)
}
