// Times preparing a route and trying insertions, for short routes and long ones.

import random
import time_windows { Route, Span, Stop }

const trials = 20_000_000

// The stop's window is somewhere near where a route would be after `position` stops.
fn random_stop(edit rng: random.Rng, position: Int) -> Stop {
  opens = position * 30 + rng.below(200)
  Stop(rng.below(30), opens, opens + rng.below(400))
}

fn nanoseconds_each(start: MonotonicTime, count: Int) -> Text {
  ((Clock.monotonic() - start).float_seconds() * 1e9 / F64(count)).to_fixed(1)
}

fn time_route(edit rng: random.Rng, size: Size) {
  var stops = List<Stop>(), legs = List<Span>(), candidates = List<Stop>()
  for position in 0..size { stops.push(random_stop(edit rng, position)) }
  for _ in 1..size { legs.push(rng.below(30)) }
  for _ in 0..trials / size { candidates.push(random_stop(edit rng, rng.below(size))) }

  preparing = Clock.monotonic()
  route = Route(stops, legs)
  Console.print(
    "{size.with_commas()} stops: {nanoseconds_each(preparing, size)} ns a stop to prepare"
  )

  // The checksum uses the whole summary, so that none of the work can be left out.
  trying = Clock.monotonic()
  var checksum = 0
  for stop in candidates {
    for at in 1..size {
      run = route.try_insert(at, route.legs[at - 1], stop, 10)
      checksum ^= run.duration ^ run.waiting ^ run.lateness ^ run.earliest_start ^ run.latest_start
    }
  }

  each_trial = nanoseconds_each(trying, candidates.size * (size - 1))
  Console.print("  {each_trial} ns to try an insertion (checksum {checksum})")
}

fn main() {
  var rng = random.new(1)
  for size in [100, 10_000, 1_000_000] { time_route(edit rng, size) }
}
