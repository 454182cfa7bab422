// Times indexing a route, and reading, trying and rearranging its stretches at random positions.

import random
import time_windows { IndexedRoute, Route, Run, Span, Stop }

const trials = 1_000_000

fn report(name: Str, start: MonotonicTime, count: Int) {
  each_time = (Clock.monotonic() - start).float_seconds() * 1e9 / F64(count)
  Console.print("  {each_time.to_fixed(1)} ns {name}")
}

// This uses the whole summary, so that none of the work can be left out.
fn digest(run: Run) -> Int {
  run.duration ^ run.waiting ^ run.lateness ^ run.earliest_start ^ run.latest_start
}

// Three different positions, in order.
fn random_cuts(edit rng: random.Rng, size: Int) -> (Int, Int, Int) {
  cuts = List.filled_by(3, _ => 1 + rng.below(size - 3)).sorted()
  (cuts[0], cuts[1] + 1, cuts[2] + 2)
}

fn time_route(edit rng: random.Rng, size: Size) {
  stops = List.filled_by(size, position => {
    opens = position * 30 + rng.below(200)
    Stop(rng.below(30), opens, opens + rng.below(400))
  })

  plain = Route(stops, List<Span>.filled_by(size - 1, _ => rng.below(30)))
  cuts = List.filled_by(trials, _ => random_cuts(edit rng, size))
  Console.print("{size.with_commas()} stops:")

  var start = Clock.monotonic(), checksum = 0
  var round = IndexedRoute(plain)
  report("a stop to index", start, size)

  start = Clock.monotonic()
  for (from, _, to) in cuts { checksum ^= digest(round.stretch(from, to)) }
  report("to read a stretch", start, trials)

  start = Clock.monotonic()
  for (from, to, before) in cuts {
    checksum ^= digest(round.try_move(from, to, before, [5, 6, 7]))
  }

  report("to try moving a stretch", start, trials)

  start = Clock.monotonic()
  changes = cuts[..10_000_000 / size]
  for (from, to, before) in changes { round.move(from, to, before, [5, 6, 7]) }
  report("a stop to move a stretch", start, changes.size * size)
  Console.print("  (checksum {checksum ^ digest(round.route.summary())})")
}

fn main() {
  var rng = random.new(1)
  for size in [40, 1000, 10_000, 1_000_000] { time_route(edit rng, size) }
}
