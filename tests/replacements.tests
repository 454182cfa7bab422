// Inserts, removes and replaces stops, on routes whose numbers are ordinary, or near the limits of
// 32 or 64 bits.

import time_windows { IndexedRoute, Route, Run, Span, Stop }
import ./changes { Change, compare, indexed }
import ./dice { Dice, Mix }
import ./route_model { ModelRun }

// The simplest call that puts `stops` in place of `from..to`.
fn replacement(from: Int, to: Int, stops: [Stop], legs: [Span]) -> Change {
  if stops.is_empty() { return :remove(from, to, legs[0]) }
  if stops.size == 1 and from == to { return :insert(from, legs[0], stops[0], legs[1]) }
  :replace(from, to, stops, legs)
}

fn compare_changes(mix: Mix, seed: Int, size: Size, count: Int) {
  var dice = Dice(mix, seed)
  var rounds: List<IndexedRoute> = [indexed(dice.route(size))]
  for _ in 0..count {
    before = copy rounds[0].route
    from = dice.roll(1, before.stops.size - 1)
    added = dice.pick([0, 1, 1, 2, 3])
    to = min(from + dice.pick([0, 0, 1, 1, 2, 4]), before.stops.size - 1)
    stops = List.filled_by(added, _ => dice.stop(from))
    _ = compare(edit rounds, replacement(from, to, stops, dice.spans(added + 1)))

    // Taking a change back brings a route from extreme numbers to ordinary ones.
    if rounds[0].route != before and dice.chance(0.4) {
      undoing = replacement(from, from + added, before.stops[from..to], before.legs[from - 1..to])
      expect compare(edit rounds, undoing)
    }
  }
}

test "any join is the same as the model's" (a: Run, travel: Span, b: Run) {
  joined: ModelRun? = ModelRun(a.join(travel, b)) catch _ { none }
  model: ModelRun? = ModelRun(a).join(travel, ModelRun(b)) catch _ { none }
  expect joined == model
}

test "generated routes change as the model's do" (seed: u32, size: u8) {
  compare_changes(each(Mix.all), seed, 2 + Int(size), 6)
}

test "a total may outgrow 32 bits just as a window absorbs a change" {
  compare_changes(:paced, 2, 71, 6)
}

test "short routes change as the model's do" {
  set_time_limit(120s)
  for seed in 0..600 { compare_changes(:paced, seed, 2 + seed % 40, 12) }
}

test "long routes change as the model's do" {
  set_time_limit(120s)
  for seed in 0..120 { compare_changes(:paced, seed, 600, 8) }
}

test "a route can be a key, however it was reached" {
  depot = Stop(0, 0, 100)
  var route = Route([depot, depot], [0])
  seen = Set.of([route])
  route.insert(1, 1 << 40, Stop(5), 2)
  expect not seen.has(route)
  route.remove(1, 2, 0)
  expect seen.has(route)
}
