// Inserts, removes and replaces stops, on routes whose numbers are ordinary, or near the limits of
// 32 or 64 bits.

import time_windows { IndexedRoute, Route, Run, Span, Stop }
import ./changes { Change, changed, compare, indexed }
import ./dice { Dice, Mix }
import ./rounds { named, numbers, round, round_one, round_two }
import ./route_model { ModelRun }

test "removing no stops changes just one leg" {
  one = changed(round_one(), :remove(2, 2, 70))
  expect one == round("DABCED", [10, 70, 12, 13, 14])
  expect numbers(one.route.summary()) == (196, 37, 52, 10, 10)
  expect numbers(one.stretch(1, 3)) == (90, 0, 0, 20, 40)
  expect numbers(one.stretch_backwards(1, 3)) == (90, 0, 140, 100, 100)
}

test "replacing no stops inserts the new ones" {
  two = changed(round_two(), :replace(2, 2, [named('A'), named('C')], [9, 15, 4]))
  expect two == round("DPACQRF", [5, 9, 15, 4, 7, 8])
  expect numbers(two.route.summary()) == (142, 59, 0, 21, 21)
}

// The simplest call that puts `stops` in place of `from..to`.
fn replacement(from: Int, to: Int, stops: [Stop], legs: [Span]) -> Change {
  if stops.is_empty() { return :remove(from, to, legs[0]) }
  if stops.size == 1 and from == to { return :insert(from, legs[0], stops[0], legs[1]) }
  :replace(from, to, stops, legs)
}

fn compare_changes(mix: Mix, seed: Int, size: Size, count: Int) {
  var dice = Dice(mix, seed)
  var rounds: List<IndexedRoute> = [indexed(dice.route(size))]
  for _ in 0..count {
    before = copy rounds[0].route
    from = dice.roll(1, before.stops.size - 1)
    added = dice.pick([0, 1, 1, 2, 3])
    to = min(from + dice.pick([0, 0, 1, 1, 2, 4]), before.stops.size - 1)
    stops = List.filled_by(added, _ => dice.stop(from))
    _ = compare(edit rounds, replacement(from, to, stops, dice.spans(added + 1)))

    // Taking a change back brings a route from extreme numbers to ordinary ones.
    if rounds[0].route != before and dice.chance(0.4) {
      undoing = replacement(from, from + added, before.stops[from..to], before.legs[from - 1..to])
      expect compare(edit rounds, undoing)
    }
  }
}

test "any join is the same as the model's" (a: Run, travel: Span, b: Run) {
  joined: ModelRun? = ModelRun(a.join(travel, b)) catch _ { none }
  model: ModelRun? = ModelRun(a).join(travel, ModelRun(b)) catch _ { none }
  expect joined == model
}

test "generated routes change as the model's do" (seed: u32, size: u8) {
  compare_changes(each(Mix.all), seed, 2 + Int(size), 6)
}

test "a total may outgrow 32 bits just as a window absorbs a change" {
  // The second stop finishes at 100 however late it is, and the last is already very late.
  top32 = (1 << 31) - 1
  stops = [Stop(0, 0, 0), Stop(0, 100, 100), Stop(0, 200 - top32, 200 - top32)]
  late = changed(IndexedRoute(Route(stops, [0, 0])), :remove(1, 1, 300))
  expect late.route.summary().lateness == top32 + 100
}

// This seed was picked for the case above, though it doesn't make `follow_first` give up.
test "one chosen route changes as the model's does" { compare_changes(:paced, 2, 71, 6) }

test "short routes change as the model's do" {
  set_time_limit(120s)
  for seed in 0..600 { compare_changes(:paced, seed, 2 + seed % 40, 12) }
}

test "long routes change as the model's do" {
  set_time_limit(120s)
  for seed in 0..120 { compare_changes(:paced, seed, 600, 8) }
}

test "a route can be a key, however it was reached" {
  depot = Stop(0, 0, 100)
  var route = Route([depot, depot], [0])
  seen = Set.of([route])
  route.insert(1, 1 << 40, Stop(5), 2)
  expect not seen.has(route)
  route.remove(1, 2, 0)
  expect seen.has(route)
}
