// Reads stretches, and compares them with replays of their stops.

import time_windows { IndexedRoute, Overflow, Route, Run, Stop }
import ./changes { compare, expect_same, indexed }
import ./dice { Dice, Mix }
import ./rounds { huge, numbers, one_way_round, round_one, round_two }

test "a stretch reads forwards and backwards, and follows a removal" {
  var one = round_one()
  expect numbers(one.stretch(0, 6)) == (176, 76, 52, 30, 30)
  expect numbers(round_two().stretch(0, 5)) == (138, 97, 0, 25, 25)
  expect numbers(one.stretch(1, 4)) == (92, 39, 52, 40, 40)
  expect numbers(one.stretch_backwards(1, 4)) == (61, 8, 81, 70, 70)
  expect numbers(one.stretch(2, 3)) == (10, 0, 0, 100, 120)
  expect numbers(one.stretch_backwards(2, 3)) == (10, 0, 0, 100, 120)

  one.remove(2, 3, 15)
  expect numbers(one.stretch(1, 4)) == (100, 42, 0, 40, 40)
}

test "a route of one stop has one stretch" {
  round = IndexedRoute(Route([Stop(5, 0, 9)], []))
  expect round.stretch(0, 1) == Run(Stop(5, 0, 9))
  expect round.stretch_backwards(0, 1) == Run(Stop(5, 0, 9))
}

test "a stretch that's too large backwards makes nothing else fail" {
  var round = one_way_round()
  expect numbers(round.route.summary()) == (8 * huge, 6 * huge, 0, -4 * huge, -4 * huge)
  expect round.stretch(1, 3) == round.route.summary()
  expect round.stretch_backwards(1, 3) fails Overflow {}
  expect round.stretch_backwards(0, 2) succeeds
  expect round.stretch_backwards(2, 4) succeeds

  round.insert(3, 0, Stop(0), 0)
  round.replace(2, 3, [Stop(0)], [0, 0])
  expect round.stretch_backwards(0, 5) succeeds
}

fn compare_stretches(mix: Mix, seed: Int, size: Int) {
  var dice = Dice(mix, seed)
  model = dice.route(size)
  var rounds: List<IndexedRoute> = [indexed(model)]
  expect_same(rounds[0], model)

  for _ in 0..4 {
    last = rounds[0].size() - 1
    from = dice.roll(1, last)
    to = dice.roll(from, min(from + 3, last))
    stops = List.filled_by(dice.roll(0, 3), _ => dice.stop(from))
    _ = compare(edit rounds, :replace(from, to, stops, dice.spans(stops.size + 1)))
  }
}

test "every stretch of a generated route reads as a replay does" (seed: u32, size: u8) {
  compare_stretches(each(Mix.all), seed, Int(size) % 40)
}

test "every stretch reads as a replay does, after changes that are made or refused" {
  set_time_limit(120s)
  for seed in 0..300 { compare_stretches(:scattered, seed, seed % 20) }
  for seed in 0..12 { compare_stretches(:scattered, seed, 140) }
}

test "an indexed route can be a key, however it was reached" {
  var one = round_one()
  seen = Set.of([one])
  one.insert(1, 1 << 40, Stop(5), 2)
  expect not seen.has(one)
  one.remove(1, 2, 10)
  expect seen.has(one)
}
