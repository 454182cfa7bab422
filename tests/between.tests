// Exchanges stretches and swaps tails between two routes.

import time_windows { IndexedRoute }
import ./changes { Change, both_changed, compare, expect_refused, indexed, modeled }
import ./dice { Dice, Mix }
import ./rounds { numbers, round, round_one, round_two }

test "two stretches are exchanged" {
  (one, two) = both_changed(round_one(), round_two(), :exchange(2, 3, [9, 4], 2, 3, [20, 25]))
  expect one == round("DAQCED", [10, 9, 4, 13, 14]) and two == round("DPBRF", [5, 20, 25, 8])
  expect numbers(one.route.summary()) == (124, 39, 0, 30, 30)
  expect numbers(two.route.summary()) == (138, 60, 0, 25, 25)
}

test "an exchange with an empty stretch moves stops across" {
  (one, two) = both_changed(round_one(), round_two(), :exchange(2, 3, [15], 3, 3, [20, 25]))
  expect one == round("DACED", [10, 15, 13, 14]) and two == round("DPQBRF", [5, 6, 20, 25, 8])
  expect numbers(one.route.summary()) == (124, 42, 0, 30, 30)
  expect numbers(two.route.summary()) == (138, 49, 0, 25, 25)
}

test "an empty round may give nothing, and take all of another's stops" {
  (one, two) = both_changed(round("DD", [0]), round_two(), :exchange(1, 1, [5, 9], 1, 4, [3]))
  expect one == round("DPQRD", [5, 6, 7, 9]) and two == round("DF", [3])
  expect numbers(one.route.summary()) == (139, 97, 0, 25, 25)
  expect numbers(two.route.summary()) == (3, 0, 0, 0, 187)
}

test "a tail takes the last stop with it" {
  (one, two) = both_changed(round_one(), round_two(), :swap_tails(3, 20, 3, 4))
  expect one == round("DABRF", [10, 11, 20, 8]) and two == round("DPQCED", [5, 6, 4, 13, 14])
  expect numbers(one.route.summary()) == (133, 59, 0, 30, 30)
  expect numbers(two.route.summary()) == (129, 57, 0, 25, 25)
}

test "a tail may be just the last stop" {
  (one, two) = both_changed(round_one(), round_two(), :swap_tails(5, 60, 4, 20))
  expect one == round("DABCEF", [10, 11, 12, 13, 60]) and two == round("DPQRD", [5, 6, 7, 20])
  expect numbers(one.route.summary()) == (222, 76, 62, 30, 30)
  expect numbers(two.route.summary()) == (150, 97, 0, 25, 25)
}

test "a tail takes its limits with it" {
  (opening, closing) = (round("XOX", [10, 20]), round("XKX", [5, 15]))
  (one, two) = both_changed(opening, closing, :swap_tails(2, 25, 1, 0))
  expect one == round("XOKX", [10, 25, 15]) and two == round("XX", [0])
  expect numbers(one.route.summary()) == (110, 0, 0, 470, 535)
  expect numbers(two.route.summary()) == (0, 0, 0, none, none)
}

test "a trial that's given the same route twice answers for two copies" {
  var one = round_one()
  tried = one.try_exchange(2, 3, [15, 12], one, 3, 4, [12, 17])
  expect numbers(tried.0) == (141, 37, 2, 15, 15) and numbers(tried.1) == (143, 39, 2, 30, 30)

  expect tried == one.try_exchange(2, 3, [15, 12], round_one(), 3, 4, [12, 17])
  expect one.try_swap_tails(2, 15, one, 3, 12) == one.try_swap_tails(2, 15, round_one(), 3, 12)

  // Swapping the same two stops within the route is another change.
  expect numbers(one.try_swap(2, 3, 3, 4, [15, 12, 17])) == (124, 16, 0, 30, 30)
  one.swap(2, 3, 3, 4, [15, 12, 17])
  expect numbers(one.route.summary()) == (124, 16, 0, 30, 30)
}

test "if either route would be too large, both are left as they were" {
  change = each(
    Change.swap_tails(3, Int.max_value(), 3, 4),
    :swap_tails(3, 20, 3, Int.max_value()),
    :exchange(2, 3, [Int.max_value(), 4], 2, 3, [20, 25]),
    :exchange(2, 3, [9, 4], 2, 3, [20, Int.max_value()]),
  )
  expect_refused([round_one(), round_two()], change)
}

fn random_change(edit dice: Dice, size: Int, other_size: Int) -> Change {
  (from, other_from) = (dice.roll(1, size - 1), dice.roll(1, other_size - 1))
  (to, other_to) = (dice.roll(from, size - 1), dice.roll(other_from, other_size - 1))
  if dice.roll(1, 4) == 1 or (from == to and other_from == other_to) {
    return :swap_tails(from, dice.span(), other_from, dice.span())
  }

  seams = dice.spans(1 + Int(other_from < other_to))
  :exchange(from, to, seams, other_from, other_to, dice.spans(1 + Int(from < to)))
}

// Returns how many of the two routes fitted, for each change.
fn compare_changes(mix: Mix, seed: Int, size: Int, count: Int) -> List<Int> {
  var dice = Dice(mix, seed), fitted = List<Int>()
  (one, two) = (dice.route(size), dice.route(dice.roll(0, size)))
  var rounds: List<IndexedRoute> = [indexed(one), indexed(two)]
  for _ in 0..count {
    change = random_change(edit dice, rounds[0].size(), rounds[1].size())
    expected = change.on_models(rounds.map(each_round => modeled(each_round)))
    fitted.push(expected.count(model => model is not none))
    _ = compare(edit rounds, change)
  }

  fitted
}

test "changes between generated routes agree with the model" (seed: u32, size: u8) {
  _ = compare_changes(each(Mix.all), seed, Int(size) % 30, 4)
}

test "changes between short routes agree with the model, whether both, one or neither would fit" {
  set_time_limit(120s)
  var fitted = List<Int>()
  for seed in 0..400 {
    fitted += compare_changes(:scattered, seed, 2 + seed % 9, 20)
  }

  for count in 0..=2 { expect fitted.count(each_count => each_count == count) > 10 }
}
