// Exchanges stretches and swaps tails between two routes.

import time_windows { IndexedRoute, Overflow, Run, Span }
import ./pieces { Piece, cut, expect_summary, put_together, seam_count }
import ./route_model { ModelRoute }
import ./changes { expect_same, indexed }
import ./dice { Dice, Mix }
import ./rounds { numbers, round, round_one, round_two }

// Each case has the positions in the first route, and then those in the second.
type Change = exchange(Int, Int, Int, Int) | swap_tails(Int, Int)

data Pair { one: IndexedRoute, two: IndexedRoute }

fn Pair.trial(self, change: Change, seams: [Span], other_seams: [Span]) -> (Run, Run)
    fails Overflow {
  match change {
    :exchange(a, b, c, d) => @one.try_exchange(a, b, seams, @two, c, d, other_seams)
    :swap_tails(a, b) => @one.try_swap_tails(a, seams[0], @two, b, other_seams[0])
  }
}

fn Pair.make(edit self, change: Change, seams: [Span], other_seams: [Span]) fails Overflow {
  match change {
    :exchange(a, b, c, d) => @one.exchange(a, b, seams, edit @two, c, d, other_seams)
    :swap_tails(a, b) => @one.swap_tails(a, seams[0], edit @two, b, other_seams[0])
  }
}

fn both_rounds() -> Pair { Pair { one: round_one(), two: round_two() } }

// Tries the change on rounds one and two, and then makes it.
fn changed_rounds(change: Change, seams: [Span], other_seams: [Span]) -> Pair {
  var pair = both_rounds()
  tried = pair.trial(change, seams, other_seams)
  pair.make(change, seams, other_seams)
  expect (pair.one.route.summary(), pair.two.route.summary()) == tried
  pair
}

test "two stretches are exchanged" {
  Pair { one, two } = changed_rounds(:exchange(2, 3, 2, 3), [9, 4], [20, 25])
  expect one == round("DAQCED", [10, 9, 4, 13, 14]) and two == round("DPBRF", [5, 20, 25, 8])
  expect numbers(one.route.summary()) == (124, 39, 0, 30, 30)
  expect numbers(two.route.summary()) == (138, 60, 0, 25, 25)
}

test "an exchange with an empty stretch moves stops across" {
  Pair { one, two } = changed_rounds(:exchange(2, 3, 3, 3), [15], [20, 25])
  expect one == round("DACED", [10, 15, 13, 14]) and two == round("DPQBRF", [5, 6, 20, 25, 8])
  expect numbers(one.route.summary()) == (124, 42, 0, 30, 30)
  expect numbers(two.route.summary()) == (138, 49, 0, 25, 25)
}

test "a tail takes the last stop with it" {
  Pair { one, two } = changed_rounds(:swap_tails(3, 3), [20], [4])
  expect one == round("DABRF", [10, 11, 20, 8]) and two == round("DPQCED", [5, 6, 4, 13, 14])
  expect numbers(one.route.summary()) == (133, 59, 0, 30, 30)
  expect numbers(two.route.summary()) == (129, 57, 0, 25, 25)
}

test "a trial that's given the same route twice answers for two copies" {
  var one = round_one()
  tried = one.try_exchange(2, 3, [15, 12], one, 3, 4, [12, 17])
  expect numbers(tried.0) == (141, 37, 2, 15, 15) and numbers(tried.1) == (143, 39, 2, 30, 30)

  copies = Pair { one: round_one(), two: round_one() }
  expect tried == copies.trial(:exchange(2, 3, 3, 4), [15, 12], [12, 17])
  expect one.try_swap_tails(2, 15, one, 3, 12) == copies.trial(:swap_tails(2, 3), [15], [12])

  // Swapping the same two stops within the route is another change.
  expect numbers(one.try_swap(2, 3, 3, 4, [15, 12, 17])) == (124, 16, 0, 30, 30)
  one.swap(2, 3, 3, 4, [15, 12, 17])
  expect numbers(one.route.summary()) == (124, 16, 0, 30, 30)
}

fn expect_refusal(change: Change, seams: [Span], other_seams: [Span]) {
  var pair = both_rounds()
  expect pair.trial(change, seams, other_seams) fails Overflow {}
  expect pair.make(change, seams, other_seams) fails Overflow {}
  expect pair == both_rounds()
}

test "if either route would be too large, both are left as they were" {
  expect_refusal(:swap_tails(3, 3), [Int.max_value()], [4])
  expect_refusal(:swap_tails(3, 3), [20], [Int.max_value()])
  expect_refusal(:exchange(2, 3, 2, 3), [Int.max_value(), 4], [20, 25])
  expect_refusal(:exchange(2, 3, 2, 3), [9, 4], [20, Int.max_value()])
}

// The pieces of both changed routes, in order.
fn Change.pieces(self, one: ModelRoute, two: ModelRoute) -> (List<Piece>, List<Piece>) {
  var (first, second) = match self {
    :exchange(a, b, c, d) => (cut(one, [a, b]), cut(two, [c, d]))
    :swap_tails(a, b) => (cut(one, [a]), cut(two, [b]))
  }

  swap(edit first[1], edit second[1])
  (first, second)
}

fn Dice.change(edit self, size: Int, other_size: Int) -> Change {
  (from, other_from) = (@roll(1, size - 1), @roll(1, other_size - 1))
  (to, other_to) = (@roll(from, size - 1), @roll(other_from, other_size - 1))
  if @roll(1, 4) == 1 or (from == to and other_from == other_to) {
    return :swap_tails(from, other_from)
  }

  :exchange(from, to, other_from, other_to)
}

// Returns how many of the two routes fitted, for each change.
fn compare_changes(mix: Mix, seed: Int, size: Int, count: Int) -> List<Int> {
  var dice = Dice(mix, seed), fitted = List<Int>()
  var one = dice.route(size), two = dice.route(dice.roll(0, size))
  var pair = Pair { one: indexed(one), two: indexed(two) }
  for _ in 0..count {
    change = dice.change(one.stops.size, two.stops.size)
    (first, second) = change.pieces(one, two)
    (seams, other_seams) = (dice.spans(seam_count(first)), dice.spans(seam_count(second)))
    (new_one, new_two) = (put_together(first, seams), put_together(second, other_seams))
    fitted.push(Int(new_one is not none) + Int(new_two is not none))

    if new_one is some(expected) and new_two is some(other_expected) {
      (run, other_run) = pair.trial(change, seams, other_seams)
      expect_summary(run, expected)
      expect_summary(other_run, other_expected)
      pair.make(change, seams, other_seams)
      (one, two) = (expected, other_expected)
    } else {
      expect pair.trial(change, seams, other_seams) fails Overflow {}
      expect pair.make(change, seams, other_seams) fails Overflow {}
    }

    expect_same(pair.one, one)
    expect_same(pair.two, two)
  }

  fitted
}

test "changes between generated routes agree with the model" (seed: u32, size: u8) {
  _ = compare_changes(each(Mix.all), seed, Int(size) % 30, 4)
}

test "changes between short routes agree with the model, whether both, one or neither would fit" {
  set_time_limit(120s)
  var fitted = List<Int>()
  for seed in 0..400 {
    fitted += compare_changes(:scattered, seed, 2 + seed % 9, 20)
  }

  for count in 0..=2 { expect fitted.count(each_count => each_count == count) > 10 }
}
