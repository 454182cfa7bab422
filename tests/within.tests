// Moves, swaps and reverses stretches within a route.

import time_windows { IndexedRoute, Span }
import ./changes { Change, changed, compare, expect_refused, indexed }
import ./dice { Dice, Mix }
import ./rounds { numbers, one_way_round, round, round_one }

test "moving C earlier, moving B later and swapping them are the same" {
  seams: List<Span> = [15, 16, 17]
  change = each(
    Change.move(3, 4, 2, seams),
    :move(2, 3, 4, seams),
    :swap(2, 3, 3, 4, seams),
    :swap(3, 4, 2, 3, seams),
  )
  one = changed(round_one(), change)
  expect one == round("DACBED", [10, 15, 16, 17, 14])
  expect numbers(one.route.summary()) == (124, 12, 0, 30, 30)
  expect numbers(one.stretch(1, 4)) == (70, 9, 0, 40, 40)
}

test "stretches of different lengths are swapped, whichever is named first" {
  seams: List<Span> = [21, 22, 23, 24]
  one = changed(round_one(), each(Change.swap(1, 3, 4, 5, seams), :swap(4, 5, 1, 3, seams)))
  expect one == round("DECABD", [21, 22, 23, 11, 24])
  expect numbers(one.route.summary()) == (180, 39, 155, 109, 109)
}

test "a reversed stretch keeps its legs, in the opposite order" {
  one = changed(round_one(), :reverse(2, 5, 18, 19))
  expect one == round("DAECBD", [10, 18, 13, 12, 19])
  expect numbers(one.route.summary()) == (182, 70, 83, 30, 30)
}

test "reversing one stop changes just the legs on either side of it" {
  one = changed(round_one(), :reverse(3, 4, 2, 3))
  expect one == round("DABCED", [10, 11, 2, 3, 14])
  expect numbers(one.route.summary()) == (166, 86, 42, 30, 30)
}

test "a reversal that's too large is refused, and leaves the route as it was" {
  expect_refused([one_way_round()], :reverse(1, 3, 0, 0))
}

fn random_swap(edit dice: Dice, a: Int, b: Int, c: Int, d: Int) -> Change {
  :swap(a, b, c, d, dice.spans(if b == c or d == a { 3 } else { 4 }))
}

// Only the seams are left to the dice.
fn every_change(edit dice: Dice, size: Int) -> List<Change> {
  var changes = List<Change>()
  for from in 1..size {
    for to in from + 1..size {
      changes.push(:reverse(from, to, dice.span(), dice.span()))
      for at in 1..size {
        if at < from or at > to { changes.push(:move(from, to, at, dice.spans(3))) }
        for end in at + 1..size {
          if end <= from or at >= to { changes.push(random_swap(edit dice, from, to, at, end)) }
        }
      }
    }
  }

  changes
}

test "every change to a short route agrees with the model, one after another" {
  set_time_limit(120s)
  var made = 0, refused = 0
  for seed in 0..80 {
    var dice = Dice(:scattered, seed)
    var rounds: List<IndexedRoute> = [indexed(dice.route(3 + seed % 6))]
    for change in every_change(edit dice, rounds[0].size()) {
      if compare(edit rounds, change) { made += 1 } else { refused += 1 }
    }
  }

  expect made > 1000 and refused > 200
}

test "changes to a generated route agree with the model" (seed: u32, size: u8) {
  var dice = Dice(each(Mix.all), seed)
  var rounds: List<IndexedRoute> = [indexed(dice.route(Int(size) % 40))]
  for _ in 0..4 {
    [a, b, c, d] = List.filled_by(4, _ => dice.roll(1, rounds[0].size() - 1)).sorted() else {
      panic("there are four positions")
    }

    if a == b or c == d { continue }
    change: Change = match dice.roll(0, 3) {
      0 => :reverse(a, d, dice.span(), dice.span())
      1 => :move(a, b, d, dice.spans(3))
      2 => :move(c, d, a, dice.spans(3))
      else => random_swap(edit dice, c, d, a, b)
    }

    _ = compare(edit rounds, change)
  }
}
