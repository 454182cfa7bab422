// Moves, swaps and reverses stretches within a route.

import time_windows { IndexedRoute, Overflow, Run, Span }
import ./pieces { Piece, cut, expect_summary, put_together, seam_count }
import ./route_model { ModelRoute }
import ./changes { expect_same, indexed }
import ./dice { Dice, Mix }
import ./rounds { numbers, one_way_round, round, round_one }

type Change = move(Int, Int, Int) | swap(Int, Int, Int, Int) | reverse(Int, Int)

fn Change.try_on(self, route: IndexedRoute, seams: [Span]) -> Run fails Overflow {
  match self {
    :move(from, to, before) => route.try_move(from, to, before, seams)
    :swap(from, to, other_from, other_to) => route.try_swap(from, to, other_from, other_to, seams)
    :reverse(from, to) => route.try_reverse(from, to, seams[0], seams[1])
  }
}

fn Change.make(self, edit route: IndexedRoute, seams: [Span]) fails Overflow {
  match self {
    :move(from, to, before) => route.move(from, to, before, seams)
    :swap(from, to, other_from, other_to) => route.swap(from, to, other_from, other_to, seams)
    :reverse(from, to) => route.reverse(from, to, seams[0], seams[1])
  }
}

// Tries the change on round one, and then makes it.
fn Change.on_round_one(self, seams: [Span]) -> IndexedRoute {
  var one = round_one()
  tried = @try_on(one, seams)
  @make(edit one, seams)
  expect one.route.summary() == tried
  one
}

test "moving C earlier, moving B later and swapping them are the same" {
  one = each(Change.move(3, 4, 2), :move(2, 3, 4), :swap(2, 3, 3, 4), :swap(3, 4, 2, 3))
    .on_round_one([15, 16, 17])
  expect one == round("DACBED", [10, 15, 16, 17, 14])
  expect numbers(one.route.summary()) == (124, 12, 0, 30, 30)
  expect numbers(one.stretch(1, 4)) == (70, 9, 0, 40, 40)
}

test "stretches of different lengths are swapped, whichever is named first" {
  one = each(Change.swap(1, 3, 4, 5), :swap(4, 5, 1, 3)).on_round_one([21, 22, 23, 24])
  expect one == round("DECABD", [21, 22, 23, 11, 24])
  expect numbers(one.route.summary()) == (180, 39, 155, 109, 109)
}

test "a reversed stretch keeps its legs, in the opposite order" {
  one = Change.reverse(2, 5).on_round_one([18, 19])
  expect one == round("DAECBD", [10, 18, 13, 12, 19])
  expect numbers(one.route.summary()) == (182, 70, 83, 30, 30)
}

test "a reversal that's too large is refused, and leaves the route as it was" {
  var route = one_way_round()
  expect route.try_reverse(1, 3, 0, 0) fails Overflow {}
  expect route.reverse(1, 3, 0, 0) fails Overflow {}
  expect route == one_way_round()
}

// The pieces of the changed route, in order.
fn Change.pieces(self, model: ModelRoute) -> List<Piece> {
  match self {
    :move(from, to, before) => {
      var pieces = cut(model, [from, to, before].sorted())
      moved = pieces.remove(if before < from { 2 } else { 1 })
      pieces.insert(if before < from { 1 } else { 2 }, moved)
      pieces
    }
    :swap(from, to, other_from, other_to) => {
      var pieces = cut(model, [from, to, other_from, other_to].sorted())
      pieces.swap(1, 3)
      pieces
    }
    :reverse(from, to) => {
      var pieces = cut(model, [from, to])
      pieces[1] = pieces[1].backwards()
      pieces
    }
  }
}

// Returns whether the change was made.
fn Change.compare(self, edit dice: Dice, edit route: IndexedRoute, edit model: ModelRoute) -> Bool {
  pieces = @pieces(model)
  seams = dice.spans(seam_count(pieces))
  changed = put_together(pieces, seams)
  if changed is some(expected) {
    expect_summary(@try_on(route, seams), expected)
    @make(edit route, seams)
    model = expected
  } else {
    expect @try_on(route, seams) fails Overflow {}
    expect @make(edit route, seams) fails Overflow {}
  }

  expect_same(route, model)
  changed is not none
}

fn every_change(size: Int) -> List<Change> {
  var changes = List<Change>()
  for from in 1..size {
    for to in from + 1..size {
      changes.push(:reverse(from, to))
      for at in 1..size {
        if at < from or at > to { changes.push(:move(from, to, at)) }
        for end in at + 1..size {
          if end <= from or at >= to { changes.push(:swap(from, to, at, end)) }
        }
      }
    }
  }

  changes
}

test "every change to a short route agrees with the model, one after another" {
  set_time_limit(120s)
  var made = 0, refused = 0
  for seed in 0..80 {
    var dice = Dice(:scattered, seed)
    var model = dice.route(3 + seed % 6)
    var route = indexed(model)
    for change in every_change(model.stops.size) {
      if change.compare(edit dice, edit route, edit model) { made += 1 } else { refused += 1 }
    }
  }

  expect made > 1000 and refused > 200
}

test "changes to a generated route agree with the model" (seed: u32, size: u8) {
  var dice = Dice(each(Mix.all), seed)
  var model = dice.route(Int(size) % 40)
  var route = indexed(model)
  for _ in 0..4 {
    [a, b, c, d] = List.filled_by(4, _ => dice.roll(1, model.stops.size - 1)).sorted() else {
      panic("there are four positions")
    }

    if a == b or c == d { continue }
    changes = [Change.reverse(a, d), :move(a, b, d), :move(c, d, a), :swap(c, d, a, b)]
    _ = changes[dice.roll(0, 3)].compare(edit dice, edit route, edit model)
  }
}
