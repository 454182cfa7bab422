// Tries a change, makes it, and compares both with the model. Every test of a change starts here.
//
// A worked case calls `changed`, `both_changed` or `expect_refused`, and a drawn one calls
// `compare`. A list of rounds has the one route that a change is made to, or the two.

import time_windows { IndexedRoute, Overflow, Route, Run, Span, Stop }
import ./pieces { cut, put_together }
import ./route_model { ModelRoute, ModelRun }

// Each case holds the arguments of the call that has its name.
pub type Change =
  | insert(Int, Int, Stop, Int)
  | remove(Int, Int, Int)
  | replace(Int, Int, List<Stop>, List<Span>)
  | shift(Int, Int, Int)
  | reverse(Int, Int, Int, Int)
  | move(Int, Int, Int, List<Span>)
  | swap(Int, Int, Int, Int, List<Span>)

  // These have the arguments for the first route, and then those for the second.
  | exchange(Int, Int, List<Span>, Int, Int, List<Span>)
  | swap_tails(Int, Int, Int, Int)

// The route after a change that has to be made.
pub fn changed(round: IndexedRoute, change: Change) -> IndexedRoute {
  var rounds: List<IndexedRoute> = [round]
  expect compare(edit rounds, change)
  rounds[0]
}

pub fn both_changed(
  one: IndexedRoute,
  two: IndexedRoute,
  change: Change,
) -> (IndexedRoute, IndexedRoute) {
  var rounds: List<IndexedRoute> = [one, two]
  expect compare(edit rounds, change)
  (rounds[0], rounds[1])
}

pub fn expect_refused(take rounds: List<IndexedRoute>, change: Change) {
  expect not compare(edit rounds, change)
}

// Returns whether the change was made, which it must be just if the model's routes all fit.
pub fn compare(edit rounds: List<IndexedRoute>, change: Change) -> Bool {
  before = rounds.map(round => modeled(round))
  after = change.on_models(before).filter_map(model => model)
  is_made = after.size == before.size

  var plain = copy rounds[0].route
  if is_made {
    expect change.try_on(rounds).map(run => ModelRun(run)) == after.map(model => model.endings[0])
    change.make(edit rounds)
    if change.is_plain() { change.make_on_plain(edit plain) }
  } else {
    expect change.try_on(rounds) fails Overflow {}
    expect change.make(edit rounds) fails Overflow {}
    if change.is_plain() { expect change.make_on_plain(edit plain) fails Overflow {} }
  }

  if change.is_plain() { expect plain == rounds[0].route }
  for i, round in rounds {
    expect_same(round, if is_made { after[i] } else { before[i] })
  }

  is_made
}

// The summary that each route would have.
pub fn Change.try_on(self, rounds: [IndexedRoute]) -> List<Run> fails Overflow {
  one = rounds[0]
  match self {
    :insert(at, into, stop, out) => [one.route.try_insert(at, into, stop, out)]
    :remove(from, to, travel) => [one.route.try_remove(from, to, travel)]
    :replace(from, to, stops, legs) if stops.is_empty() => [one.route.try_remove(from, to, legs[0])]
    :replace(from, to, stops, legs) => {
      run = Run.of_stops(stops, legs[1..stops.size])
      [one.route.try_replace(from, to, legs[0], run, legs[stops.size])]
    }
    :shift(from, to, offset) => [one.route.try_shift(from, to, offset)]
    :reverse(from, to, into, out) => [one.try_reverse(from, to, into, out)]
    :move(from, to, before, seams) => [one.try_move(from, to, before, seams)]
    :swap(a, b, c, d, seams) => [one.try_swap(a, b, c, d, seams)]
    :exchange(a, b, seams, c, d, other_seams) => {
      (run, other_run) = one.try_exchange(a, b, seams, rounds[1], c, d, other_seams)
      [run, other_run]
    }
    :swap_tails(a, travel, b, other_travel) => {
      (run, other_run) = one.try_swap_tails(a, travel, rounds[1], b, other_travel)
      [run, other_run]
    }
  }
}

pub fn Change.make(self, edit rounds: [IndexedRoute]) fails Overflow {
  match self {
    :insert(at, into, stop, out) => rounds[0].insert(at, into, stop, out)
    :remove(from, to, travel) => rounds[0].remove(from, to, travel)
    :replace(from, to, stops, legs) => rounds[0].replace(from, to, stops, legs)
    :shift(from, to, offset) => rounds[0].shift(from, to, offset)
    :reverse(from, to, into, out) => rounds[0].reverse(from, to, into, out)
    :move(from, to, before, seams) => rounds[0].move(from, to, before, seams)
    :swap(a, b, c, d, seams) => rounds[0].swap(a, b, c, d, seams)
    :exchange(a, b, seams, c, d, other_seams) => {
      rounds[0].exchange(a, b, seams, edit rounds[1], c, d, other_seams)
    }
    :swap_tails(a, travel, b, other_travel) => {
      rounds[0].swap_tails(a, travel, edit rounds[1], b, other_travel)
    }
  }
}

// Whether a Route with no index has this call too.
pub fn Change.is_plain(self) -> Bool {
  self is :insert(..) | :remove(..) | :replace(..) | :shift(..)
}

pub fn Change.make_on_plain(self, edit route: Route) fails Overflow {
  match self {
    :insert(at, into, stop, out) => route.insert(at, into, stop, out)
    :remove(from, to, travel) => route.remove(from, to, travel)
    :replace(from, to, stops, legs) => route.replace(from, to, stops, legs)
    :shift(from, to, offset) => route.shift(from, to, offset)
    else => panic("only an indexed route can be rearranged")
  }
}

// What the model makes of each route, or none for one that would be too large.
pub fn Change.on_models(self, models: [ModelRoute]) -> List<ModelRoute?> {
  one = models[0]
  match self {
    :insert(at, into, stop, out) => [one.replaced(at, at, [stop], [into, out])]
    :remove(from, to, travel) => [one.replaced(from, to, [], [travel])]
    :replace(from, to, stops, legs) => [one.replaced(from, to, stops, legs)]
    :shift(from, to, offset) => [one.shifted(from, to, offset)]
    :reverse(from, to, into, out) => {
      var pieces = cut(one, [from, to])
      pieces[1] = pieces[1].backwards()
      [put_together(pieces, [into, out])]
    }
    :move(from, to, before, seams) => {
      var pieces = cut(one, [from, to, before].sorted())
      moved = pieces.remove(if before < from { 2 } else { 1 })
      pieces.insert(if before < from { 1 } else { 2 }, moved)
      [put_together(pieces, seams)]
    }
    :swap(a, b, c, d, seams) => {
      var pieces = cut(one, [a, b, c, d].sorted())
      pieces.swap(1, 3)
      [put_together(pieces, seams)]
    }
    :exchange(a, b, seams, c, d, other_seams) => {
      var first = cut(one, [a, b]), second = cut(models[1], [c, d])
      swap(edit first[1], edit second[1])
      [put_together(first, seams), put_together(second, other_seams)]
    }
    :swap_tails(a, travel, b, other_travel) => {
      var first = cut(one, [a]), second = cut(models[1], [b])
      swap(edit first[1], edit second[1])
      [put_together(first, [travel]), put_together(second, [other_travel])]
    }
  }
}

pub fn indexed(model: ModelRoute) -> IndexedRoute { IndexedRoute(Route(model.stops, model.legs)) }

pub fn modeled(round: IndexedRoute) -> ModelRoute {
  ModelRoute(round.route.stops, round.route.legs)
}

// Reading every stretch takes quadratic time, so it's left out for routes of more stops than this.
const most_stops_to_read = 160

// Expects the same stops and legs, and that each summary reads as the model's does.
pub fn expect_same(round: IndexedRoute, model: ModelRoute) {
  route = round.route
  expect route.stops == model.stops and route.legs == model.legs
  expect ModelRun(route.summary()) == model.endings[0]
  for i in 0..model.stops.size {
    expect ModelRun(route.beginning(i + 1)) == model.beginnings[i]
    expect ModelRun(route.ending(i)) == model.endings[i]
  }

  // Routes are compared field by field, so none of those may depend on the changes that led here.
  expect round == indexed(model)

  if model.stops.size <= most_stops_to_read { expect_same_stretches(round, model) }
}

fn expect_same_stretches(round: IndexedRoute, model: ModelRoute) {
  for from, first in model.stops {
    var forwards = ModelRun(Run(first))
    var backwards: ModelRun? = forwards
    for to in from + 1..=model.stops.size {
      if to > from + 1 {
        (leg, last) = (model.legs[to - 2], ModelRun(Run(model.stops[to - 1])))
        forwards = forwards.join(leg, last)
        if backwards is some(rest) {
          backwards = last.join(leg, rest) catch _ { none }
        }
      }

      expect ModelRun(round.stretch(from, to)) == forwards
      if backwards is some(expected) {
        expect ModelRun(round.stretch_backwards(from, to)) == expected
      } else {
        expect round.stretch_backwards(from, to) fails Overflow {}
      }
    }
  }
}
