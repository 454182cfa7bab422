// Inserts, removes and replaces stops, on routes whose numbers are ordinary, or near the limits of
// 32 or 64 bits.

import time_windows { Overflow, Route, Run, Span, Stop }
import ./dice { Dice, Mix }
import ./route_model { ModelRoute, ModelRun }

fn expect_same(route: Route, model: ModelRoute) {
  expect route.stops == model.stops and route.legs == model.legs
  expect ModelRun(route.summary()) == model.endings[0]
  for i in 0..model.stops.size {
    expect ModelRun(route.beginning(i + 1)) == model.beginnings[i]
    expect ModelRun(route.ending(i)) == model.endings[i]
  }

  // Routes are compared field by field, so none of those may depend on the changes that led here.
  expect route == Route(model.stops, model.legs)
}

data Change { from: Int, to: Int, stops: List<Stop>, legs: List<Span> }

fn Dice.change(edit self, size: Int) -> Change {
  from = @roll(1, size - 1)
  count = @pick([0, 1, 1, 2, 3])
  Change {
    from,
    to: min(from + @pick([0, 0, 1, 1, 2, 4]), size - 1),
    stops: List.filled_by(count, _ => @stop(from)),
    legs: @spans(count + 1),
  }
}

fn Change.try_on(self, route: Route) -> Run fails Overflow {
  count = @stops.size
  if count == 0 { return route.try_remove(@from, @to, @legs[0]) }
  if count == 1 and @from == @to {
    return route.try_insert(@from, @legs[0], @stops[0], @legs[1])
  }

  route.try_replace(@from, @to, @legs[0], Run.of_stops(@stops, @legs[1..count]), @legs[count])
}

fn Change.make(self, edit route: Route) fails Overflow {
  if @stops.is_empty() {
    route.remove(@from, @to, @legs[0])
  } else if @stops.size == 1 and @from == @to {
    route.insert(@from, @legs[0], @stops[0], @legs[1])
  } else {
    route.replace(@from, @to, @stops, @legs)
  }
}

fn Change.compare(self, edit route: Route, edit model: ModelRoute) {
  changed: ModelRoute? = model.replaced(@from, @to, @stops, @legs) catch _ { none }
  if changed is some(expected) {
    expect ModelRun(@try_on(route)) == expected.endings[0]
    @make(edit route)
    model = expected
  } else {
    expect @try_on(route) fails Overflow {}
    expect @make(edit route) fails Overflow {}
  }

  expect_same(route, model)
}

// The change that would take this one back.
fn Change.undoing(self, before: ModelRoute) -> Change {
  Change {
    from: @from,
    to: @from + @stops.size,
    stops: before.stops[@from..@to],
    legs: before.legs[@from - 1..@to],
  }
}

fn compare_changes(mix: Mix, seed: Int, size: Size, count: Int) {
  var dice = Dice(mix, seed)
  var model = dice.route(size)
  var route = Route(model.stops, model.legs)
  for _ in 0..count {
    change = dice.change(model.stops.size)
    undoing = change.undoing(model)
    before = copy model
    change.compare(edit route, edit model)

    // This brings a route back from extreme numbers to ordinary ones.
    if model != before and dice.chance(0.4) { undoing.compare(edit route, edit model) }
  }
}

test "any join is the same as the model's" (a: Run, travel: Span, b: Run) {
  joined: ModelRun? = ModelRun(a.join(travel, b)) catch _ { none }
  model: ModelRun? = ModelRun(a).join(travel, ModelRun(b)) catch _ { none }
  expect joined == model
}

test "generated routes change as the model's do" (seed: u32, size: u8) {
  compare_changes(each(Mix.all), seed, 2 + Int(size), 6)
}

test "a total may outgrow 32 bits just as a window absorbs a change" {
  compare_changes(:paced, 2, 71, 6)
}

test "short routes change as the model's do" {
  set_time_limit(120s)
  for seed in 0..600 { compare_changes(:paced, seed, 2 + seed % 40, 12) }
}

test "long routes change as the model's do" {
  set_time_limit(120s)
  for seed in 0..120 { compare_changes(:paced, seed, 600, 8) }
}

test "a route can be a key, however it was reached" {
  depot = Stop(0, 0, 100)
  var route = Route([depot, depot], [0])
  seen = Set.of([route])
  route.insert(1, 1 << 40, Stop(5), 2)
  expect not seen.has(route)
  route.remove(1, 2, 0)
  expect seen.has(route)
}
