// Compares prepared routes with summaries that are made from scratch.

import time_windows { Overflow, Route, Run, Stop }
import ./clock_model { Plan, Short, Visit }

test "every beginning and ending is prepared" (first: Visit, rest: List<Visit>) {
  Plan { stops, legs } = Plan(first, rest)
  route = Route(stops, legs)
  expect route.summary() == Run.of_stops(stops, legs)
  for i in 0..stops.size {
    expect route.beginning(i + 1) == Run.of_stops(stops[..=i], legs[..i])
    expect route.ending(i) == Run.of_stops(stops[i..], legs[i..])
  }
}

test "a route may have just one stop" {
  expect Route([Stop(5, 0, 9)], []).summary() == Run(Stop(5, 0, 9))
}

test "a route whose duration doesn't fit is refused" {
  expect Route([Stop(1), Stop(0)], [Int.max_value()]) fails Overflow {}
}

// Each visit's travel is the way to it, so a changed route is just a changed list of visits.
fn summarized(visits: [Visit]) -> Run {
  plan = Plan(visits[0], visits[1..])
  Run.of_stops(plan.stops, plan.legs)
}

fn prepared(visits: [Visit]) -> Route {
  plan = Plan(visits[0], visits[1..])
  Route(plan.stops, plan.legs)
}

fn spliced(visits: [Visit], from: Int, to: Int, added: [Visit], travel_out: Short) -> List<Visit> {
  var changed = copy visits[..from]
  changed.extend(added)
  changed.push(Visit { ..visits[to], travel: travel_out })
  changed.extend(visits[to + 1..])
  changed
}

test "a trial gives the changed route's summary" (
  visits: [Visit; 6],
  a: Visit,
  b: Visit,
  out: Short,
) {
  route = prepared(visits)
  for from in 1..visits.size {
    expect route.try_insert(from, a.travel, a.stop(), out)
      == summarized(spliced(visits, from, from, [a], out))

    for to in from..visits.size {
      expect route.try_remove(from, to, out) == summarized(spliced(visits, from, to, [], out))
      expect route.try_replace(from, to, a.travel, summarized([a, b]), out)
        == summarized(spliced(visits, from, to, [a, b], out))
    }
  }
}

// A step's numbers are reduced to positions in the route as it is by then.
type Step = insert(u8, Visit, Short) | remove(u8, u8, Short) | replace(u8, u8, Visit, Visit, Short)

fn stretch(size: Int, start: u8, length: u8) -> (Int, Int) {
  from = 1 + Int(start) % (size - 1)
  (from, from + Int(length) % (size - from))
}

test "a changed route is as if newly prepared" (first: Visit, last: Visit, steps: List<Step>) {
  var visits: List<Visit> = [first, last]
  var route = prepared(visits)
  for step in steps {
    match step {
      :insert(start, visit, out) => {
        (at, _) = stretch(visits.size, start, 0)
        route.insert(at, visit.travel, visit.stop(), out)
        visits = spliced(visits, at, at, [visit], out)
      }
      :remove(start, length, out) => {
        (from, to) = stretch(visits.size, start, length)
        route.remove(from, to, out)
        visits = spliced(visits, from, to, [], out)
      }
      :replace(start, length, a, b, out) => {
        (from, to) = stretch(visits.size, start, length)
        route.replace(from, to, [a.stop(), b.stop()], [a.travel, b.travel, out])
        visits = spliced(visits, from, to, [a, b], out)
      }
    }

    expect route == prepared(visits)
  }
}

test "a change that doesn't fit leaves the route as it was" {
  before = Route([Stop(0), Stop(5), Stop(1)], [2, 2])
  var route = copy before
  expect route.try_insert(1, Int.max_value(), Stop(0), 0) fails Overflow {}
  expect route.insert(1, Int.max_value(), Stop(0), 0) fails Overflow {}
  expect route.remove(1, 2, Int.max_value()) fails Overflow {}
  expect route == before
}
