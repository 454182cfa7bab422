// Compares prepared routes with summaries that are made from scratch.

import time_windows { Overflow, Route, Run, Stop }
import ./model { Plan, Short, Visit }

test "every beginning and ending is prepared" (first: Visit, rest: List<Visit>) {
  Plan { stops, legs } = Plan(first, rest)
  route = Route(stops, legs)
  expect route.summary() == Run.of_stops(stops, legs)
  for i in 0..stops.size {
    expect route.beginning(i + 1) == Run.of_stops(stops[..=i], legs[..i])
    expect route.ending(i) == Run.of_stops(stops[i..], legs[i..])
  }
}

test "a route may have just one stop" {
  expect Route([Stop(5, 0, 9)], []).summary() == Run(Stop(5, 0, 9))
}

test "a route whose duration doesn't fit is refused" {
  expect Route([Stop(1), Stop(0)], [Int.max_value()]) fails Overflow {}
}

// Each visit's travel is the way to it, so a changed route is just a changed list of visits.
fn summarized(visits: [Visit]) -> Run {
  plan = Plan(visits[0], visits[1..])
  Run.of_stops(plan.stops, plan.legs)
}

fn prepared(visits: [Visit]) -> Route {
  plan = Plan(visits[0], visits[1..])
  Route(plan.stops, plan.legs)
}

fn spliced(visits: [Visit], from: Int, to: Int, added: [Visit], travel_out: Short) -> List<Visit> {
  var changed = copy visits[..from]
  changed.extend(added)
  changed.push(Visit { ..visits[to], travel: travel_out })
  changed.extend(visits[to + 1..])
  changed
}

test "a trial gives the changed route's summary" (
  visits: [Visit; 6],
  a: Visit,
  b: Visit,
  out: Short,
) {
  route = prepared(visits)
  for from in 1..visits.size {
    expect route.try_insert(from, a.travel, a.stop(), out)
      == summarized(spliced(visits, from, from, [a], out))

    for to in from..visits.size {
      expect route.try_remove(from, to, out) == summarized(spliced(visits, from, to, [], out))
      expect route.try_replace(from, to, a.travel, summarized([a, b]), out)
        == summarized(spliced(visits, from, to, [a, b], out))
    }
  }
}
