// Compares prepared routes with summaries that are made from scratch.

import time_windows { Overflow, Route, Run, Stop }
import ./model { Plan, Visit }

test "every beginning and ending is prepared" (first: Visit, rest: List<Visit>) {
  Plan { stops, legs } = Plan(first, rest)
  route = Route(stops, legs)
  expect route.summary() == Run.of_stops(stops, legs)
  for i in 0..stops.size {
    expect route.beginning(i + 1) == Run.of_stops(stops[..=i], legs[..i])
    expect route.ending(i) == Run.of_stops(stops[i..], legs[i..])
  }
}

test "a route may have just one stop" {
  expect Route([Stop(5, 0, 9)], []).summary() == Run(Stop(5, 0, 9))
}

test "a route whose duration doesn't fit is refused" {
  expect Route([Stop(1), Stop(0)], [Int.max_value()]) fails Overflow {}
}
