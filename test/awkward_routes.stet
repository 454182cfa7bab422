// Prepares and changes routes of a million stops that the packed loop gives up on again and again,
// and makes a trial and a join at every position. Each takes a fraction of a second, and would take
// minutes if the time grew with the size squared.

import time_windows { Route, Run, Span, Stop }

const size = 1_000_000
const top32 = (1 << 31) - 1

fn is_quick_and_right(name: Str, stops: [Stop]) -> Bool {
  legs = List<Span>.filled(size - 1, 0)
  start = Clock.monotonic()
  var route = Route(stops, legs)
  route.insert(1, 0, stops[1], 0)
  route.remove(size - 1, size, 0)

  expected = Run.of_stops(route.stops, route.legs)
  var is_right = route.summary() == expected and route.beginning(size) == expected
  for at in 1..size {
    if route.try_remove(at, at, 0) != expected { is_right = false }
    if route.beginning(at).join(0, route.ending(at)) != route.summary() { is_right = false }
  }

  elapsed = Clock.monotonic() - start
  if is_right and elapsed < 20s { return true }
  Log.line(
    "{name}: took {elapsed}, and its summaries are {if is_right { "right" } else { "wrong" }}"
  )
  false
}

fn fixed_at(time: Int, duration: Span) -> Stop { Stop(duration, time, time) }

fn main() -> u8 {
  straddling = List.filled_by(size, i => fixed_at(top32 + i % 2, 0))
  too_early = List.filled(size, fixed_at(-top32 - 2, 5))
  passed = is_quick_and_right("windows on both sides of the 32-bit limit", straddling)
    and is_quick_and_right("visits that begin below the 32-bit limit, and end above it", too_early)
  if passed { 0 } else { 1 }
}
