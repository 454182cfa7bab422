// A slow model of runs and routes, for numbers of any size. Every sum is checked, and a route is
// prepared from scratch after each change. It calls none of the package's arithmetic.

import time_windows { Overflow, Run, Span, Stop }

pub data ModelRun { duration: Span, waiting: Span, lateness: Span, earliest: Int, latest: Int }

pub fn ModelRun.new(run: Run) -> ModelRun {
  Run { duration, waiting, lateness, earliest_start, latest_start } = run
  ModelRun { duration, waiting, lateness, earliest: earliest_start, latest: latest_start }
}

pub fn ModelRun.join(self, travel: Span, next: ModelRun) -> ModelRun fails Overflow {
  elapsed = add(@duration, travel)
  lead = elapsed - @lateness
  added_waiting = overshoot(next.earliest, -lead, @latest)
  added_lateness = overshoot(@earliest, lead, next.latest)

  ModelRun {
    duration: add(add(elapsed, added_waiting), next.duration),
    waiting: @waiting + added_waiting + next.waiting,
    lateness: add(add(@lateness, added_lateness), next.lateness),
    earliest: next.earliest.saturating_sub(lead).clamp(@earliest, @latest),
    latest: next.latest.saturating_sub(lead).clamp(@earliest, @latest),
  }
}

fn overshoot(time: Int, lead: Int, limit: Int) -> Span fails Overflow {
  Int.of(max(i128(time) + lead - limit, 0)) else fail Overflow {}
}

fn add(a: Span, b: Span) -> Span fails Overflow { a.checked_add(b) else fail Overflow {} }

pub data ModelRoute {
  stops: List<Stop>,
  legs: List<Span>,
  beginnings: List<ModelRun>,
  endings: List<ModelRun>,
}

pub fn ModelRoute.new(take stops: List<Stop>, take legs: List<Span>) -> ModelRoute fails Overflow {
  var beginnings = stops.map(stop => ModelRun(Run(stop)))
  var endings = copy beginnings
  for i, leg in legs {
    beginnings[i + 1] = beginnings[i].join(leg, beginnings[i + 1])
  }

  for i, leg in reverse legs { endings[i] = endings[i].join(leg, endings[i + 1]) }
  ModelRoute { stops, legs, beginnings, endings }
}

// The changed route, or none if it would be too large.
pub fn ModelRoute.replaced(self, from: Int, to: Int, stops: [Stop], legs: [Span]) -> ModelRoute? {
  new_stops = @stops[..from] + stops + @stops[to..]
  ModelRoute(new_stops, @legs[..from - 1] + legs + @legs[to..]) catch _ { none }
}

// This works in wider numbers. It's none if a window or the summary doesn't fit.
pub fn ModelRoute.shifted(self, from: Int, to: Int, offset: Int) -> ModelRoute? {
  (bottom, top) = (Int.min_value(), Int.max_value())
  var stops = copy @stops
  for edit stop in stops[from..to] {
    var opens = i128(stop.opens), closes = i128(stop.closes)
    if stop.opens != bottom {
      opens += offset
      if not (bottom < opens <= top) { return none }
    }

    if stop.closes != top {
      closes += offset
      if not (bottom <= closes < top) { return none }
    }

    stop = Stop(stop.duration, Int(opens), Int(closes)) catch _ { panic("a window stays in order") }
  }

  ModelRoute(stops, @legs) catch _ { none }
}
