// The package as it was before it was tuned: every sum is checked, and a route is prepared from
// scratch after each change. It calls none of the package's arithmetic.

import time_windows { Overflow, Run, Span, Stop }

pub data PlainRun { duration: Span, waiting: Span, lateness: Span, earliest: Int, latest: Int }

pub fn PlainRun.new(run: Run) -> PlainRun {
  Run { duration, waiting, lateness, earliest_start, latest_start } = run
  PlainRun { duration, waiting, lateness, earliest: earliest_start, latest: latest_start }
}

pub fn PlainRun.join(self, travel: Span, next: PlainRun) -> PlainRun fails Overflow {
  elapsed = add(@duration, travel)
  lead = elapsed - @lateness
  added_waiting = overshoot(next.earliest, -lead, @latest)
  added_lateness = overshoot(@earliest, lead, next.latest)

  PlainRun {
    duration: add(add(elapsed, added_waiting), next.duration),
    waiting: @waiting + added_waiting + next.waiting,
    lateness: add(add(@lateness, added_lateness), next.lateness),
    earliest: next.earliest.saturating_sub(lead).clamp(@earliest, @latest),
    latest: next.latest.saturating_sub(lead).clamp(@earliest, @latest),
  }
}

fn overshoot(time: Int, shift: Int, limit: Int) -> Span fails Overflow {
  Int.of(max(i128(time) + shift - limit, 0)) else fail Overflow {}
}

fn add(a: Span, b: Span) -> Span fails Overflow { a.checked_add(b) else fail Overflow {} }

pub data PlainRoute {
  stops: List<Stop>,
  legs: List<Span>,
  beginnings: List<PlainRun>,
  endings: List<PlainRun>,
}

pub fn PlainRoute.new(take stops: List<Stop>, take legs: List<Span>) -> PlainRoute fails Overflow {
  var beginnings = stops.map(stop => PlainRun(Run(stop)))
  var endings = copy beginnings
  for i, leg in legs {
    beginnings[i + 1] = beginnings[i].join(leg, beginnings[i + 1])
  }

  for i, leg in reverse legs { endings[i] = endings[i].join(leg, endings[i + 1]) }
  PlainRoute { stops, legs, beginnings, endings }
}

pub fn PlainRoute.replaced(self, from: Int, to: Int, stops: [Stop], legs: [Span]) -> PlainRoute
    fails Overflow {
  PlainRoute(@stops[..from] + stops + @stops[to..], @legs[..from - 1] + legs + @legs[to..])
}
