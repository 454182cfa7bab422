// What the scripts that run a million stops have in common.

import time_windows { Route, Span, Stop }

pub const size = 1_000_000

// Each stop is fixed to the minute, and is followed by 5 minutes of travel and 5 of waiting. Those
// in `from..to` are later by `offset`.
pub fn long_route(from: Int = 0, to: Int = size, offset: Int = 0) -> Route {
  stops = List.filled_by(size, i => {
    time = i * 20 + if from <= i < to { offset } else { 0 }
    Stop(10, time, time)
  })

  Route(stops, List<Span>.filled(size - 1, 5))
}

pub type Wrong { what: Text }

Wrong is Shown {
  fn text(self) -> Text { "{@what} is wrong" }
}

pub fn check(what: Str, is_right: Bool) {
  if not is_right { fail Wrong { what } }
}
