// What a shift does to the stops, in numbers that have no limits. None of this is compiled.

import ../stop { Stop }
import ./piece { Piece }

// Whether a Stop can hold the shifted window. Each side that has a limit must still have one.
pub spec fn can_shift(stop: Stop, offset: Int) -> Bool {
  (bottom, top) = (Int.min_value(), Int.max_value())
  (stop.opens == bottom or bottom < stop.opens + offset <= top)
    and (stop.closes == top or bottom <= stop.closes + offset < top)
}

// The stop with its window `offset` later, or as it is if it can't be shifted.
pub spec fn shifted_stop(stop: Stop, offset: Int) -> Stop {
  if not can_shift(stop, offset) { return stop }
  Stop(
    stop.duration,
    if stop.opens == Int.min_value() { stop.opens } else { stop.opens + offset },
    if stop.closes == Int.max_value() { stop.closes } else { stop.closes + offset },
  ) catch _ {
    stop
  }
}

pub spec fn shifted(route: Piece, from: Int, to: Int, offset: Int) -> Piece {
  require 0 <= from < to <= route.stops.size, Int.min_value() <= offset <= Int.max_value()

  Piece { stops, legs } = route
  Piece {
    stops: stops[..from] + stops[from..to].map(stop => shifted_stop(stop, offset)) + stops[to..],
    legs,
  }
}

// Whether the shifted windows fit, and the summary of the changed route does too.
pub spec fn shift_fits(route: Piece, from: Int, to: Int, offset: Int) -> Bool {
  require 0 <= from < to <= route.stops.size, Int.min_value() <= offset <= Int.max_value()

  shifted(route, from, to, offset).summary().fits()
    and every at in from..to { can_shift(route.stops[at], offset) }
}
