// A slow model for small numbers, which walks the stops one tick of the clock at a time. It calls
// none of the package's arithmetic.

import time_windows { Outcome, Span, Stop }

// The numbers are small so that windows often touch, overlap and miss each other.
pub type Short = Int where 0 <= it <= 6
pub type Opening = Int where -10 <= it <= 30

// A stop, and the travel to it.
pub data Visit { travel: Short, duration: Short, opens: Opening, width: Short }

pub fn Visit.stop(self) -> Stop { Stop(@duration, @opens, @opens + @width) }

pub data Plan { stops: List<Stop>, legs: List<Span> }

pub fn Plan.new(first: Visit, rest: [Visit]) -> Plan {
  var plan = Plan { stops: [first.stop()], legs: [] }
  for visit in rest {
    plan.stops.push(visit.stop())
    plan.legs.push(visit.travel)
  }

  plan
}

// Every start that could matter, since this is well beyond the first window on both sides.
pub fn Plan.starts(self) -> List<Int> { List.filled_by(61, i => i - 20) }

// Waits for a window that hasn't opened, and winds the clock back for one that has closed.
pub fn Plan.walk(self, start: Int) -> Outcome {
  var outcome = Outcome { duration: 0, waiting: 0, lateness: 0, finish: start }
  for i, stop in @stops {
    travel = if i == 0 { 0 } else { @legs[i - 1] }
    var clock = outcome.finish + travel
    while clock < stop.opens {
      clock += 1
      outcome.waiting += 1
      outcome.duration += 1
    }

    while clock > stop.closes {
      clock -= 1
      outcome.lateness += 1
    }

    outcome.duration += travel + stop.duration
    outcome.finish = clock + stop.duration
  }

  outcome
}

// The clock never goes back here.
pub fn Plan.meets_every_window(self, start: Int) -> Bool {
  var clock = start
  for i, stop in @stops {
    if clock > stop.closes { return false }
    clock = max(clock, stop.opens) + stop.duration + (@legs.get(i) else 0)
  }

  true
}
