// Summaries in unlimited numbers, which link the code to the replay. The code claims to compute
// these, and `summary_predicts_replay` shows that they predict it. None of this is compiled.

import ../stop { Span, Stop }
import ./replay { Trip }

pub spec data Summary { duration: Int, waiting: Int, lateness: Int, earliest: Int, latest: Int }

// Whether a Run can hold it.
pub spec fn Summary.fits(self) -> Bool {
  @duration <= Int.max_value() and @lateness <= Int.max_value()
}

pub spec fn Summary.predict(self, start: Int) -> Trip {
  early_by = max(@earliest - start, 0)
  late_by = max(start - @latest, 0)
  Trip {
    duration: @duration + early_by,
    waiting: @waiting + early_by,
    lateness: @lateness + late_by,
    finish: start + early_by - late_by + @duration - @lateness,
  }
}

pub spec fn Summary.then(self, travel: Int, next: Summary) -> Summary {
  lead = @duration - @lateness + travel
  waiting = max(next.earliest - lead - @latest, 0)
  lateness = max(@earliest + lead - next.latest, 0)
  Summary {
    duration: @duration + travel + waiting + next.duration,
    waiting: @waiting + waiting + next.waiting,
    lateness: @lateness + lateness + next.lateness,
    earliest: max(next.earliest - lead, @earliest) - waiting,
    latest: min(next.latest - lead, @latest) + lateness,
  }
}

pub spec fn summary_of_stop(stop: Stop) -> Summary {
  Summary {
    duration: stop.duration,
    waiting: 0,
    lateness: 0,
    earliest: stop.opens,
    latest: stop.closes,
  }
}

pub spec fn summary_of(stops: [Stop], legs: [Span]) -> Summary {
  require stops.size == legs.size + 1
  claim result.earliest <= result.latest, result.duration >= 0, result.lateness >= 0

  last = legs.size
  if last == 0 { return summary_of_stop(stops[0]) }
  summary_of(stops[..last], legs[..last - 1]).then(legs[last - 1], summary_of_stop(stops[last]))
}
