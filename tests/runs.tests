// Compares summaries with what the model finds by trying every start.

import time_windows { Run }
import ./clock_model { Plan, Visit }

fn expect_agreement(plan: Plan) {
  run = Run.of_stops(plan.stops, plan.legs)
  starts = plan.starts()
  outcomes = starts.map(start => plan.walk(start))

  expect starts.map(start => run.starting_at(start)) == outcomes
  expect run.is_feasible() == starts.any(start => plan.meets_every_window(start))
  expect outcomes.map(outcome => outcome.duration).min() == run.duration
  expect outcomes.map(outcome => outcome.waiting).min() == run.waiting
  expect outcomes.map(outcome => outcome.lateness).min() == run.lateness

  for i, start in starts {
    is_best = outcomes[i].duration == run.duration and outcomes[i].lateness == run.lateness
    expect is_best == (run.earliest_start <= start <= run.latest_start)
  }
}

test "a summary agrees with the model" (first: Visit, rest: List<Visit>) {
  expect_agreement(Plan(first, rest))
}

// Generated runs of any length are seldom feasible, but many of these are.
test "every small run of three stops agrees with the model" {
  var visits = List<Visit>()
  for opens in [0, 2, 5, 9] {
    for width in [0, 1, 6] {
      visits.push(Visit { travel: width % 2, duration: opens % 3, opens, width })
    }
  }

  for a in visits {
    for b in visits {
      for c in visits { expect_agreement(Plan(a, [b, c])) }
    }
  }
}

test "a run can be cut anywhere and joined again" (first: Visit, rest: List<Visit>) {
  Plan { stops, legs } = Plan(first, rest)
  for cut, leg in legs {
    beginning = Run.of_stops(stops[..=cut], legs[..cut])
    ending = Run.of_stops(stops[cut + 1..], legs[cut + 1..])
    expect beginning.join(leg, ending) == Run.of_stops(stops, legs)
  }
}
