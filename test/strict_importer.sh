#!/bin/sh
# Adds the package to a program that must not panic and must terminate, and proves that program.
set -eu

package=$PWD
scratch=$(mktemp -d)
trap 'rm -rf "$scratch"' EXIT

# The program is a project of its own, since one inside this project could lean on the claims here.
cd "$scratch"
stet new planner tool empty
cd planner
stet add "$package" local/time_windows

cat > src/main.stet <<'END'
must not panic
must terminate

import local/time_windows { IndexedRoute, Route, Run, Stop }

fn main() {
  stop = Stop(5, 0, 100)
  run = Run(stop).join(1, Run.of_stops([stop, stop], [1]))
  _ = (run.is_feasible(), run.has_earliest_start(), run.has_latest_start(), run.starting_at(0))

  var route = Route([stop, stop], [1])
  if route.stops.size < 2 { return }
  _ = (route.summary(), route.beginning(1), route.ending(1))
  _ = route.try_insert(1, 1, stop, 1)
  _ = route.try_replace(1, 1, 1, run, 1)
  _ = route.try_remove(1, 1, 1)
  _ = route.try_shift(0, 2, 5)
  route.shift(0, 2, 5)
  route.insert(1, 1, stop, 1)
  if route.stops.size > 2 { route.replace(1, 2, [stop], [2, 2]) }
  if route.stops.size > 2 { route.remove(1, 2, 1) }

  var one = IndexedRoute(route), two = IndexedRoute(route)
  rearrange(edit one, edit two, stop)
}

fn rearrange(edit one: IndexedRoute, edit two: IndexedRoute, stop: Stop) {
  if one.size() < 4 or two.size() < 3 { return }
  _ = (one.stretch(0, 2), one.stretch_backwards(0, 2))
  _ = (one.try_reverse(1, 3, 1, 1), one.try_move(1, 2, 3, [1, 1, 1]))
  _ = one.try_swap(1, 2, 2, 3, [1, 1, 1])
  _ = one.try_exchange(1, 2, [1], two, 1, 1, [1, 1])
  _ = one.try_swap_tails(1, 1, two, 1, 1)
  one.insert(1, 1, stop, 1)
  if one.size() > 3 { one.shift(0, 4, -5) }
  if one.size() > 3 { one.replace(1, 2, [stop], [2, 2]) }
  if one.size() > 3 { one.remove(1, 2, 1) }
  if one.size() > 3 { one.reverse(1, 3, 1, 1) }
  if one.size() > 3 { one.move(1, 2, 3, [1, 1, 1]) }
  if one.size() > 3 { one.swap(1, 2, 2, 3, [1, 1, 1]) }
  if one.size() > 3 { one.exchange(1, 2, [1], edit two, 1, 1, [1, 1]) }
  if one.size() > 1 and two.size() > 1 { one.swap_tails(1, 1, edit two, 1, 1) }
}
END

stet prove
