#!/bin/sh
# Proves a program whose own claims use the package's public definitions, and rest on its claims.
set -eu

package=$PWD
scratch=$(mktemp -d)
trap 'rm -rf "$scratch"' EXIT

# As in strict_importer.sh, the program is a project of its own.
cd "$scratch"
stet new planner tool empty
cd planner
stet add "$package" local/time_windows

cat > src/main.stet <<'END'
import local/time_windows { IndexedRoute, Route, Run, Stop }

pub fn quote(route: Route, stop: Stop) -> Run {
  require route.stops.size >= 2
  claim if succeeds {
    result.summarizes(route.stops_with(1, 1, [stop]), route.legs_with(1, 1, [2, 3]))
  }

  route.try_insert(1, 2, stop, 3)
}

pub fn book(edit route: Route, stop: Stop) {
  require route.stops.size >= 2
  claim if succeeds { route.stops == (old route).stops_with(1, 1, [stop]) }
  claim if succeeds { route.legs == (old route).legs_with(1, 1, [2, 3]) }

  route.insert(1, 2, stop, 3)
}

pub fn cancel(edit round: IndexedRoute) {
  require round.size() >= 3
  claim if succeeds { round.route.stops == (old round.route).stops_with(1, 2, []) }
  claim if fails { round == old round }

  round.remove(1, 2, 5)
}

pub fn postpone(edit round: IndexedRoute) {
  require round.size() >= 3
  claim round.route.legs == old round.route.legs and round.size() == (old round).size()

  round.shift(1, 2, 60)
}

fn main() {
  var route = Route([Stop(0), Stop(0)], [0])
  _ = quote(route, Stop(5))
  book(edit route, Stop(5))

  var round = IndexedRoute(route)
  postpone(edit round)
  cancel(edit round)
}
END

stet prove
