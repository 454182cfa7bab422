// Times a planner's search: first on a day of 25 short rounds, and then on one very long round.
// The answers go to standard output and the times to the log, so that two builds can be compared.
//
// With an argument, it runs the same search on a less usual kind of input. See `Times`.

import random
import time_windows { Route, Run, Span, Stop }

const minute = 60
const hour = 3600
const stops_in_day = 1000
const round_count = 25
const day_steps = 1_000_000
const long_size = 10_000
const long_steps = 10_000

// Place 0 is the depot.
const place_count = stops_in_day + 1
type Place = Int where 0 <= it < place_count

table Times    | per_second: Int | midnight: Int {
  seconds      | 1               | 0
  open_depot   | 1               | 0
  deadlines    | 1               | 0
  milliseconds | 1000            | 1_800_000_000_000
}

type Town { times: Times, per_second: Span, travel_seconds: List<u16> }

// The route only knows about times, so its places are kept beside it.
type Round { places: List<Place>, route: Route }

// The cheapest of the trials so far.
data Best { cost: Int = Int.max_value(), at: Int = 0, size: Int = 0 }

fn Best.offer(edit self, cost: Int, at: Int, size: Int = 1) {
  if cost < @cost { self = Best { cost, at, size } }
}

fn cost(run: Run) -> Int { run.duration + 10 * run.lateness }

fn Town.new(edit rng: random.Rng, times: Times) -> Town {
  points = List.filled_by(place_count, _ => (rng.below(10 * minute), rng.below(10 * minute)))
  var travel_seconds = List<u16>()
  travel_seconds.reserve_exact(place_count * place_count)
  for a in points {
    for b in points {
      travel_seconds.push(u16((a.0 - b.0).abs() + (a.1 - b.1).abs()))
    }
  }

  Town { times, per_second: times.per_second, travel_seconds }
}

fn Town.travel(self, from: Place, to: Place) -> Span {
  Int(@travel_seconds[from * place_count + to]) * @per_second
}

fn Town.time(self, seconds: Int) -> Int { @times.midnight + seconds * @per_second }

fn Town.seconds(self, time: Int) -> Int { (time - @times.midnight) / @per_second }

fn Town.random_stop(self, edit rng: random.Rng, opens: Int) -> Stop {
  duration = rng.between(2 * minute, 12 * minute) * @per_second
  closes = @time(opens + rng.between(hour, 3 * hour))
  if @times is :deadlines {
    Stop(duration, closes: closes)
  } else {
    Stop(duration, @time(opens), closes)
  }
}

fn Town.depot(self, closes: Int) -> Stop {
  if @times is :open_depot | :deadlines { Stop(0) } else { Stop(0, @time(0), @time(closes)) }
}

fn Round.cost(self) -> Int { cost(@route.summary()) }

fn Round.run(self, at: Int, size: Int) -> Run {
  Run.of_stops(@route.stops[at..at + size], @route.legs[at..at + size - 1])
}

fn Round.removal_cost(self, town: Town, at: Int) -> Int {
  cost(@route.try_remove(at, at + 1, town.travel(@places[at - 1], @places[at + 1]))) - @cost()
}

fn Round.best_insertion(self, town: Town, place: Place, stop: Stop, from: Int, to: Int) -> Best {
  var best = Best {}
  for at in from..to {
    travel_in = town.travel(@places[at - 1], place)
    travel_out = town.travel(place, @places[at])
    best.offer(cost(@route.try_insert(at, travel_in, stop, travel_out)), at)
  }

  Best { ..best, cost: best.cost - @cost() }
}

// Tries one to three of the donor's stops, from `start` on, in place of as many of this round's.
fn Round.best_replacement(self, town: Town, donor: Round, start: Int, from: Int, to: Int) -> Best {
  var best = Best {}
  for size in 1..=min(3, donor.places.size - 1 - start) {
    run = donor.run(start, size)
    for at in max(from, 1)..min(to, @places.size - size) {
      travel_in = town.travel(@places[at - 1], donor.places[start])
      travel_out = town.travel(donor.places[start + size - 1], @places[at + size])
      best.offer(cost(@route.try_replace(at, at + size, travel_in, run, travel_out)), at, size)
    }
  }

  best
}

// Tries this round's stops before `cut`, followed by each of the other's endings.
fn Round.best_ending(self, town: Town, cut: Int, other: Round, from: Int, to: Int) -> Best {
  var best = Best {}
  for at in from..to {
    travel = town.travel(@places[cut - 1], other.places[at])
    best.offer(cost(@route.beginning(cut).join(travel, other.route.ending(at))), at)
  }

  best
}

fn Round.insert(edit self, town: Town, at: Int, place: Place, stop: Stop) {
  @route.insert(at, town.travel(@places[at - 1], place), stop, town.travel(place, @places[at]))
  @places.insert(at, place)
}

fn Round.remove(edit self, town: Town, at: Int) {
  @route.remove(at, at + 1, town.travel(@places[at - 1], @places[at + 1]))
  @places.remove(at)
}

fn Round.replace(edit self, town: Town, at: Int, places: [Place], stops: [Stop]) {
  @places[at..at + places.size].copy_from(places)
  legs =
    List<Span>.filled_by(places.size + 1, i => town.travel(@places[at + i - 1], @places[at + i]))
  @route.replace(at, at + stops.size, stops, legs)
}

fn book_day(edit rng: random.Rng, town: Town) -> List<Round> {
  depot = town.depot(14 * hour)
  var rounds = List.filled(round_count, Round { places: [0, 0], route: Route([depot, depot], [0]) })
  for place in 1..place_count {
    stop = town.random_stop(edit rng, rng.below(10 * hour))
    var best = Best {}, chosen = 0
    for i, round in rounds {
      if round.places.size >= 44 { continue }
      slot = round.best_insertion(town, place, stop, 1, round.places.size)
      if slot.cost < best.cost { (best, chosen) = (slot, i) }
    }

    rounds[chosen].insert(town, best.at, place, stop)
  }

  rounds
}

// Moves or swaps one of `a`'s stops. The result uses every trial, so that none can be left out.
fn step_day(edit rng: random.Rng, town: Town, edit a: Round, edit b: Round) -> Int {
  if a.places.size == 2 { return 0 }
  at = 1 + rng.below(a.places.size - 2)
  place = a.places[at]
  stop = a.route.stops[at]

  removal = a.removal_cost(town, at)
  within = a.best_insertion(town, place, stop, 1, a.places.size)
  across = b.best_insertion(town, place, stop, 1, b.places.size)
  exchange = b.best_replacement(town, a, at, across.at - 5, across.at + 5)
  ending = a.best_ending(town, at, b, 1, b.places.size)

  if exchange.size > 0 and rng.below(4) == 0 {
    places = copy b.places[exchange.at..exchange.at + exchange.size]
    stops = copy b.route.stops[exchange.at..exchange.at + exchange.size]
    end = at + exchange.size
    b.replace(town, exchange.at, a.places[at..end], a.route.stops[at..end])
    a.replace(town, at, places, stops)
  } else if b.places.size < a.places.size + (if removal + across.cost < 0 { 6 } else { -6 }) {
    a.remove(town, at)
    b.insert(town, across.at, place, stop)
  } else {
    a.remove(town, at)
    a.insert(town, within.at - Int(within.at > at), place, stop)
  }

  removal ^ within.cost ^ across.cost ^ exchange.cost ^ ending.cost
}

fn search_day(edit rng: random.Rng, town: Town) {
  var rounds = book_day(edit rng, town), checksum = 0
  for _ in 0..day_steps {
    first = rng.below(round_count)
    second = (first + 1 + rng.below(round_count - 1)) % round_count
    checksum ^= rounds.edit_two(
      first,
      second,
      (edit a, edit b) => step_day(edit rng, town, edit a, edit b),
    )
  }

  duration = rounds.sum(round => round.route.summary().duration)
  lateness = rounds.sum(round => round.route.summary().lateness)
  Console.print("the day: duration {duration}, lateness {lateness}, checksum {checksum}")
}

// Windows open at about the pace that the stops can be visited.
fn long_stop(edit rng: random.Rng, town: Town, position: Int) -> Stop {
  town.random_stop(edit rng, position * 15 * minute + rng.below(hour))
}

fn step_long(edit rng: random.Rng, town: Town, edit round: Round) -> Int {
  at = 40 + rng.below(round.places.size - 80)
  place = 1 + rng.below(stops_in_day)
  stop = town.random_stop(edit rng, town.seconds(round.route.stops[at].closes) - 2 * hour)

  var removal = Best {}
  for near in at - 15..at + 15 { removal.offer(round.removal_cost(town, near), near) }
  insertion = round.best_insertion(town, place, stop, at - 30, at + 30)
  exchange = round.best_replacement(town, round, at, at - 10, at + 10)

  match rng.below(3) {
    0 => round.remove(town, removal.at)
    1 => round.insert(town, insertion.at, place, stop)
    else => round.replace(town, exchange.at, [place], [stop])
  }

  removal.cost ^ insertion.cost ^ exchange.cost
}

fn search_long_round(edit rng: random.Rng, town: Town) {
  depot = town.depot(long_size * 16 * minute)
  var places = List<Place>.filled_by(long_size, _ => 1 + rng.below(stops_in_day))
  var stops = List.filled_by(long_size, i => long_stop(edit rng, town, i))
  for end in [0, long_size - 1] { (places[end], stops[end]) = (0, depot) }
  legs = List<Span>.filled_by(long_size - 1, i => town.travel(places[i], places[i + 1]))

  var round = Round { places, route: Route(stops, legs) }, checksum = 0
  for _ in 0..long_steps { checksum ^= step_long(edit rng, town, edit round) }

  run = round.route.summary()
  Console.print(
    "the long round: duration {run.duration}, lateness {run.lateness}, checksum {checksum}"
  )
}

fn main() -> u8 {
  name = Env.args().first() else "seconds"
  times = Times.from_name("{name}") else {
    Log.line("the argument can be one of {Times.all}")
    return 2
  }

  var rng = random.new(1)
  town = Town(edit rng, times)
  start = Clock.monotonic()
  search_day(edit rng, town)
  middle = Clock.monotonic()
  search_long_round(edit rng, town)
  Log.line(
    "{(middle - start).ms()} ms for the day, {(Clock.monotonic() - middle).ms()} ms for the long round"
  )
  0
}
