// Improves two rounds by rearranging their calls. Each search makes the first change that helps,
// and returns whether it found one.

part of main

fn improve(edit a: Day, edit b: Day) {
  report("With a mate's calls added as they came in", a, b)
  loop {
    before = joint_cost((a.summary(), b.summary()))
    if a.reverse_stretch() or b.reverse_stretch() { report("Reversed a stretch", a, b) }
    if a.swap_stretches() or b.swap_stretches() { report("Swapped two stretches", a, b) }
    if a.move_stretch() or b.move_stretch() { report("Moved a stretch", a, b) }
    if a.swap_tails(edit b) { report("Swapped the rounds' tails", a, b) }
    if a.exchange_stretches(edit b) { report("Exchanged stretches", a, b) }
    if joint_cost((a.summary(), b.summary())) == before { return }
  }
}

fn report(news: Str, a: Day, b: Day) {
  (lateness, duration) = joint_cost((a.summary(), b.summary()))
  Console.print("{news}: {duration} minutes in all, and {lateness} late.")
}

fn Day.summary(self) -> Run { @round.route.summary() }

fn joint_cost(runs: (Run, Run)) -> (Int, Int) {
  (runs.0.lateness + runs.1.lateness, runs.0.duration + runs.1.duration)
}

// The travel time between the places at two positions.
fn Day.seam(self, from: Int, to: Int) -> Span { travel(@places[from], @places[to]) }

// Every `from..to` between the day's two ends that has at least `shortest` calls.
fn Day.stretches(self, shortest: Size) -> List<(Int, Int)> {
  var found = List<(Int, Int)>()
  for from in 1..@places.size {
    for to in from + shortest..@places.size { found.push((from, to)) }
  }

  found
}

// The grid's travel takes as long each way, so a reversed stretch's legs are right.
fn Day.reverse_stretch(edit self) -> Bool {
  for (from, to) in @stretches(2) {
    (travel_in, travel_out) = (@seam(from - 1, to - 1), @seam(from, to))
    if cost(@round.try_reverse(from, to, travel_in, travel_out)) >= cost(@summary()) { continue }

    @round.reverse(from, to, travel_in, travel_out)
    @places[from..to].reverse()
    return true
  }

  false
}

// Swapping stretches that are next to each other is a move, so those are left to `move_stretch`.
fn Day.swap_stretches(edit self) -> Bool {
  stretches = @stretches(1)
  for (a, b) in stretches {
    for (c, d) in stretches {
      if c <= b { continue }
      seams = [@seam(a - 1, c), @seam(d - 1, b), @seam(c - 1, a), @seam(b - 1, d)]
      if cost(@round.try_swap(a, b, c, d, seams)) >= cost(@summary()) { continue }

      @round.swap(a, b, c, d, seams)
      @places = @places[..a] + @places[c..d] + @places[b..c] + @places[a..b] + @places[d..]
      return true
    }
  }

  false
}

// Moving a stretch earlier is the same as moving another one later, so only that is tried.
fn Day.move_stretch(edit self) -> Bool {
  for (from, to) in @stretches(1) {
    for before in to + 1..@places.size {
      seams = [@seam(from - 1, to), @seam(before - 1, from), @seam(to - 1, before)]
      if cost(@round.try_move(from, to, before, seams)) >= cost(@summary()) { continue }

      @round.move(from, to, before, seams)
      @places = @places[..from] + @places[to..before] + @places[from..to] + @places[before..]
      return true
    }
  }

  false
}

fn Day.swap_tails(edit self, edit other: Day) -> Bool {
  now = joint_cost((@summary(), other.summary()))
  for a in 1..@places.size {
    for b in 1..other.places.size {
      seam = travel(@places[a - 1], other.places[b])
      other_seam = travel(other.places[b - 1], @places[a])
      if joint_cost(@round.try_swap_tails(a, seam, other.round, b, other_seam)) >= now { continue }

      @round.swap_tails(a, seam, edit other.round, b, other_seam)
      @exchange_places(a, @places.size, edit other, b, other.places.size)
      return true
    }
  }

  false
}

fn Day.exchange_stretches(edit self, edit other: Day) -> Bool {
  now = joint_cost((@summary(), other.summary()))
  for (a, b) in @stretches(0) {
    for (c, d) in other.stretches(if a == b { 1 } else { 0 }) {
      seams = @seams_around(a, b, other.places[c..d])
      other_seams = other.seams_around(c, d, @places[a..b])
      tried = @round.try_exchange(a, b, seams, other.round, c, d, other_seams)
      if joint_cost(tried) >= now { continue }

      @round.exchange(a, b, seams, edit other.round, c, d, other_seams)
      @exchange_places(a, b, edit other, c, d)
      return true
    }
  }

  false
}

// The travel into and out of `places` if they replace `from..to`, or across the gap if they're
// empty.
fn Day.seams_around(self, from: Int, to: Int, places: [Place]) -> List<Span> {
  if places.is_empty() { return [@seam(from - 1, to)] }
  [travel(@places[from - 1], places[0]), travel(places[places.size - 1], @places[to])]
}

fn Day.exchange_places(
  edit self,
  from: Int,
  to: Int,
  edit other: Day,
  other_from: Int,
  other_to: Int,
) {
  given = copy @places[from..to]
  @places.replace_range(from, to, other.places[other_from..other_to])
  other.places.replace_range(other_from, other_to, given)
}
