// A stretch is right whatever sizes its blocks have, so poor sizes would only lose speed.

test "any stretch is joined from at most three blocks for each bit of the route's size" {
  set_time_limit(120s)
  bits = 9
  stops = List.filled(1 << bits, Stop(1))
  legs = List<Span>.filled(stops.size - 1, 1)

  // Half of the blocks are made at first, and the rest after a change.
  var stretches = Stretches(:forwards, stops[..300], legs[..299])
  stretches.update(:forwards, stops, legs, 250)

  for from in 0..stops.size {
    // `joins[i]` is for the stretch of i stops.
    var joins: List<Int> = [0]
    for to in from + 1..=stops.size {
      joins.push(joins[to - from - stretches.last_block(stops, from, to).size] + 1)
    }

    expect joins.all(count => count <= 3 * bits)
  }
}
