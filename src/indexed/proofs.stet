// Why an index never tells equal routes apart. None of this is compiled.

part of indexed

pub proof fn stops_and_legs_decide_the_index(a: IndexedRoute, b: IndexedRoute) {
  require a.route.stops == b.route.stops, a.route.legs == b.route.legs
  claim a == b

  stops_and_legs_decide_the_rest(a.route, b.route)

  // A block's size depends only on its position, and not on the changes that led to it.
  proof {
    right_stretches_are_equal(a.forwards, b.forwards, :forwards, a.route.stops, a.route.legs)
    right_stretches_are_equal(a.backwards, b.backwards, :backwards, a.route.stops, a.route.legs)
  }
}
