// The changes that a plain Route has too, made so that the index follows them.

part of indexed

// Makes the change that `route.try_insert` describes.
pub fn IndexedRoute.insert(edit self, at: Int, travel_in: Span, stop: Stop, travel_out: Span)
    fails Overflow {
  require 1 <= at < @size()
  spec changed = replaced(whole(old @route), at, at, [stop], [travel_in, travel_out])

  claim fails == not changed.summary().fits()
  claim if succeeds { whole(@route) == changed } else { self == old self }

  @replace(at, at, [stop], [travel_in, travel_out])
}

// Makes the change that `route.try_remove` describes.
pub fn IndexedRoute.remove(edit self, from: Int, to: Int, travel: Span) fails Overflow {
  require 1 <= from <= to < @size()
  spec changed = replaced(whole(old @route), from, to, [], [travel])

  claim fails == not changed.summary().fits()
  claim if succeeds { whole(@route) == changed } else { self == old self }

  @replace(from, to, [], [travel])
}

// Makes the same change as Route.replace. If it fails, nothing changes.
pub fn IndexedRoute.replace(edit self, from: Int, to: Int, stops: [Stop], legs: [Span])
    fails Overflow {
  require 1 <= from <= to < @size(), legs.size == stops.size + 1
  spec changed = replaced(whole(old @route), from, to, stops, legs)

  claim fails == not changed.summary().fits()
  claim if succeeds { whole(@route) == changed } else { self == old self }

  @route.replace(from, to, stops, legs)

  proof {
    earlier_blocks_stay_right(@forwards, :forwards, whole(old @route), whole(@route), from)
    earlier_blocks_stay_right(@backwards, :backwards, whole(old @route), whole(@route), from)
  }

  @forwards.update(:forwards, @route.stops, @route.legs, from)
  @backwards.update(:backwards, @route.stops, @route.legs, from)
}

// Makes the change that `route.try_shift` describes. If it fails, nothing changes.
pub fn IndexedRoute.shift(edit self, from: Int, to: Int, offset: Int) fails Overflow {
  require 0 <= from < to <= @size()
  spec changed = shifted(whole(old @route), from, to, offset)

  claim succeeds == shift_fits(whole(old @route), from, to, offset)
  claim if succeeds { whole(@route) == changed } else { self == old self }

  @route.shift(from, to, offset)

  proof if from > 0 {
    earlier_blocks_stay_right(@forwards, :forwards, whole(old @route), whole(@route), from)
    earlier_blocks_stay_right(@backwards, :backwards, whole(old @route), whole(@route), from)
  }

  @forwards.update(:forwards, @route.stops, @route.legs, from)
  @backwards.update(:backwards, @route.stops, @route.legs, from)
}
