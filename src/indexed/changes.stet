// The changes that a plain Route has too, made so that the index follows them.

part of indexed

// Makes the change that `route.try_insert` describes.
pub fn IndexedRoute.insert(edit self, at: Int, travel_in: Span, stop: Stop, travel_out: Span)
    fails Overflow {
  require 1 <= at < @size()
  spec changed = replaced(whole(old @route), at, at, [stop], [travel_in, travel_out])

  claim fails == not changed.summary().fits()
  claim if succeeds { whole(@route) == changed } else { self == old self }

  @replace(at, at, [stop], [travel_in, travel_out])
}

// Makes the change that `route.try_remove` describes.
pub fn IndexedRoute.remove(edit self, from: Int, to: Int, travel: Span) fails Overflow {
  require 1 <= from <= to < @size()
  spec changed = replaced(whole(old @route), from, to, [], [travel])

  claim fails == not changed.summary().fits()
  claim if succeeds { whole(@route) == changed } else { self == old self }

  @replace(from, to, [], [travel])
}

// Makes the same change as Route.replace. If it fails, nothing changes.
pub fn IndexedRoute.replace(edit self, from: Int, to: Int, stops: [Stop], legs: [Span])
    fails Overflow {
  require 1 <= from <= to < @size(), legs.size == stops.size + 1
  spec changed = replaced(whole(old @route), from, to, stops, legs)

  claim fails == not changed.summary().fits()
  claim if succeeds { whole(@route) == changed } else { self == old self }

  @route.replace(from, to, stops, legs)
  update_index(edit @forwards, edit @backwards, @route, from, proof_only(whole(old @route)))
}

// Makes the change that `route.try_shift` describes. If it fails, nothing changes.
pub fn IndexedRoute.shift(edit self, from: Int, to: Int, offset: Int) fails Overflow {
  require 0 <= from < to <= @size()
  spec changed = shifted(whole(old @route), from, to, offset)

  claim succeeds == shift_fits(whole(old @route), from, to, offset)
  claim if succeeds { whole(@route) == changed } else { self == old self }

  @route.shift(from, to, offset)
  update_index(edit @forwards, edit @backwards, @route, from, proof_only(whole(old @route)))
}

// Follows a change from `before` that left the first `kept` stops, and the legs between them, as
// they were. It takes the fields, since an IndexedRoute can't be passed on while its index is
// stale.
inline fn update_index(
  edit forwards: Stretches,
  edit backwards: Stretches,
  route: Route,
  kept: Int,
  before: ProofOnly<Piece>,
) {
  require 0 <= kept <= min(route.stops.size, min(forwards.size(), backwards.size()))
  proved require forwards.is_right(:forwards, before.stops, before.legs, before.stops.size)
  proved require backwards.is_right(:backwards, before.stops, before.legs, before.stops.size)
  proved require kept == 0
    or (kept <= before.stops.size and before.part(0, kept) == whole(route).part(0, kept))

  proof if kept > 0 {
    earlier_blocks_stay_right(forwards, :forwards, before, whole(route), kept)
    earlier_blocks_stay_right(backwards, :backwards, before, whole(route), kept)
  }

  forwards.update(:forwards, route.stops, route.legs, kept)
  backwards.update(:backwards, route.stops, route.legs, kept)
}
