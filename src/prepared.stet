// The summaries on one side of a route: all of its beginnings, or all of its endings.

import ./lists { move_tail }
import ./packed { Packed, pack }
import ./run { Overflow, Run }
import ./side { Side }
import ./stop { Span, Stop }

// The packed loop is given room for this many missing summaries at a time. It may give up at any
// stop, so making room for all the rest each time could take quadratic time.
const batch_size = 128

// `wide` has the summaries up to the last one that can't be packed, and `packed` has the rest. So
// `wide` is usually empty, or has just a depot whose window has no limit.
//
// Callers compare routes and use them as keys, so the same stops must always be divided alike.
pub type Prepared { wide: List<Run>, packed: List<Packed> }

pub Prepared is Equal

pub fn Prepared.new(side: Side, stops: [Stop], legs: [Span]) -> Prepared fails Overflow {
  require stops.size == legs.size + 1

  var prepared = Prepared { wide: [], packed: [] }
  prepared.complete(side, stops, legs)
  prepared
}

pub inline fn Prepared.size(self) -> Int { @wide.size + @packed.size }

pub inline fn Prepared.run(self, side: Side, number: Int) -> Run {
  require 0 <= number < @size()

  if number >= @wide.size { return @packed[number - @wide.size].unpack(side) }

  @wide[number]
}

pub inline fn Prepared.packed_at(self, number: Int) -> Packed? {
  require 0 <= number < @size()

  if number < @wide.size { none } else { @packed[number - @wide.size] }
}

// The summary that's `back` before the last one, if it's packed.
pub inline fn Prepared.packed_from_last(self, back: Size) -> Packed? {
  if back < @packed.size { @packed[@packed.size - 1 - back] } else { none }
}

// Follows a change that put `added` stops after the first `kept`, perhaps in place of some others.
pub inline fn Prepared.update(
  edit self,
  side: Side,
  stops: [Stop],
  legs: [Span],
  kept: Int,
  added: Size,
) fails Overflow {
  require stops.size == legs.size + 1, 1 <= kept <= stops.size - added <= @size()

  if kept > @wide.size {
    following = stops.size - kept - added
    move_tail(edit @packed, @packed.size - following, kept + added - @wide.size, @packed[0])
    @extend_packed(side, stops, legs, kept, stops.size, added)
  } else {
    @packed.clear()
    @wide.truncate(kept)
    while @wide.last() is some(last) and pack(side, last) is not none { @wide.pop() }
  }

  if @size() < stops.size { @complete(side, stops, legs) }
}

// Adds the summaries that are missing.
fn Prepared.complete(edit self, side: Side, stops: [Stop], legs: [Span]) fails Overflow {
  require stops.size == legs.size + 1

  // Each side gets its own copy of the loops.
  match side {
    :beginnings => @complete_side(:beginnings, stops, legs)
    :endings => @complete_side(:endings, stops, legs)
  }
}

inline fn Prepared.complete_side(edit self, side: Side, stops: [Stop], legs: [Span])
    fails Overflow {
  require stops.size == legs.size + 1

  if @size() == 0 { @push(side, Run(side.first(stops))) }
  while @size() < stops.size {
    (leg, stop) = side.step(stops, legs, @size())
    @push(side, side.extend(@run(side, @size() - 1), leg, stop))
    if @packed.is_empty() { continue }

    @packed.reserve(stops.size - @size())
    @extend_packed(side, stops, legs, @size(), min(@size() + batch_size, stops.size), batch_size)
  }
}

inline fn Prepared.push(edit self, side: Side, run: Run) {
  if pack(side, run) is some(packed) {
    @packed.push(packed)
  } else {
    for packed in @packed { @wide.push(packed.unpack(side)) }
    @packed.clear()
    @wide.push(run)
  }
}

// Keeps the first `kept` summaries, and works out the next ones for as long as they can be packed,
// until there are `wanted`. The first `fresh` of those have no former summary to compare with.
inline fn Prepared.extend_packed(
  edit self,
  side: Side,
  stops: [Stop],
  legs: [Span],
  kept: Int,
  wanted: Int,
  fresh: Int,
) {
  require stops.size == legs.size + 1, @wide.size < kept <= @size(), kept <= wanted <= stops.size

  start = kept - @wide.size
  count = wanted - kept
  last = copy @packed[start - 1]
  @packed.grow_to(start + count, last)
  edit next = @packed[start..start + count]
  done = match side {
    :beginnings => {
      extend_beginning(last, stops[kept..wanted], legs[kept - 1..wanted - 1], edit next, fresh)
    }
    :endings => {
      (from, to) = (stops.size - wanted, stops.size - kept)
      extend_ending(last, stops[from..to], legs[from..to], edit next, fresh)
    }
  }

  @packed.truncate(start + done)
}

fn extend_beginning(
  last: Packed,
  stops: [Stop],
  legs: [Span],
  edit next: [Packed],
  fresh: Int,
) -> Size {
  require stops.size == next.size, legs.size == next.size

  last.extend(:beginnings, stops, legs, edit next, fresh)
}

fn extend_ending(
  last: Packed,
  stops: [Stop],
  legs: [Span],
  edit next: [Packed],
  fresh: Int,
) -> Size {
  require stops.size == next.size, legs.size == next.size

  last.extend(:endings, stops, legs, edit next, fresh)
}
