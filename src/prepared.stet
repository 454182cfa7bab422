// The summaries on one side of a route: all of its beginnings, or all of its endings.

import ./definitions/exact { Summary, summary_of, summary_of_stop }
import ./definitions/piece { Piece }
import ./lemmas { any_part_fits }
import ./lists { move_tail }
import ./packed { Packed, are_reusable, can_pack, pack }
import ./run { Overflow, Run }
import ./side { Side, summary_follows }
import ./stop { Span, Stop }

// The packed loop is given room for this many missing summaries at a time. It may give up at any
// stop, so making room for all the rest each time could take quadratic time.
const batch_size = 128

// `wide` has the summaries up to the last one that can't be packed, and `packed` has the rest. So
// `wide` is usually empty, or has just a depot whose window has no limit.
//
// Callers compare routes and use them as keys, so the same stops must always be divided alike.
pub type Prepared { wide: List<Run>, packed: List<Packed> }

pub Prepared is Equal

pub fn Prepared.new(side: Side, stops: [Stop], legs: [Span]) -> Prepared fails Overflow {
  require stops.size == legs.size + 1
  claim fails == not summary_of(stops, legs).fits()
  claim if succeeds { result.size() == stops.size }
  claim if succeeds { result.is_complete(side, stops, legs) }

  var prepared = Prepared { wide: [], packed: [] }
  prepared.complete(side, stops, legs)
  prepared
}

pub inline fn Prepared.size(self) -> Int { @wide.size + @packed.size }

pub inline fn Prepared.run(self, side: Side, number: Int) -> Run {
  require 0 <= number < @size()
  claim result.exact() == @exact(side, number)

  if number >= @wide.size { return @packed[number - @wide.size].unpack(side) }

  @wide[number]
}

pub inline fn Prepared.packed_at(self, number: Int) -> Packed? {
  require 0 <= number < @size()

  if number < @wide.size { none } else { @packed[number - @wide.size] }
}

// The summary that's `back` before the last one, if it's packed.
pub inline fn Prepared.packed_from_last(self, back: Size) -> Packed? {
  if back < @packed.size { @packed[@packed.size - 1 - back] } else { none }
}

// Follows a change that put `added` stops after the first `kept`, perhaps in place of some others.
pub inline fn Prepared.update(
  edit self,
  side: Side,
  stops: [Stop],
  legs: [Span],
  kept: Int,
  added: Size,
) {
  require stops.size == legs.size + 1, 1 <= kept <= stops.size - added <= @size()
  proved require @packs_all_it_can(side), @is_linked(side, stops, legs, kept)
  proved require @has_linked_tail(side, stops, legs, kept + added)
  proved require summary_of(stops, legs).fits()
  claim @size() == stops.size, @is_complete(side, stops, legs)

  if kept > @wide.size {
    following = stops.size - kept - added
    move_tail(edit @packed, @packed.size - following, kept + added - @wide.size, @packed[0])
    @extend_packed(side, stops, legs, kept, stops.size, added)
  } else {
    @packed.clear()
    @wide.truncate(kept)
    while @wide.last() is some(last) and pack(side, last) is not none { @wide.pop() }
  }

  if @size() == stops.size { return }
  @complete(side, stops, legs) catch _ {
    // This is never reached, since the route fits. An importer's `must not panic` can't see that,
    // and would refuse a `panic` here, or summaries of the wrong size.
    prove false
    self = Prepared { wide: List.filled(stops.size, Run.empty()), packed: [] }
  }
}

// Adds the summaries that are missing.
fn Prepared.complete(edit self, side: Side, stops: [Stop], legs: [Span]) fails Overflow {
  require stops.size == legs.size + 1, @size() <= stops.size
  proved require @packs_all_it_can(side), @is_linked(side, stops, legs, @size())
  claim fails == not summary_of(stops, legs).fits()
  claim if succeeds { @size() == stops.size }
  claim if succeeds { @is_complete(side, stops, legs) }

  // Each side gets its own copy of the loops.
  match side {
    :beginnings => @complete_side(:beginnings, stops, legs)
    :endings => @complete_side(:endings, stops, legs)
  }
}

inline fn Prepared.complete_side(edit self, side: Side, stops: [Stop], legs: [Span])
    fails Overflow {
  require stops.size == legs.size + 1, @size() <= stops.size
  proved require @packs_all_it_can(side), @is_linked(side, stops, legs, @size())
  claim fails == not summary_of(stops, legs).fits()
  claim if succeeds { @size() == stops.size }
  claim if succeeds { @is_complete(side, stops, legs) }

  if @size() == 0 { @push(side, Run(side.first(stops))) }
  while @size() < stops.size {
    decreases stops.size - @size()
    invariant 1 <= @size() <= stops.size
    invariant @packs_all_it_can(side) and @is_linked(side, stops, legs, @size())

    proof {
      linked_summaries_are_right(self, side, stops, legs, @size() - 1)
      summary_follows(side, stops, legs, @size())
      (from, to) = side.range(stops.size, @size())
      any_part_fits(Piece { stops, legs }, from, to)
    }

    (leg, stop) = side.step(stops, legs, @size())
    @push(side, side.extend(@run(side, @size() - 1), leg, stop))
    if @packed.is_empty() { continue }

    @packed.reserve(stops.size - @size())
    @extend_packed(side, stops, legs, @size(), min(@size() + batch_size, stops.size), batch_size)
  }

  proof linked_summaries_are_right(self, side, stops, legs, legs.size)
}

inline fn Prepared.push(edit self, side: Side, run: Run) {
  proved require @packs_all_it_can(side)
  spec before = old self

  claim @packs_all_it_can(side) and @size() == before.size() + 1
  claim every number in 0..before.size() { @exact(side, number) == before.exact(side, number) }
  claim @exact(side, before.size()) == run.exact()

  if pack(side, run) is some(packed) {
    @packed.push(packed)
  } else {
    for i, packed in @packed {
      invariant @wide.size == old @wide.size + i

      @wide.push(packed.unpack(side))
    }

    @packed.clear()
    @wide.push(run)
  }
}

// Keeps the first `kept` summaries, and works out the next ones for as long as they can be packed,
// until there are `wanted`. The first `fresh` of those have no former summary to compare with.
inline fn Prepared.extend_packed(
  edit self,
  side: Side,
  stops: [Stop],
  legs: [Span],
  kept: Int,
  wanted: Int,
  fresh: Int,
) {
  require stops.size == legs.size + 1, @wide.size < kept <= @size(), kept <= wanted <= stops.size
  proved require @packs_all_it_can(side), @is_linked(side, stops, legs, kept), fresh >= 0
  proved require kept + fresh >= wanted
    or (@size() == stops.size and @has_linked_tail(side, stops, legs, kept + fresh))
  claim @size() >= kept and @packs_all_it_can(side) and @is_linked(side, stops, legs, @size())

  start = kept - @wide.size
  count = wanted - kept
  last = copy @packed[start - 1]
  @packed.grow_to(start + count, last)
  edit next = @packed[start..start + count]
  done = match side {
    :beginnings => {
      extend_beginning(last, stops[kept..wanted], legs[kept - 1..wanted - 1], edit next, fresh)
    }
    :endings => {
      (from, to) = (stops.size - wanted, stops.size - kept)
      extend_ending(last, stops[from..to], legs[from..to], edit next, fresh)
    }
  }

  @packed.truncate(start + done)
}

// These two differ only in their side, for speed. `Packed.extend` is inline, so each gets a copy of
// its loop with no tests of the side in it, which `update` and `complete` then share. One loop for
// both sides is slightly slower in bench/search.stet.
fn extend_beginning(
  last: Packed,
  stops: [Stop],
  legs: [Span],
  edit next: [Packed],
  fresh: Int,
) -> Size {
  require stops.size == next.size, legs.size == next.size
  proved require last.is_valid(), are_reusable(:beginnings, stops, legs, next, fresh)
  claim result <= next.size and last.is_extended_by(:beginnings, stops, legs, next[..result])

  last.extend(:beginnings, stops, legs, edit next, fresh)
}

fn extend_ending(
  last: Packed,
  stops: [Stop],
  legs: [Span],
  edit next: [Packed],
  fresh: Int,
) -> Size {
  require stops.size == next.size, legs.size == next.size
  proved require last.is_valid(), are_reusable(:endings, stops, legs, next, fresh)
  claim result <= next.size and last.is_extended_by(:endings, stops, legs, next[..result])

  last.extend(:endings, stops, legs, edit next, fresh)
}

// The claims are written in terms of these definitions, which are never compiled.

pub spec fn Prepared.exact(self, side: Side, number: Int) -> Summary {
  require 0 <= number < @size()

  if number < @wide.size { @wide[number].exact() } else { @packed[number - @wide.size].exact(side) }
}

// Whether `wide` ends with a summary that can't be packed, or is empty, and all of `packed` is
// valid. That leaves just one way to divide the summaries.
pub spec fn Prepared.packs_all_it_can(self, side: Side) -> Bool {
  (@wide.size == 0 or not can_pack(side, @wide[@wide.size - 1].exact()))
    and every packed in @packed { packed.is_valid() }
}

// Whether there are `count` summaries or more, of which the first is that of its stop, and each of
// the others up to `count` is the one before it with one more stop.
pub spec fn Prepared.is_linked(self, side: Side, stops: [Stop], legs: [Span], count: Int) -> Bool {
  stops.size == legs.size + 1
    and count <= min(@size(), stops.size)
    and (count <= 0 or @exact(side, 0) == summary_of_stop(stops[side.index(stops.size, 0)]))
    and every number in 1..count {
      @exact(side, number) == side.next(@exact(side, number - 1), stops, legs, number)
    }
}

// Whether the last summaries would be linked to one another if they were moved to be the route's
// summaries from `from` on.
pub spec fn Prepared.has_linked_tail(
  self,
  side: Side,
  stops: [Stop],
  legs: [Span],
  from: Int,
) -> Bool {
  surplus = @size() - stops.size
  stops.size == legs.size + 1
    and from >= max(-surplus, 0)
    and every number in from + 1..stops.size {
      @exact(side, number + surplus)
        == side.next(@exact(side, number + surplus - 1), stops, legs, number)
    }
}

pub spec fn Prepared.is_complete(self, side: Side, stops: [Stop], legs: [Span]) -> Bool {
  @size() == stops.size and @packs_all_it_can(side) and @is_linked(side, stops, legs, stops.size)
}

proof fn linked_summaries_are_right(
  prepared: Prepared,
  side: Side,
  stops: [Stop],
  legs: [Span],
  number: Int,
) {
  require number >= 0, prepared.is_linked(side, stops, legs, number + 1)
  claim prepared.exact(side, number) == side.summary(stops, legs, number)

  if number > 0 {
    linked_summaries_are_right(prepared, side, stops, legs, number - 1)
    summary_follows(side, stops, legs, number)
  }
}

pub proof fn complete_summaries_are_right(
  prepared: Prepared,
  side: Side,
  stops: [Stop],
  legs: [Span],
) {
  require prepared.is_complete(side, stops, legs)
  claim every number in 0..stops.size {
    prepared.exact(side, number) == side.summary(stops, legs, number)
  } by {
    linked_summaries_are_right(prepared, side, stops, legs, number)
  }
}

// The same stops and legs are always prepared in the same way.
pub proof fn complete_sides_are_equal(
  a: Prepared,
  b: Prepared,
  side: Side,
  stops: [Stop],
  legs: [Span],
) {
  require a.is_complete(side, stops, legs), b.is_complete(side, stops, legs)
  claim a == b

  complete_summaries_are_right(a, side, stops, legs)
  complete_summaries_are_right(b, side, stops, legs)

  // If one had more wide summaries, the other would have packed one that can't be packed.
  proof {
    prove if a.wide.size > 0 { not can_pack(side, b.exact(side, a.wide.size - 1)) }
    prove if b.wide.size > 0 { not can_pack(side, a.exact(side, b.wide.size - 1)) }
  }
}
