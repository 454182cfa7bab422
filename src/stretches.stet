// Summaries of some of a route's stretches, from which any other is joined in logarithmic time.
//
// Each stop ends one block. If the two blocks before a stop are the same size, its block is those
// two and itself. Otherwise it's just that stop. So the sizes go 1, 1, 3, 1, 1, 3, 7, 1 and so on,
// like the jumps in Myers's random-access stack (1983).

import ./definitions/exact { Summary }
import ./definitions/piece { Piece }
import ./lemmas { summaries_join }
import ./run { Overflow, Run }
import ./stop { Span, Stop }

pub type Direction = forwards | backwards

// Joins two stretches that are next to each other in the route.
inline fn Direction.join(self, earlier: Run, leg: Span, later: Run) -> Run fails Overflow {
  match self {
    :forwards => earlier.join(leg, later)
    :backwards => later.join(leg, earlier)
  }
}

type BlockSize = Size where it >= 1

// `run` is none if it doesn't fit. Totals only grow, so nor does any stretch that has this block.
data Block { size: BlockSize, run: Run? }

// `blocks[i]` ends with stop i.
pub type Stretches { blocks: List<Block> }

pub Stretches is Equal

pub fn Stretches.new(direction: Direction, stops: [Stop], legs: [Span]) -> Stretches {
  require stops.size == legs.size + 1
  claim result.size() == stops.size
  claim result.is_right(direction, stops, legs, stops.size)

  var stretches = Stretches { blocks: [] }
  stretches.update(direction, stops, legs, 0)
  stretches
}

pub inline fn Stretches.size(self) -> Int { @blocks.size }

// Follows a change that left the first `kept` stops, and the legs between them, as they were.
pub fn Stretches.update(edit self, direction: Direction, stops: [Stop], legs: [Span], kept: Int) {
  require stops.size == legs.size + 1, 0 <= kept <= min(@size(), stops.size)
  proved require @is_right(direction, stops, legs, kept)
  claim @size() == stops.size
  claim @is_right(direction, stops, legs, stops.size)

  @blocks.truncate(kept)
  @blocks.reserve(stops.size - kept)
  for at in kept..stops.size {
    invariant @size() == at
    invariant @is_right(direction, stops, legs, at)

    size = @next_size()
    prove size == block_size(at)
    run: Run? = @run(direction, stops, legs, at + 1 - size, at) catch _ { none }
    @blocks.push(Block { size, run })
  }
}

inline fn Stretches.next_size(self) -> BlockSize {
  claim result <= @size() + 1

  last = @blocks.last() else return 1
  if 2 * last.size > @size() or @blocks[@size() - 1 - last.size].size != last.size { return 1 }
  2 * last.size + 1
}

// The summary of `stops[from..=last]`. It only needs the blocks that end before `stops[last]`.
pub inline fn Stretches.run(
  self,
  direction: Direction,
  stops: [Stop],
  legs: [Span],
  from: Int,
  last: Int,
) -> Run fails Overflow {
  require stops.size == legs.size + 1, 0 <= from <= last < stops.size, last <= @size()
  proved require @is_right(direction, stops, legs, last)
  spec summary = direction.summary(stops, legs, from, last + 1)

  claim fails == not summary.fits()
  claim if succeeds { result.exact() == summary }
  claim never allocates

  var run = Run(stops[last]), start = last
  while start > from {
    decreases start
    invariant run.exact() == direction.summary(stops, legs, start, last + 1)

    block = @last_block(stops, from, start)
    proof {
      prove block.holds(direction.summary(stops, legs, start - block.size, start))
      stretch_splits(direction, stops, legs, start - block.size, start, last + 1)
      if from < start - block.size {
        stretch_splits(direction, stops, legs, from, start - block.size, last + 1)
      }
    }

    run = direction.join(block.run else fail Overflow {}, legs[start - 1], run)
    start -= block.size
  }

  run
}

// The block that ends `stops[from..to]`, or just the last of those stops if that block is too long.
inline fn Stretches.last_block(self, stops: [Stop], from: Int, to: Int) -> Block {
  require 0 <= from < to <= min(@size(), stops.size)

  block = @blocks[to - 1]
  if block.size <= to - from { block } else { Block { size: 1, run: Run(stops[to - 1]) } }
}

// The claims are written in terms of these definitions, which are never compiled.

// What `stops[from..to]` has to read as.
pub spec fn Direction.summary(self, stops: [Stop], legs: [Span], from: Int, to: Int) -> Summary {
  require stops.size == legs.size + 1, 0 <= from < to <= stops.size

  part = Piece { stops, legs }.part(from, to)
  match self {
    :forwards => part.summary()
    :backwards => part.backwards().summary()
  }
}

// The size of the block that ends with stop `at`.
spec fn block_size(at: Int) -> Int {
  claim 1 <= result <= max(at + 1, 1)

  if at <= 0 { return 1 }
  last = block_size(at - 1)
  if 2 * last <= at and block_size(at - 1 - last) == last { 2 * last + 1 } else { 1 }
}

spec fn Block.holds(self, summary: Summary) -> Bool {
  if @run is some(run) { run.exact() == summary } else { not summary.fits() }
}

// Whether there are `count` blocks or more, and the first `count` are those of these stops and
// legs.
pub spec fn Stretches.is_right(
  self,
  direction: Direction,
  stops: [Stop],
  legs: [Span],
  count: Int,
) -> Bool {
  stops.size == legs.size + 1 and count <= min(@size(), stops.size) and every at in 0..count {
    @blocks[at].size == block_size(at)
      and @blocks[at].holds(direction.summary(stops, legs, at + 1 - block_size(at), at + 1))
  }
}

proof fn stretch_splits(
  direction: Direction,
  stops: [Stop],
  legs: [Span],
  from: Int,
  cut: Int,
  to: Int,
) {
  require stops.size == legs.size + 1, 0 <= from < cut < to <= stops.size

  spec earlier = direction.summary(stops, legs, from, cut)
  spec later = direction.summary(stops, legs, cut, to)

  claim direction.summary(stops, legs, from, to) == match direction {
    :forwards => earlier.then(legs[cut - 1], later)
    :backwards => later.then(legs[cut - 1], earlier)
  }

  route = Piece { stops, legs }
  (first, second) = (route.part(from, cut), route.part(cut, to))
  prove route.part(from, to).backwards()
    == second.backwards().then(legs[cut - 1], first.backwards())
  summaries_join(first, legs[cut - 1], second)
  summaries_join(second.backwards(), legs[cut - 1], first.backwards())
}

// A change leaves the blocks before it right.
pub proof fn earlier_blocks_stay_right(
  stretches: Stretches,
  direction: Direction,
  before: Piece,
  after: Piece,
  kept: Int,
) {
  require 1 <= kept <= min(before.stops.size, after.stops.size)
  require before.part(0, kept) == after.part(0, kept)
  require stretches.is_right(direction, before.stops, before.legs, before.stops.size)
  claim stretches.is_right(direction, after.stops, after.legs, kept)
}

// The same stops and legs always have the same blocks.
pub proof fn right_stretches_are_equal(
  a: Stretches,
  b: Stretches,
  direction: Direction,
  stops: [Stop],
  legs: [Span],
) {
  require a.size() == stops.size, a.is_right(direction, stops, legs, stops.size)
  require b.size() == stops.size, b.is_right(direction, stops, legs, stops.size)
  claim a == b
}
