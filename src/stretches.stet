// Summaries of some of a route's stretches, from which any other is joined in logarithmic time.
//
// Each stop ends one block. If the two blocks before a stop are the same size, its block is those
// two and itself. Otherwise it's just that stop. So the sizes go 1, 1, 3, 1, 1, 3, 7, 1 and so on,
// like the jumps in Myers's random-access stack (1983).

import ./run { Overflow, Run }
import ./stop { Span, Stop }

pub type Direction = forwards | backwards

// Joins two stretches that are next to each other in the route.
inline fn Direction.join(self, earlier: Run, leg: Span, later: Run) -> Run fails Overflow {
  match self {
    :forwards => earlier.join(leg, later)
    :backwards => later.join(leg, earlier)
  }
}

type BlockSize = Size where it >= 1

// `run` is none if it doesn't fit. Totals only grow, so nor does any stretch that has this block.
data Block { size: BlockSize, run: Run? }

// `blocks[i]` ends with stop i.
pub type Stretches { blocks: List<Block> }

pub Stretches is Equal

pub fn Stretches.new(direction: Direction, stops: [Stop], legs: [Span]) -> Stretches {
  require stops.size == legs.size + 1
  claim result.size() == stops.size

  var stretches = Stretches { blocks: [] }
  stretches.update(direction, stops, legs, 0)
  stretches
}

pub inline fn Stretches.size(self) -> Int { @blocks.size }

// Follows a change that left the first `kept` stops, and the legs between them, as they were.
pub fn Stretches.update(edit self, direction: Direction, stops: [Stop], legs: [Span], kept: Int) {
  require stops.size == legs.size + 1, 0 <= kept <= min(@size(), stops.size)
  claim @size() == stops.size

  @blocks.truncate(kept)
  @blocks.reserve(stops.size - kept)
  for at in kept..stops.size {
    invariant @size() == at

    size = @next_size()
    run: Run? = @run(direction, stops, legs, at + 1 - size, at) catch _ { none }
    @blocks.push(Block { size, run })
  }
}

inline fn Stretches.next_size(self) -> BlockSize {
  claim result <= @size() + 1

  last = @blocks.last() else return 1
  if 2 * last.size > @size() or @blocks[@size() - 1 - last.size].size != last.size { return 1 }
  2 * last.size + 1
}

// The summary of `stops[from..=last]`. It only needs the blocks that end before `stops[last]`.
pub inline fn Stretches.run(
  self,
  direction: Direction,
  stops: [Stop],
  legs: [Span],
  from: Int,
  last: Int,
) -> Run fails Overflow {
  require stops.size == legs.size + 1, 0 <= from <= last < stops.size, last <= @size()

  var run = Run(stops[last]), start = last
  while start > from {
    decreases start

    block = @last_block(stops, from, start)
    run = direction.join(block.run else fail Overflow {}, legs[start - 1], run)
    start -= block.size
  }

  run
}

// The block that ends `stops[from..to]`, or just the last of those stops if that block is too long.
inline fn Stretches.last_block(self, stops: [Stop], from: Int, to: Int) -> Block {
  require 0 <= from < to <= min(@size(), stops.size)

  block = @blocks[to - 1]
  if block.size <= to - from { block } else { Block { size: 1, run: Run(stops[to - 1]) } }
}
