// The claims allow the packed code to give up on anything, which would only show as lost speed. So
// these check that it answers for ordinary stops itself.

type Minutes = Int where 0 <= it <= 1440

data Visit { travel: Minutes, duration: Minutes, opens: Minutes, width: Minutes }

fn Visit.stop(self) -> Stop { Stop(@duration, @opens, @opens + @width) }

fn Visit.packed(self, side: Side) -> Packed {
  pack(side, Run(@stop())) else panic("an ordinary stop can be packed")
}

test "the packed loop gets through ordinary stops" (side: Side, first: Visit, rest: List<Visit>) {
  stops = rest.map(visit => visit.stop())
  legs = List<Span>.filled_by(rest.size, i => rest[i].travel)
  var next = List.filled(rest.size, first.packed(side))
  expect first.packed(side).extend(side, stops, legs, edit next, rest.size) == rest.size

  // With a longer first visit, the summaries are changed and not made afresh.
  longer = Visit { ..first, duration: 1440 }
  expect longer.packed(side).extend(side, stops, legs, edit next, 0) == rest.size
}

test "an ordinary trial takes one join" (before: Visit, visit: Visit, after: Visit) {
  (beginning, ending) = (before.packed(:beginnings), after.packed(:endings))
  stop = each(visit.stop(), Stop(visit.duration))
  expect join_through(beginning, visit.travel, Run(stop), after.travel, ending) is not none
  expect join_through(beginning, visit.travel, Run.empty(), 0, ending) is not none
}
