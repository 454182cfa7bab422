// A trial is right whichever code answers it, so missing the packed code would only lose speed.

fn Route.expect_packed_trials(self, from: Int, to: Int) {
  for at in from..to {
    expect @beginnings.packed_at(at - 1) is not none
    expect @endings.packed_from_last(at) is not none
  }
}

test "an ordinary route's trials find packed summaries, even after a huge leg has come and gone" {
  stop = Stop(10, 0, 1440)
  var route = Route([stop, stop, stop], [5, 5])
  route.expect_packed_trials(1, 3)

  route.insert(2, 1 << 40, stop, 5)
  route.remove(2, 3, 5)
  route.expect_packed_trials(1, 3)
}

test "depots with no window only slow the trials that are next to them" {
  stop = Stop(10, 0, 1440)
  Route([Stop(0), stop, stop, stop, Stop(0)], [0, 5, 5, 0]).expect_packed_trials(2, 4)
}
