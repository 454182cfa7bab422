const smallest = Int.min_value()
const largest = Int.max_value()

test "windows that fit together leave a range of starts" {
  run = Run(Stop(10, 0, 100)).join(5, Run(Stop(20, 50, 80)))
  expect run == Run { duration: 35, waiting: 0, lateness: 0, earliest_start: 35, latest_start: 65 }
  expect run.is_feasible()
}

test "a gap between windows is waited out, after the latest possible start" {
  run = Run(Stop(10, 0, 20)).join(5, Run(Stop(20, 50, 80)))
  expect run == Run { duration: 50, waiting: 15, lateness: 0, earliest_start: 20, latest_start: 20 }
  expect run.is_feasible()
}

test "a window that can't be reached is late, after the earliest possible start" {
  run = Run(Stop(10, 70, 90)).join(5, Run(Stop(20, 50, 80)))
  expect run == Run { duration: 35, waiting: 0, lateness: 5, earliest_start: 70, latest_start: 70 }
  expect not run.is_feasible()
}

test "arriving just as a window closes is on time" {
  expect Run(Stop(10, 0, 0)).join(5, Run(Stop(20, 0, 15))).is_feasible()
  expect Run(Stop(10, 0, 0)).join(6, Run(Stop(20, 0, 15))).lateness == 1
}

test "time that's won back at one stop doesn't make the next one late" {
  late = Run(Stop(10, 0, 0)).join(30, Run(Stop(10, 0, 20)))
  expect late.lateness == 20
  expect late.join(5, Run(Stop(10, 35, 35))).lateness == 20
}

test "time that's won back at one stop may be waited out at the next" {
  run = Run.of_stops([Stop(0, 100, 100), Stop(0, 0, 0), Stop(0, 50, 200)], [0, 0])
  expect run.starting_at(100) == Outcome { duration: 50, waiting: 50, lateness: 100, finish: 50 }
}

test "windows with no limits join like any others" {
  free = Run(Stop(10))
  run = free.join(5, free).join(5, Run(Stop(0, 100, 120))).join(5, free)
  expect run == Run { duration: 45, waiting: 0, lateness: 0, earliest_start: 70, latest_start: 90 }
}

test "a total may be the largest Int, and no more" {
  expect Run(Stop(0)).join(largest, Run(Stop(0))).duration == largest
  expect Run(Stop(0)).join(largest, Run(Stop(1))) fails Overflow {}

  first = Run(Stop(0, smallest, smallest))
  expect first.join(0, Run(Stop(0, opens: -1))).waiting == largest
  expect first.join(0, Run(Stop(0, opens: 0))) fails Overflow {}

  expect Run(Stop(0, opens: -1)).join(0, first).lateness == largest
  expect Run(Stop(0, opens: 0)).join(0, first) fails Overflow {}
}

test "an early start adds waiting, and a late one adds lateness" {
  run = Run.of_stops([Stop(10, 0, 100), Stop(20, 50, 80)], [5])
  expect run.starting_at(30) == Outcome { duration: 40, waiting: 5, lateness: 0, finish: 70 }
  expect run.starting_at(50) == Outcome { duration: 35, waiting: 0, lateness: 0, finish: 85 }
  expect run.starting_at(72) == Outcome { duration: 35, waiting: 0, lateness: 7, finish: 100 }
}

test "an outcome that doesn't fit is refused" {
  expect Run(Stop(1)).starting_at(largest - 1).finish == largest
  expect Run(Stop(1)).starting_at(largest) fails Overflow {}
  expect Run(Stop(0, opens: 0)).starting_at(smallest) fails Overflow {}
  expect Run(Stop(0, closes: 0)).starting_at(smallest).waiting == 0
  expect Run(Stop(0, closes: -1)).starting_at(largest) fails Overflow {}
}
