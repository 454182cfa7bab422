import system { FakeLog, FakeStdout }

test "the demo books four calls, turns down one that would be late, and improves two rounds" {
  var stdout = FakeStdout.new()
  code = with Console = edit stdout, Log = FakeLog.new() { main() }
  expect code == 0
  expect stdout.out.utf8_lossy().lines() == [
    "Can't fit the farm: 80 minutes short.",
    "Leave between 08:20 and 08:50.",
    "The day takes 285 minutes, with 0 of waiting.",
    "  08:20  the yard",
    "  08:40  the bakery",
    "  09:45  the clinic",
    "  11:00  the school",
    "  12:20  the library",
    "  13:05  the yard",
    "With a mate's calls added as they came in: 775 minutes in all, and 585 late.",
    "Reversed a stretch: 825 minutes in all, and 490 late.",
    "Swapped two stretches: 705 minutes in all, and 485 late.",
    "Moved a stretch: 785 minutes in all, and 410 late.",
    "Swapped the rounds' tails: 805 minutes in all, and 320 late.",
    "Exchanged stretches: 775 minutes in all, and 300 late.",
    "Reversed a stretch: 775 minutes in all, and 290 late.",
    "Swapped two stretches: 765 minutes in all, and 290 late.",
    "Moved a stretch: 785 minutes in all, and 265 late.",
    "Swapped the rounds' tails: 765 minutes in all, and 120 late.",
    "Exchanged stretches: 735 minutes in all, and 120 late.",
    "Reversed a stretch: 725 minutes in all, and 35 late.",
    "Swapped two stretches: 745 minutes in all, and 5 late.",
    "Moved a stretch: 735 minutes in all, and 0 late.",
    "Swapped the rounds' tails: 705 minutes in all, and 0 late.",
    "Exchanged stretches: 685 minutes in all, and 0 late.",
    "Moved a stretch: 675 minutes in all, and 0 late.",
    "Exchanged stretches: 665 minutes in all, and 0 late.",
    "Swapped the rounds' tails: 655 minutes in all, and 0 late.",
    "Leave between 07:45 and 08:15.",
    "The day takes 340 minutes, with 0 of waiting.",
    "  07:45  the yard",
    "  08:00  the inn",
    "  08:40  the bakery",
    "  09:45  the clinic",
    "  11:00  the school",
    "  12:05  the mill",
    "  12:40  the library",
    "  13:25  the yard",
    "Leave between 09:00 and 09:20.",
    "The day takes 315 minutes, with 0 of waiting.",
    "  09:00  the yard",
    "  09:35  the chapel",
    "  10:40  the dairy",
    "  11:55  the garage",
    "  13:00  the hotel",
    "  14:15  the yard",
  ]
}

// What's printed for a day that has just this call, 20 minutes from a yard that's always open.
fn printed_day(call: Stop) -> List<Text> {
  yard = Place { name: "the yard", east: 10, north: 10 }
  var day = Day { places: [yard, yard], round: IndexedRoute(Route([Stop(0), Stop(0)], [0])) }
  var stdout = FakeStdout.new()
  with Console = edit stdout {
    day.book(Place { name: "the bakery", east: 25, north: 5 }, call)
    day.print()
  }

  stdout.out.utf8_lossy().lines().map(line => "{line}")
}

test "a day with no closing time is printed from its earliest start" {
  expect printed_day(Stop(30, opens: time(8))) == [
    "Leave at 07:40 or later.",
    "The day takes 70 minutes, with 0 of waiting.",
    "  07:40  the yard",
    "  08:00  the bakery",
    "  08:50  the yard",
  ]
}

test "a day with no opening time is printed from its latest start" {
  expect printed_day(Stop(30, closes: time(10))) == [
    "Leave by 09:40.",
    "The day takes 70 minutes, with 0 of waiting.",
    "  09:40  the yard",
    "  10:00  the bakery",
    "  10:50  the yard",
  ]
}

test "a day with no windows is printed from the usual start" {
  expect printed_day(Stop(30)) == [
    "Leave at any time.",
    "The day takes 70 minutes, with 0 of waiting.",
    "  09:00  the yard",
    "  09:20  the bakery",
    "  10:10  the yard",
  ]
}
