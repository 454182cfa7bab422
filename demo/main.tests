import system { FakeLog, FakeStdout }

test "the demo books four calls, and turns down the one that would be late" {
  var stdout = FakeStdout.new()
  code = with Console = edit stdout, Log = FakeLog.new() { main() }
  expect code == 0
  expect stdout.out.utf8_lossy().lines() == [
    "Can't fit the farm: 80 minutes short.",
    "Leave between 08:20 and 08:50.",
    "The day takes 285 minutes, with 0 of waiting.",
    "  08:20  the yard",
    "  08:40  the bakery",
    "  09:45  the clinic",
    "  11:00  the school",
    "  12:20  the library",
    "  13:05  the yard",
  ]
}
