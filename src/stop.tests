expect Stop(-1, 0, 10) fails :negative_duration
expect Stop(5, 11, 10) fails :closes_before_it_opens

test "a stop may take no time, and its window may be one instant" {
  expect Stop(0, -7, -7) == Stop { duration: 0, opens: -7, closes: -7 }
}

test "a side of the window that's left out has no limit" {
  expect Stop(5, closes: 60) == Stop { duration: 5, opens: Int.min_value(), closes: 60 }
  expect Stop(5, opens: 60) == Stop { duration: 5, opens: 60, closes: Int.max_value() }
}
