const start = MonotonicTime.distant_past()

test "an id can't wait twice, but can come back after it leaves" {
  var roster = Roster<Text>.new(100)
  expect roster.admit("ann", 5, start)
  expect not roster.admit("ann", 9, start)
  expect roster.depart("ann")?.position == 5
  expect roster.depart("ann") is none
  expect roster.admit("ann", 9, start)
  expect (roster.arrived, roster.waiting.size, roster.departed) == (2, 1, 1)
}

test "a tolerance follows proposals upward only, and stops at the hard limit" {
  var roster = Roster<Text>.new(100)
  expect roster.admit("ann", 5, start)
  for (proposed, tolerance) in [(-1, 0), (40, 40), (10, 40), (Int.max_value(), 100), (0, 100)] {
    roster.widen(_ => proposed)
    expect roster.waiting["ann"].tolerance == tolerance
  }
}
