import ./crowd { Crowd }

test "predicted waits come true" {
  set_time_limit(120s)
  (rate, phase) = each((0.3, 2h), (10.0, 10m))
  visitors = Crowd { rates: [rate], phase, patience: 1000h }.visitors(3)
  for found in accuracy(visitors, 900, 2099) {
    expect 0.85 < found.actual_wait / found.predicted_wait < 1.15
    expect 0.87 < found.within_nine_in_ten < 0.95
  }
}

test "predicted chances of a match come true" {
  set_time_limit(120s)
  visitors = Crowd { rates: [0.5], phase: 1h, patience: 20s }.visitors(3)
  for (lowest, highest) in [(1200, 1799), (2100, 3000)] {
    for found in accuracy(visitors, lowest, highest) {
      expect (found.actual_matches - found.predicted_matches).abs() < 0.06
    }
  }
}
