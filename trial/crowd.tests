fn learned_cost(visitors: [Visitor]) -> F64 {
  var lobby = Learning.new()
  mean_cost(play(edit lobby, visitors))
}

test "a visit is scored by its gap, its wait and any walkout" {
  outcomes =
    Map.of_pairs([(0, Outcome { waited: 0s, gap: 150 }), (1, Outcome { waited: 30s, gap: none })])

  expect mean_cost(outcomes) == (50.0 + 225.0) / 2.0
}

// Each fixed schedule is one that suits its crowd, and does badly with the others.
test "with no tuning, the pool does about as well as a schedule that was tuned for the crowd" {
  set_time_limit(120s)
  (crowd, first, ramp) = each(
    (Crowd { rates: [0.3], phase: 30m, patience: 1m }, 100, 1m),
    (Crowd { rates: [2.0], phase: 10m, patience: 10s }, 200, 1m),
    (Crowd { rates: [20.0], phase: 3m, patience: 1m }, 6, 30s),
  )

  visitors = crowd.visitors(1)
  cost = learned_cost(visitors)
  expect cost < 1.05 * fixed_cost(first, ramp, visitors)
  expect cost < 0.85 * fixed_cost(25, 1m, visitors)
}

test "as a crowd grows and thins, the pool beats fixed schedules" {
  set_time_limit(120s)
  visitors = Crowd { rates: [0.3, 10.0, 0.5], phase: 8m, patience: 1m }.visitors(1)
  cost = learned_cost(visitors)
  for (first, ramp) in [(6, 30s), (12, 30s), (25, 1m), (50, 1m), (100, 1m)] {
    expect cost < fixed_cost(first, ramp, visitors)
  }
}
