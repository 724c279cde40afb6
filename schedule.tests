test "a schedule has a step for each widening, which applies from its very start" {
  schedule = from_stages(Stages.new(625s), [5, 5, 8, 8, 30])
  expect schedule.steps.map(step => (step.after, step.tolerance)) == [(0s, 5), (4s, 8), (16s, 30)]
  expect [-1s, 0s, 4s - 1us, 4s, 1h].map(w => schedule.tolerance_after(w)) == [0, 5, 5, 8, 30]
}
