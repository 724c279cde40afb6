test "each stage begins where the one before ends" {
  long_wait = each(1ms, 1m, 7s + 1us, 24h * 365_250)
  stages = Stages.new(long_wait)
  expect stages.start(0) == 0s and stages.start(long_stage) == long_wait
  for stage in 1..=last_stage {
    expect stages.after(stages.start(stage)) == stage
    expect stages.after(stages.start(stage) - 1us) == stage - 1
  }

  expect stages.after(long_wait * 30) == last_stage
}
