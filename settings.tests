const good = Settings { lowest: 0, highest: 3000, hard_limit: 300, long_wait: 1m }

test "each bad setting is named" {
  expect good.problem() is none and Settings { ..good, regions: each(1, 1000) }.problem() is none
  expect Settings { ..good, lowest: each(3001, -farthest - 1) }.problem() == :scale
  expect Settings { ..good, highest: farthest + 1 }.problem() == :scale
  expect Settings { ..good, hard_limit: each(-1, 2 * farthest + 1) }.problem() == :hard_limit
  expect Settings { ..good, long_wait: each(-1s, 999us, 24h * 365_251) }.problem() == :long_wait
  expect Settings { ..good, regions: each(0, 1001) }.problem() == :regions
  expect "{BadSetting.regions}" == "regions has to be from 1 to 1,000"
}

test "a walkout's cost has to be an ordinary number" {
  walkout_cost = each(-0.5, F64.nan(), F64.infinity())
  expect Settings { ..good, walkout_cost }.problem() == :walkout_cost
}
