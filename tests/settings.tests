// Checks which settings a new pool refuses.

import widening { Pool, Settings }
import ./helpers/pools { ratings, start }

test "a pool refuses bad settings" {
  expect Pool<Text>.new(Settings { ..ratings, hard_limit: -1 }, start) fails :hard_limit
}

test "a pool takes up to 1,000 regions, whatever its scale" {
  wide = Settings { lowest: 0, highest: 1_000_000, hard_limit: 100_000, long_wait: 1m }
  expect Pool<Int>.new(Settings { ..wide, regions: 1000 }, start).regions.size == 1000
  for regions in [0, 1001, 100_000, Int.max_value()] {
    expect Pool<Int>.new(Settings { ..wide, regions }, start) fails :regions
  }

  narrow = Settings { ..wide, lowest: 1, highest: 10, regions: 1001 }
  expect Pool<Int>.new(narrow, start) fails :regions
}
