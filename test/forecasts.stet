// Times forecasts with few and with a million waiting, and checks that a partner is found among
// them all.

import widening { Pool, Settings }

const start = MonotonicTime.distant_past()
const settings = Settings { lowest: 0, highest: 999_999_999, hard_limit: 300, long_wait: 1m }
const calls = 100

// Each party is overdue, and has nobody in reach until one more arrives beside the last.
fn run(size: Int) {
  var pool = Pool<Int>.new(settings, start)
  for id in 0..size { pool.arrive(id, 1000 * id, start) }
  _ = pool.advance(start + 1m)

  began = Clock.monotonic()
  for id in 0..calls {
    if pool.forecast(id)?.mean_wait == 0s { panic("{id} has no partner, but was told of one") }
  }

  taken = (Clock.monotonic() - began) / calls
  Console.print("a forecast with {size} waiting: {taken.micros()} microseconds")

  pool.arrive(size, 1000 * (size - 1) + 300, start + 1m)
  for id in [size - 1, size] {
    if pool.forecast(id)?.mean_wait != 0s { panic("{id} wasn't told of its partner") }
  }
}

fn main() {
  for size in [calls, 10_000, 1_000_000] { run(size) }
}
