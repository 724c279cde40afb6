// Checks that a correction takes about as long with a million waiting as with a thousand, and that
// a million corrected parties are all paired at their new positions.

import widening { Pool, Settings }
import ./helpers/timing { best_of_three }

const start = MonotonicTime.distant_past()
const settings = Settings { lowest: 0, highest: 999_999_999, hard_limit: 300, long_wait: 1m }
const few = 1000
const many = 1_000_000

// Nobody in it is in reach of anyone else.
fn pool_of(size: Int) -> Pool<Int> {
  var pool = Pool<Int>.new(settings, start)
  for id in 0..size { pool.arrive(id, 1000 * id, start) }
  _ = pool.advance(start)
  pool
}

// The same number of parties are corrected at any size, so that the processor's cache holds them
// equally well.
fn time_corrections(size: Int) -> Duration {
  (taken, _) = best_of_three(pool_of(size), (edit pool) => {
    for at in 0..many {
      pool.reposition(at % few * (size / few), 997 * at, start + 1us * at) catch e { panic("{e}") }
    }
  })

  taken
}

fn main() -> u8 {
  (usual, taken) = (time_corrections(few), time_corrections(many))
  Console.print("a million corrections: {taken.ms()} ms, and {usual.ms()} ms with few waiting")

  var pool = pool_of(many)
  began = Clock.monotonic()
  for id in 0..many { pool.reposition(id, id / 2 * 1000 + 1, start + 1s) }
  Console.print("one for each of a million: {(Clock.monotonic() - began).ms()} ms")
  pairs = pool.advance(start + 1s).pairs
  if pairs.count(pair => pair.gap == 0) != many / 2 { panic("some weren't paired where they are") }

  if taken > usual * 5 { 1 } else { 0 }
}
