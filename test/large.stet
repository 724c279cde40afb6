// Times the pool at large sizes, and checks that everyone is still accounted for.

import random
import widening { Pool, Settings }

const start = MonotonicTime.distant_past()
const wide = Settings { lowest: 0, highest: 999_999_999, hard_limit: 300, long_wait: 1m }

// Each second, `batch` parties arrive at positions below `spread`, and then the pool advances.
fn run(name: Str, settings: Settings, spread: Int, batch: Int, seconds: Int) {
  began = Clock.monotonic()
  var pool = Pool<Int>.new(settings, start), rng = random.new(1), pairs = 0
  for second in 0..seconds {
    now = start + 1s * second
    for at in 0..batch { pool.arrive(second * batch + at, rng.below(spread), now) }
    pairs += pool.advance(now).pairs.size
  }

  waiting = pool.counts().waiting
  if 2 * pairs + waiting != batch * seconds { panic("{name}: some parties were lost") }
  Console.print("{name}: {pairs} pairs, {waiting} waiting, {(Clock.monotonic() - began).ms()} ms")
}

fn main() {
  ratings = Settings { ..wide, highest: 2999 }
  run("a million, 1,000 a second", ratings, 3000, 1000, 1000)
  run("a million at once", ratings, 3000, 1_000_000, 1)
  run("a million at one position", ratings, 1, 1_000_000, 1)
  run("100,000 far apart, over 100 calls", wide, 1_000_000_000, 1000, 100)
  run("the same, mostly overdue", Settings { ..wide, long_wait: 1s }, 1_000_000_000, 1000, 100)
  run("the same, half overdue", Settings { ..wide, long_wait: 35s }, 1_000_000_000, 1000, 100)
  run("a quiet hour", ratings, 3000, 1, 3600)
  run("a minute with 1,000 regions", Settings { ..ratings, regions: 1000 }, 3000, 100, 60)

  // No settings take more memory than these, with every region in reach of every other.
  far = 1_000_000_000_000_000_000
  largest = Settings { ..wide, lowest: -far, highest: far, hard_limit: 2 * far, regions: 1000 }
  run("the largest settings, for 10 calls", largest, far, 100, 10)
}
