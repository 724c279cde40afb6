// Checks that pairing a queue takes about as long whatever order it arrived in.

import random
import widening { Pool, Settings }
import ./helpers/timing { best_of_three }

const start = MonotonicTime.distant_past()
const settings = Settings { lowest: 0, highest: 300_000, hard_limit: 30_000, long_wait: 1m }
const size = 10_000

fn pairing_time(early: [Int], late: [Int]) -> Duration {
  var pool = Pool<Int>.new(settings, start)
  for id, position in early { pool.arrive(id, position, start) }
  for id, position in late { pool.arrive(early.size + id, position, start + 1m) }

  (taken, pairs) = best_of_three(pool, (edit tried) => tried.advance(start + 1m).pairs.size)
  if pairs < early.size / 2 { panic("too few were paired") }
  taken
}

fn main() -> u8 {
  orders = [
    ("rising", List.filled_by(size, at => 150_000 + at)),
    ("falling", List.filled_by(size, at => 150_000 + size - 1 - at)),
    (
      "inward",
      List.filled_by(size, at => 150_000 + if at % 2 == 0 { at / 2 } else { size - 1 - at / 2 }),
    ),
    ("in pairs", List.filled_by(size, at => 150_000 + size - 1 - at / 2 * 2)),
  ]

  // These arrive later, and so are choosier. Each lies beside the queue, where a search may stray.
  crowds: List<(Str, List<Int>)> = [
    ("nobody", []),
    ("a tie above", List.filled(size, 150_000 + size)),
    ("a tie below", List.filled(size, 149_999)),
    ("a spread above", List.filled_by(size, at => 150_000 + size + at)),
    ("a spread below", List.filled_by(size, at => 149_999 - at)),
  ]

  var rng = random.new(1), is_slow = false
  for (order, early) in orders {
    var shuffled = copy early
    rng.shuffle(edit shuffled)
    for (crowd, late) in crowds {
      (taken, usual) = (pairing_time(early, late), pairing_time(shuffled, late))
      if taken <= usual * 10 { continue }
      Console.print("{order}, with {crowd}: {taken.ms()} ms, but {usual.ms()} ms when shuffled")
      is_slow = true
    }
  }

  if is_slow { 1 } else { 0 }
}
