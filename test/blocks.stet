// Checks that a million blocks in force cost `advance` no more than a lookup for each party that's
// passed over.

import widening { Pool, Settings }
import ./helpers/timing { best_of_three }

const start = MonotonicTime.distant_past()
const size = 20_000
const settings = Settings { lowest: 0, highest: 30 * size, hard_limit: 20, long_wait: 1m }

// Ids are in groups of this many, who are all blocked from each other.
const group_size = 21

// Returns how long it took, and how many pairs were made.
fn advance_after(pool: Pool<Int>, wait: Duration) -> (Duration, Int) {
  best_of_three(pool, (edit tried) => tried.advance(start + wait).pairs.size)
}

fn main() -> u8 {
  // Each crowd has its positions, whether it makes pairs, and how many times slower it may be. In
  // all but the first, the 20 that each party is blocked from are among those nearest to it.
  crowds: List<(Str, List<Int>, Bool, Int)> = [
    ("far apart", List.filled_by(size, id => 30 * id), false, 5),
    ("all tied", List.filled(size, 0), true, 20),
    ("in one row", List.filled_by(size, id => id), true, 20),
    ("each group tied", List.filled_by(size, id => id / group_size * 100), false, 20),
    ("each group in a row", List.filled_by(size, id => id / group_size * 79 + id), false, 20),
  ]

  var is_slow = false
  for (crowd, positions, makes_pairs, allowed) in crowds {
    var free = Pool<Int>.new(settings, start)
    for id, position in positions { free.arrive(id, position, start) }
    var blocked = copy free
    for id in 0..100_002 {
      for other in id - id % group_size..id { blocked.block(id, other, 1h, start) }
    }

    for wait in [59s, 1m] {
      (usual, _) = advance_after(free, wait)
      (taken, pairs) = advance_after(blocked, wait)
      if (pairs > 0) != makes_pairs { panic("{crowd}: {pairs} pairs were made") }
      Console.print("{crowd}, after {wait}: {taken.ms()} ms, and {usual.ms()} ms with no blocks")
      if taken > usual * allowed { is_slow = true }
    }
  }

  if is_slow { 1 } else { 0 }
}
