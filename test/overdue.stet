// Checks that `advance` takes about as long once many thousands are overdue as it did just before.

import widening { Pool, Settings }
import ./helpers/timing { best_of_three }

const start = MonotonicTime.distant_past()
const size = 20_000
const settings = Settings { lowest: 0, highest: 30 * size, hard_limit: 10, long_wait: 1m }

// Outsiders wait 30 apart, and then a crowd arrives in fives, this far above each. Returns how long
// `advance` took, and how many of the outsiders were paired.
fn advance_after(wait: Duration, offsets: [Int]) -> (Duration, Int) {
  var pool = Pool<Int>.new(settings, start)
  for id in 0..size { pool.arrive(id, 30 * id, start) }
  for at in 0..5 * size {
    for offset in offsets {
      pool.arrive(pool.counts().arrived, at / 5 * 30 + offset, start + wait)
    }
  }

  (taken, pairs) = best_of_three(pool, (edit tried) => tried.advance(start + wait).pairs)
  (taken, pairs.count(pair => pair.first.id < size))
}

fn main() -> u8 {
  crowds: List<(Str, List<Int>, Int)> = [
    ("nobody", [], 0),
    ("a crowd out of reach", [15], 0),
    ("a crowd above", [10], size),
    ("a crowd on both sides", [10, 20], size),
  ]

  var is_slow = false
  for (crowd, offsets, expected) in crowds {
    (usual, early) = advance_after(59s, offsets)
    (taken, paired) = advance_after(1m, offsets)
    if (early, paired) != (0, expected) { panic("{crowd}: {early} and then {paired} were paired") }
    Console.print("with {crowd}: {taken.ms()} ms, and {usual.ms()} ms before they were overdue")
    if taken > usual * 5 { is_slow = true }
  }

  if is_slow { 1 } else { 0 }
}
