// Checks that pairing a queue takes about as long whatever order it arrived in.

import random
import widening { Pool, Settings }

const start = MonotonicTime.distant_past()
const settings = Settings { lowest: 0, highest: 300_000, hard_limit: 30_000, long_wait: 1m }
const size = 20_000

// The best of three times, since other work may hold one up.
fn pairing_time(early: [Int], late: [Int]) -> Duration {
  var best = 1h
  for _ in 0..3 {
    var pool = Pool<Int>.new(settings, start)
    for id, position in early { pool.arrive(id, position, start) }
    for id, position in late { pool.arrive(early.size + id, position, start + 1m) }

    began = Clock.monotonic()
    if pool.advance(start + 1m).pairs.size < early.size / 2 { panic("too few were paired") }
    best = min(best, Clock.monotonic() - began)
  }

  best
}

fn main() -> u8 {
  (sorted, late) = (List.filled_by(size, at => 149_999 - at), List.filled(size, 150_000))
  var shuffled = copy sorted, rng = random.new(1)
  rng.shuffle(edit shuffled)

  (taken, usual) = (pairing_time(sorted, late), pairing_time(shuffled, late))
  Console.print("{taken.ms()} ms, and {usual.ms()} ms when shuffled")
  if taken > usual * 10 { 1 } else { 0 }
}
