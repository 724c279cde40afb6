// The settings and shorthands that tests of every subject use.

import widening { Pool, Settings }

pub const start = MonotonicTime.distant_past()
pub const ratings = Settings { lowest: 0, highest: 3000, hard_limit: 300, long_wait: 1m }

// What becomes of a party that's waiting.
pub type Ending = gives_up | withdraws | is_matched | stays

// Advances to a second, and returns the ids of each pair and how long each had waited.
pub fn pairs_at(edit pool: Pool<Text>, second: Int) -> List<Text> {
  pool.advance(start + 1s * second).pairs.map(pair => {
    "{pair.first.id} {pair.first.waited.seconds()}, {pair.second.id} {pair.second.waited.seconds()}"
  })
}

// A pool that has seen one arrival in the middle of the scale every 5 s, for 10 minutes.
pub fn seasoned(settings: Settings) -> Pool<Int> {
  var pool = Pool<Int>.new(settings, start)
  for id in 1..=120 {
    pool.arrive(id, 1500, start + 5s * id)
    _ = pool.advance(start + 5s * id)
  }

  pool
}
