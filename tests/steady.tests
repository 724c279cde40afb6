// An evenly timed crowd, for other tests to disturb. Party s arrives at second s, between 1400 and
// 1599, and never gives up. Guests have negative ids.

import widening { Pool, Settings }

pub const start = MonotonicTime.distant_past()
pub const ratings = Settings { lowest: 0, highest: 3000, hard_limit: 300, long_wait: 1m }

// It stops just before a second's `advance`, so that a test can make other calls there.
pub data Lobby { pool: Pool<Int>, second: Int = 0, gaps: List<Int> = [] }

pub fn Lobby.new() -> Lobby { Lobby { pool: Pool.new(ratings, start) } }

pub fn Lobby.now(self) -> MonotonicTime { start + 1s * @second }

pub fn Lobby.advance(edit self) {
  for pair in @pool.advance(@now()).pairs { @gaps.push(pair.gap) }
}

// Plays up to and including a second's arrival.
pub fn Lobby.play_to(edit self, second: Int) {
  while @second < second {
    @advance()
    @second += 1
    @pool.arrive(@second, 1400 + @second * 77 % 200, @now())
  }
}

// Plays on, and returns the mean gap of the pairs along the way.
pub fn Lobby.mean_gap_to(edit self, second: Int) -> F64 {
  @gaps.clear()
  @play_to(second)
  F64(@gaps.sum()) / F64(@gaps.size)
}
