// An evenly timed crowd, for other tests to disturb. Party s arrives at second s, between 1400 and
// 1599, and never gives up. Guests have negative ids.

import widening { Pool }
import ./pools { ratings, start }

// It stops just before a second's `advance`, so that a test can make other calls there.
pub data SteadyLobby { pool: Pool<Int>, second: Int = 0, gaps: List<Int> = [] }

pub fn SteadyLobby.new() -> SteadyLobby { SteadyLobby { pool: Pool.new(ratings, start) } }

pub fn SteadyLobby.now(self) -> MonotonicTime { start + 1s * @second }

pub fn SteadyLobby.advance(edit self) {
  for pair in @pool.advance(@now()).pairs { @gaps.push(pair.gap) }
}

// Plays up to and including a second's arrival.
pub fn SteadyLobby.play_to(edit self, second: Int) {
  while @second < second {
    @advance()
    @second += 1
    @pool.arrive(@second, 1400 + @second * 77 % 200, @now())
  }
}

// Plays on, and returns the mean gap of the pairs along the way.
pub fn SteadyLobby.mean_gap_to(edit self, second: Int) -> F64 {
  @gaps.clear()
  @play_to(second)
  F64(@gaps.sum()) / F64(@gaps.size)
}
