// Checks the forecast for one position against what happens to parties who arrive there. The crowd
// fills one region evenly, and the rest of the scale is empty.

import random
import widening { Pool, Settings }
import ./helpers/pools { start }

const settings = Settings { lowest: 0, highest: 449, hard_limit: 200, long_wait: 1m, regions: 3 }
const probe = -1
const horizon = 2m

type RandomLobby { pool: Pool<Int>, per_second: F64, now: MonotonicTime = start }

// Lets one more of the crowd arrive, and returns whether the probe has been paired by then.
fn RandomLobby.step(edit self, edit rng: random.Rng) -> Bool {
  @now += Duration.from_float_seconds(-(1.0 - rng.float()).ln() / @per_second) else panic("modest")
  var pairs = @pool.advance(@now).pairs
  @pool.arrive(@pool.counts().arrived, rng.below(150), @now)
  pairs.append(@pool.advance(@now).pairs)
  pairs.any(pair => pair.first.id == probe or pair.second.id == probe)
}

// Returns the mean wait that newcomers at a position were told, and the one that they had. Both
// are in seconds, and stop at the horizon. Each tries a copy of the lobby, so that it teaches none
// of the others.
fn told_and_actual(per_second: F64, position: Int) -> (F64, F64) {
  var lobby = RandomLobby { pool: Pool.new(settings, start), per_second }, rng = random.new(1)
  var told = 0s, actual = 0s, probes = 0
  while lobby.now < start + 1m { _ = lobby.step(edit rng) }

  // Short waits vary the most, and are the cheapest to sample.
  while probes < 300 and actual < 2h {
    probes += 1
    for _ in 0..15 { _ = lobby.step(edit rng) }
    told += min(lobby.pool.forecast_at(position)?.mean_wait else horizon, horizon)

    var tried = copy lobby
    tried.pool.arrive(probe, position, tried.now)
    if tried.pool.advance(tried.now).pairs.is_empty() {
      while tried.now - lobby.now < horizon and not tried.step(edit rng) {}
    }

    actual += min(tried.now - lobby.now, horizon)
  }

  (told.float_seconds() / F64(probes), actual.float_seconds() / F64(probes))
}

test "a forecast comes true in a crowd of any size, at its edges and beside it" {
  set_time_limit(120s)
  (told, actual) = told_and_actual(each(0.1, 1.0, 10.0), each(0, 74, 149, 150, 224, 299, 374))
  expect told / 2.0 < actual < 2.0 * told
}

test "an outsider's forecast is close to its wait" {
  set_time_limit(120s)
  (told, actual) = told_and_actual(each(1.0, 10.0), each(280, 330))
  expect told / 1.2 < actual < 1.2 * told
}
