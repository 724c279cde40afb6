// Checks which walkouts the pool learns from.

import widening { Pool, Settings }
import ./steady { Lobby, ratings, start }

test "one walkout by an outsider leaves a steady crowd's matches as they were" {
  set_time_limit(120s)
  var lobby = Lobby.new()
  lobby.play_to(3600)
  lobby.pool.arrive(-1, 2900, lobby.now())
  lobby.play_to(3610)
  expect lobby.pool.give_up(-1, lobby.now())

  lobby.play_to(3720)
  expect lobby.pool.share_lasting(30s) >= 0.6
  expect lobby.pool.forecast_at(1850)?.match_chance is some(chance) and chance >= 0.35
  for end in [7200, 10_800] { expect lobby.mean_gap_to(end) <= 17.4 }
}

test "a client that retried for an hour is forgotten in the end" {
  set_time_limit(300s)
  var lobby = Lobby.new()
  for second in 3600..7200 by 10 {
    lobby.play_to(second)
    lobby.pool.arrive(-1, 2900, lobby.now())
    lobby.play_to(second + 10)
    expect lobby.pool.give_up(-1, lobby.now())
  }

  lobby.play_to(50_400)
  expect lobby.mean_gap_to(54_000) <= 17.4
}

test "real impatience is learned" {
  var pool = Pool<Int>.new(Settings { ..ratings, hard_limit: 0 }, start)
  for second in 1..=600 {
    now = start + 1s * second
    expect pool.give_up(second - 10, now) == (second > 10)
    pool.arrive(second, second, now)
    _ = pool.advance(now)
  }

  expect pool.share_lasting(5s) > 0.95 and pool.share_lasting(20s) < 0.05
}
