// Checks what the pool learns about patience, and which walkouts it learns from.

import widening { Pool, Settings }
import ./helpers/pools { Ending, ratings, start }
import ./helpers/steady { SteadyLobby }

// In tenths of a second. The longest is well past the long wait.
type Wait = Int where 0 <= it <= 3000
type FewWaits = List<Wait> where 1 <= it.size <= 3

// Returns a pool after a thousand parties have come in batches, and then outsiders have left after
// these waits.
fn after_outsiders(waits: [Wait], batch: Int, spread: Int, gives_up: Bool) -> Pool<Int> {
  var pool = Pool<Int>.new(Settings { ..ratings, regions: 5 }, start), now = start
  for id in 1..=1000 {
    pool.arrive(id, 1200 + id * 77 % spread, now)
    if id % batch != 0 { continue }
    _ = pool.advance(now)
    now += 1s
  }

  for id in 1..=1000 { _ = pool.withdraw(id, now) }
  for wait in waits {
    pool.arrive(-1, 2900, now)
    _ = pool.advance(now)
    now += 100ms * wait
    expect if gives_up { pool.give_up(-1, now) } else { pool.withdraw(-1, now) }
  }

  _ = pool.advance(now + 3s)
  pool
}

// How a party leaves without having waited for a match.
type Exit = within_a_batch | after_one_look | when_put_back

// Has a party come and go at a position that's out of the crowd's reach, within a second.
fn come_and_go(edit pool: Pool<Int>, exit: Exit, pause: u8, now: MonotonicTime, gives_up: Bool) {
  pool.arrive(-1, 2900, now)
  var leaves_at = now + 100us * pause
  match exit {
    :within_a_batch => leaves_at = now + 3ms * pause
    :after_one_look => _ = pool.advance(now)
    :when_put_back => {
      _ = pool.unblock(-1, -2, now)
      pool.arrive(-2, 2900, now)
      _ = pool.advance(now)
      expect pool.decline(-2, now + 500ms) == -1
      leaves_at += 500ms
    }
  }

  expect if gives_up { pool.give_up(-1, leaves_at) } else { pool.withdraw(-1, leaves_at) }
}

// Returns the share that lasts 3 s, once 1,000 parties who can't be paired have all left after one
// wait. The long wait is 6 s.
fn lasting_after(wait: Duration, has_advanced: Bool, gives_up: Bool) -> F64 {
  var pool = Pool<Int>.new(Settings { ..ratings, hard_limit: 0, long_wait: 6s }, start)
  for id in 0..1000 { pool.arrive(id, id, start) }
  if has_advanced { _ = pool.advance(start) }
  for id in 0..1000 {
    expect if gives_up { pool.give_up(id, start + wait) } else { pool.withdraw(id, start + wait) }
  }

  _ = pool.advance(start + 6s)
  pool.share_lasting(3s)
}

test "only a walkout teaches impatience, and any other wait teaches patience" {
  ending = each(Ending.all)
  var pool = Pool<Int>.new(Settings { ..ratings, hard_limit: 0 }, start)
  for id in 0..100 { pool.arrive(id, id, start) }
  _ = pool.advance(start + 9s)
  for id in 0..100 {
    match ending {
      :gives_up => expect pool.give_up(id, start + 10s)
      :withdraws => expect pool.withdraw(id, start + 10s)
      :is_matched => pool.arrive(100 + id, id, start + 10s)
      :stays => {}
    }
  }

  _ = pool.advance(start + 10s)
  _ = pool.advance(start + 15s)
  expect pool.share_lasting(9s) > 0.99
  expect if ending == :gives_up {
    pool.share_lasting(11s) < 0.1
  } else {
    pool.share_lasting(11s) > 0.99
  }
}

test "one walkout by an outsider leaves a steady crowd's matches as they were" {
  set_time_limit(120s)
  var lobby = SteadyLobby.new()
  lobby.play_to(3600)
  lobby.pool.arrive(-1, 2900, lobby.now())
  lobby.play_to(3610)
  expect lobby.pool.give_up(-1, lobby.now())

  lobby.play_to(3720)
  expect lobby.pool.share_lasting(30s) >= 0.6
  expect lobby.pool.forecast_at(1850)?.match_chance is some(chance) and chance >= 0.35
  for end in [7200, 10_800] { expect lobby.mean_gap_to(end) <= 17.4 }
}

test "a client that retried for an hour is forgotten in the end" {
  set_time_limit(300s)
  var lobby = SteadyLobby.new()
  for second in 3600..7200 by 10 {
    lobby.play_to(second)
    lobby.pool.arrive(-1, 2900, lobby.now())
    lobby.play_to(second + 10)
    expect lobby.pool.give_up(-1, lobby.now())
  }

  lobby.play_to(50_400)
  expect lobby.mean_gap_to(54_000) <= 17.4
}

test "real impatience is learned" {
  var pool = Pool<Int>.new(Settings { ..ratings, hard_limit: 0 }, start)
  for second in 1..=600 {
    now = start + 1s * second
    expect pool.give_up(second - 10, now) == (second > 10)
    pool.arrive(second, second, now)
    _ = pool.advance(now)
  }

  expect pool.share_lasting(5s) > 0.95 and pool.share_lasting(20s) < 0.05
}

test "among a thousand parties, a few walkouts teach nearly what withdrawals do" (
  waits: FewWaits,
  batch: u8,
  spread: u8,
) {
  set_time_limit(120s)
  (left, withdrawn) = (
    after_outsiders(waits, 10 + Int(batch), 1 + Int(spread), gives_up: true),
    after_outsiders(waits, 10 + Int(batch), 1 + Int(spread), gives_up: false),
  )

  for seconds in 0..=60 {
    wait = 1s * seconds
    expect left.share_lasting(wait) >= 0.85 * withdrawn.share_lasting(wait)
  }

  for position in [1200, 1900] {
    expect left.forecast_at(position)?.match_chance is some(chance)
      and withdrawn.forecast_at(position)?.match_chance is some(usual)
      and chance >= usual - 0.1
  }
}

test "parties who join and cancel within a batch leave the others' matches as they were" {
  pause = each(0s, 10us)
  var pool = Pool<Int>.new(ratings, start), gaps = List<Int>()
  for second in 1..=600 {
    var now = start + 1s * second - pause
    for id in 20 * second - 19..=20 * second {
      now += pause
      pool.arrive(id, 1400 + id * 77 % 200, now)
      if id % 10 != 0 { continue }
      now += pause
      expect pool.give_up(id, now)
    }

    for pair in pool.advance(now).pairs { gaps.push(pair.gap) }
  }

  expect pool.counts().departed == 1200 and pool.share_lasting(1s) >= 0.85
  expect pool.forecast_at(1500)?.match_chance is some(chance) and chance >= 0.85
  expect gaps.sum() < 2 * gaps.size
}

test "any number who leave at once teach just what withdrawals do" (exits: List<(Exit, u8)>) {
  long_wait = each(1m, 1h)
  pools = [true, false].map(gives_up => {
    var pool = Pool<Int>.new(Settings { ..ratings, long_wait, regions: 3 }, start)
    for second, (exit, pause) in exits {
      now = start + 1s * second
      pool.arrive(second, 1400 + second * 77 % 200, now)
      come_and_go(edit pool, exit, pause, now, gives_up)
    }

    pool
  })

  expect pools[0] == pools[1]
}

test "parties who leave soon, but not at once, are learned from" {
  long_wait = each(1m, 24h)
  (has_looked, wait) = each((true, 100ms), (false, 3s))
  var pool = Pool<Int>.new(Settings { ..ratings, hard_limit: 0, long_wait }, start)
  for id in 0..1000 { pool.arrive(id, id, start) }
  if has_looked { _ = pool.advance(start) }
  for id in 0..1000 { expect pool.give_up(id, start + wait) }
  _ = pool.advance(start + long_wait)
  expect pool.share_lasting(long_wait / 2) < 0.05
}

test "the times for leaving at once shrink in proportion to a long wait of under a minute" {
  (has_advanced, limit) = each((true, 10ms), (false, 300ms))
  expect lasting_after(limit - 1us, has_advanced, gives_up: true)
    == lasting_after(limit - 1us, has_advanced, gives_up: false)
  expect lasting_after(limit, has_advanced, gives_up: true) < 0.01
}
