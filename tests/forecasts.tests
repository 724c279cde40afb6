// Checks what parties are told where the learned rates alone would mislead them.

import widening { Forecast, Pool, Settings }
import ./helpers/pools { ratings, start }
import ./helpers/steady { SteadyLobby }

const at_once = Forecast { mean_wait: 0s, nine_in_ten: 0s, match_chance: 1.0 }

// The ids of two guests.
const a = -1
const b = -2

test "two who will be paired by the next advance are told so, unless they're blocked" {
  var pool = Pool<Int>.new(ratings, start)
  for second in 0..20 {
    pool.arrive(second, 1500, start + 1s * second)
    _ = pool.advance(start + 1s * second)
  }

  pool.arrive(a, 1500, start + 3600s)
  _ = pool.advance(start + 3600s)
  pool.arrive(b, 1500, start + 3601s)
  for id in [a, b] { expect pool.forecast(id) == at_once }

  pool.block(a, b, none, start + 3601s)
  for id in [a, b] {
    expect pool.forecast(id) is some(told) and told.mean_wait != 0s and told.nine_in_ten != 0s
  }
}

test "a crowd that no advance has seen is told of its partners from the 20th arrival" {
  var pool = Pool<Int>.new(ratings, start)
  for id in 1..=500 {
    pool.arrive(id, 1500, start + 0.5s)
    expect pool.forecast(id)
      == if id < 20 {
        Forecast { mean_wait: none, nine_in_ten: none, match_chance: none }
      } else {
        at_once
      }
  }
}

test "an outsider has a partner at hand once it's overdue, and so has that partner" {
  var pool = Pool<Int>.new(Settings { ..ratings, lowest: 1, highest: 10, hard_limit: 2 }, start)
  for second in 1..=181 {
    now = start + 1s * second
    pool.arrive(second, 9, now)
    if second == 121 { pool.arrive(a, 10, now) }
    if second == 179 {
      expect pool.forecast(a)?.mean_wait is some(wait) and wait > 0s
    }

    if second == 181 {
      expect pool.forecast(a) == at_once and pool.forecast(181) == at_once
    }

    _ = pool.advance(now)
  }
}

test "with nobody else waiting, a correction of one point hardly changes a forecast" {
  var lobby = SteadyLobby.new()
  lobby.play_to(600)
  lobby.advance()
  for id in 1..=600 { _ = lobby.pool.withdraw(id, start + 600s) }
  lobby.pool.arrive(a, 1500, start + 600s)
  _ = lobby.pool.advance(start + 610s)

  before = lobby.pool.forecast(a)?.mean_wait else panic("the crowd has only just gone")
  lobby.pool.reposition(a, 1501, start + 610s)
  expect lobby.pool.forecast(a)?.mean_wait is some(after) and (after - before).abs() <= before / 20
}

// Whether a forecast has no waits, and a chance that's within this much of 0.
fn is_hopeless(told: Forecast?, margin: F64 = 0.001) -> Bool {
  told is some(Forecast { mean_wait: none, nine_in_ten: none, match_chance: some(chance) })
    and 0.0 <= chance < margin
}

test "a party with nobody in reach is promised nothing, even after a correction" {
  var pool = Pool<Int>.new(ratings, start)
  for id in 0..20 { pool.arrive(id, 1500, start) }
  expect pool.advance(start).pairs.size == 10

  pool.arrive(a, 2900, start + 3s)
  _ = pool.advance(start + 3s)
  expect is_hopeless(pool.forecast(a)) and pool.arrival_rate(2900) > 0.0
  expect pool.forecast_at(2900)?.mean_wait is not none

  pool.reposition(a, 2650, start + 3s)
  expect is_hopeless(pool.forecast(a))
  _ = pool.advance(start + 10s)
  expect is_hopeless(pool.forecast(a))
}

type Event = pass(u8) | advance | crowd_comes(u8) | correct(u8)

// The crowd stays below 1500, and the party above 2000. With a `long_wait` of 1s, minutes of
// silence are enough to forget it all.
test "whatever happens out of its reach, a party that's alone is promised nothing" (
  delay: u8,
  position: u8,
  events: List<Event>,
) {
  settings = Settings { ..ratings, long_wait: each(1s, 1m), regions: 6 }
  var pool = Pool<Int>.new(settings, start), now = start + 1s * delay
  for id in 0..19 { pool.arrive(id, 1400, start) }
  pool.arrive(a, 2000 + 3 * Int(position), now)
  for event in events {
    match event {
      :pass(seconds) => now += 1s * seconds
      :advance => _ = pool.advance(now)
      :crowd_comes(size) => for _ in 0..size { pool.arrive(pool.counts().arrived, 1400, now) }
      :correct(to) => pool.reposition(a, 2000 + 3 * Int(to), now)
    }

    expect is_hopeless(pool.forecast(a))
  }
}

test "after a quiet night, the wait is too long to tell" {
  set_time_limit(120s)
  var lobby = SteadyLobby.new()
  lobby.play_to(3600)
  for second in 3600..=18_010 {
    now = start + 1s * second
    if second == 18_000 {
      expect is_hopeless(lobby.pool.forecast_at(1500), margin: 0.02)
      lobby.pool.arrive(a, 1500, now)
    }

    _ = lobby.pool.advance(now)
    told = lobby.pool.forecast_at(1500)
    if second == 4200 { expect told?.mean_wait is some(wait) and 1m <= wait <= 20m }
    if second == 7200 { expect is_hopeless(told, margin: 0.02) }
  }

  expect is_hopeless(lobby.pool.forecast(a))
}
