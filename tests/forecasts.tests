// Checks what parties are told. tests/forecast_accuracy.tests checks that it comes true.

import widening { Forecast, Pool, Settings }
import ./helpers/calls { small }
import ./helpers/pools { ratings, seasoned, start }
import ./helpers/steady { SteadyLobby }

const at_once = Forecast { mean_wait: 0s, nine_in_ten: 0s, match_chance: 1.0 }

// The ids of two guests.
const a = -1
const b = -2

type Event = pass(u8) | advance | crowd_comes(u8) | correct(u8)

// Whether a forecast has no waits, and a chance that's within this much of 0.
fn is_hopeless(told: Forecast?, margin: F64 = 0.001) -> Bool {
  told is some(Forecast { mean_wait: none, nine_in_ten: none, match_chance: some(chance) })
    and 0.0 <= chance < margin
}

test "a new pool forecasts nothing until its 20th arrival" {
  var pool = Pool<Int>.new(ratings, start)
  for id in 1..=20 {
    pool.arrive(id, 1500, start + 1s * id)
    _ = pool.advance(start + 1s * id)
    expect pool.forecast_at(3001) is none
    if id is not (1 | 19) { continue }
    for told in [pool.forecast_at(1500), pool.forecast(id)] {
      expect told == Forecast { mean_wait: none, nine_in_ten: none, match_chance: none }
    }
  }

  expect pool.forecast_at(1500)
    is some(Forecast { mean_wait: some(_), nine_in_ten: some(_), match_chance: some(_) })
}

test "the 20 arrivals include parties who have left or come again, and none that was refused" {
  var pool = Pool<Int>.new(ratings, start)
  for id in 1..=19 {
    pool.arrive(id, 1500, start)
    expect pool.withdraw(id, start)
  }

  expect pool.arrive(20, 3001, start) fails :off_scale
  expect pool.forecast_at(1500)
    == Forecast { mean_wait: none, nine_in_ten: none, match_chance: none }
  pool.arrive(1, 1500, start)
  expect pool.forecast_at(1500)?.match_chance is not none
}

test "a forecast is for the party's own position, and not for the middle of its region" {
  // The crowd is in the region from 1500 to 1649.
  near = seasoned(Settings { ..ratings, hard_limit: 50 })
  expect near.forecast_at(1499)?.mean_wait is some(wait) and wait < 1m

  // A limit of 100 reaches the crowd's region from 1724, but not from 1799.
  expect seasoned(Settings { ..ratings, hard_limit: 100 }).forecast_at(1799)
    == Forecast { mean_wait: none, nine_in_ten: none, match_chance: 0.0 }
}

test "a party's forecast shortens as its wait goes on" {
  var pool = seasoned(ratings)
  pool.arrive(0, 1500, start + 10m)
  _ = pool.advance(start + 10m)
  early = pool.forecast(0)?.mean_wait

  // This moves the time on, and leaves the plans and the party's tolerance as they were.
  pool.arrive(-1, 3000, start + 10m + 30s)
  expect early is some(longer) and pool.forecast(0)?.mean_wait is some(shorter) and shorter < longer
}

test "a party with no partner at hand is forecast as having looked, even on arrival" {
  var pool = Pool<Int>.new(ratings, start), now = start
  for id in 0..100 {
    now += 1s
    pool.arrive(id, 1500, now)
    _ = pool.advance(now)
  }

  pool.arrive(100, 1500, now)
  on_arrival = pool.forecast(100)
  _ = pool.advance(now)
  expect pool.forecast(100) == on_arrival
  expect pool.forecast(100)?.mean_wait is some(alone)
    and pool.forecast_at(1500)?.mean_wait is some(fresh)
    and 0s < fresh < alone

  expect pool.forecast_at(0) == Forecast { mean_wait: none, nine_in_ten: none, match_chance: 0.0 }
  expect pool.forecast(0) is none and pool.forecast_at(3001) is none
}

test "no early match is promised with a busy crowd that pairs off before it would accept the gap" {
  var pool = Pool<Int>.new(ratings, start), now = start
  for id in 1..=3600 {
    now += 50ms
    pool.arrive(id, 1500 + id * 37 % 150, now)
    if id == 1200 {
      // Only those who last the long wait are matched.
      expect pool.forecast_at(1424)?.match_chance is some(chance)
        and (chance - pool.share_lasting(1m)).abs() < 0.01
      pool.arrive(0, 1424, now)
    }

    _ = pool.advance(now)
    expect (pool.position(0) is not none) == (1200 <= id < 2400)
  }
}

// However choosy a crowd is, an overdue party gets the next of it to come within the hard limit.
test "nobody in reach of any crowd is told more than the long wait and then one arrival" (
  visited: u8,
  limit: u8,
  pause: u8,
) {
  var pool = Pool<Int>.new(Settings { ..small, hard_limit: limit }, start), now = start
  for id in 0..40 {
    now += 5ms * pause
    pool.arrive(id, visited, now)
    _ = pool.advance(now)
  }

  home =
    pool.regions.first_where(region => region.highest >= visited) else panic("it's on the scale")
  for position in 0..=255 {
    in_reach = min(position + limit, home.highest) - max(position - limit, home.lowest) + 1
    if in_reach <= 0 { continue }
    rate = pool.arrival_rate(visited) * F64(in_reach) / F64(home.highest - home.lowest + 1)
    expect pool.forecast_at(position)?.mean_wait is some(wait)
      and (wait - small.long_wait).float_seconds() <= 1.0 / rate
  }
}

test "two who will be paired by the next advance are told so, unless they're blocked" {
  var pool = Pool<Int>.new(ratings, start)
  for second in 0..20 {
    pool.arrive(second, 1500, start + 1s * second)
    _ = pool.advance(start + 1s * second)
  }

  pool.arrive(a, 1500, start + 3600s)
  _ = pool.advance(start + 3600s)
  pool.arrive(b, 1500, start + 3601s)
  for id in [a, b] { expect pool.forecast(id) == at_once }

  pool.block(a, b, none, start + 3601s)
  for id in [a, b] {
    expect pool.forecast(id) is some(told) and told.mean_wait != 0s and told.nine_in_ten != 0s
  }
}

test "a crowd that no advance has seen is told of its partners from the 20th arrival" {
  var pool = Pool<Int>.new(ratings, start)
  for id in 1..=500 {
    pool.arrive(id, 1500, start + 0.5s)
    expect pool.forecast(id)
      == if id < 20 {
        Forecast { mean_wait: none, nine_in_ten: none, match_chance: none }
      } else {
        at_once
      }
  }
}

test "an outsider has a partner at hand once it's overdue, and so has that partner" {
  var pool = Pool<Int>.new(Settings { ..ratings, lowest: 1, highest: 10, hard_limit: 2 }, start)
  for second in 1..=181 {
    now = start + 1s * second
    pool.arrive(second, 9, now)
    if second == 121 { pool.arrive(a, 10, now) }
    if second == 179 {
      expect pool.forecast(a)?.mean_wait is some(wait) and wait > 0s
    }

    if second == 181 {
      expect pool.forecast(a) == at_once and pool.forecast(181) == at_once
    }

    _ = pool.advance(now)
  }
}

test "with nobody else waiting, a correction of one point hardly changes a forecast" {
  var lobby = SteadyLobby.new()
  lobby.play_to(600)
  lobby.advance()
  for id in 1..=600 { _ = lobby.pool.withdraw(id, start + 600s) }
  lobby.pool.arrive(a, 1500, start + 600s)
  _ = lobby.pool.advance(start + 610s)

  before = lobby.pool.forecast(a)?.mean_wait else panic("the crowd has only just gone")
  lobby.pool.reposition(a, 1501, start + 610s)
  expect lobby.pool.forecast(a)?.mean_wait is some(after) and (after - before).abs() <= before / 20
}

test "a party with nobody in reach is promised nothing, even after a correction" {
  var pool = Pool<Int>.new(ratings, start)
  for id in 0..20 { pool.arrive(id, 1500, start) }
  expect pool.advance(start).pairs.size == 10

  pool.arrive(a, 2900, start + 3s)
  _ = pool.advance(start + 3s)
  expect is_hopeless(pool.forecast(a)) and pool.arrival_rate(2900) > 0.0
  expect pool.forecast_at(2900)?.mean_wait is not none

  pool.reposition(a, 2650, start + 3s)
  expect is_hopeless(pool.forecast(a))
  _ = pool.advance(start + 10s)
  expect is_hopeless(pool.forecast(a))
}

test "a party's earlier arrival counts in its forecast like anyone else's" {
  var pool = Pool<Int>.new(ratings, start)
  for id in 0..20 { pool.arrive(id, 1500, start) }
  expect pool.advance(start).pairs.size == 10

  pool.arrive(a, 2900, start + 3s)
  _ = pool.advance(start + 3s)
  expect pool.forecast(a) == Forecast { mean_wait: none, nine_in_ten: none, match_chance: 0.0 }

  expect pool.withdraw(a, start + 6s)
  pool.arrive(a, 2900, start + 6s)
  _ = pool.advance(start + 6s)
  expect pool.forecast(a)
      is some(Forecast { mean_wait: some(_), nine_in_ten: some(_), match_chance: some(chance) })
    and chance > 0.0
}

// The crowd stays below 1500, and the party above 2000. With a `long_wait` of 1s, minutes of
// silence are enough to forget it all.
test "whatever happens out of its reach, a party that's alone is promised nothing" (
  delay: u8,
  position: u8,
  events: List<Event>,
) {
  settings = Settings { ..ratings, long_wait: each(1s, 1m), regions: 6 }
  var pool = Pool<Int>.new(settings, start), now = start + 1s * delay
  for id in 0..19 { pool.arrive(id, 1400, start) }
  pool.arrive(a, 2000 + 3 * Int(position), now)
  for event in events {
    match event {
      :pass(seconds) => now += 1s * seconds
      :advance => _ = pool.advance(now)
      :crowd_comes(size) => for _ in 0..size { pool.arrive(pool.counts().arrived, 1400, now) }
      :correct(to) => pool.reposition(a, 2000 + 3 * Int(to), now)
    }

    expect is_hopeless(pool.forecast(a))
  }
}

test "after a quiet night, the wait is too long to tell" {
  set_time_limit(120s)
  var lobby = SteadyLobby.new()
  lobby.play_to(3600)
  for second in 3600..=18_010 {
    now = start + 1s * second
    if second == 18_000 {
      expect is_hopeless(lobby.pool.forecast_at(1500), margin: 0.02)
      lobby.pool.arrive(a, 1500, now)
    }

    _ = lobby.pool.advance(now)
    told = lobby.pool.forecast_at(1500)
    if second == 4200 { expect told?.mean_wait is some(wait) and 1m <= wait <= 20m }
    if second == 7200 { expect is_hopeless(told, margin: 0.02) }
  }

  expect is_hopeless(lobby.pool.forecast(a))
}
