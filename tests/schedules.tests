// Checks that the learned rates of arrival, and the schedules, follow the crowd.

import widening { Pool, Settings }
import ./helpers/pools { ratings, seasoned, start }
import ./helpers/steady { SteadyLobby }

test "arrival rates are learned along the scale" {
  var pool = Pool<Int>.new(ratings, start)
  for second in 1..=300 {
    now = start + 1s * second
    pool.arrive(second, if second % 5 == 0 { 3000 } else { 1500 }, now)
    _ = pool.advance(now)
  }

  expect 0.75 < pool.arrival_rate(1649) < 0.85 and 0.18 < pool.arrival_rate(2850) < 0.22
  expect pool.arrival_rate(1499) == 0.0 and pool.arrival_rate(3001) == 0.0
}

test "a pool learns, revises and pairs before its 20th arrival" {
  var pool = Pool<Int>.new(ratings, start)
  for id in 1..=18 {
    pool.arrive(id, 1500, start + 1s * id)
    expect pool.advance(start + 1s * id).pairs.size == Int(id % 2 == 0)
  }

  expect pool.arrival_rate(1500) > 0.9 and pool.regions[10].schedule.tolerance_after(0s) < 100
}

test "schedules follow the crowd, and a tightened one leaves waiting parties as they were" {
  var pool = Pool<Int>.new(Settings { ..ratings, hard_limit: 100 }, start), now = start + 10m
  pool.arrive(0, 0, now)
  _ = pool.advance(now)
  expect pool.tolerance(0) == 100

  // This crowd is in the first party's region, but out of its reach.
  var reported = copy pool.regions
  for id in 1..=100 {
    now += 300ms
    pool.arrive(id, 149, now)
    for region in pool.advance(now).revised { reported[region.lowest / 150] = region }
  }

  expect reported == pool.regions and pool.advance(now).revised == []
  expect pool.regions[0].schedule.tolerance_after(30s) < 50 and pool.tolerance(0) == 100

  expect pool.advance(now + 3h).revised.any(region => region.lowest == 0)
  expect pool.regions[0].schedule.tolerance_after(0s) == 100
}

test "a waiting party follows its own region's published schedule" {
  var pool = Pool<Int>.new(Settings { ..ratings, hard_limit: 100 }, start), now = start
  var widest = 0, steps_taken = 0
  for id in 1..=400 {
    now += 250ms
    pool.arrive(id, 1649, now)
    if id == 100 { pool.arrive(0, 1500, now) }
    _ = pool.advance(now)
    if id < 100 { continue }

    scheduled = pool.regions[10].schedule.tolerance_after(250ms * (id - 100))
    if scheduled > widest { (widest, steps_taken) = (scheduled, steps_taken + 1) }
    expect pool.tolerance(0) == widest
  }

  expect widest == 100 and steps_taken > 5
}

test "the more that a walkout costs, the wider the schedule and the shorter the forecast" {
  pools = [0.0, 2.0, 20.0].map(walkout_cost => seasoned(Settings { ..ratings, walkout_cost }))
  for at in 1..pools.size {
    (cheap, costly) = (pools[at - 1], pools[at])
    expect cheap.regions[10].schedule.tolerance_after(0s)
      < costly.regions[10].schedule.tolerance_after(0s)
    expect cheap.forecast_at(1500)?.mean_wait is some(slow)
      and costly.forecast_at(1500)?.mean_wait is some(quick)
      and quick <= slow
  }
}

test "the first party after a lull isn't made to hold out for a crowd that has gone" {
  (lull, has_timer) = each((30, true), (120, false))
  var pool = Pool<Int>.new(ratings, start), now = start
  for id in 1..=2400 {
    now += 50ms
    pool.arrive(id, 1574, now)
    _ = pool.advance(now)
  }

  for _ in 0..lull {
    now += 1s
    if has_timer { _ = pool.advance(now) }
  }

  pool.arrive(0, 1574, now)
  _ = pool.advance(now)
  expect pool.arrival_rate(1574) < 0.1
  expect pool.tolerance(0) is some(tolerance) and tolerance > 50
}

// Nearly any change to what the pool learns, plans or forecasts would move one of these.
test "ten minutes of a steady crowd give known pairs, forecasts and lessons" {
  var lobby = SteadyLobby.new()
  lobby.play_to(600)
  lobby.advance()
  expect lobby.gaps.size == 299 and lobby.gaps.sum() == 5095

  told = try lobby.pool.forecast_at(1500)
  figures = [
    ((try told.mean_wait).float_seconds(), 2.702),
    ((try told.nine_in_ten).float_seconds(), 8.075),
    (try told.match_chance, 0.991),
    (lobby.pool.arrival_rate(1500), 0.516),
    (lobby.pool.share_lasting(30s), 0.685),
  ]

  for (found, known) in figures { expect (found - known).abs() <= 0.001 }
}
