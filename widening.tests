import ./tests/helpers/calls { Call, Name, obey, small, under_way }
import ./tests/helpers/pools { Ending, ratings, start }

test "arrival rates are learned along the scale" {
  var pool = Pool<Int>.new(ratings, start)
  for second in 1..=300 {
    now = start + 1s * second
    pool.arrive(second, if second % 5 == 0 { 3000 } else { 1500 }, now)
    _ = pool.advance(now)
  }

  expect 0.75 < pool.arrival_rate(1649) < 0.85 and 0.18 < pool.arrival_rate(2850) < 0.22
  expect pool.arrival_rate(1499) == 0.0 and pool.arrival_rate(3001) == 0.0
}

test "only a walkout teaches impatience, and any other wait teaches patience" {
  ending = each(Ending.all)
  var pool = Pool<Int>.new(Settings { ..ratings, hard_limit: 0 }, start)
  for id in 0..100 { pool.arrive(id, id, start) }
  _ = pool.advance(start + 9s)
  for id in 0..100 {
    match ending {
      :gives_up => expect pool.give_up(id, start + 10s)
      :withdraws => expect pool.withdraw(id, start + 10s)
      :is_matched => pool.arrive(100 + id, id, start + 10s)
      :stays => {}
    }
  }

  _ = pool.advance(start + 10s)
  _ = pool.advance(start + 15s)
  expect pool.share_lasting(9s) > 0.99
  expect if ending == :gives_up {
    pool.share_lasting(11s) < 0.1
  } else {
    pool.share_lasting(11s) > 0.99
  }
}

test "schedules follow the crowd, and a tightened one leaves waiting parties as they were" {
  var pool = Pool<Int>.new(Settings { ..ratings, hard_limit: 100 }, start), now = start + 10m
  pool.arrive(0, 0, now)
  _ = pool.advance(now)
  expect pool.tolerance(0) == 100

  // This crowd is in the first party's region, but out of its reach.
  var reported = copy pool.regions
  for id in 1..=100 {
    now += 300ms
    pool.arrive(id, 149, now)
    for region in pool.advance(now).revised { reported[region.lowest / 150] = region }
  }

  expect reported == pool.regions and pool.advance(now).revised == []
  expect pool.regions[0].schedule.tolerance_after(30s) < 50 and pool.tolerance(0) == 100

  expect pool.advance(now + 3h).revised.any(region => region.lowest == 0)
  expect pool.regions[0].schedule.tolerance_after(0s) == 100
}

test "a party with no partner at hand is forecast as having looked, even on arrival" {
  var pool = Pool<Int>.new(ratings, start), now = start
  for id in 0..100 {
    now += 1s
    pool.arrive(id, 1500, now)
    _ = pool.advance(now)
  }

  pool.arrive(100, 1500, now)
  on_arrival = pool.forecast(100)
  _ = pool.advance(now)
  expect pool.forecast(100) == on_arrival
  expect pool.forecast(100)?.mean_wait is some(alone)
    and pool.forecast_at(1500)?.mean_wait is some(fresh)
    and 0s < fresh < alone

  expect pool.forecast_at(0) == Forecast { mean_wait: none, nine_in_ten: none, match_chance: 0.0 }
  expect pool.forecast(0) is none and pool.forecast_at(3001) is none
}

test "a waiting party follows its own region's published schedule" {
  var pool = Pool<Int>.new(Settings { ..ratings, hard_limit: 100 }, start), now = start
  var widest = 0, steps_taken = 0
  for id in 1..=400 {
    now += 250ms
    pool.arrive(id, 1649, now)
    if id == 100 { pool.arrive(0, 1500, now) }
    _ = pool.advance(now)
    if id < 100 { continue }

    scheduled = pool.regions[10].schedule.tolerance_after(250ms * (id - 100))
    if scheduled > widest { (widest, steps_taken) = (scheduled, steps_taken + 1) }
    expect pool.tolerance(0) == widest
  }

  expect widest == 100 and steps_taken > 5
}

// A new pool that has learned nothing, but has counted enough arrivals to give forecasts.
fn forthcoming(settings: Settings) -> Pool<Int> {
  var pool = Pool<Int>.new(settings, start)
  for id in 0..arrivals_for_forecast {
    _ = pool.roster.admit(id, settings.lowest, start)
    _ = pool.roster.depart(id)
  }

  pool
}

test "extreme settings and times still give sound schedules and forecasts" {
  far = 1_000_000_000_000_000_000
  (lowest, highest) = each((5, 5), (-far, far))
  settings = Settings {
    lowest,
    highest,
    hard_limit: each(0, 2 * far),
    long_wait: each(1ms, 24h * 365_250),
    walkout_cost: each(0.0, 1e18),
    regions: 3,
  }

  var pool = forthcoming(settings)
  for round, now in [start, start + 1us, start + 24h, MonotonicTime.distant_future()] {
    for at, position in [lowest, highest, highest, 5] { pool.arrive(4 * round + at, position, now) }
    expect pool.give_up(4 * round + 3, now)
    _ = pool.advance(now)
    for region in pool.regions {
      expect region.schedule.steps[0].after == 0s
      expect region.schedule.tolerance_after(settings.long_wait) == settings.hard_limit
      expect pool.forecast_at(region.lowest)?.match_chance is some(chance) and 0.0 <= chance <= 1.0
    }

    expect pool.arrival_rate(5).is_finite() and 0.0 <= pool.share_lasting(now - start) <= 1.0
  }
}

// A pool that has seen one arrival in the middle of the scale every 5 s, for 10 minutes.
fn seasoned(settings: Settings) -> Pool<Int> {
  var pool = Pool<Int>.new(settings, start)
  for id in 1..=120 {
    pool.arrive(id, 1500, start + 5s * id)
    _ = pool.advance(start + 5s * id)
  }

  pool
}

test "the more that a walkout costs, the wider the schedule and the shorter the forecast" {
  pools = [0.0, 2.0, 20.0].map(walkout_cost => seasoned(Settings { ..ratings, walkout_cost }))
  for at in 1..pools.size {
    (cheap, costly) = (pools[at - 1], pools[at])
    expect cheap.regions[10].schedule.tolerance_after(0s)
      < costly.regions[10].schedule.tolerance_after(0s)
    expect cheap.forecast_at(1500)?.mean_wait is some(slow)
      and costly.forecast_at(1500)?.mean_wait is some(quick)
      and quick <= slow
  }
}

test "a party's forecast shortens as its wait goes on" {
  var pool = seasoned(ratings)
  pool.arrive(0, 1500, start + 10m)
  _ = pool.advance(start + 10m)
  early = pool.forecast(0)?.mean_wait

  // This moves the time on, and leaves the plans and the party's tolerance as they were.
  pool.arrive(-1, 3000, start + 10m + 30s)
  expect early is some(longer) and pool.forecast(0)?.mean_wait is some(shorter) and shorter < longer
}

test "both waits of a pair teach as much patience as two withdrawals do" {
  var paired = seasoned(ratings)
  now = start + 10m
  paired.arrive(-1, 10, now)
  _ = paired.advance(now + 3s)
  paired.arrive(-2, 10, now + 4s)
  var withdrawn = copy paired

  // This is between revisions, which would count the waits anyway.
  expect not paired.arrivals.is_revision_due(now + 5s)
  expect paired.advance(now + 5s).pairs.size == 1
  expect withdrawn.withdraw(-1, now + 5s) and withdrawn.withdraw(-2, now + 5s)

  _ = paired.advance(now + 20s)
  _ = withdrawn.advance(now + 20s)
  for span in [1s, 5s] {
    expect paired.share_lasting(span) == withdrawn.share_lasting(span)
  }
}

type Visit { since: MonotonicTime, origin: Int, number: Int }

test "plans and forecasts rest on the latest lessons and each party's own wait" (
  calls: List<Call>,
  cost: u8,
) {
  settings = Settings { ..small, walkout_cost: F64(cost) }
  var pool = under_way(settings, start), now = start + 7.5s
  var visits = Map.of(
    Name.all,
    name => (
      name,
      Visit { since: start + 7s, origin: 30 * Int(name) + 20, number: 42 + Int(name) },
    ),
  )
  for call in calls {
    if call is :pass(tenths) { now += 100ms * tenths }
    if not obey(edit pool, call, now) { continue }
    if call is :arrive(name, origin) {
      visits[name] = Visit { since: now, origin, number: pool.counts().arrived - 1 }
    }

    conditions = Conditions {
      ladder: pool.ladder,
      stages: Stages.new(10s),
      arrival_rates: pool.regions.map(region => pool.arrival_rate(region.lowest)),
      walkout_rates: pool.patience.walkout_rates,
      walkout_cost: F64(cost),
    }

    plans = planner.plan(conditions)
    expect pool.plans == plans
    for name in Name.all {
      position = pool.position(name) else continue

      // The model in tests/pool_model.tests checks who is told this.
      if pool.forecast(name) == forecast.at_once { continue }
      visit = visits[name]
      (waited, later) = (now - visit.since, pool.counts().arrived - 1 - visit.number)
      origin = pool.regions.count(region => region.highest < visit.origin)
      rates = pool.arrivals.rates_without(origin, visit.since, later)
      others = Conditions { ..conditions, arrival_rates: rates }
      home = pool.regions.count(region => region.highest < position)
      held = pool.tolerance(name) else panic("it's waiting")
      tolerance = max(held, pool.regions[home].schedule.tolerance_after(waited))
      overlaps = pool.ladder.overlaps_at(position)
      offers = planner.offers_through(overlaps, others, plans)
      overdue = planner.overdue_offers(overlaps, others, plans)
      expect pool.forecast(name)
        == forecast.predict(others, plans[home], offers, overdue, waited, tolerance, true)
    }
  }
}

test "a new pool's schedules are those that the planner gives when it expects nobody" {
  settings = Settings { ..ratings, hard_limit: each(0, 1, 300), walkout_cost: each(0.0, 2.0) }
  var pool = forthcoming(settings)
  before = pool
  expect pool.revise() == []
  for region, plan in pool.plans { expect plan.rungs == before.plans[region].rungs }
  expect pool.forecast_at(1500) == before.forecast_at(1500)

  // What an arrival would supply has been worked out now, but there are no arrivals.
  pool.plans = before.plans
  expect pool == before
}

test "no early match is promised with a busy crowd that pairs off before it would accept the gap" {
  var pool = Pool<Int>.new(ratings, start), now = start
  for id in 1..=3600 {
    now += 50ms
    pool.arrive(id, 1500 + id * 37 % 150, now)
    if id == 1200 {
      // Only those who last the long wait are matched.
      expect pool.forecast_at(1424)?.match_chance is some(chance)
        and (chance - pool.share_lasting(1m)).abs() < 0.01
      pool.arrive(0, 1424, now)
    }

    _ = pool.advance(now)
    expect (pool.position(0) is not none) == (1200 <= id < 2400)
  }
}

test "a forecast is for the party's own position, and not for the middle of its region" {
  // The crowd is in the region from 1500 to 1649.
  near = seasoned(Settings { ..ratings, hard_limit: 50 })
  expect near.forecast_at(1499)?.mean_wait is some(wait) and wait < 1m

  // A limit of 100 reaches the crowd's region from 1724, but not from 1799.
  expect seasoned(Settings { ..ratings, hard_limit: 100 }).forecast_at(1799)
    == Forecast { mean_wait: none, nine_in_ten: none, match_chance: 0.0 }
}

// One arrival in an old pool is so thin a crowd that its region accepts any gap at once.
test "a match is forecast just where the hard limit reaches a region that has arrivals" (
  visited: u8,
  limit: u8,
  regions: u8,
) {
  settings = Settings { ..small, hard_limit: limit, regions: Int(regions) % 8 + 1 }
  var pool = forthcoming(settings)
  pool.arrive(0, visited, start + 1h)
  _ = pool.advance(start + 1h)
  home =
    pool.regions.first_where(region => region.highest >= visited) else panic("it's on the scale")
  for position in 0..=255 {
    told = pool.forecast_at(position) else panic("it's on the scale")
    is_in_reach = home.lowest - limit <= position <= home.highest + limit
    expect told.match_chance is some(chance) and (chance > 0.0) == is_in_reach

    // The region has one arrival in 15 long waits, so with 15% of it in reach, the wait is 100.
    in_reach = min(position + limit, home.highest) - max(position - limit, home.lowest) + 1
    share = F64(in_reach) / F64(home.highest - home.lowest + 1)
    if not 0.145 < share < 0.155 { expect (told.mean_wait is not none) == (share > 0.15) }
  }
}

test "the first party after a lull isn't made to hold out for a crowd that has gone" {
  (lull, has_timer) = each((30, true), (120, false))
  var pool = Pool<Int>.new(ratings, start), now = start
  for id in 1..=2400 {
    now += 50ms
    pool.arrive(id, 1574, now)
    _ = pool.advance(now)
  }

  for _ in 0..lull {
    now += 1s
    if has_timer { _ = pool.advance(now) }
  }

  pool.arrive(0, 1574, now)
  _ = pool.advance(now)
  expect pool.arrival_rate(1574) < 0.1
  expect pool.tolerance(0) is some(tolerance) and tolerance > 50
}

test "a new pool forecasts nothing until its 20th arrival" {
  var pool = Pool<Int>.new(ratings, start)
  for id in 1..=20 {
    pool.arrive(id, 1500, start + 1s * id)
    _ = pool.advance(start + 1s * id)
    expect pool.forecast_at(3001) is none
    if id is not (1 | 19) { continue }
    for told in [pool.forecast_at(1500), pool.forecast(id)] {
      expect told == Forecast { mean_wait: none, nine_in_ten: none, match_chance: none }
    }
  }

  expect pool.forecast_at(1500)
    is some(Forecast { mean_wait: some(_), nine_in_ten: some(_), match_chance: some(_) })
}

test "a pool learns, revises and pairs before its 20th arrival" {
  var pool = Pool<Int>.new(ratings, start)
  for id in 1..=18 {
    pool.arrive(id, 1500, start + 1s * id)
    expect pool.advance(start + 1s * id).pairs.size == Int(id % 2 == 0)
  }

  expect pool.arrival_rate(1500) > 0.9 and pool.regions[10].schedule.tolerance_after(0s) < 100
}

// However choosy a crowd is, an overdue party gets the next of it to come within the hard limit.
test "nobody in reach of any crowd is told more than the long wait and then one arrival" (
  visited: u8,
  limit: u8,
  pause: u8,
) {
  var pool = Pool<Int>.new(Settings { ..small, hard_limit: limit }, start), now = start
  for id in 0..40 {
    now += 5ms * pause
    pool.arrive(id, visited, now)
    _ = pool.advance(now)
  }

  home =
    pool.regions.first_where(region => region.highest >= visited) else panic("it's on the scale")
  for position in 0..=255 {
    in_reach = min(position + limit, home.highest) - max(position - limit, home.lowest) + 1
    if in_reach <= 0 { continue }
    rate = pool.arrival_rate(visited) * F64(in_reach) / F64(home.highest - home.lowest + 1)
    expect pool.forecast_at(position)?.mean_wait is some(wait)
      and (wait - small.long_wait).float_seconds() <= 1.0 / rate
  }
}

test "a lobby that runs on keeps only its recent pairs and declines" {
  var pool = Pool<Int>.new(small, start)
  for second in 0..300 {
    now = start + 1s * second
    for at in 0..4 { pool.arrive(4 * second + at, 100, now) }
    expect pool.advance(now).pairs.size == 2

    // This pair is almost a long wait old, so it mustn't have been forgotten.
    if second < 9 { continue }
    late = 4 * (second - 9)
    expect pool.decline(late, now + 999ms) == late + 1 and pool.withdraw(late + 1, now)
    expect pool.roster.matches.size <= 4 * 20 and pool.put_back_at.size == 1
  }

  _ = pool.advance(start + 1h)
  expect pool.roster.matches.is_empty() and pool.put_back_at.is_empty()
}

// Blocks keep everyone from pairing, so the same parties wait in both pools, wherever they are.
test "a pool learns and plans the same with corrections as without" (calls: List<Call>) {
  var corrected = under_way(small, start), now = start + 7.5s
  for a in Name.all {
    for b in Name.all {
      if a != b { corrected.block(a, b, none, now) }
    }
  }

  var plain = copy corrected
  for call in calls {
    if call is :pass(tenths) { now += 100ms * tenths }
    _ = obey(edit corrected, call, now)
    if call is not :reposition(_, _) { _ = obey(edit plain, call, now) }
    expect corrected.arrivals == plain.arrivals and corrected.patience == plain.patience
    expect corrected.regions == plain.regions and corrected.counts() == plain.counts()
  }
}
