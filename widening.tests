// The tests that need the pool's private fields. The others are in tests/, by subject.

import ./tests/helpers/calls { Call, Name, obey, small, under_way }
import ./tests/helpers/pools { ratings, seasoned, start }

type Visit { since: MonotonicTime, origin: Int, number: Int }

// A new pool that has learned nothing, but has counted enough arrivals to give forecasts.
fn forthcoming(settings: Settings) -> Pool<Int> {
  var pool = Pool<Int>.new(settings, start)
  for id in 0..arrivals_for_forecast {
    _ = pool.roster.admit(id, settings.lowest, start)
    _ = pool.roster.depart(id)
  }

  pool
}

test "extreme settings and times still give sound schedules and forecasts" {
  far = 1_000_000_000_000_000_000
  (lowest, highest) = each((5, 5), (-far, far))
  settings = Settings {
    lowest,
    highest,
    hard_limit: each(0, 2 * far),
    long_wait: each(1ms, 24h * 365_250),
    walkout_cost: each(0.0, 1e18),
    regions: 3,
  }

  var pool = forthcoming(settings)
  for round, now in [start, start + 1us, start + 24h, MonotonicTime.distant_future()] {
    for at, position in [lowest, highest, highest, 5] { pool.arrive(4 * round + at, position, now) }
    expect pool.give_up(4 * round + 3, now)
    _ = pool.advance(now)
    for region in pool.regions {
      expect region.schedule.steps[0].after == 0s
      expect region.schedule.tolerance_after(settings.long_wait) == settings.hard_limit
      expect pool.forecast_at(region.lowest)?.match_chance is some(chance) and 0.0 <= chance <= 1.0
    }

    expect pool.arrival_rate(5).is_finite() and 0.0 <= pool.share_lasting(now - start) <= 1.0
  }
}

test "a new pool's schedules are those that the planner gives when it expects nobody" {
  settings = Settings { ..ratings, hard_limit: each(0, 1, 300), walkout_cost: each(0.0, 2.0) }
  var pool = forthcoming(settings)
  before = pool
  expect pool.revise() == []
  for region, plan in pool.plans { expect plan.rungs == before.plans[region].rungs }
  expect pool.forecast_at(1500) == before.forecast_at(1500)

  // What an arrival would supply has been worked out now, but there are no arrivals.
  pool.plans = before.plans
  expect pool == before
}

test "both waits of a pair teach as much patience as two withdrawals do" {
  var paired = seasoned(ratings)
  now = start + 10m
  paired.arrive(-1, 10, now)
  _ = paired.advance(now + 3s)
  paired.arrive(-2, 10, now + 4s)
  var withdrawn = copy paired

  // This is between revisions, which would count the waits anyway.
  expect not paired.arrivals.is_revision_due(now + 5s)
  expect paired.advance(now + 5s).pairs.size == 1
  expect withdrawn.withdraw(-1, now + 5s) and withdrawn.withdraw(-2, now + 5s)

  _ = paired.advance(now + 20s)
  _ = withdrawn.advance(now + 20s)
  for span in [1s, 5s] {
    expect paired.share_lasting(span) == withdrawn.share_lasting(span)
  }
}

// Blocks keep everyone from pairing, so the same parties wait in both pools, wherever they are.
test "a pool learns and plans the same with corrections as without" (calls: List<Call>) {
  var corrected = under_way(small, start), now = start + 7.5s
  for a in Name.all {
    for b in Name.all {
      if a != b { corrected.block(a, b, none, now) }
    }
  }

  var plain = copy corrected
  for call in calls {
    if call is :pass(tenths) { now += 100ms * tenths }
    _ = obey(edit corrected, call, now)
    if call is not :reposition(_, _) { _ = obey(edit plain, call, now) }
    expect corrected.arrivals == plain.arrivals and corrected.patience == plain.patience
    expect corrected.regions == plain.regions and corrected.counts() == plain.counts()
  }
}

test "plans and forecasts rest on the latest lessons and each party's own wait" (
  calls: List<Call>,
  cost: u8,
) {
  settings = Settings { ..small, walkout_cost: F64(cost) }
  var pool = under_way(settings, start), now = start + 7.5s
  var visits = Map.of(
    Name.all,
    name => (
      name,
      Visit { since: start + 7s, origin: 30 * Int(name) + 20, number: 42 + Int(name) },
    ),
  )
  for call in calls {
    if call is :pass(tenths) { now += 100ms * tenths }
    if not obey(edit pool, call, now) { continue }
    if call is :arrive(name, origin) {
      visits[name] = Visit { since: now, origin, number: pool.counts().arrived - 1 }
    }

    conditions = Conditions {
      ladder: pool.ladder,
      stages: Stages.new(10s),
      arrival_rates: pool.regions.map(region => pool.arrival_rate(region.lowest)),
      walkout_rates: pool.patience.walkout_rates,
      walkout_cost: F64(cost),
    }

    plans = planner.plan(conditions)
    expect pool.plans == plans
    for name in Name.all {
      position = pool.position(name) else continue

      // The model in tests/pool_model.tests checks who is told this.
      if pool.forecast(name) == forecast.at_once { continue }
      visit = visits[name]
      waited = now - visit.since
      origin = pool.regions.count(region => region.highest < visit.origin)
      rates = pool.arrivals.rates_without(origin, visit.since, visit.number)
      others = Conditions { ..conditions, arrival_rates: rates }
      home = pool.regions.count(region => region.highest < position)
      held = pool.tolerance(name) else panic("it's waiting")
      tolerance = max(held, pool.regions[home].schedule.tolerance_after(waited))
      overlaps = pool.ladder.overlaps_at(position)
      offers = planner.offers_through(overlaps, others, plans)
      overdue = planner.overdue_offers(overlaps, others, plans)
      subject = forecast.Subject.waiting(Progress { waited, tolerance })
      expect pool.forecast(name) == forecast.follow(subject, others, plans[home], offers, overdue)
    }
  }
}

// One arrival in an old pool is so thin a crowd that its region accepts any gap at once.
test "a match is forecast just where the hard limit reaches a region that has arrivals" (
  visited: u8,
  limit: u8,
  regions: u8,
) {
  settings = Settings { ..small, hard_limit: limit, regions: Int(regions) % 8 + 1 }
  var pool = forthcoming(settings)
  pool.arrive(0, visited, start + 1h)
  _ = pool.advance(start + 1h)
  home =
    pool.regions.first_where(region => region.highest >= visited) else panic("it's on the scale")
  for position in 0..=255 {
    told = pool.forecast_at(position) else panic("it's on the scale")
    is_in_reach = home.lowest - limit <= position <= home.highest + limit
    expect told.match_chance is some(chance) and (chance > 0.0) == is_in_reach

    // The region has one arrival in 15 long waits, so with 15% of it in reach, the wait is 100.
    in_reach = min(position + limit, home.highest) - max(position - limit, home.lowest) + 1
    share = F64(in_reach) / F64(home.highest - home.lowest + 1)
    if not 0.145 < share < 0.155 { expect (told.mean_wait is not none) == (share > 0.15) }
  }
}

test "a lobby that runs on keeps only its recent pairs and declines" {
  var pool = Pool<Int>.new(small, start)
  for second in 0..300 {
    now = start + 1s * second
    for at in 0..4 { pool.arrive(4 * second + at, 100, now) }
    expect pool.advance(now).pairs.size == 2

    // This pair is almost a long wait old, so it mustn't have been forgotten.
    if second < 9 { continue }
    late = 4 * (second - 9)
    expect pool.decline(late, now + 999ms) == late + 1 and pool.withdraw(late + 1, now)
    expect pool.roster.reservations.size <= 4 * 20 and pool.patience.put_back_at.size == 1
  }

  _ = pool.advance(start + 1h)
  expect pool.roster.reservations.is_empty() and pool.patience.put_back_at.is_empty()
}
