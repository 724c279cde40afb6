const start = MonotonicTime.distant_past()

// Records an arrival in region 0 at each interval, and revises whenever that's due.
fn Arrivals.watch(edit self, edit now: MonotonicTime, interval: Duration, span: Duration) {
  for _ in 0..span / interval {
    now += interval
    @record(0, now)
    if @is_revision_due(now) { @revise(now) }
  }
}

test "a steady rate is learned, in its own region only" {
  var arrivals = Arrivals.new(2, 1m, start), now = start
  interval = each(50ms, 1s, 1m)
  arrivals.watch(edit now, interval, 30m)
  expect 0.95 < arrivals.rates[0] * interval.float_seconds() < 1.05
  expect arrivals.rates[1] == 0.0
}

test "a crowd that grows a hundredfold is noticed in seconds, and learned within a minute" {
  var arrivals = Arrivals.new(1, 1m, start), now = start
  arrivals.watch(edit now, 20s, 1h)
  arrivals.watch(edit now, 200ms, 5s)
  expect arrivals.rates[0] > 0.5
  arrivals.watch(edit now, 200ms, 55s)
  expect 4.5 < arrivals.rates[0] < 5.5
}

test "a crowd that thins a hundredfold is mostly forgotten in minutes" {
  var arrivals = Arrivals.new(1, 1m, start), now = start
  arrivals.watch(edit now, 200ms, 10m)
  arrivals.watch(edit now, 20s, 2m)
  expect arrivals.rates[0] < 0.25
  arrivals.watch(edit now, 20s, 18m)
  expect 0.045 < arrivals.rates[0] < 0.055
}

test "a silence shows that a crowd has gone, but an ordinary pause doesn't" {
  var arrivals = Arrivals.new(1, 1m, start), now = start
  arrivals.watch(edit now, 2s, 10m)
  arrivals.revise(now + 6s)
  expect arrivals.rates[0] > 0.4
  arrivals.revise(now + 30s)
  expect 0.0 < arrivals.rates[0] < 0.05
}

test "a year without calls counts for no more than a long quiet spell" {
  var arrivals = Arrivals.new(1, 1m, start), now = start + 24h * 365
  arrivals.watch(edit now, 200ms, 1m)
  expect 4.5 < arrivals.rates[0] < 5.5
}

test "a surge brings a revision forward" {
  var arrivals = Arrivals.new(1, 1m, start), now = start
  arrivals.watch(edit now, 1s, 10m)
  arrivals.revise(now)
  expect not arrivals.is_revision_due(now + 2s) and arrivals.is_revision_due(now + 3s)
  for _ in 0..5 { arrivals.record(0, now) }
  expect not arrivals.is_revision_due(now)
  for _ in 0..5 { arrivals.record(0, now) }
  expect arrivals.is_revision_due(now)
}

test "a quiet region forgets over 15 long waits" {
  var arrivals = Arrivals.new(1, 1m, start), now = start + 24h
  arrivals.record(0, now)
  arrivals.revise(now)
  fresh = arrivals.rates[0]
  arrivals.revise(now + 15m)
  expect (arrivals.rates[0] / fresh - (-1.0).exp()).abs() < 1e-9
}

test "a new pool's first arrival counts as one in a revision period, and no faster" {
  var arrivals = Arrivals.new(1, 1m, start)
  now = start + each(0s, 1ms)
  arrivals.record(0, now)
  arrivals.revise(now)
  expect (arrivals.rates[0] - 1.0 / 3.0).abs() < 1e-9
}

test "a busy region isn't misled by a pause or a burst of a few seconds" {
  var arrivals = Arrivals.new(1, 1m, start), now = start
  arrivals.watch(edit now, 50ms, 10m)
  arrivals.revise(now)
  if each(true, false) { now += each(1s, 3s) } else { arrivals.watch(edit now, 20ms, 1s) }
  arrivals.revise(now)
  expect 15.0 < arrivals.rates[0] < 25.0
}

test "memory is cut back to enough arrivals, but never below the shortest time" {
  var steady = Tally { count: 40.0, seconds: 100.0 }, busy = Tally { count: 600.0, seconds: 30.0 }
  steady.cut_back(15.0)
  busy.cut_back(15.0)
  expect (steady.count, steady.seconds) == (20.0, 50.0)
  expect (busy.count, busy.seconds) == (300.0, 15.0)
}

// The timer may have ticked at any point of the lull, or never.
test "after a lull, the rate owes no more than one arrival to the crowd that has gone" (
  crowd: u8,
  longer: u8,
  ticks: List<u8>,
  stragglers: u8,
) {
  var arrivals = Arrivals.new(1, 1m, start), now = start
  arrivals.watch(edit now, 50ms + 3ms * crowd, 2m)

  // A pause is only judged once it's a little over a quarter of the long wait.
  (ended, lull) = (now, 15.2s + 1s * longer)
  for tick in ticks.sorted() { arrivals.revise(ended + lull * tick / 255) }

  now += lull
  for count in 1..=Int(stragglers) % 4 + 1 {
    arrivals.record(0, now)
    arrivals.revise(now)
    seen = F64(count) / (now - ended).float_seconds()

    // Fading shortens the longest of these lulls by a seventh.
    expect 0.9 * seen < arrivals.rates[0] < 1.2 * seen * F64(count + 1) / F64(count)
    now += 5s
  }
}

test "leaving out an arrival gives the rates that the others alone would" {
  var all = Arrivals.new(2, 1m, start), others = copy all
  own = each(1, 7, 12)
  for at in 1..=12 {
    now = start + 1m * at
    for region in [0, 1] {
      all.record(region, now)
      if (at, region) != (own, 1) { others.record(region, now) }
    }

    all.revise(now)
    others.revise(now)
  }

  rates = all.rates_without(1, start + 1m * own, 2 * own - 1)
  expect rates[0] == others.rates[0] and (rates[1] / others.rates[1] - 1.0).abs() < 1e-9

  // One that no revision has counted takes nothing off.
  all.record(1, start + 12m)
  expect all.rates_without(1, start + 12m, 24) == all.rates
}

test "leaving out one of a crowd keeps the rest, even once the crowd has gone" {
  var arrivals = Arrivals.new(1, 1m, start), now = start
  arrivals.watch(edit now, 1s, 10m)
  arrivals.revise(now + each(0s, 1m, 1h))
  expect 0.94 < arrivals.rates_without(0, now, 599)[0] / arrivals.rates[0] < 0.98
}

test "two who came before a silence each make half of what's left" {
  var arrivals = Arrivals.new(1, 1m, start)
  for _ in 0..2 { arrivals.record(0, start) }
  for minutes in 1..=3 {
    arrivals.revise(start + 1m * minutes)
    expect (arrivals.rates_without(0, start, 1)[0] / arrivals.rates[0] - 0.5).abs() < 1e-9
  }
}
