// Follows parties whose positions are corrected while they wait.

import widening { BadCorrection, Counts, Member, Pair, Pool, Settings }
import ./helpers/pools { pairs_at, ratings, start }

// A pool where these parties arrived at 0s.
fn pool_of(parties: [(Str, Int)]) -> Pool<Text> {
  var pool = Pool<Text>.new(ratings, start)
  for (id, position) in parties { pool.arrive(id, position, start) }
  pool
}

// A pool at 121s, where one party a second has arrived at 9, and "121" is left waiting.
fn busy_at_nine() -> Pool<Text> {
  var pool = Pool<Text>.new(Settings { ..ratings, lowest: 1, highest: 10, hard_limit: 2 }, start)
  for second in 1..=121 {
    pool.arrive("{second}", 9, start + 1s * second)
    _ = pairs_at(edit pool, second)
  }

  pool
}

// A pool at 100s, where one party a second has arrived at 1500, and none is left waiting.
fn busy_in_the_middle() -> Pool<Text> {
  var pool = pool_of([])
  for second in 1..=100 {
    pool.arrive("{second}", 1500, start + 1s * second)
    _ = pairs_at(edit pool, second)
  }

  pool
}

// Whether a party's waits are those of a steady chance of a match, where nine in ten have one
// within ln 10 times the mean.
fn has_steady_chance(pool: Pool<Text>, id: Str) -> Bool {
  pool.forecast(id) is some(told)
    and told.mean_wait is some(mean)
    and told.nine_in_ten is some(most)
    and (most.float_seconds() / mean.float_seconds() - 10.0.ln()).abs() < 0.001
}

test "a corrected party takes up its new schedule before its first advance, and is counted once" {
  var pool = pool_of([("A", 500), ("B", 1500)])
  pool.reposition("A", 1500, start + 10s)
  expect pool.position("A") == 1500 and pool.tolerance("A") == 300 and pool.tolerance("B") == 0
  expect pool.counts() == Counts { arrived: 2, waiting: 2, matched: 0, departed: 0 }
  expect pool.advance(start + 10s).pairs is [
    Pair {
      first: Member { id: "A", position: 1500, waited: 10s, .. },
      second: Member { id: "B", position: 1500, waited: 10s, .. },
      gap: 0,
    },
  ]
}

test "a corrected party keeps its place" {
  var pool = pool_of([("A", 500)])
  pool.arrive("B", 1500, start + 1s)
  pool.arrive("C", 1500, start + 2s)
  pool.reposition("A", 1500, start + 3s)
  expect pairs_at(edit pool, 3) == ["A 3, B 2"]
}

test "a party is paired at its latest position, and put back there" {
  var pool = pool_of([("A", 1500), ("B", 1500)])
  pool.reposition("A", 1801, start + 1s)
  expect pairs_at(edit pool, 60) == []
  pool.reposition("A", 1800, start + 61s)
  expect pool.advance(start + 61s).pairs == [
    Pair {
      first: Member { id: "A", position: 1800, tolerance: 300, waited: 61s },
      second: Member { id: "B", position: 1500, tolerance: 300, waited: 61s },
      gap: 300,
    },
  ]

  expect pool.decline("B", start + 62s) == "A" and pool.position("A") == 1800
}

test "a corrected party keeps its blocks" {
  var pool = pool_of([("A", 500), ("B", 1500)])
  pool.block("A", "B", none, start)
  pool.reposition("A", 1500, start + 1s)
  expect pairs_at(edit pool, 60) == []
}

test "a correction into a thinner region raises the tolerance at once" {
  var pool = busy_at_nine()
  expect pool.tolerance("121") == 0
  pool.reposition("121", 2, start + 121s)
  expect pool.tolerance("121") == 2
}

test "a correction into a busier region doesn't shrink the tolerance" {
  var pool = busy_at_nine()
  pool.arrive("A", 2, start + 121s)
  _ = pairs_at(edit pool, 121)
  expect pool.tolerance("A") == 2 and pool.regions[8].schedule.tolerance_after(0s) == 0
  pool.reposition("A", 9, start + 121s)
  expect pool.position("A") == 9 and pool.tolerance("A") == 2
}

test "a correction gives the tolerance for the whole wait, even to the same position" {
  var pool = busy_at_nine()
  pool.reposition("121", 9, start + 121s)
  expect pool.tolerance("121") == 0
  pool.reposition("121", 9, start + 181s)
  expect pool.tolerance("121") == 2
}

test "a correction isn't learned from" {
  var corrected = pool_of([("A", 500)]), plain = pool_of([("A", 500)])
  corrected.reposition("A", 2500, start + 1s)
  expect pairs_at(edit corrected, 10) == [] and pairs_at(edit plain, 10) == []
  for position in [500, 2500] {
    expect corrected.arrival_rate(position) == plain.arrival_rate(position)
  }

  expect corrected.share_lasting(30s) == plain.share_lasting(30s)
}

test "a late correction counts as at the latest time, and any other moves the pool's time" {
  var pool = pool_of([("A", 500)])
  pool.arrive("B", 1500, start + 30s)
  pool.reposition("A", 1000, start + 5s)
  pool.reposition("A", 1500, start + 40s)
  expect pairs_at(edit pool, 35) == ["A 40, B 10"]
}

test "a refused correction leaves the pool just as it was" {
  var pool = pool_of([("A", 1500), ("B", 1500), ("C", 500)])
  expect pairs_at(edit pool, 1) == ["A 1, B 1"]
  before = pool
  now = start + 1000s
  for position in [3001, -1, Int.min_value(), Int.max_value()] {
    for id in ["C", "Z"] { expect pool.reposition(id, position, now) fails :off_scale }
  }

  for id in ["Z", "A"] { expect pool.reposition(id, 1500, now) fails :not_waiting }
  expect pool == before
  expect "{BadCorrection.off_scale}" == "the position is outside the pool's scale"
  expect "{BadCorrection.not_waiting}" == "no party with that id is waiting"
}

test "a moved party is forecast like one that arrived at its new position" {
  var pool = busy_in_the_middle()
  now = start + 100s
  pool.arrive("A", 1500, now)
  if each(false, true) { expect pairs_at(edit pool, 100) == [] }
  var plain = busy_in_the_middle()
  plain.arrive("A", 1600, now)

  pool.reposition("A", 1600, now)
  expect pool.forecast("A") == plain.forecast("A")
  expect pairs_at(edit pool, 100) == [] and pairs_at(edit plain, 100) == []
  expect pool.forecast("A") == plain.forecast("A") and pool.forecast("A") != pool.forecast_at(1600)

  // A correction to the same position brings nobody new into reach.
  pool.reposition("A", 1600, now)
  expect pool.forecast("A") == plain.forecast("A")
}

test "a moved party's forecast allows for the wider tolerance that it has kept" {
  var pool = busy_in_the_middle()
  now = start + 100s
  pool.arrive("A", 0, now)
  if each(false, true) { expect pairs_at(edit pool, 100) == [] }
  for position in [10, 1500] { pool.reposition("A", position, now) }
  var plain = busy_in_the_middle()
  plain.arrive("A", 1500, now)

  expect pool.tolerance("A") == 300

  // It will accept more newcomers, but has nobody left to find by widening, so neither is surely
  // the quicker.
  expect pool.forecast("A")?.mean_wait is some(tolerant)
    and plain.forecast("A")?.mean_wait is some(choosy)
    and tolerant != choosy

  // With nothing to widen, its chance is the same in every second, unlike that of the choosy one.
  expect has_steady_chance(pool, "A") and not has_steady_chance(plain, "A")

  // So it's told the same when it has waited longer. The block only moves the pool's time.
  at_first = try pool.forecast("A")?.nine_in_ten
  pool.block("Y", "Z", none, now + 10s)
  expect pool.forecast("A")?.nine_in_ten == at_first
}
