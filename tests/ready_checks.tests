// Follows pairs that fall through at the ready check.

import widening { Counts, Pool }
import ./helpers/pools { Ending, pairs_at, ratings, start }

// A pool where A and B arrived at 0s, and were paired at 1s.
fn paired() -> Pool<Text> {
  var pool = Pool<Text>.new(ratings, start)
  for id in ["A", "B"] { pool.arrive(id, 1500, start) }
  expect pairs_at(edit pool, 1) == ["A 1, B 1"]
  pool
}

test "a partner is put back in its old place, as often as it's declined" {
  var pool = paired()
  for id in ["C", "D"] { pool.arrive(id, 1500, start + 5s) }
  var plain = copy pool
  expect pool.decline("B", start + 10s) == "A"
  expect pool.counts() == Counts { arrived: 4, waiting: 3, matched: 0, departed: 1 }
  expect pairs_at(edit pool, 10) == ["A 10, C 5"]
  expect pool.decline("C", start + 12s) == "A"
  expect pairs_at(edit pool, 15) == ["A 15, D 10"]
  expect pool.counts() == Counts { arrived: 4, waiting: 0, matched: 2, departed: 2 }

  for second in [10, 15] { _ = pairs_at(edit plain, second) }
  expect pool.arrival_rate(1500) == plain.arrival_rate(1500)
}

test "a declined pair is blocked for one long wait from the decline" {
  var pool = paired()
  expect pool.decline("B", start + 10s) == "A"
  pool.arrive("B", 1500, start + 10s)
  expect pairs_at(edit pool, 69) == []
  expect pairs_at(edit pool, 70) == ["A 70, B 60"]
}

test "a block doesn't undo a pair, and a decline doesn't shorten a block" {
  var pool = paired()
  pool.block("A", "B", none, start + 2s)
  expect pool.counts().matched == 2 and pool.decline("B", start + 10s) == "A"
  expect pairs_at(edit pool, 1000) == [] and pool.is_blocked("A", "B")
}

test "a pair can be declined once, until it's a long wait old" {
  var pool = paired()
  expect pool.decline("A", start + 60.999s) == "B"
  expect pool.decline(each("A", "B"), start + 60.999s) is none
}

test "a decline that's too late leaves the pool's time as it was" {
  var pool = paired()
  expect pool.decline("A", start + 61s) is none
  expect pool.decline("A", start + 2s) == "B"
}

test "a pair can't be declined once either id has arrived again" {
  var pool = paired()
  pool.arrive("A", 1500, start + 2s)
  expect pool.withdraw("A", start + 3s)
  expect pool.decline("A", start + 4s) is none and pool.decline("B", start + 4s) is none
}

test "a party can't decline its old partner's new pair" {
  var pool = paired()
  for id in ["A", "C"] { pool.arrive(id, 1500, start + 2s) }
  expect pairs_at(edit pool, 3) == ["A 1, C 1"]
  expect pool.decline("B", start + 4s) is none and pool.decline("A", start + 4s) == "C"
}

test "a refused arrival doesn't keep a pair from being declined" {
  var pool = paired()
  expect pool.arrive("A", 3001, start + 2s) fails :off_scale
  expect pool.decline("B", start + 4s) == "A"
}

test "refused calls leave the pool just as it was" {
  var pool = paired()
  now = start + 1000s
  expect pool.decline(each("Z", "A"), now) is none and not pool.unblock("A", "B", now)
  expect pool.block("A", "A", none, now) fails :same_id
  for span in [0s, -1s] {
    expect pool.block("A", "B", span, now) fails :span_not_positive
  }

  expect pool == paired()
}

// In the second pool, a block makes the same two wait, and one withdraws in place of declining.
test "a decline teaches as much patience as a withdrawal, however the partner's wait ends" {
  (ending, ended_at) = (each(Ending.all), start + each(2.5s, 20s))
  var pools = List<Pool<Text>>()
  for declines in [true, false] {
    var pool = Pool<Text>.new(ratings, start)
    for id in ["A", "B"] { pool.arrive(id, 1500, start) }
    pool.block("A", "B", if declines { 2s } else { 1m }, start)
    _ = pairs_at(edit pool, 1)
    expect pairs_at(edit pool, 2).size == Int(declines)
    expect if declines {
      pool.decline("B", start + 2s) == "A"
    } else {
      pool.withdraw("B", start + 2s)
    }

    // The earlier ending comes before the next revision, and the later one after it.
    _ = pool.advance(ended_at - 100ms)
    match ending {
      :gives_up => expect pool.give_up("A", ended_at)
      :withdraws => expect pool.withdraw("A", ended_at)
      :is_matched => pool.arrive("C", 1500, ended_at)
      :stays => {}
    }

    _ = pool.advance(ended_at)
    _ = pairs_at(edit pool, 30)
    pools.push(pool)
  }

  for span in [1s, 2s, 3s, 10s, 25s, 1m] {
    expect (pools[0].share_lasting(span) - pools[1].share_lasting(span)).abs() < 1e-12
  }
}

test "the ready check teaches nothing about patience" {
  var declined = paired(), kept = paired()
  if each(false, true) {
    _ = pairs_at(edit declined, 20)
    _ = pairs_at(edit kept, 20)
  }

  expect declined.decline("B", start + 21s) == "A" and declined.withdraw("A", start + 21s)
  _ = pairs_at(edit declined, 30)
  _ = pairs_at(edit kept, 30)
  expect declined.share_lasting(1m) == kept.share_lasting(1m)
}

test "a late decline, block or unblock does just what it would at the latest time" {
  pools = [start, start + 30s].map(now => {
    var pool = paired()
    pool.arrive("C", 0, start + 30s)
    expect pool.decline("B", now) == "A"
    for id in ["A", "B"] { pool.block(id, "C", 1s, now) }
    expect pool.unblock("C", "A", now)
    pool
  })

  expect pools[0] == pools[1]

  var expired = paired()
  expired.arrive("C", 0, start + 61s)
  expect expired.decline("B", start + 2s) is none
}

test "a party can't leave or be corrected during a ready check, and is put back as it was" {
  var pool = paired()
  expect not pool.give_up("B", start + 2s)
  expect pool.reposition("B", 2500, start + 2s) fails :not_waiting
  expect pool.decline("A", start + 3s) == "B" and pool.position("B") == 1500
  expect pool.decline("B", start + 3s) is none
  pool.arrive("C", 1500, start + 4s)
  expect pairs_at(edit pool, 4) == ["B 4, C 0"]
}

test "a late decline undoes that id's newer pair" {
  var pool = paired()
  expect pool.decline("A", start + 2s) == "B"
  pool.arrive("C", 1500, start + 3s)
  expect pairs_at(edit pool, 3) == ["B 3, C 0"]
  expect pool.decline("B", start + 4s) == "C" and pool.is_blocked("B", "C")
  expect pool.counts() == Counts { arrived: 3, waiting: 1, matched: 0, departed: 2 }
}
