// Follows parties who are blocked from each other.

import widening { BadBlock, Pool }
import ./helpers/pools { pairs_at, ratings, start }

const longest_span = Duration.from_seconds(Int.max_value())

test "a block is mutual, and is over at exactly the end of its span from the pool's time" {
  var pool = Pool<Text>.new(ratings, start + 5s)
  pool.block("A", "B", 10s, start)
  _ = pool.advance(start + 15s - 1us)
  expect pool.is_blocked("A", "B") and pool.is_blocked("B", "A") and not pool.is_blocked("A", "C")
  _ = pool.advance(start + 15s)
  expect not pool.is_blocked("A", "B") and not pool.is_blocked("B", "A")
}

test "of two blocks, the later end stands" {
  (first, second) = each((90s, 10s), (10s, 85s))
  var pool = Pool<Text>.new(ratings, start)
  pool.block("A", "B", first, start)
  pool.block("B", "A", second, start + 5s)
  _ = pool.advance(start + 89s)
  expect pool.is_blocked("A", "B")
  _ = pool.advance(start + 90s)
  expect not pool.is_blocked("A", "B")
}

test "a block that an existing one outlasts still moves the pool's time" {
  var pool = Pool<Text>.new(ratings, start)
  pool.block("A", "B", none, start)
  pool.block("C", "D", 10s, start)
  expect pool.block("A", "B", 1s, start + 10s) succeeds
  expect not pool.is_blocked("C", "D") and pool.is_blocked("A", "B")
}

test "no span is too long, even at the last time there is" {
  var pool = Pool<Text>.new(ratings, start)
  pool.block("A", "B", longest_span, start)
  pool.block("A", "C", longest_span, start + 1us)
  pool.block("A", "D", none, start)
  pool.block("A", "D", 1s, start)
  pool.block("A", "E", 1us, MonotonicTime.distant_future())
  expect ["B", "C", "D", "E"].map(id => pool.is_blocked("A", id)) == [false, true, true, true]
}

test "unblock ends a block that's in force by then, and otherwise changes nothing" {
  var pool = Pool<Text>.new(ratings, start)
  pool.block("A", "B", 10s, start)
  before = pool
  expect not pool.unblock("A", "B", start + 10s) and not pool.unblock("A", "C", start + 1s)
  expect pool == before and pool.is_blocked("A", "B")
  expect pool.unblock("B", "A", start) and not pool.unblock("B", "A", start)
  expect not pool.is_blocked("A", "B") and not pool.is_blocked("B", "A")
}

test "a refused block changes nothing, and the ids are judged before the span" {
  var pool = Pool<Text>.new(ratings, start)
  before = pool
  expect pool.block("A", "A", each(1s, 0s), start + 1s) fails :same_id
  expect pool.block("A", "B", each(0s, -1s), start + 1s) fails :span_not_positive
  expect pool == before
  expect "{BadBlock.same_id}" == "an id can't be blocked from itself"
  expect "{BadBlock.span_not_positive}" == "a block's span has to be above zero"
}

test "a party passes over one that it was blocked from before they arrived" {
  var pool = Pool<Text>.new(ratings, start)
  pool.block("B", "A", none, start)
  expect pool.is_blocked("A", "B")
  for id in ["A", "B", "C"] { pool.arrive(id, 1500, start + 1s) }
  expect pairs_at(edit pool, 1) == ["A 0, C 0"]
  pool.arrive("D", 1500, start + 2s)
  expect pairs_at(edit pool, 2) == ["B 1, D 0"]
}

test "overdue parties stay apart until just when their block is over" {
  var pool = Pool<Text>.new(ratings, start)
  for id in ["A", "B"] { pool.arrive(id, 1500, start) }
  pool.block("A", "B", 90s, start)
  pool.block("B", "A", 10s, start + 5s)
  for second in [60, 89] {
    expect pairs_at(edit pool, second) == []
    expect pool.tolerance("A") == 300 and pool.tolerance("B") == 300
  }

  expect pairs_at(edit pool, 90) == ["A 90, B 90"] and not pool.is_blocked("A", "B")
}

test "a block lasts through leaving and arriving again, until it's ended" {
  var pool = Pool<Text>.new(ratings, start)
  for id in ["A", "B"] { pool.arrive(id, 1500, start) }
  pool.block("A", "B", none, start)
  expect pool.withdraw("A", start + 10s)
  pool.arrive("A", 1500, start + 20s)
  expect pairs_at(edit pool, 600) == []
  expect pool.unblock("B", "A", start + 600s) and not pool.unblock("B", "A", start + 600s)
  expect pairs_at(edit pool, 600) == ["B 600, A 580"]
}

test "two who are blocked each take their next best" {
  var pool = Pool<Text>.new(ratings, start)
  for (id, position) in [("A", 1500), ("B", 1510), ("C", 1700), ("D", 1290)] {
    pool.arrive(id, position, start)
  }

  pool.block("A", "B", longest_span, start)
  expect pool.advance(start + 1m).pairs.map(pair => (pair.first.id, pair.second.id, pair.gap))
    == [("A", "C", 200), ("B", "D", 220)]
}
