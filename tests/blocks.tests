// Follows parties who are blocked from each other.

import widening { BadBlock, Pool, Settings }

const start = MonotonicTime.distant_past()
const ratings = Settings { lowest: 0, highest: 3000, hard_limit: 300, long_wait: 1m }
const longest_span = Duration.from_seconds(Int.max_value())

test "a block is mutual, and is over at exactly the end of its span from the pool's time" {
  var pool = Pool<Text>.new(ratings, start + 5s)
  pool.block("A", "B", 10s, start)
  _ = pool.advance(start + 15s - 1us)
  expect pool.is_blocked("A", "B") and pool.is_blocked("B", "A") and not pool.is_blocked("A", "C")
  _ = pool.advance(start + 15s)
  expect not pool.is_blocked("A", "B") and not pool.is_blocked("B", "A")
}

test "of two blocks, the later end stands" {
  (first, second) = each((90s, 10s), (10s, 85s))
  var pool = Pool<Text>.new(ratings, start)
  pool.block("A", "B", first, start)
  pool.block("B", "A", second, start + 5s)
  _ = pool.advance(start + 89s)
  expect pool.is_blocked("A", "B")
  _ = pool.advance(start + 90s)
  expect not pool.is_blocked("A", "B")
}

test "no span is too long, even at the last time there is" {
  var pool = Pool<Text>.new(ratings, start)
  pool.block("A", "B", longest_span, start)
  pool.block("A", "C", longest_span, start + 1us)
  pool.block("A", "D", none, start)
  pool.block("A", "D", 1s, start)
  pool.block("A", "E", 1us, MonotonicTime.distant_future())
  expect ["B", "C", "D", "E"].map(id => pool.is_blocked("A", id)) == [false, true, true, true]
}

test "unblock ends a block that's in force by then, and otherwise changes nothing" {
  var pool = Pool<Text>.new(ratings, start)
  pool.block("A", "B", 10s, start)
  before = pool
  expect not pool.unblock("A", "B", start + 10s) and not pool.unblock("A", "C", start + 1s)
  expect pool == before and pool.is_blocked("A", "B")
  expect pool.unblock("B", "A", start) and not pool.unblock("B", "A", start)
  expect not pool.is_blocked("A", "B") and not pool.is_blocked("B", "A")
}

test "a refused block changes nothing, and the ids are judged before the span" {
  var pool = Pool<Text>.new(ratings, start)
  before = pool
  expect pool.block("A", "A", each(1s, 0s), start + 1s) fails :same_id
  expect pool.block("A", "B", each(0s, -1s), start + 1s) fails :span_not_positive
  expect pool == before
  expect "{BadBlock.same_id}" == "an id can't be blocked from itself"
  expect "{BadBlock.span_not_positive}" == "a block's span has to be above zero"
}
