// Checks that only the pool's own time matters, and that it never goes back.

import widening { Pool, Settings }
import ./helpers/calls { Call, Name, obey, small, under_way }
import ./helpers/pools { ratings, start }

test "a time that's out of order counts as the latest one" {
  var pool = Pool<Text>.new(ratings, start)
  pool.arrive("ann", 10, start + 5s)
  pool.arrive("bo", 10, start + 3s)
  expect pool.advance(start).pairs.map(pair => pair.second.waited) == [0s]
}

test "leaving with an earlier time doesn't turn the pool's time back" {
  var pool = Pool<Text>.new(ratings, start)
  for id in ["ann", "bo"] { pool.arrive(id, 10, start) }
  pool.arrive("cy", 3000, start + 9s)
  expect if each(true, false) { pool.give_up("cy", start) } else { pool.withdraw("cy", start) }
  expect pool.advance(start).pairs.map(pair => (pair.first.waited, pair.second.waited))
    == [(9s, 9s)]
}

test "a late call does just what it would at the latest time" (calls: List<(Call, u8)>) {
  var late = under_way(small, start)
  var prompt = copy late, clock = start + 7.5s, latest = clock
  for (call, lag) in calls {
    if call is :pass(tenths) { clock += 100ms * tenths }
    given = clock - 50ms * lag
    is_taken = obey(edit late, call, given)
    expect obey(edit prompt, call, max(latest, given)) == is_taken
    if is_taken { latest = max(latest, given) }
    expect late == prompt
  }
}

// Doubling is exact in floating point, so the two have to agree exactly.
test "a pool that begins later and runs half as fast learns the same" (calls: List<Call>) {
  var usual = under_way(small, start), elapsed = 7.5s
  var slow = under_way(Settings { ..small, long_wait: 20s }, start + 1h)
  for call in calls {
    if call is :pass(tenths) { elapsed += 100ms * tenths }
    expect obey(edit usual, call, start + elapsed)
      == obey(edit slow, call, start + 1h + elapsed * 2)
    for name in Name.all { expect usual.tolerance(name) == slow.tolerance(name) }
    for position in [0, 128, 255] {
      expect usual.arrival_rate(position) == 2.0 * slow.arrival_rate(position)
    }

    for span in [1s, 5s, 1m] {
      expect usual.share_lasting(span) == slow.share_lasting(span * 2)
    }
  }
}
