// Follows overdue parties, who arrive beside a crowd that pairs off before any of it widens.

import widening { Member, Pair, Pool, Settings }
import ./helpers/pools { start }

const levels = Settings { lowest: 1, highest: 10, hard_limit: 2, long_wait: 1m }

// The crowd's parties arrive each second, at these positions. Their ids are like "9 at 181".
type LevelLobby { crowd: List<Int>, pool: Pool<Text>, second: Int = 0 }

fn LevelLobby.new(take crowd: List<Int>) -> LevelLobby {
  LevelLobby { crowd, pool: Pool.new(levels, start) }
}

// Plays the next second, in which these guests arrive after the crowd, and returns its pairs.
fn LevelLobby.tick(edit self, guests: [(Str, Int)] = []) -> List<Pair<Text>> {
  @second += 1
  now = start + 1s * @second
  for position in @crowd { @pool.arrive("{position} at {@second}", position, now) }
  for (id, position) in guests { @pool.arrive(id, position, now) }
  @pool.advance(now).pairs
}

// Plays up to the end of a second, and returns the pairs along the way.
fn LevelLobby.play_to(edit self, second: Int) -> List<Pair<Text>> {
  var pairs = List<Pair<Text>>()
  while @second < second { pairs.append(@tick()) }
  pairs
}

// Returns a lobby just after these guests have arrived, in this second.
fn joined(take crowd: List<Int>, second: Int, guests: [(Str, Int)]) -> LevelLobby {
  var lobby = LevelLobby.new(crowd)
  _ = lobby.play_to(second - 1)
  _ = lobby.tick(guests)
  lobby
}

test "an outsider takes one of the crowd at the long wait, who accepts just that gap" {
  var lobby = joined([9], 121, [("X", 10)])
  _ = lobby.play_to(180)
  expect lobby.pool.position("X") == 10
  expect lobby.tick() == [
    Pair {
      first: Member { id: "X", position: 10, tolerance: 2, waited: 60s },
      second: Member { id: "9 at 181", position: 9, tolerance: 1, waited: 0s },
      gap: 1,
    },
  ]
}

test "an overdue party doesn't part two who accept each other" {
  var lobby = joined([9], 120, [("X", 10)])
  _ = lobby.play_to(179)
  expect lobby.tick().map(pair => (pair.first.id, pair.second.id)) == [("9 at 179", "9 at 180")]
  expect lobby.tick().map(pair => (pair.first.id, pair.first.waited, pair.second.id))
    == [("X", 61s, "9 at 181")]
}

test "an overdue party waits on beside a crowd that always arrives in twos" {
  var pool = Pool<Int>.new(levels, start)
  outsider = 0
  for second in 1..=600 {
    now = start + 1s * second
    for id in [second, -second] { pool.arrive(id, 9, now) }
    if second == 121 { pool.arrive(outsider, 10, now) }
    _ = pool.advance(now)
  }

  expect pool.tolerance(outsider) == 2 and pool.counts().matched == 1200
}

test "an overdue party takes nobody from beyond the hard limit" {
  var lobby = LevelLobby.new([7])
  pairs = lobby.play_to(120) + lobby.tick([("X", 10)]) + lobby.play_to(800)
  expect lobby.pool.position("X") == 10
  expect pairs.size == 400 and pairs.all(pair => pair.gap == 0)
}

test "an overdue party takes the earliest of the nearest, and the others stay as they were" {
  var lobby = joined([3, 6, 4], 121, [("X", 5)])
  _ = lobby.play_to(180)
  expect lobby.tick().map(pair => (pair.first.id, pair.second.id, pair.second.tolerance))
    == [("X", "6 at 181", 1)]
  expect lobby.pool.tolerance("3 at 181") == 0 and lobby.pool.tolerance("4 at 181") == 0
}

test "overdue parties choose in order of arrival" {
  var lobby = joined([5], 121, [("X", 7), ("Y", 3)])
  _ = lobby.play_to(180)
  for (id, partner) in [("X", "5 at 181"), ("Y", "5 at 182")] {
    expect lobby.pool.position("Y") == 3
    expect lobby.tick() is [pair]
      and (pair.first.id, pair.second.id) == (id, partner)
      and (pair.gap, pair.first.tolerance, pair.second.tolerance) == (2, 2, 2)
  }
}

test "an outsider is told about the long wait" {
  lobby = joined([9], 121, [("X", 10)])
  expect lobby.pool.forecast("X")?.mean_wait is some(wait) and 30s <= wait <= 90s
}

test "an overdue party's pair teaches as much patience as two withdrawals do" {
  // A revision would count the waits anyway, but only one second in three has one.
  arrival = each(121, 123, 125)
  var paired = joined([9], arrival, [("X", 10)])
  _ = paired.play_to(arrival + 59)
  var withdrawn = copy paired.pool
  expect paired.tick().map(pair => pair.first.id) == ["X"]

  now = start + 1s * paired.second
  withdrawn.arrive("partner", 9, now)
  expect withdrawn.withdraw("X", now) and withdrawn.withdraw("partner", now)
  _ = withdrawn.advance(now)

  _ = paired.pool.advance(now + 5s)
  _ = withdrawn.advance(now + 5s)
  expect paired.pool.share_lasting(1m) == withdrawn.share_lasting(1m)
}

test "an overdue party passes over one that it's blocked from, and raises no tolerance for it" {
  var lobby = joined([9], 121, [("X", 10)])
  lobby.pool.block("X", "9 at 181", none, start + 121s)
  _ = lobby.play_to(180)
  expect lobby.tick() == [] and lobby.pool.tolerance("9 at 181") == 0
  expect lobby.tick().map(pair => (pair.first.id, pair.second.id)) == [("9 at 181", "9 at 182")]
  expect lobby.tick() is [pair]
    and (pair.first.id, pair.first.waited) == ("X", 62s)
    and (pair.second.id, pair.second.tolerance) == ("9 at 183", 1)

  // A party that's put back keeps a tolerance that was raised.
  expect lobby.pool.decline("X", start + 183s) == "9 at 183"
  expect lobby.pool.tolerance("9 at 183") == 1
}

test "an overdue party that's blocked from the nearest takes the next best" {
  var lobby = joined([3, 6, 4], 121, [("X", 5)])
  for id in ["6 at 181", "4 at 181"] { lobby.pool.block(id, "X", 61s, start + 121s) }
  _ = lobby.play_to(180)
  expect lobby.tick().map(pair => (pair.first.id, pair.second.id, pair.second.tolerance))
    == [("X", "3 at 181", 2)]
}
