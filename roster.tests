import ./party { farthest }

const start = MonotonicTime.distant_past()

test "an id can't wait twice, but can come back after it leaves" {
  var roster = Roster<Text>.new(100)
  expect roster.admit("ann", 5, start)
  expect not roster.admit("ann", 9, start)
  expect roster.depart("ann")?.position == 5
  expect roster.depart("ann") is none
  expect roster.admit("ann", 9, start)
  expect (roster.arrived, roster.waiting.size, roster.departed) == (2, 1, 1)
}

test "a tolerance follows proposals upward only, and stops at the hard limit" {
  var roster = Roster<Text>.new(100)
  expect roster.admit("ann", 5, start)
  for (proposed, tolerance) in [(-1, 0), (40, 40), (10, 40), (Int.max_value(), 100), (0, 100)] {
    roster.widen(_ => proposed)
    expect roster.waiting["ann"].tolerance == tolerance
  }
}

fn blocks_between(blocked: [(Int, Int)]) -> Blocks<Int> {
  var blocks = Blocks<Int>.new()
  for (a, b) in blocked { blocks.add(a, b, none, start) }
  blocks
}

// Admits parties with these positions and tolerances, and returns the numbers of those it pairs.
fn pairs_among(parties: [(Int, Int)], blocked: [(Int, Int)] = []) -> List<(Int, Int)> {
  var roster = Roster<Int>.new(100)
  for number, (position, _) in parties { _ = roster.admit(number, position, start) }
  roster.widen(party => parties[party.number].1)
  roster.pair_mutual(blocks_between(blocked), start).map(pair => (pair.first.id, pair.second.id))
}

test "a gap has to suit both parties, and may equal their tolerances" {
  expect pairs_among([(0, 10), (10, 10)]) == [(0, 1)]
  expect pairs_among([(0, 100), (10, 9)]) == []
  expect pairs_among([(0, 9), (10, 100)]) == []
  expect pairs_among([(7, 0), (7, 0)]) == [(0, 1)]
}

test "a choosy party doesn't stand between two who suit each other" {
  expect pairs_among([(0, 20), (10, 1), (20, 20)]) == [(0, 2)]
}

test "the earliest arrival chooses first, and takes the nearest and then the earliest" {
  expect pairs_among([(0, 50), (41, 50), (40, 50)]) == [(0, 2)]
  expect pairs_among([(0, 50), (-9, 50), (9, 50), (-9, 50)]) == [(0, 1), (2, 3)]
}

test "the two ends of the widest scale can be paired" {
  var roster = Roster<Text>.new(2 * farthest)
  expect roster.admit("low", -farthest, start) and roster.admit("high", farthest, start + 1s)
  roster.widen(_ => Int.max_value())
  expect roster.pair_mutual(Blocks.new(), start + 3s) == [
    Pair {
      first: Member { id: "low", position: -farthest, tolerance: 2 * farthest, waited: 3s },
      second: Member { id: "high", position: farthest, tolerance: 2 * farthest, waited: 2s },
      gap: 2 * farthest,
    },
  ]
}

// Like `pairs_among`, but the first `overdue` parties have waited the long wait. The pairs also
// have the tolerance of their second party.
fn overdue_pairs_among(parties: [(Int, Int)], overdue: Int) -> List<(Int, Int, Int)> {
  var roster = Roster<Int>.new(100)
  for number, (position, _) in parties {
    _ = roster.admit(number, position, if number < overdue { start } else { start + 1us })
  }

  roster.widen(party => parties[party.number].1)
  pairs = roster.pair_overdue(Blocks.new(), 1m, start + 1m)
  pairs.map(pair => (pair.first.id, pair.second.id, pair.second.tolerance))
}

test "only an overdue party raises a tolerance, and no further than its own" {
  expect overdue_pairs_among([(0, 100), (100, 3)], 1) == [(0, 1, 100)]
  expect overdue_pairs_among([(0, 100), (100, 3)], 0) == []
  expect overdue_pairs_among([(0, 100), (101, 3)], 1) == []
}

test "an overdue party whose nearest has been taken gets its next best" {
  expect overdue_pairs_among([(0, 100), (110, 100), (200, 0), (90, 0)], 2)
    == [(0, 3, 90), (1, 2, 90)]
}

// Tries every possible partner for each party in turn.
fn plain_pairs_among(parties: [(Int, Int)], blocked: [(Int, Int)] = []) -> List<(Int, Int)> {
  var pairs = List<(Int, Int)>(), taken = Set<Int>()
  for a, (position, tolerance) in parties {
    if taken.has(a) { continue }
    var options = List<(Int, Int)>()
    for b, (other_position, other_tolerance) in parties {
      if blocked.has((a, b)) or blocked.has((b, a)) { continue }
      gap = (position - other_position).abs()
      if b != a and not taken.has(b) and gap <= tolerance and gap <= other_tolerance {
        options.push((gap, b))
      }
    }

    (_, partner) = options.min() else continue
    pairs.push((a, partner))
    taken.extend([a, partner])
  }

  pairs
}

test "pairing agrees with a plain search" (drawn: List<(u8, u8)>) {
  parties = drawn.map(((position, tolerance)) => (Int(position) % 16 - 8, Int(tolerance) % 7))
  expect pairs_among(parties) == plain_pairs_among(parties)
}

// Few parties and positions make ties and blocks meet.
test "pairing agrees with a plain search, whoever is blocked" (
  drawn: [(u8, u8); 8],
  edges: List<u8>,
) {
  parties = drawn.map(((position, tolerance)) => (Int(position) % 4, Int(tolerance) % 4))
  blocked = edges.map(edge => (Int(edge) % 8, Int(edge) / 8 % 8)).filter(((a, b)) => a != b)
  expect pairs_among(parties, blocked) == plain_pairs_among(parties, blocked)
}
