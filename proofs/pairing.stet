// Lemmas that carry the claims of pairing from one pair, or one search, to the next.

part of roster

// Pairs that are in turn among those who are `left` are still so after the pairs that left them.
proof fn turns_follow_on<Id: Key + Copy + Owned>(
  mutual: [Pair<Id>],
  overdue: [Pair<Id>],
  waiting: Map<Id, Party>,
  left: Map<Id, Party>,
  blocks: Blocks<Id>,
  long_wait: Duration,
  now: MonotonicTime,
) {
  require every id: Id {
    Int(left.has(id)) + places(id, mutual) == Int(waiting.has(id))
  }

  require every id, party in left { waiting.get(id) == party }
  require every at, pair in mutual {
    is_mutual_pair(pair, waiting, now)
      and is_next_mutual_pair(pair, mutual[..at], waiting, blocks, now)
  }

  require every at, pair in overdue {
    is_overdue_pair(pair, left, long_wait, now)
      and is_next_overdue_pair(pair, overdue[..at], left, blocks, long_wait, now)
  }

  spec all = mutual + overdue
  claim every at, pair in all { is_in_turn(pair, all[..at], waiting, blocks, long_wait, now) }

  prove every at in 0..mutual.size { identical(all[..at], mutual[..at]) }
  prove every at in 0..mutual.size {
    is_in_turn(all[at], all[..at], waiting, blocks, long_wait, now)
  }

  prove every at in mutual.size..all.size {
    is_in_turn(all[at], all[..at], waiting, blocks, long_wait, now)
  } by {
    spec earlier = overdue[..at - mutual.size]
    prove identical(all[..at], mutual + earlier) and identical(all[at], overdue[at - mutual.size])
    prove every id: Id {
      places(id, all[..at]) == places(id, mutual) + places(id, earlier)
    }

    prove every id, party in waiting {
      places(id, all[..at]) > 0 or (left.get(id) == party and places(id, earlier) == 0)
    }

    prove is_overdue_pair(all[at], waiting, long_wait, now)
    prove is_next_overdue_pair(all[at], all[..at], waiting, blocks, long_wait, now)
  }
}

// The reservations of `earlier` pairs, which led from `before` to `middle`, are kept through the
// next.
proof fn Roster.reservations_follow_on(
  self,
  before: Roster<Id>,
  middle: Roster<Id>,
  earlier: [Pair<Id>],
  pair: Pair<Id>,
  now: MonotonicTime,
) {
  require middle.keeps_reservations(before, earlier, now)
    and @keeps_reservations(middle, [pair], now)
  require every id, party in middle.waiting { before.waiting.get(id) == party }

  claim @keeps_reservations(before, earlier + [pair], now)
}
