// The terms in which the steps of pairing are proved.

part of roster

spec fn is_by_position<Id: Key + Copy + Owned>(row: [(Id, Party)]) -> Bool {
  every j in 0..row.size {
    every i in 0..j { row[i].1.position <= row[j].1.position }
  }
}

// Whether a bid is from one party, for another that it accepts but isn't accepted by.
spec fn Bid.is_from<Id: Key + Copy + Owned>(
  self,
  id: Id,
  party: Party,
  partner_id: Id,
  partner: Party,
) -> Bool {
  @id == id
    and @partner_id == partner_id
    and partner.tolerance < gap_between(party, partner)
    and @rank.0 == party.number
    and @rank.1 == gap_between(party, partner) <= party.tolerance
    and @rank.2 == partner.number
}

// Whether a bid is from an overdue party that's waiting, for another that it isn't blocked from.
spec fn Bid.is_true<Id: Key + Copy + Owned>(
  self,
  waiting: Map<Id, Party>,
  blocks: Blocks<Id>,
  long_wait: Duration,
  now: MonotonicTime,
) -> Bool {
  waiting.get(@id) is some(party)
    and waiting.get(@partner_id) is some(partner)
    and @is_from(@id, party, @partner_id, partner)
    and now - party.arrived_at >= long_wait
    and not blocks.has(@id, @partner_id, now)
}

spec fn has_bid<Id: Key + Copy + Owned>(bids: [Bid<Id>], id: Id, partner_id: Id) -> Bool {
  any bid in bids { bid.id == id and bid.partner_id == partner_id }
}

// Pairs that are in turn among those who are `left` are still so after the pairs that left them.
proof fn turns_follow_on<Id: Key + Copy + Owned>(
  mutual: [Pair<Id>],
  overdue: [Pair<Id>],
  waiting: Map<Id, Party>,
  left: Map<Id, Party>,
  blocks: Blocks<Id>,
  long_wait: Duration,
  now: MonotonicTime,
) {
  require every id: Id {
    Int(left.has(id)) + places(id, mutual) == Int(waiting.has(id))
  }

  require every id, party in left { waiting.get(id) == party }
  require every at, pair in mutual {
    is_mutual_pair(pair, waiting, now)
      and is_next_mutual_pair(pair, mutual[..at], waiting, blocks, now)
  }

  require every at, pair in overdue {
    is_overdue_pair(pair, left, long_wait, now)
      and is_next_overdue_pair(pair, overdue[..at], left, blocks, long_wait, now)
  }

  spec all = mutual + overdue
  claim every at, pair in all { is_in_turn(pair, all[..at], waiting, blocks, long_wait, now) }

  prove every at in 0..mutual.size { identical(all[..at], mutual[..at]) }
  prove every at in 0..mutual.size {
    is_in_turn(all[at], all[..at], waiting, blocks, long_wait, now)
  }

  prove every at in mutual.size..all.size {
    is_in_turn(all[at], all[..at], waiting, blocks, long_wait, now)
  } by {
    spec earlier = overdue[..at - mutual.size]
    prove identical(all[..at], mutual + earlier) and identical(all[at], overdue[at - mutual.size])
    prove every id: Id {
      places(id, all[..at]) == places(id, mutual) + places(id, earlier)
    }

    prove every id, party in waiting {
      places(id, all[..at]) > 0 or (left.get(id) == party and places(id, earlier) == 0)
    }

    prove is_overdue_pair(all[at], waiting, long_wait, now)
    prove is_next_overdue_pair(all[at], all[..at], waiting, blocks, long_wait, now)
  }
}

// The reservations of `earlier` pairs, which led from `before` to `middle`, are kept through the
// next.
proof fn Roster.reservations_follow_on(
  self,
  before: Roster<Id>,
  middle: Roster<Id>,
  earlier: [Pair<Id>],
  pair: Pair<Id>,
  now: MonotonicTime,
) {
  require middle.keeps_reservations(before, earlier, now)
    and @keeps_reservations(middle, [pair], now)
  require every id, party in middle.waiting { before.waiting.get(id) == party }

  claim @keeps_reservations(before, earlier + [pair], now)
}
