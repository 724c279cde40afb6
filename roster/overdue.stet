// The search for overdue pairs, in which an overdue party takes one that's choosier.

part of roster

// An overdue party's bid for a partner that it accepts. The lowest rank is served first.
type Bid<Id> { id: Id, partner_id: Id, rank: (Int, Gap, Int) }

// Gives each overdue party, in order of arrival, the nearest party that it accepts and isn't
// blocked from, and raises that one's tolerance to the gap. It's for those whom `pair_mutual` has
// left.
fn Roster.pair_overdue(
  edit self,
  blocks: Blocks<Id>,
  long_wait: Duration,
  now: MonotonicTime,
) -> List<Pair<Id>> {
  proved require every a, one in @waiting {
    every b, other in @waiting { a == b or blocks.has(a, b, now) or not suit(one, other) }
  }

  claim every pair in result { is_overdue_pair(pair, old @waiting, long_wait, now) }
  claim @keeps_reservations(old self, result, now)
  claim every pair in result { not blocks.has(pair.first.id, pair.second.id, now) }
  claim every id: Id {
    Int(@waiting.has(id)) + places(id, result) == Int((old @waiting).has(id))
  }

  claim every id, party in @waiting { (old @waiting).get(id) == party }
  claim every at, pair in result {
    is_next_overdue_pair(pair, result[..at], old @waiting, blocks, long_wait, now)
  }

  claim every a, one in @waiting {
    every b, other in @waiting {
      a == b or blocks.has(a, b, now) or not is_overdue_and_accepts(one, other, long_wait, now)
    }
  }

  claim @matched == old @matched + 2 * result.size
  claim @arrived == old @arrived and @departed == old @departed

  var pairs = List<Pair<Id>>()
  bids = @bids(blocks, long_wait, now)
  for at, bid in bids {
    invariant every id, party in @waiting { (old @waiting).get(id) == party }

    invariant @keeps_reservations(old self, pairs, now)

    // Each earlier bid has lost a party, so this one is the best of those that could be served.
    invariant every served in bids[..at] {
      not (@waiting.has(served.id) and @waiting.has(served.partner_id))
    }

    // So each pair is the next in order.
    invariant every made, pair in pairs {
      is_next_overdue_pair(pair, pairs[..made], old @waiting, blocks, long_wait, now)
    }

    invariant every id: Id {
      Int(@waiting.has(id)) + places(id, pairs) == Int((old @waiting).has(id))
    }

    if not (@waiting.has(bid.id) and @waiting.has(bid.partner_id)) { continue }
    spec free = @waiting
    prove bid.is_true(old @waiting, blocks, long_wait, now)
    prove every a, one in free {
      every b, other in free {
        a == b
          or blocks.has(a, b, now)
          or not is_overdue_and_accepts(one, other, long_wait, now)
          or bid.rank <= (one.number, gap_between(one, other), other.number)
      }
    }

    prove every id, party in old @waiting { places(id, pairs) > 0 or free.get(id) == party }
    spec middle = self
    @waiting[bid.partner_id].tolerance = bid.rank.1
    pair = @remove_pair(bid.id, bid.partner_id, now)
    proof @reservations_follow_on(old self, middle, pairs, pair, now)
    prove is_overdue_pair(pair, old @waiting, long_wait, now)
    prove is_next_overdue_pair(pair, pairs, old @waiting, blocks, long_wait, now)
    pairs.push(pair)
  }

  pairs
}

// Returns every bid, in order. Overdue parties that are still waiting are out of each other's
// reach or blocked, so nobody gets more than two bids, and one for each block of those two.
fn Roster.bids(self, blocks: Blocks<Id>, long_wait: Duration, now: MonotonicTime) -> List<Bid<Id>> {
  claim every bid in result { bid.is_true(@waiting, blocks, long_wait, now) }
  claim every a, one in @waiting {
    every b, other in @waiting {
      suit(one, other)
        or blocks.has(a, b, now)
        or not is_overdue_and_accepts(one, other, long_wait, now)
        or has_bid(result, a, b)
    }
  }

  claim every j in 0..result.size {
    every i in 0..j { result[i].rank <= result[j].rank }
  }

  var bids = List<Bid<Id>>()
  if not @waiting.any((_, party) => party.is_overdue(long_wait, now)) { return bids }

  // One sort is several times quicker than building and searching another lineup.
  row = @by_position()
  for at, (_, party) in row {
    invariant every one in row[..at] {
      every other in row {
        suit(one.1, other.1)
          or blocks.has(one.0, other.0, now)
          or not is_overdue_and_accepts(one.1, other.1, long_wait, now)
          or has_bid(bids, one.0, other.0)
      }
    }

    if party.is_overdue(long_wait, now) { bids.append(bids_from(row, at, blocks, now)) }
  }

  bids.sort_by(bid => bid.rank)
  bids
}

fn Roster.by_position(self) -> List<(Id, Party)> {
  claim every id, _ in @waiting {
    any entry in result { entry.0 == id }
  }

  claim every entry in result { @waiting.get(entry.0) == entry.1 }
  claim is_by_position(result)

  var row = @waiting.map((id, party) => (id, party))
  row.sort_by_int(entry => entry.1.position)
  row
}

// Returns one party's bids, for each party in the row that it accepts and isn't blocked from, but
// that doesn't accept it. Any that does and was left by `pair_mutual` is known to be blocked.
fn bids_from<Id: Key + Copy + Owned>(
  row: [(Id, Party)],
  at: Int,
  blocks: Blocks<Id>,
  now: MonotonicTime,
) -> List<Bid<Id>> {
  proved require 0 <= at < row.size and is_by_position(row)

  claim every bid in result {
    any other in row { bid.is_from(row[at].0, row[at].1, other.0, other.1) }
  }

  claim every bid in result { not blocks.has(bid.id, bid.partner_id, now) }
  claim every other in row {
    suit(row[at].1, other.1)
      or blocks.has(row[at].0, other.0, now)
      or gap_between(row[at].1, other.1) > row[at].1.tolerance
      or has_bid(result, row[at].0, other.0)
  }

  (id, party) = row[at]
  var from = at, bids = List<Bid<Id>>()
  while from > 0 and party.gap_to(row[from - 1].1) <= party.tolerance { from -= 1 }
  for next in from..row.size {
    (partner_id, partner) = row[next]
    gap = party.gap_to(partner)
    if gap > party.tolerance { break }
    if gap > partner.tolerance and not blocks.has(id, partner_id, now) {
      bids.push(Bid { id, partner_id, rank: (party.number, gap, partner.number) })
    }
  }

  bids
}

// The claims above are written in these terms.

// Whether `one` is overdue, and accepts `other`.
pub spec fn is_overdue_and_accepts(
  one: Party,
  other: Party,
  long_wait: Duration,
  now: MonotonicTime,
) -> Bool {
  now - one.arrived_at >= long_wait and gap_between(one, other) <= one.tolerance
}

// Whether a pair is of an overdue party and one that it accepts, and reports them truly, with the
// second one's tolerance raised to the gap.
pub spec fn is_overdue_pair<Id: Key + Copy + Owned>(
  pair: Pair<Id>,
  waiting: Map<Id, Party>,
  long_wait: Duration,
  now: MonotonicTime,
) -> Bool {
  pair.first.id != pair.second.id
    and describes(pair.first, waiting, now)
    and waiting.get(pair.second.id) is some(second)
    and pair.second.position == second.position
    and pair.second.waited == now - second.arrived_at
    and pair.gap == (pair.first.position - pair.second.position).abs()
    and second.tolerance < pair.gap <= pair.first.tolerance
    and pair.second.tolerance == pair.gap
    and pair.first.waited >= long_wait
}

// Like `is_next_mutual_pair`, where no two that are left suit each other, and only overdue parties
// choose.
pub spec fn is_next_overdue_pair<Id: Key + Copy + Owned>(
  pair: Pair<Id>,
  earlier: [Pair<Id>],
  waiting: Map<Id, Party>,
  blocks: Blocks<Id>,
  long_wait: Duration,
  now: MonotonicTime,
) -> Bool {
  waiting.get(pair.first.id) is some(first)
    and waiting.get(pair.second.id) is some(second)
    and every a, one in waiting {
      every b, other in waiting {
        if a != b
            and not blocks.has(a, b, now)
            and places(a, earlier) == 0
            and places(b, earlier) == 0 {
          not suit(one, other)
            and if is_overdue_and_accepts(one, other, long_wait, now) {
              first.number <= one.number
                and (a != pair.first.id or likes_as_well(first, second, other))
            }
        }
      }
    }
}
