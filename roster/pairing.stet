// Runs the two searches for partners, and says what any pair has to be.

part of roster

// Makes the mutual pairs, whose parties accept each other. Then it makes the overdue pairs, in
// which an overdue party takes one that's choosier. Each party passes over anyone that it's blocked
// from.
pub fn Roster.make_pairs(
  edit self,
  blocks: Blocks<Id>,
  long_wait: Duration,
  now: MonotonicTime,
) -> List<Pair<Id>> {
  claim every pair in result {
    is_mutual_pair(pair, old @waiting, now) or is_overdue_pair(pair, old @waiting, long_wait, now)
  }

  claim every pair in result { not blocks.has(pair.first.id, pair.second.id, now) }
  claim @keeps_reservations(old self, result, now)
  claim every at, pair in result {
    is_in_turn(pair, result[..at], old @waiting, blocks, long_wait, now)
  }

  claim every id: Id {
    Int(@waiting.has(id)) + places(id, result) == Int((old @waiting).has(id))
  }

  claim every id, party in @waiting { (old @waiting).get(id) == party }
  claim every a, one in @waiting {
    every b, other in @waiting {
      a == b
        or blocks.has(a, b, now)
        or not (suit(one, other) or is_overdue_and_accepts(one, other, long_wait, now))
    }
  }

  claim @matched == old @matched + 2 * result.size
  claim @arrived == old @arrived and @departed == old @departed

  mutual = @pair_mutual(blocks, now)
  spec left = @waiting
  overdue = @pair_overdue(blocks, long_wait, now)
  proof turns_follow_on(mutual, overdue, old @waiting, left, blocks, long_wait, now)
  mutual + overdue
}

// The claims of both searches are written in these terms, which share no code with either.

// Whether a pair is the one to make after the `earlier` ones, for whichever kind it is.
pub spec fn is_in_turn<Id: Key + Copy + Owned>(
  pair: Pair<Id>,
  earlier: [Pair<Id>],
  waiting: Map<Id, Party>,
  blocks: Blocks<Id>,
  long_wait: Duration,
  now: MonotonicTime,
) -> Bool {
  opaque

  (is_mutual_pair(pair, waiting, now) and is_next_mutual_pair(pair, earlier, waiting, blocks, now))
    or (is_overdue_pair(pair, waiting, long_wait, now)
      and is_next_overdue_pair(pair, earlier, waiting, blocks, long_wait, now))
}

pub spec fn gap_between(a: Party, b: Party) -> Int { (a.position - b.position).abs() }

// Whether two parties accept each other.
pub spec fn suit(a: Party, b: Party) -> Bool {
  gap_between(a, b) <= a.tolerance and gap_between(a, b) <= b.tolerance
}

// Whether `one` is nearer to a party than `other` is, or is as near and arrived no later.
pub spec fn likes_as_well(party: Party, one: Party, other: Party) -> Bool {
  gap_between(party, one) < gap_between(party, other)
    or (gap_between(party, one) == gap_between(party, other) and one.number <= other.number)
}

spec fn describes<Id: Key + Copy + Owned>(
  member: Member<Id>,
  waiting: Map<Id, Party>,
  now: MonotonicTime,
) -> Bool {
  waiting.get(member.id) is some(party)
    and member.position == party.position
    and member.tolerance == party.tolerance
    and member.waited == now - party.arrived_at
}

// How many times an id appears in these pairs.
pub spec fn places<Id: Key + Copy + Owned>(id: Id, pairs: [Pair<Id>]) -> Int {
  pairs.count(pair => pair.first.id == id) + pairs.count(pair => pair.second.id == id)
}
