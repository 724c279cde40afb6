// The search for mutual pairs, whose parties accept each other.

part of roster

// The parties that are still free to be chosen, by position and then by number.
type Lineup<Id> = SortedMap<(Int, Int), Id>

// Makes every pair that the present tolerances allow. Parties choose in order of arrival, so that
// a newcomer can't take the partner that someone else has been waiting for.
fn Roster.pair_mutual(edit self, blocks: Blocks<Id>, now: MonotonicTime) -> List<Pair<Id>> {
  claim every pair in result { is_mutual_pair(pair, old @waiting, now) }
  claim @keeps_reservations(old self, result, now)
  claim every pair in result { not blocks.has(pair.first.id, pair.second.id, now) }

  // Each party either goes on waiting as it was, or is in exactly one pair.
  claim every id: Id {
    Int(@waiting.has(id)) + places(id, result) == Int((old @waiting).has(id))
  }

  claim every id, party in @waiting { (old @waiting).get(id) == party }

  claim every at, pair in result {
    is_next_mutual_pair(pair, result[..at], old @waiting, blocks, now)
  }

  // No two parties who accept each other are left, unless they're blocked.
  claim every a, one in @waiting {
    every b, other in @waiting { a == b or blocks.has(a, b, now) or not suit(one, other) }
  }

  claim @matched == old @matched + 2 * result.size
  claim @arrived == old @arrived and @departed == old @departed

  var lineup = @lineup(), pairs = List<Pair<Id>>()
  turns = @turns()
  for at, (_, id) in turns {
    invariant every other, party in @waiting { (old @waiting).get(other) == party }

    // Whoever suits anyone is in the lineup, and has a turn to come. So at the end, nobody does.
    invariant @is_lineup(lineup, blocks, now)
    invariant every entry in lineup.entries() {
      any later in at..turns.size { turns[later].1 == entry.value }
    }

    invariant every pair in pairs { is_mutual_pair(pair, old @waiting, now) }
    invariant every pair in pairs { not blocks.has(pair.first.id, pair.second.id, now) }
    invariant every other: Id {
      Int(@waiting.has(other)) + places(other, pairs) == Int((old @waiting).has(other))
    }

    invariant every made, pair in pairs {
      is_next_mutual_pair(pair, pairs[..made], old @waiting, blocks, now)
    }

    invariant @matched == old @matched + 2 * pairs.size
    invariant @keeps_reservations(old self, pairs, now)

    prove every entry in lineup.entries() { (old @waiting)[id].number <= entry.key.1 }
    spec free = @waiting
    prove every a, one in free {
      every b, other in free {
        a == b
          or blocks.has(a, b, now)
          or not suit(one, other)
          or (old @waiting)[id].number <= one.number
      }
    }

    spec middle = self
    pair = @take_turn(id, edit lineup, blocks, now) else continue
    proof @reservations_follow_on(old self, middle, pairs, pair, now)
    prove every other, party in old @waiting {
      places(other, pairs) > 0 or free.get(other) == party
    }

    prove is_next_mutual_pair(pair, pairs, old @waiting, blocks, now)
    spec earlier = pairs
    pairs.push(pair)
    prove every made in 0..=earlier.size { identical(pairs[..made], earlier[..made]) }
  }

  pairs
}

// Returns each waiting party's number and id, in order of arrival.
fn Roster.turns(self) -> List<(Int, Id)> {
  claim every id, _ in @waiting {
    any turn in result { turn.1 == id }
  }

  claim every turn in result { @waiting.get(turn.1)?.number == turn.0 }
  claim every j in 0..result.size {
    every i in 0..j { result[i].0 <= result[j].0 }
  }

  var turns = @waiting.map((id, party) => (party.number, id))
  turns.sort_by_int(turn => turn.0)
  turns
}

fn Roster.lineup(self) -> Lineup<Id> {
  claim result.is_valid() and are_waiting(result.entries(), @waiting)
  claim every _, party in @waiting { result.has((party.position, party.number)) }

  var lineup = Lineup<Id>.new()
  for id, party in @waiting {
    invariant lineup.is_valid() and are_waiting(lineup.entries(), @waiting)
    invariant lineup.size <= @waiting.size - _rest.size()
    invariant every other, seen in @waiting {
      _rest.has(other) or lineup.has((seen.position, seen.number))
    }

    line_up(edit lineup, id, party)
  }

  lineup
}

// The `require` is what shows that `put` has room, and so doesn't panic.
fn line_up<Id: Key + Copy + Owned>(edit lineup: Lineup<Id>, id: Id, party: Party) {
  require lineup.size < Size.max_items()

  _ = lineup.put((party.position, party.number), id)
}

// Takes a party out of the lineup, and pairs it if it's still waiting and anyone suits it.
fn Roster.take_turn(
  edit self,
  id: Id,
  edit lineup: Lineup<Id>,
  blocks: Blocks<Id>,
  now: MonotonicTime,
) -> Pair<Id>? {
  proved require @is_lineup(lineup, blocks, now)

  claim @is_lineup(lineup, blocks, now)
  claim every entry in lineup.entries() {
    entry.value != id and any earlier in (old lineup).entries() { earlier.value == entry.value }
  }

  claim if result is none { identical(self, old self) }
  claim if result is some(pair) {
    pair.first.id == id and is_mutual_pair(pair, old @waiting, now)
  }

  claim if result is some(pair) { not blocks.has(id, pair.second.id, now) }
  claim if result is some(pair) {
    every other: Id {
      @waiting.get(other)
        == if other == id or other == pair.second.id { none } else { (old @waiting).get(other) }
    }
  }

  claim if result is some(pair) {
    every other, party in old @waiting {
      other == id
        or blocks.has(id, other, now)
        or not suit((old @waiting)[id], party)
        or likes_as_well((old @waiting)[id], (old @waiting)[pair.second.id], party)
    }
  }

  claim if result is some(pair) { @keeps_reservations(old self, [pair], now) }
  claim if result is not none { @matched == old @matched + 2 }
  claim @arrived == old @arrived and @departed == old @departed and @hard_limit == old @hard_limit

  party = try @waiting.get(id)

  // Acceptance and blocks are mutual, so if this party finds nobody then nobody later would find
  // it.
  _ = lineup.remove((party.position, party.number))
  prove are_waiting(lineup.entries(), @waiting)
  prove every entry in lineup.entries() { entry.value != id }
  prove every b, other in @waiting {
    b == id
      or blocks.has(id, b, now)
      or not suit(party, other)
      or lineup.has((other.position, other.number))
  }

  prove every b, other in @waiting {
    b == id
      or blocks.has(id, b, now)
      or not suit(party, other)
      or any entry in lineup.entries() { entry.value == b }
  }

  partner_id = try @nearest_partner(Seeker { id, party, blocks, now }, lineup)
  partner = @waiting[partner_id]
  _ = lineup.remove((partner.position, partner.number))
  prove every entry in lineup.entries() { entry.value != id and entry.value != partner_id }
  prove every b, other in @waiting {
    b == id
      or b == partner_id
      or lineup.has((other.position, other.number))
        == (old lineup).has((other.position, other.number))
  }

  pair = @remove_pair(id, partner_id, now)
  prove every b, other in @waiting {
    b != id and b != partner_id and (old @waiting).get(b) == other
  }

  pair
}

// The party that's choosing, and what says whom it has to pass over.
type Seeker<Id: Key + Copy + Owned> {
  id: read Id,
  party: Party,
  blocks: read Blocks<Id>,
  now: MonotonicTime,
}

fn Seeker.is_blocked_from(self, other: Id) -> Bool { @blocks.has(@id, other, @now) }

// Returns the nearest party that accepts this one, is accepted by it and isn't blocked from it. Of
// several that are equally near, it's the one that arrived first.
fn Roster.nearest_partner(self, seeker: Seeker<Id>, lineup: Lineup<Id>) -> Id? {
  proved require lineup.is_valid() and are_waiting(lineup.entries(), @waiting)

  claim if result is some(found) {
    any entry in lineup.entries() { entry.value == found }
  }

  claim if result is some(found) {
    @waiting.get(found) is some(other) and seeker.may_take(found, other)
  }

  claim every entry in lineup.entries() {
    if seeker.may_take(entry.value, @waiting[entry.value]) {
      result is some(found) and likes_as_well(seeker.party, @waiting[found], @waiting[entry.value])
    }
  }

  party = seeker.party
  here = (party.position, 0)
  var best = Choice<Id> { id: none, gap: party.tolerance, number: Int.max_value() }
  var above = lineup.iter().at_least(here)
  var below = lineup.iter().less_than(here).descending()

  // Both sides are in order, so each leads away from the party, and a search can stop early.
  prove every j in 0..above.entries().size {
    every i in 0..j { above.entries()[i].key < above.entries()[j].key }
  }

  prove every j in 0..below.entries().size {
    every i in 0..j { below.entries()[i].key.0 <= below.entries()[j].key.0 }
  }

  spec higher = above.remaining()
  spec lower = below.remaining()

  // This is what `try_next` needs of each side.
  prove are_waiting(higher, @waiting) and leads_away(higher, party.position)
  prove are_waiting(lower, @waiting) and leads_away(lower, party.position)

  // The sides take turns, so that a near partner on one cuts short a long search of the other.
  spec var done = 0
  var is_open = true
  while is_open {
    invariant identical(above.remaining(), higher[min(done, higher.size)..])
    invariant identical(below.remaining(), lower[min(done, lower.size)..])
    invariant every at, entry in higher {
      (is_open and at >= done) or best.is_as_good_as(seeker, entry.value, @waiting[entry.value])
    }

    invariant every at, entry in lower {
      (is_open and at >= done) or best.is_as_good_as(seeker, entry.value, @waiting[entry.value])
    }

    invariant (best.id is none and best.gap == party.tolerance and best.number == Int.max_value())
      or any entry in lineup.entries() { best.is_of(entry.value, seeker, @waiting) }
    decreases higher.size + lower.size - done

    is_open_above = @try_next(seeker, edit above, edit best)
    is_open_below = @try_next(seeker, edit below, edit best)
    is_open = is_open_above or is_open_below
    spec done += 1
  }

  best.id
}

// The best partner so far. Until there is one, it ranks behind every gap that would do.
type Choice<Id> { id: Id?, gap: Gap, number: Int }

// Tries to improve a choice with the next party on one side of the lineup, which leads away from
// the party that's choosing. Returns false if nobody farther along that side could improve it.
fn Roster.try_next(
  self,
  seeker: Seeker<Id>,
  edit side: Iter<(Int, Int), Id>,
  edit best: Choice<Id>,
) -> Bool {
  spec entries = (old side).remaining()
  proved require side.is_valid()
    and are_waiting(side.remaining(), @waiting)
    and leads_away(side.remaining(), seeker.party.position)

  claim side.is_valid() and identical(side.remaining(), entries[min(1, entries.size)..])
  claim (best.gap, best.number) <= (old best.gap, old best.number)
  claim identical(best, old best)
    or (entries.size > 0 and best.is_of(entries[0].value, seeker, @waiting))
  claim if result { entries.size > 0 }
  claim every at, entry in entries {
    (result and at > 0) or best.is_as_good_as(seeker, entry.value, @waiting[entry.value])
  }

  entry = side.next() else return false
  other = @waiting[entry.value]
  gap = seeker.party.gap_to(other)
  if seeker.party.can_pair_with(other) and (gap, other.number) < (best.gap, best.number) {
    if seeker.is_blocked_from(entry.value) { return true }
    best = Choice { id: entry.value, gap, number: other.number }
  }

  // The rest of a crowd at the party's own position arrived later.
  0 < gap <= best.gap
}

// The claims above are written in these terms.

// Whether a pair is of two different waiting parties, reports them truly, and suits them both.
pub spec fn is_mutual_pair<Id: Key + Copy + Owned>(
  pair: Pair<Id>,
  waiting: Map<Id, Party>,
  now: MonotonicTime,
) -> Bool {
  pair.first.id != pair.second.id
    and describes(pair.first, waiting, now)
    and describes(pair.second, waiting, now)
    and pair.gap == (pair.first.position - pair.second.position).abs()
    and pair.gap <= pair.first.tolerance
    and pair.gap <= pair.second.tolerance
}

// Whether a pair is the one to make after the `earlier` ones. Of the parties that those leave, its
// first is the earliest who suits anyone, and its second is the one which that party likes best.
// Two who are blocked don't count.
pub spec fn is_next_mutual_pair<Id: Key + Copy + Owned>(
  pair: Pair<Id>,
  earlier: [Pair<Id>],
  waiting: Map<Id, Party>,
  blocks: Blocks<Id>,
  now: MonotonicTime,
) -> Bool {
  waiting.get(pair.first.id) is some(first)
    and waiting.get(pair.second.id) is some(second)
    and first.number < second.number
    and every a, one in waiting {
      every b, other in waiting {
        if a != b
            and not blocks.has(a, b, now)
            and places(a, earlier) == 0
            and places(b, earlier) == 0
            and suit(one, other) {
          first.number <= one.number and (a != pair.first.id or likes_as_well(first, second, other))
        }
      }
    }
}
