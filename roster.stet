// Who is waiting, how tolerant each of them is, and what became of everyone else.
//
// The package's promises are kept here, apart from the code that learns, so that no estimate can
// break them.

import sorted { SortedMap }

// The bounds only keep sums and differences of positions from overflowing.
pub const farthest = 1_000_000_000_000_000_000
pub type Position = Int where -farthest <= it <= farthest
pub type Gap = Int where 0 <= it <= 2 * farthest

pub data Party {
  number: Int,  // How many parties arrived before this one.
  position: Position,
  arrived_at: MonotonicTime,
  tolerance: Gap,
}

// One party of a pair, as it was when the pair was made.
pub data Member<Id> { id: Id, position: Int, tolerance: Int, waited: Duration }

// `first` is the party that arrived first.
pub data Pair<Id> { first: Member<Id>, second: Member<Id>, gap: Int }

pub type Roster<Id: Key + Copy + Owned> {
  pub readonly hard_limit: Gap,
  pub readonly waiting: Map<Id, Party>,
  pub readonly arrived: Int = 0,
  pub readonly matched: Int = 0,
  pub readonly departed: Int = 0,
}
  claim @arrived == @waiting.size + @matched + @departed
  claim every _, party in @waiting { party.tolerance <= @hard_limit }

pub fn Roster.new(hard_limit: Gap) -> Roster<Id> {
  claim result.hard_limit == hard_limit and result.waiting.is_empty()
  claim result.arrived == 0 and result.matched == 0 and result.departed == 0

  Roster { hard_limit, waiting: Map() }
}

// Adds a party with no tolerance yet. Returns false if that id is already waiting.
pub fn Roster.admit(edit self, id: Id, position: Position, now: MonotonicTime) -> Bool {
  claim result == not (old @waiting).has(id)
  claim if not result { identical(self, old self) }
  claim if result {
    @waiting.get(id) == Party { number: old @arrived, position, arrived_at: now, tolerance: 0 }
  }

  claim every other: Id {
    other == id or @waiting.get(other) == (old @waiting).get(other)
  }

  claim @matched == old @matched and @departed == old @departed

  if @waiting.has(id) { return false }
  @waiting[id] = Party { number: @arrived, position, arrived_at: now, tolerance: 0 }
  @arrived += 1
  true
}

// Removes a party that's leaving without a match, and returns it if it was waiting.
pub fn Roster.depart(edit self, id: Id) -> Party? {
  claim result == (old @waiting).get(id) and not @waiting.has(id)
  claim if result is none { identical(self, old self) }
  claim every other: Id {
    other == id or @waiting.get(other) == (old @waiting).get(other)
  }

  claim @arrived == old @arrived and @matched == old @matched

  party = try @waiting.get(id)
  @waiting.swap_remove(id)
  @departed += 1
  party
}

// Raises each party's tolerance to what `proposed` gives for it, as far as the hard limit.
pub fn Roster.widen(edit self, proposed: fn(Party) -> Int) {
  claim every id: Id { @waiting.has(id) == (old @waiting).has(id) }
  claim every id, before in old @waiting {
    @waiting[id]
      == Party { ..before, tolerance: max(before.tolerance, min(proposed(before), @hard_limit)) }
  }

  claim @arrived == old @arrived and @matched == old @matched and @departed == old @departed

  for at in 0..@waiting.size {
    edit party = @waiting.value_at(at)
    party.tolerance = max(party.tolerance, min(proposed(party), @hard_limit))
  }
}

// The parties that are still free to be chosen, by position and then by number.
type Lineup<Id> = SortedMap<(Int, Int), Id>

// Makes every pair that the present tolerances allow. Parties choose in order of arrival, so that
// a newcomer can't take the partner that someone else has been waiting for.
pub fn Roster.pair_up(edit self, now: MonotonicTime) -> List<Pair<Id>> {
  claim every pair in result { is_allowed(pair, old @waiting, now) }

  // Each party either goes on waiting as it was, or is in exactly one pair.
  claim every id: Id {
    Int(@waiting.has(id)) + places(id, result) == Int((old @waiting).has(id))
  }

  claim every id, party in @waiting { (old @waiting).get(id) == party }
  claim @matched == old @matched + 2 * result.size
  claim @arrived == old @arrived and @departed == old @departed

  var lineup = Lineup<Id>.new(), turns = List<(Int, Id)>(), pairs = List<Pair<Id>>()
  for id, party in @waiting {
    _ = lineup.put((party.position, party.number), id)
    turns.push((party.number, id))
  }

  turns.sort_by_int(turn => turn.0)
  for (_, id) in turns {
    party = @waiting.get(id) else continue

    // Acceptance is mutual, so if this party finds nobody then nobody later would find it.
    _ = lineup.remove((party.position, party.number))
    partner_id = @nearest_partner(id, lineup) else continue
    partner = @waiting[partner_id]
    _ = lineup.remove((partner.position, partner.number))

    pairs.push(Pair {
      first: party.as_member(id, now),
      second: partner.as_member(partner_id, now),
      gap: party.gap_to(partner),
    })

    @waiting.swap_remove(id)
    @waiting.swap_remove(partner_id)
    @matched += 2
  }

  pairs
}

// Returns the nearest party that accepts this one and is accepted by it. Of several that are
// equally near, it's the one that arrived first.
fn Roster.nearest_partner(self, id: Id, lineup: Lineup<Id>) -> Id? {
  require @waiting.has(id)

  claim if result is some(found) {
    found != id and @waiting.get(found) is some(other) and @waiting[id].can_pair_with(other)
  }

  party = @waiting[id]
  here = (party.position, 0)
  var best: Id? = none, best_rank = (Int(party.tolerance), Int.max_value())
  for side in [lineup.iter().at_least(here), lineup.iter().less_than(here).descending()] {
    for entry in side {
      other = @waiting[entry.value]
      rank = (Int(party.gap_to(other)), other.number)
      if rank.0 > best_rank.0 { break }
      if entry.value != id and party.can_pair_with(other) and rank < best_rank {
        (best, best_rank) = (entry.value, rank)

        // The rest of a crowd at this same position arrived later.
        if rank.0 == 0 { return best }
      }
    }
  }

  best
}

fn Party.gap_to(self, other: Party) -> Gap { (@position - other.position).abs() }

fn Party.can_pair_with(self, other: Party) -> Bool {
  @gap_to(other) <= min(@tolerance, other.tolerance)
}

fn Party.as_member<Id: Copy + Owned>(self, id: Id, now: MonotonicTime) -> Member<Id> {
  Member { id, position: @position, tolerance: @tolerance, waited: now - @arrived_at }
}

// Whether a pair is of two different waiting parties, reports them truly, and suits them both.
pub spec fn is_allowed<Id: Key + Copy + Owned>(
  pair: Pair<Id>,
  waiting: Map<Id, Party>,
  now: MonotonicTime,
) -> Bool {
  pair.first.id != pair.second.id
    and describes(pair.first, waiting, now)
    and describes(pair.second, waiting, now)
    and pair.gap == (pair.first.position - pair.second.position).abs()
    and pair.gap <= pair.first.tolerance
    and pair.gap <= pair.second.tolerance
}

spec fn describes<Id: Key + Copy + Owned>(
  member: Member<Id>,
  waiting: Map<Id, Party>,
  now: MonotonicTime,
) -> Bool {
  waiting.get(member.id) is some(party)
    and member.position == party.position
    and member.tolerance == party.tolerance
    and member.waited == now - party.arrived_at
}

// How many times an id appears in these pairs.
pub spec fn places<Id: Key + Copy + Owned>(id: Id, pairs: [Pair<Id>]) -> Int {
  pairs.count(pair => pair.first.id == id) + pairs.count(pair => pair.second.id == id)
}
