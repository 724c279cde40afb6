// Who is waiting, how tolerant each of them is, and what became of everyone else.
//
// The package's promises are kept here, apart from the code that learns, so that no estimate can
// break them. This file is the record, and its parts in roster/ search it for partners.

part roster/pairing, roster/mutual, roster/overdue
part proofs/pairing, proofs/mutual, proofs/overdue

import sorted { Entry, Iter, SortedMap }
import ./blocks { Blocks }
import ./party { Gap, Member, Pair, Party, Position }

// The place that's kept for a party that has been paired, in case its partner declines.
pub data Reservation<Id> { party: Party, partner_id: Id, paired_at: MonotonicTime }

pub type Roster<Id: Key + Copy + Owned> {
  pub readonly hard_limit: Gap,
  pub readonly waiting: Map<Id, Party>,
  // Each id's latest, unless it has waited again since.
  pub readonly reservations: Map<Id, Reservation<Id>>,
  pub readonly arrived: Int = 0,
  pub readonly matched: Int = 0,
  pub readonly departed: Int = 0,
}
  claim @arrived == @waiting.size + @matched + @departed and @matched >= 0 and @departed >= 0
  claim every _, party in @waiting {
    party.tolerance <= @hard_limit and 0 <= party.number < @arrived
  }
  claim every a, one in @waiting {
    every b, other in @waiting { a == b or one.number != other.number }
  }
  // So a party that's put back keeps the rules above.
  claim @reservations.size <= @matched
  claim every id, kept in @reservations {
    not @waiting.has(id)
      and kept.partner_id != id
      and kept.party.tolerance <= @hard_limit
      and 0 <= kept.party.number < @arrived
  }
  claim every _, kept in @reservations {
    every _, party in @waiting { kept.party.number != party.number }
  }
  claim every a, one in @reservations {
    every b, other in @reservations {
      (a == b or one.party.number != other.party.number)
        and (one.partner_id != b or other.partner_id != a or one.paired_at == other.paired_at)
    }
  }

pub fn Roster.new(hard_limit: Gap) -> Roster<Id> {
  claim result.hard_limit == hard_limit
    and result.waiting.is_empty()
    and result.reservations.is_empty()
  claim result.arrived == 0 and result.matched == 0 and result.departed == 0

  Roster { hard_limit, waiting: Map(), reservations: Map() }
}

// Adds a party with no tolerance yet. Returns false if that id is already waiting.
pub fn Roster.admit(edit self, id: Id, position: Position, now: MonotonicTime) -> Bool {
  claim result == not (old @waiting).has(id)
  claim if not result { identical(self, old self) }
  claim if result {
    @waiting.get(id)
      == Party { number: old @arrived, position, origin: position, arrived_at: now, tolerance: 0 }
  }

  claim every other: Id {
    other == id or @waiting.get(other) == (old @waiting).get(other)
  }

  claim every other: Id {
    other == id or @reservations.get(other) == (old @reservations).get(other)
  }

  claim @matched == old @matched and @departed == old @departed

  if @waiting.has(id) { return false }
  @waiting[id] = Party {
    number: @arrived,
    position,
    origin: position,
    arrived_at: now,
    tolerance: 0,
  }

  @reservations.swap_remove(id)
  @arrived += 1
  true
}

// Moves a waiting party, and raises its tolerance to what's `proposed`, as far as the hard limit.
pub fn Roster.reposition(edit self, id: Id, position: Position, proposed: Int) {
  proved require @waiting.has(id)

  spec before = (old @waiting)[id]
  claim @waiting.get(id)
    == Party { ..before, position, tolerance: max(before.tolerance, min(proposed, @hard_limit)) }
  claim every other: Id {
    other == id or @waiting.get(other) == (old @waiting).get(other)
  }

  claim @arrived == old @arrived and @matched == old @matched and @departed == old @departed

  edit party = @waiting[id]
  party.position = position
  party.tolerance = max(party.tolerance, min(proposed, @hard_limit))
}

// Removes a party that's leaving without a match, and returns it if it was waiting.
pub fn Roster.depart(edit self, id: Id) -> Party? {
  claim result == (old @waiting).get(id) and not @waiting.has(id)
  claim if result is none { identical(self, old self) }
  claim every other: Id {
    other == id or @waiting.get(other) == (old @waiting).get(other)
  }

  claim @arrived == old @arrived and @matched == old @matched

  party = try @waiting.get(id)
  @waiting.swap_remove(id)
  @departed += 1
  party
}

// Counts two waiting parties as matched with each other.
fn Roster.remove_pair(edit self, id: Id, partner_id: Id, now: MonotonicTime) -> Pair<Id> {
  proved require id != partner_id and @waiting.has(id) and @waiting.has(partner_id)

  party = @waiting[id]
  partner = @waiting[partner_id]
  pair = Pair {
    first: party.as_member(id, now),
    second: partner.as_member(partner_id, now),
    gap: party.gap_to(partner),
  }

  @waiting.swap_remove(id)
  @waiting.swap_remove(partner_id)
  @reservations[id] = Reservation { party, partner_id, paired_at: now }
  @reservations[partner_id] = Reservation { party: partner, partner_id: id, paired_at: now }
  @matched += 2
  pair
}

// Counts a matched party as departed, and has its partner wait again just as it was when they were
// paired. Returns the partner's id, or none if the pair can't be declined.
pub fn Roster.decline(edit self, id: Id, long_wait: Duration, now: MonotonicTime) -> Id? {
  claim result == (old self).partner_of(id, long_wait, now)
  claim if result is none { identical(self, old self) }
  claim if result is some(partner_id) {
    every other: Id {
      @waiting.get(other)
          == (if other == partner_id {
            (old @reservations).get(other)?.party
          } else {
            (old @waiting).get(other)
          })
        and @reservations.get(other)
          == if other == id or other == partner_id { none } else { (old @reservations).get(other) }
    }
  }

  claim if result is not none {
    @matched == old @matched - 2 and @departed == old @departed + 1
  }

  claim @arrived == old @arrived

  partner_id = (try @reservations.get(id)).partner_id
  theirs = try @reservations.get(partner_id)

  // A partner that has arrived again may be in another pair by now.
  if theirs.partner_id != id or now - theirs.paired_at >= long_wait { return none }
  @waiting[partner_id] = theirs.party
  @reservations.swap_remove(id)
  @reservations.swap_remove(partner_id)
  @matched -= 2
  @departed += 1
  partner_id
}

// Drops the reservations of pairs that are too old to decline.
pub fn Roster.forget_old_reservations(edit self, long_wait: Duration, now: MonotonicTime) {
  claim every id, kept in @reservations { (old @reservations).get(id) == kept }
  claim every id, kept in old @reservations {
    @reservations.has(id) == (now - kept.paired_at < long_wait)
  }

  @reservations.retain((_, kept) => now - kept.paired_at < long_wait)

  // Or the map would keep the memory of its busiest time for good.
  @reservations.shrink_to_fit()
}

// Raises each party's tolerance to what `proposed` gives for it, as far as the hard limit.
pub fn Roster.widen(edit self, proposed: fn(Party) -> Int) {
  claim every id: Id { @waiting.has(id) == (old @waiting).has(id) }
  claim every id, before in old @waiting {
    @waiting[id]
      == Party { ..before, tolerance: max(before.tolerance, min(proposed(before), @hard_limit)) }
  }

  claim @arrived == old @arrived and @matched == old @matched and @departed == old @departed

  for at in 0..@waiting.size {
    edit party = @waiting.value_at(at)
    party.tolerance = max(party.tolerance, min(proposed(party), @hard_limit))
  }
}

// The claims about reservations are written in these terms.

// The other party of an id's pair, if that can be declined at this time.
pub spec fn Roster.partner_of(self, id: Id, long_wait: Duration, time: MonotonicTime) -> Id? {
  own = try @reservations.get(id)
  is_open = @reservations.get(own.partner_id)?.partner_id == id and time - own.paired_at < long_wait
  if is_open { own.partner_id } else { none }
}

// Whether both parties of each pair are kept as the pair reports them, and all others as before.
pub spec fn Roster.keeps_reservations(
  self,
  before: Roster<Id>,
  pairs: [Pair<Id>],
  now: MonotonicTime,
) -> Bool {
  opaque

  (every pair in pairs {
    @keeps(before, pair.first, pair.second.id, now)
      and @keeps(before, pair.second, pair.first.id, now)
  })
    and (every id, kept in before.reservations { @reservations.get(id) == kept })
    and every id, kept in @reservations {
      before.reservations.has(id)
        or (before.waiting.has(kept.partner_id)
          and before.waiting.get(id) is some(party)
          and kept.party.number == party.number
          and kept.party.arrived_at == party.arrived_at)
    }
}

pub spec fn Roster.keeps(
  self,
  before: Roster<Id>,
  member: Member<Id>,
  partner_id: Id,
  now: MonotonicTime,
) -> Bool {
  @reservations.get(member.id) is some(kept)
    and before.waiting.get(member.id) is some(party)
    and kept.party == Party { ..party, tolerance: kept.party.tolerance }
    and kept.party.tolerance == member.tolerance
    and kept.partner_id == partner_id
    and kept.paired_at == now
}
