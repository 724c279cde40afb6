// Who is waiting, how tolerant each of them is, and what became of everyone else.
//
// The package's promises are kept here, apart from the code that learns, so that no estimate can
// break them.

// The bounds only keep sums and differences of positions from overflowing.
pub const farthest = 1_000_000_000_000_000_000
pub type Position = Int where -farthest <= it <= farthest
pub type Gap = Int where 0 <= it <= 2 * farthest

pub data Party {
  number: Int,  // How many parties arrived before this one.
  position: Position,
  arrived_at: MonotonicTime,
  tolerance: Gap,
}

pub type Roster<Id: Key + Copy + Owned> {
  pub readonly hard_limit: Gap,
  pub readonly waiting: Map<Id, Party>,
  pub readonly arrived: Int = 0,
  pub readonly matched: Int = 0,
  pub readonly departed: Int = 0,
}
  claim @arrived == @waiting.size + @matched + @departed
  claim every _, party in @waiting { party.tolerance <= @hard_limit }

pub fn Roster.new(hard_limit: Gap) -> Roster<Id> {
  claim result.hard_limit == hard_limit and result.waiting.is_empty()
  claim result.arrived == 0 and result.matched == 0 and result.departed == 0

  Roster { hard_limit, waiting: Map() }
}

// Adds a party with no tolerance yet. Returns false if that id is already waiting.
pub fn Roster.admit(edit self, id: Id, position: Position, now: MonotonicTime) -> Bool {
  claim result == not (old @waiting).has(id)
  claim if not result { identical(self, old self) }
  claim if result {
    @waiting.get(id) == Party { number: old @arrived, position, arrived_at: now, tolerance: 0 }
  }

  claim every other: Id {
    other == id or @waiting.get(other) == (old @waiting).get(other)
  }

  claim @matched == old @matched and @departed == old @departed

  if @waiting.has(id) { return false }
  @waiting[id] = Party { number: @arrived, position, arrived_at: now, tolerance: 0 }
  @arrived += 1
  true
}

// Removes a party that's leaving without a match, and returns it if it was waiting.
pub fn Roster.depart(edit self, id: Id) -> Party? {
  claim result == (old @waiting).get(id) and not @waiting.has(id)
  claim if result is none { identical(self, old self) }
  claim every other: Id {
    other == id or @waiting.get(other) == (old @waiting).get(other)
  }

  claim @arrived == old @arrived and @matched == old @matched

  party = try @waiting.get(id)
  @waiting.swap_remove(id)
  @departed += 1
  party
}

// Raises each party's tolerance to what `proposed` gives for it, as far as the hard limit.
pub fn Roster.widen(edit self, proposed: fn(Party) -> Int) {
  claim every id: Id { @waiting.has(id) == (old @waiting).has(id) }
  claim every id, before in old @waiting {
    @waiting[id]
      == Party { ..before, tolerance: max(before.tolerance, min(proposed(before), @hard_limit)) }
  }

  claim @arrived == old @arrived and @matched == old @matched and @departed == old @departed

  for at in 0..@waiting.size {
    edit party = @waiting.value_at(at)
    party.tolerance = max(party.tolerance, min(proposed(party), @hard_limit))
  }
}
