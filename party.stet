// A party that waits, and how it's reported once it has been paired.

// The bounds only keep sums and differences of positions from overflowing.
pub const farthest = 1_000_000_000_000_000_000
pub type Position = Int where -farthest <= it <= farthest
pub type Gap = Int where 0 <= it <= 2 * farthest

pub data Party {
  number: Int,  // How many parties arrived before this one.
  position: Position,
  origin: Position,  // Its position when it arrived, before any correction.
  arrived_at: MonotonicTime,
  tolerance: Gap,
}

pub fn Party.is_overdue(self, long_wait: Duration, now: MonotonicTime) -> Bool {
  now - @arrived_at >= long_wait
}

pub fn Party.gap_to(self, other: Party) -> Gap { (@position - other.position).abs() }

pub fn Party.can_pair_with(self, other: Party) -> Bool {
  @gap_to(other) <= min(@tolerance, other.tolerance)
}

// One party of a pair, as it was when the pair was made.
pub data Member<Id> { id: Id, position: Int, tolerance: Int, waited: Duration }

// `first` is the party that arrived first. An overdue one may have raised `second`'s tolerance.
pub data Pair<Id> { first: Member<Id>, second: Member<Id>, gap: Int }

pub fn Party.as_member<Id: Copy + Owned>(self, id: Id, now: MonotonicTime) -> Member<Id> {
  Member { id, position: @position, tolerance: @tolerance, waited: now - @arrived_at }
}
