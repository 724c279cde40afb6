// The terms in which the search for mutual pairs is proved.

part of roster

// Whether a lineup has only waiting parties, and has all of them who suit anyone unblocked.
spec fn Roster.is_lineup(self, lineup: Lineup<Id>, blocks: Blocks<Id>, now: MonotonicTime) -> Bool {
  lineup.is_valid() and are_waiting(lineup.entries(), @waiting) and every a, one in @waiting {
    every b, other in @waiting {
      a == b
        or blocks.has(a, b, now)
        or not suit(one, other)
        or lineup.has((one.position, one.number))
    }
  }
}

// Whether each entry is a waiting party's id, under its position and number.
spec fn are_waiting<Id: Key + Copy + Owned>(
  entries: [Entry<(Int, Int), Id>],
  waiting: Map<Id, Party>,
) -> Bool {
  every entry in entries {
    waiting.get(entry.value) is some(party)
      and entry.key.0 == party.position
      and entry.key.1 == party.number
  }
}

// Whether entries get no nearer to a position, and those right at it are in order of arrival.
spec fn leads_away<Id: Key + Copy + Owned>(
  entries: [Entry<(Int, Int), Id>],
  position: Int,
) -> Bool {
  every j in 0..entries.size {
    every i in 0..j {
      (entries[i].key.0 - position).abs() <= (entries[j].key.0 - position).abs()
        and (entries[j].key.0 != position or entries[i].key.1 < entries[j].key.1)
    }
  }
}

spec fn Seeker.may_take(self, id: Id, other: Party) -> Bool {
  suit(@party, other) and not @blocks.has(@id, id, @now)
}

// Whether a choice is of this waiting party, which the one that's choosing may take.
spec fn Choice.is_of<Id: Key + Copy + Owned>(
  self,
  id: Id,
  seeker: Seeker<Id>,
  waiting: Map<Id, Party>,
) -> Bool {
  @id == id
    and waiting.get(id) is some(other)
    and seeker.may_take(id, other)
    and @gap == gap_between(seeker.party, other)
    and @number == other.number
}

spec fn Choice.is_as_good_as<Id: Key + Copy + Owned>(
  self,
  seeker: Seeker<Id>,
  id: Id,
  other: Party,
) -> Bool {
  not seeker.may_take(id, other)
    or @gap < gap_between(seeker.party, other)
    or (@gap == gap_between(seeker.party, other) and @number <= other.number)
}
