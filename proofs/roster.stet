// The terms in which the steps of pairing are proved.

part of roster

// Whether a lineup has only waiting parties, and has all of them who suit anyone.
spec fn Roster.is_lineup(self, lineup: Lineup<Id>) -> Bool {
  lineup.is_valid() and are_waiting(lineup.entries(), @waiting) and every a, one in @waiting {
    every b, other in @waiting {
      a == b or not suit(one, other) or lineup.has((one.position, one.number))
    }
  }
}

// Whether each entry is a waiting party's id, under its position and number.
spec fn are_waiting<Id: Key + Copy + Owned>(
  entries: [Entry<(Int, Int), Id>],
  waiting: Map<Id, Party>,
) -> Bool {
  every entry in entries {
    waiting.get(entry.value) is some(party)
      and entry.key.0 == party.position
      and entry.key.1 == party.number
  }
}

// Whether entries get no nearer to a position, and those right at it are in order of arrival.
spec fn leads_away<Id: Key + Copy + Owned>(
  entries: [Entry<(Int, Int), Id>],
  position: Int,
) -> Bool {
  every j in 0..entries.size {
    every i in 0..j {
      (entries[i].key.0 - position).abs() <= (entries[j].key.0 - position).abs()
        and (entries[j].key.0 != position or entries[i].key.1 < entries[j].key.1)
    }
  }
}

// Whether a choice is of this waiting party, which suits the one that's choosing.
spec fn Choice.is_of<Id: Key + Copy + Owned>(
  self,
  id: Id,
  party: Party,
  waiting: Map<Id, Party>,
) -> Bool {
  @id == id
    and waiting.get(id) is some(other)
    and suit(party, other)
    and @gap == gap_between(party, other)
    and @number == other.number
}

spec fn Choice.is_as_good_as(self, party: Party, other: Party) -> Bool {
  not suit(party, other)
    or @gap < gap_between(party, other)
    or (@gap == gap_between(party, other) and @number <= other.number)
}
