// The terms in which the search for overdue pairs is proved.

part of roster

spec fn is_by_position<Id: Key + Copy + Owned>(row: [(Id, Party)]) -> Bool {
  every j in 0..row.size {
    every i in 0..j { row[i].1.position <= row[j].1.position }
  }
}

// Whether a bid is from one party, for another that it accepts but isn't accepted by.
spec fn Bid.is_from<Id: Key + Copy + Owned>(
  self,
  id: Id,
  party: Party,
  partner_id: Id,
  partner: Party,
) -> Bool {
  @id == id
    and @partner_id == partner_id
    and partner.tolerance < gap_between(party, partner)
    and @rank.0 == party.number
    and @rank.1 == gap_between(party, partner) <= party.tolerance
    and @rank.2 == partner.number
}

// Whether a bid is from an overdue party that's waiting, for another that it isn't blocked from.
spec fn Bid.is_true<Id: Key + Copy + Owned>(
  self,
  waiting: Map<Id, Party>,
  blocks: Blocks<Id>,
  long_wait: Duration,
  now: MonotonicTime,
) -> Bool {
  waiting.get(@id) is some(party)
    and waiting.get(@partner_id) is some(partner)
    and @is_from(@id, party, @partner_id, partner)
    and now - party.arrived_at >= long_wait
    and not blocks.has(@id, @partner_id, now)
}

spec fn has_bid<Id: Key + Copy + Owned>(bids: [Bid<Id>], id: Id, partner_id: Id) -> Bool {
  any bid in bids { bid.id == id and bid.partner_id == partner_id }
}
