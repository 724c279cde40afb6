// Undoes a pair that falls through, by the reservations that the roster keeps for its parties.

part of widening

// Reports that a matched party turned its match down, or never showed up, and returns its partner's
// id. The partner waits again with the wait, place and tolerance that it had, and the two are
// blocked for one long wait.
//
// Returns none, and changes nothing, unless the pair is less than a long wait old, hasn't been
// declined yet, and neither of its ids has arrived again.
pub fn Pool.decline(edit self, id: Id, now: MonotonicTime) -> Id? {
  claim never panics
  claim terminates
  spec before = old self

  claim result == before.partner_of(id, max(before.time(), now))
  claim if result is none { identical(self, before) }
  claim if result is some(partner_id) {
    @has_counted(before, 0, -2, 1)
      and @time() == max(before.time(), now)
      and @has_closed_pair_of(before, id)
      and @blocks.has_added(before.blocks, id, partner_id, @settings.long_wait, @time())
  }

  // The partner loses nothing, and nobody else starts or stops waiting.
  claim if result is some(partner_id) {
    @is_waiting(partner_id) and @party(partner_id) == before.party_when_paired(partner_id)
  }

  claim every other: Id { result == other or @party(other) == before.party(other) }

  // Whoever declined is gone, and the two can't get each other again at once.
  claim if result is some(partner_id) { not @is_waiting(id) and @is_blocked(id, partner_id) }

  // It isn't learned from.
  claim identical(@arrivals, before.arrivals) and @patience.has_same_lessons(before.patience)

  partner_id = try @roster.decline(id, @settings.long_wait, max(@now, now))
  @now = max(@now, now)
  @blocks.add(id, partner_id, @settings.long_wait, @now)
  @patience.record_put_back(partner_id, @now)
  partner_id
}

// Does so only once in a long wait, so that each pair is looked at no more than twice.
fn Pool.forget_old_reservations(edit self) {
  claim identical(@roster.waiting, old @roster.waiting) and @has_counted(old self, 0, 0, 0)
  claim identical(self, Pool { ..old self, roster: @roster, swept_at: @swept_at })
  claim every id: Id { @has_same_pair(old self, id) }

  if @now - @swept_at < @settings.long_wait { return }
  @roster.forget_old_reservations(@settings.long_wait, @now)
  @swept_at = @now
}

// The claims above are written in these terms.

// Whom `decline` would put back at a time, if no other call came first.
pub spec fn Pool.partner_of(self, id: Id, time: MonotonicTime) -> Id? {
  @roster.partner_of(id, @settings.long_wait, time)
}

spec fn Pool.party_when_paired(self, id: Id) -> Party? { @roster.reservations.get(id)?.party }

// Whether a decline by this id would put a member back for just the next long wait, as it was
// before but with the tolerance that the pair reports.
spec fn Pool.can_put_back(self, before: Pool<Id>, member: Member<Id>, decliner: Id) -> Bool {
  opaque

  before.party(member.id) is some(party)
    and @party_when_paired(member.id) is some(kept)
    and kept == Party { ..party, tolerance: kept.tolerance }
    and kept.tolerance == member.tolerance
    and every time: MonotonicTime {
      @partner_of(decliner, time)
        == if time - @time() < @settings.long_wait { member.id } else { none }
    }
}

// Whether a decline by this id would do just what it would have before, at any time from now on.
spec fn Pool.has_same_pair(self, before: Pool<Id>, id: Id) -> Bool {
  opaque

  every time: MonotonicTime {
    if time >= @time() {
      @partner_of(id, time) == before.partner_of(id, time)
        and if @partner_of(id, time) is some(partner_id) {
          @party_when_paired(partner_id) == before.party_when_paired(partner_id)
        }
    }
  }
}

// Whether neither party of an id's pair can decline it any more, and all other pairs are as before.
spec fn Pool.has_closed_pair_of(self, before: Pool<Id>, id: Id) -> Bool {
  every other: Id {
    if other == id or before.partner_of(other, @time()) == id {
      every time: MonotonicTime { @partner_of(other, time) is none }
    } else {
      @has_same_pair(before, other)
    }
  }
}

// Whether each party that may be put back arrived by now, and in the order of its number.
spec fn are_reservations_in_order<Id: Key + Copy + Owned>(
  roster: Roster<Id>,
  now: MonotonicTime,
) -> Bool {
  opaque

  every _, kept in roster.reservations {
    kept.party.arrived_at <= now
      and (every _, party in roster.waiting { are_in_order(kept.party, party) })
      and every _, other in roster.reservations { are_in_order(kept.party, other.party) }
  }
}

// Whether the one with the lower number arrived no later.
spec fn are_in_order(a: Party, b: Party) -> Bool {
  if a.number < b.number {
    a.arrived_at <= b.arrived_at
  } else if b.number < a.number {
    b.arrived_at <= a.arrived_at
  } else {
    true
  }
}
