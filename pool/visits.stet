// The calls by which a party arrives, is corrected and leaves.

part of widening

pub type BadArrival = off_scale | already_waiting

BadArrival is Shown {
  fn text(self) -> Text {
    match self {
      :off_scale => "the position is outside the pool's scale"
      :already_waiting => "a party with that id is already waiting"
    }
  }
}

pub type BadCorrection = off_scale | not_waiting

BadCorrection is Shown {
  fn text(self) -> Text {
    match self {
      :off_scale => "the position is outside the pool's scale"
      :not_waiting => "no party with that id is waiting"
    }
  }
}

// Adds a party, which the next `advance` tries to pair. Its id is free again once it has left.
pub fn Pool.arrive(edit self, id: Id, position: Int, now: MonotonicTime) fails BadArrival {
  // The count of arrivals overflows at 2^63, which is 292 years of a billion a second.
  claim never panics except [Roster.admit]
  claim terminates
  spec before = old self

  claim succeeds
    == (@settings.lowest <= position <= @settings.highest and not before.is_waiting(id))
  claim if fails { identical(self, before) }
  claim if succeeds {
    @has_counted(before, 1, 0, 0) and @time() == max(before.time(), now)
  }

  claim if succeeds {
    @party(id) == Party {
      number: before.counts().arrived,
      position,
      origin: position,
      arrived_at: @time(),
      tolerance: 0,
    }
  }

  claim every other: Id { other == id or @party(other) == before.party(other) }
  claim if succeeds { @has_closed_pair_of(before, id) }

  if not @is_on_scale(position) { fail :off_scale }
  if not @roster.admit(id, position, max(@now, now)) { fail :already_waiting }
  @now = max(@now, now)
  @arrivals.record(@scale.region_of(position), @now)
  @patience.record_arrival()
}

// Corrects a waiting party's position. It keeps its wait, its place and its blocks. Its tolerance
// rises at once to what the new position's schedule gives for its whole wait, but never shrinks.
pub fn Pool.reposition(edit self, id: Id, position: Int, now: MonotonicTime) fails BadCorrection {
  claim never panics
  claim terminates
  spec before = old self

  claim if not @settings.lowest <= position <= @settings.highest {
    fails :off_scale
  } else if not before.is_waiting(id) {
    fails :not_waiting
  } else {
    succeeds
  }

  claim if fails { identical(self, before) }
  claim if succeeds {
    @position(id) == position and @time() == max(before.time(), now)
  }

  // Its tolerance is what the published schedule of its new region gives, if it had no more.
  claim if succeeds and before.party(id) is some(party) {
    every region in @regions {
      if region.lowest <= position <= region.highest {
        @tolerance(id)
          == max(party.tolerance, region.schedule.tolerance_after(@time() - party.arrived_at))
      }
    }
  }

  // It's still counted once, and nobody else is touched.
  claim @counts() == before.counts()
  claim every other: Id { other == id or @party(other) == before.party(other) }

  // It isn't learned from.
  claim identical(@arrivals, before.arrivals) and identical(@patience, before.patience)

  if not @is_on_scale(position) { fail :off_scale }
  party = @roster.waiting.get(id) else fail :not_waiting
  @now = max(@now, now)
  scheduled = scheduled_tolerance(Party { ..party, position }, @scale, @regions, @now)
  @roster.reposition(id, position, scheduled)
}

// Reports that a party got tired of waiting. Returns false, and changes nothing, if it isn't
// waiting, as when it has just been paired. Leaving at once isn't taken for impatience.
pub fn Pool.give_up(edit self, id: Id, now: MonotonicTime) -> Bool {
  claim never panics
  claim terminates
  claim @is_after_leaving(old self, id, now, result)

  party = @depart(id, now) else return false
  @patience.record_walkout(id, party, @now)
  true
}

// Like `give_up`, for a party that leaves for some other reason, such as a lost connection. It's
// counted as departed, but not as a sign of impatience.
pub fn Pool.withdraw(edit self, id: Id, now: MonotonicTime) -> Bool {
  claim never panics
  claim terminates
  claim @is_after_leaving(old self, id, now, result)

  @depart(id, now) is not none
}

// Returns the party, or none if it wasn't waiting.
fn Pool.depart(edit self, id: Id, now: MonotonicTime) -> Party? {
  party = try @roster.depart(id)
  @now = max(@now, now)
  @patience.record_wait(id, @now - party.arrived_at, @now)
  party
}

// The claims above are written in these terms.

pub spec fn Pool.is_after_leaving(
  self,
  before: Pool<Id>,
  id: Id,
  now: MonotonicTime,
  has_left: Bool,
) -> Bool {
  has_left == before.is_waiting(id)
    and not @is_waiting(id)
    and (if has_left { @has_counted(before, 0, 0, 1) } else { identical(self, before) })
    and (if has_left { @time() == max(before.time(), now) })
    and every other: Id { other == id or @party(other) == before.party(other) }
}
