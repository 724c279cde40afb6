// Lemmas for the pool's claims.

part of widening

// Whether `widened` holds just the parties who were waiting before, each at its present tolerance.
spec fn Pool.is_widening_of(self, before: Pool<Id>, widened: Map<Id, Party>) -> Bool {
  (every id, _ in widened { before.is_waiting(id) }) and every id, party in before.roster.waiting {
    widened.get(id) == Party { ..party, tolerance: @present_tolerance(before, id) }
  }
}

// Pairs that are in turn for the roster are so in the pool's own terms.
proof fn Pool.pairs_all_in_turn(
  self,
  before: Pool<Id>,
  widened: Map<Id, Party>,
  pairs: [Pair<Id>],
) {
  require identical(@settings, before.settings) and @is_widening_of(before, widened)
  require every at, pair in pairs {
    roster.is_in_turn(pair, pairs[..at], widened, @blocks, @settings.long_wait, @now)
  }

  claim every at, pair in pairs { @is_in_turn(before, pair, pairs[..at]) } by {
    @pairs_as_roster_does(before, widened, pair, pairs[..at])
  }
}

// The roster orders its pairs by the tolerances in `widened`, and those are the present ones.
proof fn Pool.pairs_as_roster_does(
  self,
  before: Pool<Id>,
  widened: Map<Id, Party>,
  pair: Pair<Id>,
  earlier: [Pair<Id>],
) {
  require identical(@settings, before.settings)
  require roster.is_in_turn(pair, earlier, widened, @blocks, @settings.long_wait, @now)
  require @is_widening_of(before, widened)

  claim @is_in_turn(before, pair, earlier)

  @widens_overdue_fully(before, widened)
  prove every _, party in widened { party.tolerance <= @settings.hard_limit }
  prove every a, one in before.roster.waiting {
    every b, other in before.roster.waiting {
      widened.has(a)
        and widened.has(b)
        and roster.suit(widened[a], widened[b])
          == (roster.gap_between(one, other)
            <= min(@present_tolerance(before, a), @present_tolerance(before, b)))
    }
  }

  prove if roster.is_mutual_pair(pair, widened, @now) {
    @is_next_mutual_pair(before, pair, earlier)
  }

  prove if not roster.is_mutual_pair(pair, widened, @now) {
    @is_next_overdue_pair(before, pair, earlier)
  } by {
    prove roster.is_overdue_pair(pair, widened, @settings.long_wait, @now)
    prove roster.is_next_overdue_pair(pair, earlier, widened, @blocks, @settings.long_wait, @now)
    prove widened[pair.first.id].number < widened[pair.second.id].number
  }
}

// Every schedule reaches the hard limit by the long wait, so an overdue party's reach is just that.
proof fn Pool.widens_overdue_fully(self, before: Pool<Id>, widened: Map<Id, Party>) {
  require identical(@settings, before.settings)
  require @is_widening_of(before, widened)

  claim every _, party in widened {
    @now - party.arrived_at < @settings.long_wait or party.tolerance == @settings.hard_limit
  }

  prove every id, party in before.roster.waiting {
    @now - party.arrived_at < @settings.long_wait
      or @present_tolerance(before, id) == @settings.hard_limit
  }
}

// A party in a reservation has the number and the time of arrival that it had while waiting.
proof fn pairing_keeps_order<Id: Key + Copy + Owned>(
  unpaired: Pool<Id>,
  after: Roster<Id>,
  pairs: [Pair<Id>],
) {
  require after.keeps_reservations(unpaired.roster, pairs, unpaired.now)
  require every id, party in after.waiting { unpaired.roster.waiting.get(id) == party }

  claim are_reservations_in_order(after, unpaired.now)
}

// `unpaired` is the pool just before it made these pairs.
proof fn Pool.keeps_pairs_open(self, before: Pool<Id>, unpaired: Pool<Id>, pairs: [Pair<Id>]) {
  require identical(@settings, unpaired.settings) and @now == unpaired.now
  require @roster.keeps_reservations(unpaired.roster, pairs, @now)
  require every id: Id { unpaired.has_same_pair(before, id) }
  require every id, _ in unpaired.roster.waiting { before.is_waiting(id) }
  require unpaired.has_only_widened(before)

  claim every pair in pairs {
    @can_put_back(before, pair.first, pair.second.id)
      and @can_put_back(before, pair.second, pair.first.id)
  }

  claim every id: Id { before.is_waiting(id) or @has_same_pair(before, id) }

  prove every id: Id { before.is_waiting(id) or @has_same_pair(unpaired, id) }
}

// Only one region holds a position, and its schedule stays within the hard limit.
proof fn Pool.follows_own_region(self, before: Pool<Id>) {
  claim every id, party in before.roster.waiting {
    every region in @regions {
      if region.lowest <= party.position <= region.highest {
        @present_tolerance(before, id)
          == max(party.tolerance, region.schedule.tolerance_after(@now - party.arrived_at))
      }
    }
  }
}
