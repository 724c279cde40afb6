// Lemmas for the pool's claims.

part of widening

// The roster orders its pairs by the tolerances in `widened`, and those are the present ones.
proof fn Pool.pairs_as_roster_does(
  self,
  before: Pool<Id>,
  widened: Map<Id, Party>,
  pair: Pair<Id>,
  earlier: [Pair<Id>],
) {
  require identical(@settings, before.settings)
  require roster.is_in_turn(pair, earlier, widened, @blocks, @settings.long_wait, @now)
  require every id, _ in widened { before.is_waiting(id) }
  require every id, party in before.roster.waiting {
    widened.get(id) == Party { ..party, tolerance: @present_tolerance(before, id) }
  }

  claim @is_in_turn(before, pair, earlier)

  @widens_overdue_fully(before, widened)
  prove every _, party in widened { party.tolerance <= @settings.hard_limit }
  prove every a, one in before.roster.waiting {
    every b, other in before.roster.waiting {
      widened.has(a)
        and widened.has(b)
        and roster.suit(widened[a], widened[b])
          == (roster.gap_between(one, other)
            <= min(@present_tolerance(before, a), @present_tolerance(before, b)))
    }
  }

  prove if roster.is_allowed(pair, widened, @now) { @is_next_pair(before, pair, earlier) }
  prove if not roster.is_allowed(pair, widened, @now) {
    @is_next_overdue_pair(before, pair, earlier)
  } by {
    prove roster.is_forced(pair, widened, @settings.long_wait, @now)
    prove roster.is_next_forced(pair, earlier, widened, @blocks, @settings.long_wait, @now)
    prove widened[pair.first.id].number < widened[pair.second.id].number
  }
}

// Every schedule reaches the hard limit by the long wait, so an overdue party's reach is just that.
proof fn Pool.widens_overdue_fully(self, before: Pool<Id>, widened: Map<Id, Party>) {
  require identical(@settings, before.settings)
  require every id, _ in widened { before.is_waiting(id) }
  require every id, party in before.roster.waiting {
    widened.get(id) == Party { ..party, tolerance: @present_tolerance(before, id) }
  }

  claim every _, party in widened {
    @now - party.arrived_at < @settings.long_wait or party.tolerance == @settings.hard_limit
  }

  prove every id, party in before.roster.waiting {
    @now - party.arrived_at < @settings.long_wait
      or @present_tolerance(before, id) == @settings.hard_limit
  }
}
