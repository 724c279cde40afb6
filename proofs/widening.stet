// Lemmas for the pool's claims.

part of widening

// The roster orders its pairs by the tolerances in `widened`, and those are the present ones.
proof fn Pool.pairs_as_roster_does(
  self,
  before: Pool<Id>,
  widened: Map<Id, Party>,
  pair: Pair<Id>,
  earlier: [Pair<Id>],
) {
  require roster.is_next(pair, earlier, widened)
  require every id, _ in widened { before.is_waiting(id) }
  require every id, party in before.roster.waiting {
    widened.get(id) == Party { ..party, tolerance: @present_tolerance(before, id) }
  }

  claim @is_next_pair(before, pair, earlier)

  prove every a, one in before.roster.waiting {
    every b, other in before.roster.waiting {
      widened.has(a)
        and widened.has(b)
        and roster.suit(widened[a], widened[b])
          == (roster.gap_between(one, other)
            <= min(@present_tolerance(before, a), @present_tolerance(before, b)))
    }
  }
}
