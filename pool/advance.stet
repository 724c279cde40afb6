// The one call that makes pairs, and all that it promises.

part of widening

// Revises the schedules if that's due, widens tolerances, and makes every pair that they allow.
// Then each overdue party, which has waited the long wait, takes the nearest party that's left
// within the hard limit, whose tolerance is raised to the gap. Every party passes over anyone that
// it's blocked from.
//
// Call it on a timer, and after each arrival too if parties should be paired at once.
pub fn Pool.advance(edit self, now: MonotonicTime) -> Round<Id> {
  claim never panics
  claim terminates
  spec before = old self

  claim @time() == max(before.time(), now)
  claim every pair in result.pairs {
    pair.first.id != pair.second.id
      and @is_true_report(before, pair.first, raised_to: 0)
      and @is_true_report(before, pair.second, raised_to: pair.gap)
      and pair.gap == (pair.first.position - pair.second.position).abs()
      and pair.gap <= pair.first.tolerance
      and pair.gap <= pair.second.tolerance
  }

  // However wrong the schedules may be, nobody gets a match that's beyond the hard limit.
  claim every pair in result.pairs { pair.gap <= @settings.hard_limit }

  // However long they have waited, two who are blocked aren't paired.
  claim every pair in result.pairs {
    not @is_blocked(pair.first.id, pair.second.id)
      and not @is_blocked(pair.second.id, pair.first.id)
  }

  // Nobody is made to accept more than their schedule does, except for an overdue party's sake.
  claim every pair in result.pairs {
    pair.second.tolerance == @present_tolerance(before, pair.second.id)
      or pair.first.waited >= @settings.long_wait
  }

  // A pair's first party arrived first, and nobody was passed over to make it.
  claim every pair in result.pairs { pair.first.waited >= pair.second.waited }
  claim every at, pair in result.pairs { @is_in_turn(before, pair, result.pairs[..at]) }

  // No two parties who accept each other are left waiting, unless they're blocked.
  claim every a: Id {
    every b: Id {
      a == b or @is_blocked(a, b) or not (@accepts(a, b) and @accepts(b, a))
    }
  }

  // Nobody is stranded. Whoever is overdue is blocked from all who are left within the hard limit.
  claim every a, one in @roster.waiting {
    every b, other in @roster.waiting {
      a == b
        or @is_blocked(a, b)
        or @time() - one.arrived_at < @settings.long_wait
        or roster.gap_between(one, other) > @settings.hard_limit
    }
  }

  // Each party that was waiting either still is, or is in exactly one pair.
  claim every id: Id {
    Int(@is_waiting(id)) + roster.places(id, result.pairs) == Int(before.is_waiting(id))
  }

  claim every id: Id {
    if @is_waiting(id) { @tolerance(id) == @present_tolerance(before, id) }
  }

  // That's what the published schedule of the party's own region gives it, if it had no more.
  claim every id, party in before.roster.waiting {
    every region in @regions {
      if region.lowest <= party.position <= region.highest {
        @present_tolerance(before, id)
          == max(party.tolerance, region.schedule.tolerance_after(@time() - party.arrived_at))
      }
    }
  }

  // Whatever the pool has learned, it makes nobody hold out beyond the long wait.
  claim every id: Id {
    if @party(id) is some(party) and @time() - party.arrived_at >= @settings.long_wait {
      party.tolerance == @settings.hard_limit
    }
  }

  // Either party of a new pair can decline it for a long wait, and no older pair is cut short.
  claim every pair in result.pairs {
    @can_put_back(before, pair.first, pair.second.id)
      and @can_put_back(before, pair.second, pair.first.id)
  }

  claim every id: Id { before.is_waiting(id) or @has_same_pair(before, id) }

  claim lists_changes(result.revised, before.regions, @regions)
  claim @has_counted(before, 0, 2 * result.pairs.size, 0)

  @now = max(@now, now)
  @forget_old_reservations()
  revised: List<Region> = if @arrivals.is_revision_due(@now) { @revise() } else { [] }
  @widen()
  spec unpaired = self
  pairs = @roster.make_pairs(@blocks, @settings.long_wait, @now)
  @patience.record_advance(pairs, @roster.arrived, @now)

  proof pairing_keeps_order(unpaired, @roster, pairs)
  proof @widens_overdue_fully(before, unpaired.roster.waiting)
  proof @pairs_all_in_turn(before, unpaired.roster.waiting, pairs)
  proof @keeps_pairs_open(before, unpaired, pairs)
  proof @follows_own_region(before)
  Round { pairs, revised }
}

// The claims above are written in these terms.

// Whether both are waiting, and their gap is within the first one's tolerance.
pub spec fn Pool.accepts(self, id: Id, other: Id) -> Bool {
  @position(id) is some(here)
    and @position(other) is some(there)
    and @tolerance(id) is some(tolerance)
    and (here - there).abs() <= tolerance
}

// Whether a member of a pair was waiting, and has its true position, tolerance and wait.
pub spec fn Pool.is_true_report(
  self,
  before: Pool<Id>,
  member: Member<Id>,
  raised_to: Int,
) -> Bool {
  before.party(member.id) is some(party)
    and member.position == party.position
    and member.tolerance == max(@present_tolerance(before, member.id), raised_to)
    and member.waited == @time() - party.arrived_at
    and member.waited >= 0s
}

// Whether a pair is the one to make after the `earlier` ones, for whichever kind it is.
spec fn Pool.is_in_turn(self, before: Pool<Id>, pair: Pair<Id>, earlier: [Pair<Id>]) -> Bool {
  opaque

  if pair.gap <= @present_tolerance(before, pair.second.id) {
    @is_next_mutual_pair(before, pair, earlier)
  } else {
    @is_next_overdue_pair(before, pair, earlier)
  }
}

// The rule for a mutual pair, which raises no tolerance. Of the parties that the earlier pairs
// leave, its first is the earliest who suits anyone, and its second is the one which that party
// likes best. Here and below, two who are blocked don't count.
spec fn Pool.is_next_mutual_pair(
  self,
  before: Pool<Id>,
  pair: Pair<Id>,
  earlier: [Pair<Id>],
) -> Bool {
  opaque

  before.party(pair.first.id) is some(first)
    and before.party(pair.second.id) is some(second)
    and first.number < second.number
    and every a, one in before.roster.waiting {
      every b, other in before.roster.waiting {
        if a != b
            and not @is_blocked(a, b)
            and roster.places(a, earlier) == 0
            and roster.places(b, earlier) == 0
            and roster.gap_between(one, other)
              <= min(@present_tolerance(before, a), @present_tolerance(before, b)) {
          first.number <= one.number
            and (a != pair.first.id or roster.likes_as_well(first, second, other))
        }
      }
    }
}

// The rule for an overdue pair, which raises a tolerance. No two of the parties that are left
// accept each other. Its first is the earliest overdue one with anyone within the hard limit, and
// its second is the one which that party likes best.
spec fn Pool.is_next_overdue_pair(
  self,
  before: Pool<Id>,
  pair: Pair<Id>,
  earlier: [Pair<Id>],
) -> Bool {
  opaque

  before.party(pair.first.id) is some(first)
    and before.party(pair.second.id) is some(second)
    and first.number < second.number
    and every a, one in before.roster.waiting {
      every b, other in before.roster.waiting {
        if a != b
            and not @is_blocked(a, b)
            and roster.places(a, earlier) == 0
            and roster.places(b, earlier) == 0 {
          gap = roster.gap_between(one, other)
          gap > min(@present_tolerance(before, a), @present_tolerance(before, b))
            and if @time() - one.arrived_at >= @settings.long_wait and gap <= @settings.hard_limit {
              first.number <= one.number
                and (a != pair.first.id or roster.likes_as_well(first, second, other))
            }
        }
      }
    }
}
