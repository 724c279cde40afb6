// Pairs waiting parties by position, such as skill, and learns how quickly each part of the scale
// should relax its standards.
//
//     var pool = Pool<Text>.new(settings, Clock.monotonic())
//     pool.arrive("ann", 1500, Clock.monotonic())
//     for pair in pool.advance(Clock.monotonic()).pairs { … }

pub module

must only panic explicitly

part pool/visits, pool/blocks, pool/ready_checks, pool/schedules, pool/forecasts
part proofs/widening

import ./arrivals { Arrivals }
import ./blocks { Blocks }
import ./forecast { Progress }
import ./ladder { Ladder }
import ./party { Party, farthest }
import ./patience { Patience }
import ./planner { Conditions, Plan }
import ./roster { Roster }
import ./scale { Scale }
import ./schedule
import ./settings as setup
import ./stages { Stages, long_stage }

pub type Settings = setup.Settings
pub type BadSetting = setup.BadSetting
pub type Pair<Id> = party.Pair<Id>
pub type Member<Id> = party.Member<Id>
pub type Forecast = forecast.Forecast
pub type Schedule = schedule.Schedule
pub type Step = schedule.Step

// A part of the scale, including both ends, and the schedule for the parties in it.
pub data Region { lowest: Int, highest: Int, schedule: Schedule }

// What one call of `advance` did: the pairs that it made, and the regions whose schedules changed.
pub data Round<Id> { pairs: List<Pair<Id>>, revised: List<Region> }

// These count parties, so each pair adds two to `matched`.
pub data Counts { arrived: Int, waiting: Int, matched: Int, departed: Int }

// Calls that take the time count an earlier one than the pool has seen as that latest time, since
// tasks may read the clock in one order and reach the pool in another.
pub type Pool<Id: Key + Copy + Owned> {
  pub readonly settings: Settings,
  pub readonly regions: List<Region>,  // From the lowest to the highest.
  scale: Scale,
  stages: Stages,
  ladder: Ladder,
  roster: Roster<Id>,
  blocks: Blocks<Id>,
  arrivals: Arrivals,
  patience: Patience<Id>,
  plans: List<Plan>,        // By region.
  swept_at: MonotonicTime,  // When the roster last forgot its old reservations.
  now: MonotonicTime,
}
  where regions.size == scale.region_count()
    and plans.size == regions.size
    and arrivals.rates.size == regions.size
    and ladder.overlaps.size == regions.size
  claim @settings.problem() is none
  // A pool's memory, and the time of a revision, grow with the square of its regions.
  claim @regions.size <= 1000
  claim @roster.hard_limit == @settings.hard_limit == @ladder.tolerances[@ladder.top()]
  claim @stages.start(long_stage) == @settings.long_wait
  claim every plan in @plans { plan.fits(@ladder) }
  claim @regions[0].lowest == @settings.lowest
    and @regions[@regions.size - 1].highest == @settings.highest
  claim every at, region in @regions {
    region.lowest == @scale.lowest_in(at) and region.highest == @scale.highest_in(at)
  }
  claim every region in @regions { is_sound(region.schedule, @settings) }
  claim every _, party in @roster.waiting { party.arrived_at <= @now }
  claim every _, one in @roster.waiting {
    every _, other in @roster.waiting {
      one.number >= other.number or one.arrived_at <= other.arrived_at
    }
  }
  // Those two also hold of the parties that may be put back.
  claim are_reservations_in_order(@roster, @now)
  claim every pub method {
    identical(@settings, old @settings) and @now >= old @now and @has_set_nobody_back(old self)
  }
  // So a pair's positions are the latest that the pool was given.
  claim every pub method except [reposition] { @has_only_widened(old self) }
  // Only `advance` reports schedules, so a caller would miss a change by any other call.
  claim every pub method except [advance] { identical(@regions, old @regions) }
  // A block lasts through its ids' leaving, being matched and arriving again.
  claim every pub method except [block, unblock, decline] { identical(@blocks, old @blocks) }
  claim every pub method except [arrive, advance, decline] {
    identical(@roster.reservations, old @roster.reservations)
  }

pub fn Pool.new(settings: Settings, now: MonotonicTime) -> Pool<Id> fails BadSetting {
  claim never panics
  claim terminates
  claim fails == (settings.problem() is not none)
  claim if succeeds {
    identical(result.settings, settings)
      and result.time() == now
      and result.counts() == Counts { arrived: 0, waiting: 0, matched: 0, departed: 0 }
  }

  claim if succeeds {
    result.regions.size == min(settings.regions, settings.highest - settings.lowest + 1)
  }

  claim if succeeds {
    every region in result.regions { region.schedule.allows(settings.hard_limit, 0s) }
  }

  claim if succeeds {
    result.roster.reservations.is_empty() and every time: MonotonicTime {
      every a: Id {
        every b: Id { not result.blocks.has(a, b, time) }
      }
    }
  }

  if settings.problem() is some(problem) { fail problem }
  scale = Scale.new(settings.lowest, settings.highest, settings.regions)
  stages = Stages.new(settings.long_wait)
  ladder = Ladder.new(settings.hard_limit, scale)
  Pool {
    settings,
    regions: List.filled_by(scale.region_count(), region => Region {
      lowest: scale.lowest_in(region),
      highest: scale.highest_in(region),
      schedule: Schedule { steps: [Step { after: 0s, tolerance: settings.hard_limit }] },
    }),
    scale,
    stages,
    plans: List.filled(scale.region_count(), Plan.widest(ladder)),
    ladder,
    roster: Roster.new(settings.hard_limit),
    blocks: Blocks.new(),
    arrivals: Arrivals.new(scale.region_count(), settings.long_wait, now),
    patience: Patience.new(stages, now),
    swept_at: now,
    now,
  }
}

// Revises the schedules if that's due, widens tolerances, and makes every pair that they allow.
// Then each overdue party, which has waited the long wait, takes the nearest party that's left
// within the hard limit, whose tolerance is raised to the gap. Every party passes over anyone that
// it's blocked from.
//
// Call it on a timer, and after each arrival too if parties should be paired at once.
pub fn Pool.advance(edit self, now: MonotonicTime) -> Round<Id> {
  claim never panics
  claim terminates
  spec before = old self

  claim @time() == max(before.time(), now)
  claim every pair in result.pairs {
    pair.first.id != pair.second.id
      and @is_true_report(before, pair.first, raised_to: 0)
      and @is_true_report(before, pair.second, raised_to: pair.gap)
      and pair.gap == (pair.first.position - pair.second.position).abs()
      and pair.gap <= pair.first.tolerance
      and pair.gap <= pair.second.tolerance
  }

  // However wrong the schedules may be, nobody gets a match that's beyond the hard limit.
  claim every pair in result.pairs { pair.gap <= @settings.hard_limit }

  // However long they have waited, two who are blocked aren't paired.
  claim every pair in result.pairs {
    not @is_blocked(pair.first.id, pair.second.id)
      and not @is_blocked(pair.second.id, pair.first.id)
  }

  // Nobody is made to accept more than their schedule does, except for an overdue party's sake.
  claim every pair in result.pairs {
    pair.second.tolerance == @present_tolerance(before, pair.second.id)
      or pair.first.waited >= @settings.long_wait
  }

  // A pair's first party arrived first, and nobody was passed over to make it.
  claim every pair in result.pairs { pair.first.waited >= pair.second.waited }
  claim every at, pair in result.pairs { @is_in_turn(before, pair, result.pairs[..at]) }

  // No two parties who accept each other are left waiting, unless they're blocked.
  claim every a: Id {
    every b: Id {
      a == b or @is_blocked(a, b) or not (@accepts(a, b) and @accepts(b, a))
    }
  }

  // Nobody is stranded. Whoever is overdue is blocked from all who are left within the hard limit.
  claim every a, one in @roster.waiting {
    every b, other in @roster.waiting {
      a == b
        or @is_blocked(a, b)
        or @time() - one.arrived_at < @settings.long_wait
        or roster.gap_between(one, other) > @settings.hard_limit
    }
  }

  // Each party that was waiting either still is, or is in exactly one pair.
  claim every id: Id {
    Int(@is_waiting(id)) + roster.places(id, result.pairs) == Int(before.is_waiting(id))
  }

  claim every id: Id {
    if @is_waiting(id) { @tolerance(id) == @present_tolerance(before, id) }
  }

  // That's what the published schedule of the party's own region gives it, if it had no more.
  claim every id, party in before.roster.waiting {
    every region in @regions {
      if region.lowest <= party.position <= region.highest {
        @present_tolerance(before, id)
          == max(party.tolerance, region.schedule.tolerance_after(@time() - party.arrived_at))
      }
    }
  }

  // Whatever the pool has learned, it makes nobody hold out beyond the long wait.
  claim every id: Id {
    if @party(id) is some(party) and @time() - party.arrived_at >= @settings.long_wait {
      party.tolerance == @settings.hard_limit
    }
  }

  // Either party of a new pair can decline it for a long wait, and no older pair is cut short.
  claim every pair in result.pairs {
    @can_put_back(before, pair.first, pair.second.id)
      and @can_put_back(before, pair.second, pair.first.id)
  }

  claim every id: Id { before.is_waiting(id) or @has_same_pair(before, id) }

  claim lists_changes(result.revised, before.regions, @regions)
  claim @has_counted(before, 0, 2 * result.pairs.size, 0)

  @now = max(@now, now)
  @forget_old_reservations()
  revised: List<Region> = if @arrivals.is_revision_due(@now) { @revise() } else { [] }
  @widen()
  spec widened = @roster.waiting
  prove every id, party in before.roster.waiting {
    widened.get(id) == Party { ..party, tolerance: @present_tolerance(before, id) }
  }

  proof @widens_overdue_fully(before, widened)

  spec unpaired = self
  pairs = @roster.make_pairs(@blocks, @settings.long_wait, @now)
  proof pairing_keeps_order(unpaired, @roster, pairs)
  @patience.record_advance(@roster.arrived)
  for pair in pairs {
    @patience.record_wait(pair.first.id, pair.first.waited, @now)
    @patience.record_wait(pair.second.id, pair.second.waited, @now)
  }

  prove every at, pair in pairs { @is_in_turn(before, pair, pairs[..at]) } by {
    @pairs_as_roster_does(before, widened, pair, pairs[..at])
  }

  proof @keeps_pairs_open(before, unpaired, pairs)
  proof @follows_own_region(before)

  // These restate facts from above for the pool as it ends, which is what the claims are about.
  prove every a, one in @roster.waiting {
    every b, other in @roster.waiting {
      a == b or @blocks.has(a, b, @now) or not roster.suit(one, other)
    }
  }

  prove every id: Id {
    @tolerance(id) == @party(id)?.tolerance and @position(id) == @party(id)?.position
  }

  prove every id, party in before.roster.waiting {
    widened.get(id) == Party { ..party, tolerance: @present_tolerance(before, id) }
  }

  Round { pairs, revised }
}

// Returns the widest gap that a party accepts, or none if it isn't waiting. That's 0 when it
// arrives, and only `advance` and `reposition` change it.
pub fn Pool.tolerance(self, id: Id) -> Int? {
  claim never panics
  claim terminates
  claim result == @party(id)?.tolerance
  claim if result is some(tolerance) { 0 <= tolerance <= @settings.hard_limit }

  @roster.waiting.get(id)?.tolerance
}

// Returns a party's position, or none if it isn't waiting.
pub fn Pool.position(self, id: Id) -> Int? {
  claim never panics
  claim terminates
  claim result == @party(id)?.position

  @roster.waiting.get(id)?.position
}

pub fn Pool.counts(self) -> Counts {
  claim never panics
  claim terminates
  claim result.arrived == result.waiting + result.matched + result.departed

  Counts {
    arrived: @roster.arrived,
    waiting: @roster.waiting.size,
    matched: @roster.matched,
    departed: @roster.departed,
  }
}

// Returns how many parties a second are arriving in the region that holds a position.
pub fn Pool.arrival_rate(self, position: Int) -> F64 {
  claim never panics
  claim terminates

  if @is_on_scale(position) { @arrivals.rates[@scale.region_of(position)] } else { 0.0 }
}

// Returns the share of parties, from 0 to 1, that would wait at least this long for a match.
pub fn Pool.share_lasting(self, span: Duration) -> F64 {
  claim never panics
  claim terminates

  @patience.share_lasting(span)
}

fn Pool.is_on_scale(self, position: Int) -> Bool {
  @settings.lowest <= position <= @settings.highest
}

// The claims above are written in these terms.

// The latest time that the pool has been given by a call that it didn't refuse.
pub spec fn Pool.time(self) -> MonotonicTime { @now }

// All that the pool knows of a waiting party.
spec fn Pool.party(self, id: Id) -> Party? { @roster.waiting.get(id) }

pub spec fn Pool.is_waiting(self, id: Id) -> Bool { @party(id) is not none }

// Whether both are waiting, and their gap is within the first one's tolerance.
pub spec fn Pool.accepts(self, id: Id, other: Id) -> Bool {
  @position(id) is some(here)
    and @position(other) is some(there)
    and @tolerance(id) is some(tolerance)
    and (here - there).abs() <= tolerance
}

// Whether each party that's still waiting has its origin, and all of its wait, its place and its
// tolerance.
spec fn Pool.has_set_nobody_back(self, before: Pool<Id>) -> Bool {
  every id: Id {
    if before.party(id) is some(earlier) and @party(id) is some(later) {
      later.arrived_at == earlier.arrived_at
        and later.number == earlier.number
        and later.origin == earlier.origin
        and later.tolerance >= earlier.tolerance
    }
  }
}

// Whether each party that's still waiting is as it was, but for a tolerance that may have grown.
spec fn Pool.has_only_widened(self, before: Pool<Id>) -> Bool {
  every id: Id {
    if before.party(id) is some(earlier) and @party(id) is some(later) {
      later.tolerance >= earlier.tolerance
        and later == Party { ..earlier, tolerance: later.tolerance }
    }
  }
}

// Whether the counts have grown by just this much.
pub spec fn Pool.has_counted(
  self,
  before: Pool<Id>,
  arrived: Int,
  matched: Int,
  departed: Int,
) -> Bool {
  @counts().arrived == before.counts().arrived + arrived
    and @counts().matched == before.counts().matched + matched
    and @counts().departed == before.counts().departed + departed
}

// Whether a member of a pair was waiting, and has its true position, tolerance and wait.
pub spec fn Pool.is_true_report(
  self,
  before: Pool<Id>,
  member: Member<Id>,
  raised_to: Int,
) -> Bool {
  before.party(member.id) is some(party)
    and member.position == party.position
    and member.tolerance == max(@present_tolerance(before, member.id), raised_to)
    and member.waited == @time() - party.arrived_at
    and member.waited >= 0s
}

// Whether a pair is the one to make after the `earlier` ones, for whichever kind it is.
spec fn Pool.is_in_turn(self, before: Pool<Id>, pair: Pair<Id>, earlier: [Pair<Id>]) -> Bool {
  opaque

  if pair.gap <= @present_tolerance(before, pair.second.id) {
    @is_next_mutual_pair(before, pair, earlier)
  } else {
    @is_next_overdue_pair(before, pair, earlier)
  }
}

// The rule for a mutual pair, which raises no tolerance. Of the parties that the earlier pairs
// leave, its first is the earliest who suits anyone, and its second is the one which that party
// likes best. Here and below, two who are blocked don't count.
spec fn Pool.is_next_mutual_pair(
  self,
  before: Pool<Id>,
  pair: Pair<Id>,
  earlier: [Pair<Id>],
) -> Bool {
  opaque

  before.party(pair.first.id) is some(first)
    and before.party(pair.second.id) is some(second)
    and first.number < second.number
    and every a, one in before.roster.waiting {
      every b, other in before.roster.waiting {
        if a != b
            and not @is_blocked(a, b)
            and roster.places(a, earlier) == 0
            and roster.places(b, earlier) == 0
            and roster.gap_between(one, other)
              <= min(@present_tolerance(before, a), @present_tolerance(before, b)) {
          first.number <= one.number
            and (a != pair.first.id or roster.likes_as_well(first, second, other))
        }
      }
    }
}

// The rule for an overdue pair, which raises a tolerance. No two of the parties that are left
// accept each other. Its first is the earliest overdue one with anyone within the hard limit, and
// its second is the one which that party likes best.
spec fn Pool.is_next_overdue_pair(
  self,
  before: Pool<Id>,
  pair: Pair<Id>,
  earlier: [Pair<Id>],
) -> Bool {
  opaque

  before.party(pair.first.id) is some(first)
    and before.party(pair.second.id) is some(second)
    and first.number < second.number
    and every a, one in before.roster.waiting {
      every b, other in before.roster.waiting {
        if a != b
            and not @is_blocked(a, b)
            and roster.places(a, earlier) == 0
            and roster.places(b, earlier) == 0 {
          gap = roster.gap_between(one, other)
          gap > min(@present_tolerance(before, a), @present_tolerance(before, b))
            and if @time() - one.arrived_at >= @settings.long_wait and gap <= @settings.hard_limit {
              first.number <= one.number
                and (a != pair.first.id or roster.likes_as_well(first, second, other))
            }
        }
      }
    }
}
