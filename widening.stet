// Pairs waiting parties by position, such as skill, and learns how quickly each part of the scale
// should relax its standards.
//
//     var pool = Pool<Text>.new(settings, Clock.monotonic())
//     pool.arrive("ann", 1500, Clock.monotonic())
//     for pair in pool.advance(Clock.monotonic()).pairs { … }
//
// This file has the pool, and the calls that report on it. The other calls are in pool/, by
// subject.

pub module

must only panic explicitly

part pool/visits, pool/blocks, pool/ready_checks, pool/schedules, pool/advance, pool/forecasts
part proofs/widening

import ./arrivals { Arrivals }
import ./blocks { Blocks }
import ./forecast { Progress }
import ./ladder { Ladder }
import ./party { Party, farthest }
import ./patience { Patience }
import ./planner { Conditions, Plan }
import ./roster { Roster }
import ./scale { Scale }
import ./schedule
import ./settings as setup
import ./stages { Stages, long_stage }

pub type Settings = setup.Settings
pub type BadSetting = setup.BadSetting
pub type Pair<Id> = party.Pair<Id>
pub type Member<Id> = party.Member<Id>
pub type Forecast = forecast.Forecast
pub type Schedule = schedule.Schedule
pub type Step = schedule.Step

// A part of the scale, including both ends, and the schedule for the parties in it.
pub data Region { lowest: Int, highest: Int, schedule: Schedule }

// What one call of `advance` did: the pairs that it made, and the regions whose schedules changed.
pub data Round<Id> { pairs: List<Pair<Id>>, revised: List<Region> }

// These count parties, so each pair adds two to `matched`.
pub data Counts { arrived: Int, waiting: Int, matched: Int, departed: Int }

// Calls that take the time count an earlier one than the pool has seen as that latest time, since
// tasks may read the clock in one order and reach the pool in another.
pub type Pool<Id: Key + Copy + Owned> {
  pub readonly settings: Settings,
  pub readonly regions: List<Region>,  // From the lowest to the highest.
  scale: Scale,
  stages: Stages,
  ladder: Ladder,
  roster: Roster<Id>,
  blocks: Blocks<Id>,
  arrivals: Arrivals,
  patience: Patience<Id>,
  plans: List<Plan>,        // By region.
  swept_at: MonotonicTime,  // When the roster last forgot its old reservations.
  now: MonotonicTime,
}
  where regions.size == scale.region_count()
    and plans.size == regions.size
    and arrivals.rates.size == regions.size
    and ladder.overlaps.size == regions.size
  claim @settings.problem() is none
  // A pool's memory, and the time of a revision, grow with the square of its regions.
  claim @regions.size <= 1000
  claim @roster.hard_limit == @settings.hard_limit == @ladder.tolerances[@ladder.top()]
  claim @stages.start(long_stage) == @settings.long_wait
  claim every plan in @plans { plan.fits(@ladder) }
  claim @regions[0].lowest == @settings.lowest
    and @regions[@regions.size - 1].highest == @settings.highest
  claim every at, region in @regions {
    region.lowest == @scale.lowest_in(at) and region.highest == @scale.highest_in(at)
  }
  claim every region in @regions { is_sound(region.schedule, @settings) }
  claim every _, party in @roster.waiting { party.arrived_at <= @now }
  claim every _, one in @roster.waiting {
    every _, other in @roster.waiting {
      one.number >= other.number or one.arrived_at <= other.arrived_at
    }
  }
  // Those two also hold of the parties that may be put back.
  claim are_reservations_in_order(@roster, @now)
  claim every pub method {
    identical(@settings, old @settings) and @now >= old @now and @has_set_nobody_back(old self)
  }
  // So a pair's positions are the latest that the pool was given.
  claim every pub method except [reposition] { @has_only_widened(old self) }
  // Only `advance` reports schedules, so a caller would miss a change by any other call.
  claim every pub method except [advance] { identical(@regions, old @regions) }
  // A block lasts through its ids' leaving, being matched and arriving again.
  claim every pub method except [block, unblock, decline] { identical(@blocks, old @blocks) }
  claim every pub method except [arrive, advance, decline] {
    identical(@roster.reservations, old @roster.reservations)
  }

pub fn Pool.new(settings: Settings, now: MonotonicTime) -> Pool<Id> fails BadSetting {
  claim never panics
  claim terminates
  claim fails == (settings.problem() is not none)
  claim if succeeds {
    identical(result.settings, settings)
      and result.time() == now
      and result.counts() == Counts { arrived: 0, waiting: 0, matched: 0, departed: 0 }
  }

  claim if succeeds {
    result.regions.size == min(settings.regions, settings.highest - settings.lowest + 1)
  }

  claim if succeeds {
    every region in result.regions { region.schedule.allows(settings.hard_limit, 0s) }
  }

  claim if succeeds {
    result.roster.reservations.is_empty() and every time: MonotonicTime {
      every a: Id {
        every b: Id { not result.blocks.has(a, b, time) }
      }
    }
  }

  if settings.problem() is some(problem) { fail problem }
  scale = Scale.new(settings.lowest, settings.highest, settings.regions)
  stages = Stages.new(settings.long_wait)
  ladder = Ladder.new(settings.hard_limit, scale)
  Pool {
    settings,
    regions: List.filled_by(scale.region_count(), region => Region {
      lowest: scale.lowest_in(region),
      highest: scale.highest_in(region),
      schedule: Schedule { steps: [Step { after: 0s, tolerance: settings.hard_limit }] },
    }),
    scale,
    stages,
    plans: List.filled(scale.region_count(), Plan.widest(ladder)),
    ladder,
    roster: Roster.new(settings.hard_limit),
    blocks: Blocks.new(),
    arrivals: Arrivals.new(scale.region_count(), settings.long_wait, now),
    patience: Patience.new(stages, now),
    swept_at: now,
    now,
  }
}

// Returns the widest gap that a party accepts, or none if it isn't waiting. That's 0 when it
// arrives, and only `advance` and `reposition` change it.
pub fn Pool.tolerance(self, id: Id) -> Int? {
  claim never panics
  claim terminates
  claim result == @party(id)?.tolerance
  claim if result is some(tolerance) { 0 <= tolerance <= @settings.hard_limit }

  @roster.waiting.get(id)?.tolerance
}

// Returns a party's position, or none if it isn't waiting.
pub fn Pool.position(self, id: Id) -> Int? {
  claim never panics
  claim terminates
  claim result == @party(id)?.position

  @roster.waiting.get(id)?.position
}

pub fn Pool.counts(self) -> Counts {
  claim never panics
  claim terminates
  claim result.arrived == result.waiting + result.matched + result.departed

  Counts {
    arrived: @roster.arrived,
    waiting: @roster.waiting.size,
    matched: @roster.matched,
    departed: @roster.departed,
  }
}

// Returns how many parties a second are arriving in the region that holds a position.
pub fn Pool.arrival_rate(self, position: Int) -> F64 {
  claim never panics
  claim terminates

  if @is_on_scale(position) { @arrivals.rates[@scale.region_of(position)] } else { 0.0 }
}

// Returns the share of parties, from 0 to 1, that would wait at least this long for a match.
pub fn Pool.share_lasting(self, span: Duration) -> F64 {
  claim never panics
  claim terminates

  @patience.share_lasting(span)
}

fn Pool.is_on_scale(self, position: Int) -> Bool {
  @settings.lowest <= position <= @settings.highest
}

// The claims here and in every part are written in these terms. Each part has its own as well.

// The latest time that the pool has been given by a call that it didn't refuse.
pub spec fn Pool.time(self) -> MonotonicTime { @now }

// All that the pool knows of a waiting party.
spec fn Pool.party(self, id: Id) -> Party? { @roster.waiting.get(id) }

pub spec fn Pool.is_waiting(self, id: Id) -> Bool { @party(id) is not none }

// Whether each party that's still waiting has its origin, and all of its wait, its place and its
// tolerance. If this were private, `stet check` would miss that the parts rely on it, and warn.
internal spec fn Pool.has_set_nobody_back(self, before: Pool<Id>) -> Bool {
  every id: Id {
    if before.party(id) is some(earlier) and @party(id) is some(later) {
      later.arrived_at == earlier.arrived_at
        and later.number == earlier.number
        and later.origin == earlier.origin
        and later.tolerance >= earlier.tolerance
    }
  }
}

// Whether each party that's still waiting is as it was, but for a tolerance that may have grown.
spec fn Pool.has_only_widened(self, before: Pool<Id>) -> Bool {
  every id: Id {
    if before.party(id) is some(earlier) and @party(id) is some(later) {
      later.tolerance >= earlier.tolerance
        and later == Party { ..earlier, tolerance: later.tolerance }
    }
  }
}

// Whether the counts have grown by just this much.
pub spec fn Pool.has_counted(
  self,
  before: Pool<Id>,
  arrived: Int,
  matched: Int,
  departed: Int,
) -> Bool {
  @counts().arrived == before.counts().arrived + arrived
    and @counts().matched == before.counts().matched + matched
    and @counts().departed == before.counts().departed + departed
}
