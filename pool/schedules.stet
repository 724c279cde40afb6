// Revises the regions' schedules, and widens the waiting parties' tolerances by them.

part of widening

// Plans again from all that has been seen, and returns the regions whose schedules changed.
fn Pool.revise(edit self) -> List<Region> {
  claim identical(@roster, old @roster) and identical(@settings, old @settings) and @now == old @now
  claim identical(@blocks, old @blocks)
  claim lists_changes(result, old @regions, @regions)

  for id, party in @roster.waiting { @patience.record_wait(id, @now - party.arrived_at, @now) }

  @patience.revise(@now)
  @arrivals.revise(@now)
  @plans = planner.plan(@conditions())

  var revised = List<Region>()
  for at, plan in @plans {
    invariant @regions.size == old @regions.size and identical(@regions[at..], (old @regions)[at..])
    invariant every i, region in @regions {
      region.lowest == @scale.lowest_in(i) and region.highest == @scale.highest_in(i)
    }

    invariant every region in @regions { is_sound(region.schedule, @settings) }
    invariant lists_changes(revised, old @regions, @regions)

    tolerances = plan.rungs.map(rung => @ladder.tolerances[rung])
    prove tolerances[long_stage] == @settings.hard_limit
    next = schedule.from_stages(@stages, tolerances)
    prove is_sound(next, @settings)
    if next == @regions[at].schedule { continue }
    @regions[at].schedule = next
    revised.push(@regions[at])
  }

  revised
}

fn Pool.conditions(self) -> Conditions {
  Conditions {
    ladder: @ladder,
    stages: @stages,
    arrival_rates: @arrivals.rates,
    walkout_rates: @patience.walkout_rates,
    walkout_cost: @settings.walkout_cost,
  }
}

// Raises each waiting party's tolerance to what its region's schedule now gives.
fn Pool.widen(edit self) {
  claim identical(self, Pool { ..old self, roster: @roster })
  claim identical(@roster.reservations, old @roster.reservations)
    and @has_counted(old self, 0, 0, 0)
  claim every id: Id { @is_waiting(id) == (old self).is_waiting(id) }
  claim every id, party in old @roster.waiting {
    @party(id) == Party { ..party, tolerance: @present_tolerance(old self, id) }
  }

  @roster.widen(party => scheduled_tolerance(party, @scale, @regions, @now))
}

// What `widen` would now raise a party's tolerance to.
fn Pool.tolerance_now(self, party: Party) -> Int {
  max(party.tolerance, scheduled_tolerance(party, @scale, @regions, @now))
}

// This isn't a method, since `widen` calls it while the pool's roster is being edited. It's inline
// so that its index is proved from what each caller knows of the pool.
inline fn scheduled_tolerance(
  party: Party,
  scale: Scale,
  regions: [Region],
  now: MonotonicTime,
) -> Int {
  regions[scale.region_of(party.position)].schedule.tolerance_after(now - party.arrived_at)
}

// The claims above are written in these terms.

// Whether a schedule starts at once, only widens, and ends at the hard limit by the long wait.
spec fn is_sound(schedule: Schedule, settings: Settings) -> Bool {
  schedule.is_widening()
    and schedule.allows(settings.hard_limit, settings.long_wait)
    and schedule.steps[0].after == 0s
    and every step in schedule.steps { 0 <= step.tolerance <= settings.hard_limit }
}

// Whether `revised` has each region that has changed, as it now is, and nothing else.
spec fn lists_changes(revised: [Region], before: [Region], after: [Region]) -> Bool {
  before.size == after.size
    and (every at, region in after { region == before[at] or revised.has(region) })
    and every region in revised {
      any at in 0..after.size { region == after[at] and region != before[at] }
    }
}

// What a party's schedule now gives it, but no less than it had and no more than the hard limit.
pub spec fn Pool.present_tolerance(self, before: Pool<Id>, id: Id) -> Int {
  opaque

  claim 0 <= result <= 2 * farthest

  party = before.party(id) else return 0
  scheduled =
    @regions[@scale.region_of(party.position)].schedule.tolerance_after(@now - party.arrived_at)
  max(party.tolerance, min(scheduled, @settings.hard_limit))
}
