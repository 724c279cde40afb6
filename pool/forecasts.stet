// The calls that say how long a party will wait. forecast.stet does the arithmetic.

part of widening

// With fewer arrivals than this, a forecast would have too little to rest on.
const arrivals_for_forecast = 20

// Predicts the rest of a party's wait, or returns none if it isn't waiting. It looks through
// everyone who's waiting, for a partner that the party could be paired with now.
pub fn Pool.forecast(self, id: Id) -> Forecast? {
  claim never panics
  claim terminates
  claim (result is not none) == @is_waiting(id)
  claim if result is some(told) {
    @has_grounds_for(told) and told.is_within(@settings.long_wait)
  }

  claim if @counts().arrived >= 20 and any other: Id { @are_at_hand(id, other) } {
    result is some(told)
      and told.mean_wait == 0s
      and told.nine_in_ten == 0s
      and told.match_chance == 1.0
  }

  party = try @roster.waiting.get(id)
  if @roster.arrived < arrivals_for_forecast { return forecast.too_soon }
  if @has_partner_at_hand(id, party) { return forecast.at_once }

  // A party can't be its own partner.
  rates = @arrivals.rates_without(@scale.region_of(party.origin), party.arrived_at, party.number)
  conditions = Conditions { ..@conditions(), arrival_rates: rates }
  progress = Progress { waited: @now - party.arrived_at, tolerance: @tolerance_now(party) }
  forecast.predict(:waiting(progress), party.position, conditions, @plans)
}

fn Pool.has_partner_at_hand(self, id: Id, party: Party) -> Bool {
  tolerance = @tolerance_now(party)
  is_overdue = party.is_overdue(@settings.long_wait, @now)
  @roster.waiting.any((other_id, other) => {
    gap = party.gap_to(other)
    gap <= @settings.hard_limit
      and other_id != id
      and (is_overdue
        or other.is_overdue(@settings.long_wait, @now)
        or (gap <= tolerance and gap <= @tolerance_now(other)))
      and not @blocks.has(id, other_id, @now)
  })
}

// Predicts the wait of a typical party that arrived now, from the learned rates alone. Returns none
// if the position is off the scale.
pub fn Pool.forecast_at(self, position: Int) -> Forecast? {
  claim never panics
  claim terminates
  claim (result is not none) == (@settings.lowest <= position <= @settings.highest)
  claim if result is some(told) {
    @has_grounds_for(told) and told.is_within(@settings.long_wait)
  }

  if not @is_on_scale(position) { return none }
  if @roster.arrived < arrivals_for_forecast { return forecast.too_soon }
  forecast.predict(:newcomer, position, @conditions(), @plans)
}

// The claims above are written in these terms.

// Whether two waiting parties could be paired now, by the schedules as they stand.
pub spec fn Pool.are_at_hand(self, a: Id, b: Id) -> Bool {
  one = @party(a) else return false
  other = @party(b) else return false
  is_either_overdue = @time() - min(one.arrived_at, other.arrived_at) >= @settings.long_wait
  gap = roster.gap_between(one, other)
  a != b
    and not @is_blocked(a, b)
    and (gap <= min(@present_tolerance(self, a), @present_tolerance(self, b))
      or (is_either_overdue and gap <= @settings.hard_limit))
}

// Whether a forecast says nothing before the 20th arrival, and gives a chance from then on.
pub spec fn Pool.has_grounds_for(self, told: Forecast) -> Bool {
  if @counts().arrived < 20 {
    told.mean_wait is none and told.nine_in_ten is none and told.match_chance is none
  } else {
    told.match_chance is not none
  }
}
