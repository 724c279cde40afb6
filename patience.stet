// Learns how long parties will wait, as a rate of walkouts in each stage of a wait.
//
// A stage's rate is its walkouts over all the time that anyone spent in it. That includes parties
// who were matched or are still waiting, since the walkouts alone would make everyone look
// impatient.

import ./stages { Stages, last_stage }

// In long waits. Patience changes more slowly than the crowd does, and there's less to go on.
const fading_time = 120.0

// In each stage, the first guess weighs as much as this many parties.
const guess_weight = 2.0

// Walkouts may be strays while they're no more than this many, and this share of all parties.
const most_strays = 10.0
const stray_share = 0.01

type Tally { walkouts: F64 = 0.0, seconds: F64 = 0.0 }

pub type Patience {
  pub readonly walkout_rates: List<F64>,  // For one party, a second, as of the last revision.
  tallies: List<Tally>,
  parties: F64 = 0.0,  // How many have arrived. This fades as the tallies do.
  stages: Stages,
  revised_at: MonotonicTime,
} where walkout_rates.size == last_stage + 1 and tallies.size == last_stage + 1

pub fn Patience.new(stages: Stages, now: MonotonicTime) -> Patience {
  tallies = List.filled(last_stage + 1, Tally {})
  Patience { walkout_rates: estimate(tallies, 0.0, stages), tallies, stages, revised_at: now }
}

pub fn Patience.record_arrival(edit self) { @parties += 1.0 }

// Counts the part of a party's wait that has passed since the last revision, or since it was put
// back if that was later. Call it when a party leaves for any reason, and for each waiting party
// just before a revision.
pub fn Patience.record_wait(
  edit self,
  waited: Duration,
  now: MonotonicTime,
  put_back_at: MonotonicTime? = none,
) {
  var from = max(waited - (now - (put_back_at else @revised_at)), 0s)
  for stage in @stages.after(from)..=@stages.after(waited) {
    to = if stage == last_stage { waited } else { min(waited, @stages.start(stage + 1)) }
    @tallies[stage].seconds += (to - from).float_seconds()
    from = to
  }
}

pub fn Patience.record_walkout(edit self, waited: Duration) {
  @tallies[@stages.after(waited)].walkouts += 1.0
}

pub fn Patience.revise(edit self, now: MonotonicTime) {
  kept = (-(now - @revised_at).float_seconds() / (fading_time * @stages.long_seconds())).exp()
  for edit tally in @tallies {
    tally.walkouts *= kept
    tally.seconds *= kept
  }

  @parties *= kept
  @walkout_rates = estimate(@tallies, @parties, @stages)
  @revised_at = now
}

// Where little has been seen, the guess is that parties leave as readily as in the stage before,
// and that they last no more than one long wait on average. Guessing low would cost walkouts.
//
// Strays can't raise a rate above that guess. In a crowd that's matched quickly, they may be the
// only parties to reach their stage. Believing them would widen every schedule, and then nobody
// would wait long enough to show that they aren't typical.
fn estimate(tallies: [Tally], parties: F64, stages: Stages) -> List<F64> {
  require tallies.size == last_stage + 1

  claim result.size == tallies.size

  strays = min(most_strays, stray_share * parties)
  var rates = List<F64>(), previous = 0.0
  for stage, tally in tallies {
    guess = max(previous, 1.0 / stages.long_seconds())
    span = if stage == last_stage { stages.long_seconds() } else { stages.seconds_in(stage) }
    seen = (tally.walkouts + guess * guess_weight * span) / (tally.seconds + guess_weight * span)
    witnesses = tallies[stage..].sum(later => later.walkouts)
    trust = if witnesses > strays { 1.0 - strays / witnesses } else { 0.0 }
    previous = min(seen, guess + trust * (seen - guess))
    rates.push(previous)
  }

  rates
}

// Returns the share of parties that would wait at least this long if they weren't matched.
pub fn Patience.share_lasting(self, span: Duration) -> F64 {
  if span <= 0s { return 1.0 }
  reached = @stages.after(span)
  var risk = @walkout_rates[reached] * (span - @stages.start(reached)).float_seconds()
  for stage in 0..reached { risk += @walkout_rates[stage] * @stages.seconds_in(stage) }
  (-risk).exp()
}
