// Learns how long parties will wait, as a rate of walkouts in each stage of a wait.
//
// A stage's rate is its walkouts over all the time that anyone spent in it. That includes parties
// who were matched or are still waiting, since the walkouts alone would make everyone look
// impatient.
//
// Two kinds of walkout aren't taken for impatience: those who leave at once, and a few strays.

import ./party { Pair, Party }
import ./stages { Stages, last_stage, long_stage }

// In long waits. Patience changes more slowly than the crowd does, and there's less to go on.
const fading_time = 120.0

// In each stage, the first guess weighs as much as this many parties.
const guess_weight = 2.0

// Leaving sooner than this is leaving at once. A party that no `advance` has considered gets
// longer.
const at_once_if_considered = 100ms
const at_once_otherwise = 3s

// With a shorter long wait than this, those two shrink in proportion. They don't grow with a longer
// one, since a few seconds are always enough for real impatience.
const usual_long_wait = 1m

// Walkouts may be strays while they're no more than this many, and this share of all parties.
const most_strays = 10.0
const stray_share = 0.01

type Tally { walkouts: F64 = 0.0, seconds: F64 = 0.0 }

pub type Patience<Id: Key + Copy + Owned> {
  pub readonly walkout_rates: List<F64>,  // For one party, a second, as of the last revision.
  // Who has been put back since the last revision, and when. A wait is learned only from then on.
  pub readonly put_back_at: Map<Id, MonotonicTime>,
  tallies: List<Tally>,
  parties: F64 = 0.0,   // How many have arrived. This fades as the tallies do.
  considered: Int = 0,  // How many had arrived by the last `advance`.
  stages: Stages,
  revised_at: MonotonicTime,
} where walkout_rates.size == last_stage + 1 and tallies.size == last_stage + 1

pub fn Patience.new(stages: Stages, now: MonotonicTime) -> Patience<Id> {
  tallies = List.filled(last_stage + 1, Tally {})
  walkout_rates = estimate(tallies, 0.0, stages)
  Patience { walkout_rates, put_back_at: Map(), tallies, stages, revised_at: now }
}

pub fn Patience.record_arrival(edit self) { @parties += 1.0 }

// Notes that a party waits again after a ready check, during which it couldn't have given up.
pub fn Patience.record_put_back(edit self, id: Id, now: MonotonicTime) { @put_back_at[id] = now }

// Counts the part of a party's wait that has passed since the last revision, or since it was put
// back if that was later. Call it when a party leaves without a match, and for each waiting party
// just before a revision.
pub fn Patience.record_wait(edit self, id: Id, waited: Duration, now: MonotonicTime) {
  counted_until = @put_back_at.get(id) else @revised_at
  var from = max(waited - (now - counted_until), 0s)
  for stage in @stages.after(from)..=@stages.after(waited) {
    to = if stage == last_stage { waited } else { min(waited, @stages.start(stage + 1)) }
    @tallies[stage].seconds += (to - from).float_seconds()
    from = to
  }
}

// Counts the waits that an `advance` has ended, and notes that it has considered all of the parties
// who have `arrived`.
pub fn Patience.record_advance(edit self, pairs: [Pair<Id>], arrived: Int, now: MonotonicTime) {
  @considered = arrived
  for pair in pairs {
    @record_wait(pair.first.id, pair.first.waited, now)
    @record_wait(pair.second.id, pair.second.waited, now)
  }
}

// Counts a party's giving up, unless it's leaving at once.
pub fn Patience.record_walkout(edit self, id: Id, party: Party, now: MonotonicTime) {
  if not @is_leaving_at_once(id, party, now) { @count_walkout(now - party.arrived_at) }
}

fn Patience.count_walkout(edit self, waited: Duration) {
  @tallies[@stages.after(waited)].walkouts += 1.0
}

// Whether a party has hardly waited since it arrived or was put back, or has come and gone between
// two close calls of `advance`. No wider schedule would have kept it.
fn Patience.is_leaving_at_once(self, id: Id, party: Party, now: MonotonicTime) -> Bool {
  usual = if party.number < @considered { at_once_if_considered } else { at_once_otherwise }
  limit =
    usual * min(@stages.start(long_stage), usual_long_wait).micros() / usual_long_wait.micros()

  // The id may have been put back on an earlier visit.
  now - max(party.arrived_at, @put_back_at.get(id) else party.arrived_at) < limit
}

// Returns how far to believe some walkouts, which is 0 while they may all be strays, and nears 1 as
// they add up.
//
// In a crowd that's matched quickly, strays may be the only parties to reach their stage. Believing
// them would widen every schedule, and then nobody would wait long enough to show that they aren't
// typical.
fn trust_in(walkouts: F64, parties: F64) -> F64 {
  strays = min(most_strays, stray_share * parties)
  if walkouts > strays { 1.0 - strays / walkouts } else { 0.0 }
}

pub fn Patience.revise(edit self, now: MonotonicTime) {
  kept = (-(now - @revised_at).float_seconds() / (fading_time * @stages.long_seconds())).exp()
  for edit tally in @tallies {
    tally.walkouts *= kept
    tally.seconds *= kept
  }

  @parties *= kept
  @walkout_rates = estimate(@tallies, @parties, @stages)
  @put_back_at = Map()
  @revised_at = now
}

// Where little has been seen, the guess is that parties leave as readily as in the stage before,
// and that they last no more than one long wait on average. Guessing low would cost walkouts. A
// rate rises above that guess only as far as the walkouts from its stage on are trusted.
fn estimate(tallies: [Tally], parties: F64, stages: Stages) -> List<F64> {
  require tallies.size == last_stage + 1

  claim result.size == tallies.size

  var rates = List<F64>(), previous = 0.0
  for stage, tally in tallies {
    guess = max(previous, 1.0 / stages.long_seconds())
    span = if stage == last_stage { stages.long_seconds() } else { stages.seconds_in(stage) }
    seen = (tally.walkouts + guess * guess_weight * span) / (tally.seconds + guess_weight * span)
    trust = trust_in(tallies[stage..].sum(later => later.walkouts), parties)
    previous = min(seen, guess + trust * (seen - guess))
    rates.push(previous)
  }

  rates
}

// Returns the share of parties that would wait at least this long if they weren't matched.
pub fn Patience.share_lasting(self, span: Duration) -> F64 {
  if span <= 0s { return 1.0 }
  reached = @stages.after(span)
  var risk = @walkout_rates[reached] * (span - @stages.start(reached)).float_seconds()
  for stage in 0..reached { risk += @walkout_rates[stage] * @stages.seconds_in(stage) }
  (-risk).exp()
}

// Whether nothing has changed but who has been put back.
pub spec fn Patience.has_same_lessons(self, before: Patience<Id>) -> Bool {
  identical(self, Patience { ..before, put_back_at: @put_back_at })
}
