// Predicts a party's wait, by following it through its region's plan and the offers at its
// position.

import ./ladder { Ladder }
import ./party { Position }
import ./planner { Conditions, Offers, Plan, chance_of_any, covers }
import ./stages { last_stage, long_stage }

// In long waits. A longer mean only shows how far the pool has forgotten its last arrivals.
const longest_mean = 100

// Both waits are from now, for a party that doesn't give up. They're none if the pool knows of
// nobody who could end them, or if the mean would be over 100 long waits. All three parts are none
// until 20 parties have arrived.
pub data Forecast {
  mean_wait: Duration?,
  nine_in_ten: Duration?,  // Nine in ten such parties are matched within this time.
  // From 0 to 1, that a party of ordinary patience is matched before it leaves.
  match_chance: F64?,
}

pub const too_soon = Forecast { mean_wait: none, nine_in_ten: none, match_chance: none }
pub const at_once = Forecast { mean_wait: 0s, nine_in_ten: 0s, match_chance: 1.0 }

// Whom a forecast is for. A newcomer has yet to look for a partner. A party that's waiting has
// looked, and found nobody within its tolerance.
pub type Subject = newcomer | waiting(Progress)
pub data Progress { waited: Duration, tolerance: Int }

// A party follows its region's plan, but who is in reach depends on just where it is.
pub fn predict(
  subject: Subject,
  position: Position,
  conditions: Conditions,
  plans: [Plan],
) -> Forecast {
  proved require covers(plans, conditions) and subject.fits(conditions.ladder)

  claim result.match_chance is not none and result.is_within(conditions.stages.start(long_stage))

  overlaps = conditions.ladder.overlaps_at(position)
  by_rung = planner.offers_through(overlaps, conditions, plans)
  overdue = planner.overdue_offers(overlaps, conditions, plans)
  follow(subject, conditions, plans[conditions.ladder.scale.region_of(position)], by_rung, overdue)
}

// Follows a party through a plan. The offers are `by_rung` until the long wait, and `overdue` from
// then on.
pub fn follow(
  subject: Subject,
  conditions: Conditions,
  plan: Plan,
  by_rung: [Offers],
  overdue: Offers,
) -> Forecast {
  proved require plan.fits(conditions.ladder) and subject.fits(conditions.ladder)
  require by_rung.size == conditions.ladder.tolerances.size

  claim result.match_chance is not none and result.is_within(conditions.stages.start(long_stage))

  stages = conditions.stages
  (waited, tolerance) = match subject {
    :newcomer => (0s, 0)
    :waiting(progress) => (progress.waited, progress.tolerance)
  }

  // The party may be ahead of the plan, if that has tightened or the party has been moved.
  held = conditions.ladder.tolerances.partition_point(allowed => allowed < tolerance)
  has_tried_all = waited >= stages.start(long_stage) and held == conditions.ladder.top()
  looked_at = if has_tried_all { overdue } else { by_rung[held] }
  var seen = if subject is :newcomer { 0.0 } else { looked_at.waiting }
  var course = Course {}
  for stage in stages.after(waited)..=last_stage {
    offers = if stage >= long_stage { overdue } else { by_rung[max(plan.rungs[stage], held)] }
    course.look_around(chance_of_any(offers.waiting - seen))
    seen = offers.waiting

    seconds = if stage == last_stage {
      F64.infinity()
    } else {
      (stages.start(stage + 1) - max(stages.start(stage), waited)).float_seconds()
    }

    course.wait(seconds, offers.rate, conditions.walkout_rates[stage])
  }

  match_chance = min(course.matched, 1.0)  // Rounding can take the sum just past 1.
  longest = stages.start(long_stage) * longest_mean
  if Duration.from_float_seconds(course.mean_seconds) is some(mean_wait) and mean_wait <= longest {
    Forecast { mean_wait, nine_in_ten: course.nine_in_ten(), match_chance }
  } else {
    Forecast { mean_wait: none, nine_in_ten: none, match_chance }
  }
}

// Whether a party's tolerance is on a ladder.
pub spec fn Subject.fits(self, ladder: Ladder) -> Bool {
  if self is :waiting(progress) {
    progress.tolerance <= ladder.tolerances[ladder.top()]
  } else {
    true
  }
}

// Whether a forecast has no waits, or a mean of at most 100 long waits.
pub spec fn Forecast.is_within(self, long_wait: Duration) -> Bool {
  if @mean_wait is some(wait) { wait <= long_wait * 100 } else { @nine_in_ten is none }
}

// Follows two imagined crowds: one that never gives up, and one of ordinary patience.
type Course {
  seconds: F64 = 0.0,
  steadfast: F64 = 1.0,  // The share of the first crowd that's still waiting.
  mean_seconds: F64 = 0.0,
  tenth_left_at: F64? = none,
  ordinary: F64 = 1.0,  // The share of the second crowd that's still waiting.
  matched: F64 = 0.0,
}

// Widens the tolerance, which has this chance of finding someone who's already there.
fn Course.look_around(edit self, chance: F64) {
  @steadfast *= 1.0 - chance
  if @tenth_left_at is none and @steadfast <= 0.1 { @tenth_left_at = @seconds }

  @matched += @ordinary * chance
  @ordinary *= 1.0 - chance
}

fn Course.wait(edit self, seconds: F64, match_rate: F64, walkout_rate: F64) {
  if @steadfast > 0.0 and match_rate > 0.0 {
    to_tenth = (@steadfast / 0.1).ln() / match_rate
    if @tenth_left_at is none and to_tenth <= seconds { @tenth_left_at = @seconds + to_tenth }

    gone = -@steadfast * (-match_rate * seconds).expm1()
    @mean_seconds += gone / match_rate
    @steadfast -= gone
  } else if @steadfast > 0.0 {
    @mean_seconds += @steadfast * seconds
  }

  leaving = match_rate + walkout_rate
  left = -@ordinary * (-leaving * seconds).expm1()
  @matched += left * match_rate / leaving
  @ordinary -= left
  @seconds += seconds
}

fn Course.nine_in_ten(self) -> Duration? { Duration.from_float_seconds(try @tenth_left_at) }
