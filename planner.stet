// Chooses each region's schedule, from the arrival rates and the walkout rates.
//
// A party should accept a gap when that's no worse than what it can expect from holding out. So
// costs are measured in gaps, and the tolerance at each stage follows the expected cost of waiting
// on, which is worked out backward from the last stage.
//
// What a party can expect depends on its neighbors' schedules too, since they have to accept it and
// still be there when they do. So the regions answer each other's schedules for several passes.

import ./ladder { Ladder, Overlap }
import ./stages { Stages, last_stage, long_stage }

// After the first, each pass moves halfway to its answer, because whole moves overshoot and swing
// back.
const passes = 7

// A party that waits on is also a partner for someone else, so the pool as a whole gains if each is
// a little choosier than it would be for its own sake. This share was tuned with trial/.
const accepted_share = 0.8

pub data Conditions {
  ladder: read Ladder,
  stages: read Stages,
  arrival_rates: [F64],  // By region.
  walkout_rates: [F64],  // By stage.
  walkout_cost: F64,     // In matches at the hard limit.
} where arrival_rates.size == ladder.overlaps.size and walkout_rates.size == last_stage + 1

// The willing partners that a party finds within some tolerance.
pub data Offers {
  rate: F64 = 0.0,      // How many come along each second.
  gap_rate: F64 = 0.0,  // The same, with each weighted by its gap.
  waiting: F64 = 0.0,   // How many are already there, on average.
}

// What one arrival offers, on average, to a partner whose gap is in some rung's band.
pub data Supply {
  chance: F64,   // That it stays until it accepts that gap, and then takes that partner.
  seconds: F64,  // How long it goes on waiting once it accepts that gap.
}

fn Supply.halfway_to(self, other: Supply) -> Supply {
  Supply { chance: (@chance + other.chance) / 2.0, seconds: (@seconds + other.seconds) / 2.0 }
}

// What a region's parties will accept, and so what they offer to others.
pub data Plan {
  rungs: List<Size>,       // By stage. They never fall, and they reach the top by the long wait.
  supplies: List<Supply>,  // By rung.
} where rungs.size == last_stage + 1

// The plan for a region that expects nobody, and so accepts any gap at once.
pub fn Plan.widest(ladder: Ladder) -> Plan {
  claim result.fits(ladder)

  Plan {
    rungs: List.filled(last_stage + 1, ladder.top()),
    supplies: List.filled(ladder.top() + 1, Supply { chance: 1.0, seconds: 0.0 }),
  }
}

// Returns a plan for each region, which is the best for a party in the middle of it.
pub fn plan(conditions: Conditions) -> List<Plan> {
  claim covers(result, conditions)

  // The first pass answers partners who accept anything, and then replaces that guess whole. Any
  // part of it that was kept would turn a busy crowd nearby into a stream of willing partners.
  var plans = List.filled(conditions.arrival_rates.size, Plan.widest(conditions.ladder))
  for pass in 0..passes {
    plans = List.filled_by(
      plans.size,
      region => best_reply(region, conditions, plans, is_first: pass == 0),
    )
  }

  plans
}

// Returns a region's next plan, in answer to the present ones.
fn best_reply(region: Int, conditions: Conditions, plans: [Plan], is_first: Bool) -> Plan {
  proved require 0 <= region < plans.size and covers(plans, conditions)

  claim result.fits(conditions.ladder)

  offers = offers_through(conditions.ladder.overlaps[region], conditions, plans)
  rungs = best_rungs(conditions, offers)
  var supplies = copy plans[region].supplies
  for rung, supply in supply_from(conditions, rungs, offers) {
    supplies[rung] = if is_first { supply } else { supplies[rung].halfway_to(supply) }
  }

  Plan { rungs, supplies }
}

// Returns the offers at each rung, including the rungs below, for a party with these overlaps.
pub fn offers_through(overlaps: [Overlap], conditions: Conditions, plans: [Plan]) -> List<Offers> {
  proved require covers(plans, conditions)
  proved require every overlap in overlaps {
    overlap.rung < conditions.ladder.tolerances.size and overlap.region < plans.size
  }

  claim result.size == conditions.ladder.tolerances.size

  var offers = List.filled(conditions.ladder.top() + 1, Offers {})
  for overlap in overlaps {
    arriving = conditions.arrival_rates[overlap.region] * overlap.share
    supply = plans[overlap.region].supplies[overlap.rung]
    offers[overlap.rung].rate += arriving * supply.chance
    offers[overlap.rung].waiting += arriving * supply.seconds
  }

  var total = Offers {}
  for rung, edit band in offers {
    total.rate += band.rate
    total.gap_rate += band.rate * conditions.ladder.mean_gaps[rung]
    total.waiting += band.waiting
    band = total
  }

  offers
}

// Returns the offers for an overdue party, which can take anyone within the hard limit, willing or
// not. Only forecasts use these, since no schedule is changed for an overdue party's sake.
pub fn overdue_offers(overlaps: [Overlap], conditions: Conditions, plans: [Plan]) -> Offers {
  proved require covers(plans, conditions)
  proved require every overlap in overlaps { overlap.region < plans.size }

  var offers = Offers {}
  for overlap in overlaps {
    arriving = conditions.arrival_rates[overlap.region] * overlap.share
    offers.rate += arriving

    // An arrival accepts the lowest rung for all of its wait.
    offers.waiting += arriving * plans[overlap.region].supplies[0].seconds
  }

  offers
}

// Partners who are already waiting don't affect the choice. One comes into reach just as its gap
// nears the cost of holding out, so taking it gains little.
fn best_rungs(conditions: Conditions, offers: [Offers]) -> List<Size> {
  require offers.size == conditions.ladder.tolerances.size

  claim result.size == last_stage + 1 and result.all(rung => rung < offers.size)
  claim result[long_stage] == conditions.ladder.top()

  ladder = conditions.ladder
  walkout = conditions.walkout_cost * F64(ladder.tolerances[ladder.top()])
  var rungs = List.filled(last_stage + 1, ladder.top()), later_cost = walkout
  for stage in reverse 0..last_stage {
    seconds = conditions.stages.seconds_in(stage)
    walkouts = conditions.walkout_rates[stage] * seconds
    unmatched = later_cost + delay_cost(conditions, stage) + walkouts * walkout
    outlook = Outlook { seconds, cost: unmatched, weight: 1.0 + walkouts }

    if stage < long_stage {
      var rung = 0
      while rung < ladder.top() {
        if ladder.mean_gaps[rung + 1] >= accepted_share * outlook.cost_with(offers[rung]) { break }
        rung += 1
      }

      rungs[stage] = rung
    }

    later_cost = outlook.cost_with(offers[rungs[stage]])
  }

  // The outlook can improve, as after a stage in which many leave, but a tolerance can't shrink.
  for stage in 1..long_stage { rungs[stage] = max(rungs[stage], rungs[stage - 1]) }
  rungs
}

// A stage ends in the next stage, a walkout or a match. Its expected cost is the mean of theirs,
// weighted by how many of each would happen in it. This holds the sums for the first two.
data Outlook { seconds: F64, cost: F64, weight: F64 }

fn Outlook.cost_with(self, offers: Offers) -> F64 {
  (@cost + offers.gap_rate * @seconds) / (@weight + offers.rate * @seconds)
}

// A wait costs the hard limit times the square of its length in long waits.
fn delay_cost(conditions: Conditions, stage: Int) -> F64 {
  require 0 <= stage < last_stage

  stages = conditions.stages
  from = stages.start(stage).float_seconds() / stages.long_seconds()
  to = stages.start(stage + 1).float_seconds() / stages.long_seconds()
  F64(conditions.ladder.tolerances[conditions.ladder.top()]) * (to * to - from * from)
}

// Follows the arrivals in one region through their rungs, and returns what they supply at each.
fn supply_from(conditions: Conditions, rungs: [Size], by_rung: [Offers]) -> List<Supply> {
  proved require rungs.size == last_stage + 1 and rungs.all(rung => rung < by_rung.size)

  claim result.size <= by_rung.size

  var supplies = List<Supply>(), remaining = 1.0, seen = 0.0, seconds = 0.0
  for stage, rung in rungs {
    offers = by_rung[rung]
    if rung >= supplies.size {
      // A party that finds several partners takes only one of them.
      found = offers.waiting - seen
      taken = chance_of_any(found)
      chance = if found > 0.0 { remaining * taken / found } else { remaining }
      supplies.grow_to(rung + 1, Supply { chance, seconds: -seconds })
      remaining *= 1.0 - taken
      seen = offers.waiting
    }

    leaving = offers.rate + conditions.walkout_rates[stage]
    span = if stage == last_stage { F64.infinity() } else { conditions.stages.seconds_in(stage) }
    gone = -remaining * (-leaving * span).expm1()
    seconds += gone / leaving
    remaining -= gone
  }

  // Each supply began with the time before its rung taken off, so this leaves the time after.
  for edit supply in supplies { supply.seconds += seconds }
  supplies
}

// The chance that a stretch of the scale has anyone waiting in it, given the average number there.
// Waiting parties are more evenly spread than random ones, since close neighbors pair off. This
// curve lies between the random case, 1 - e^-x, and the perfectly even one, min(x, 1).
pub fn chance_of_any(average: F64) -> F64 { average.tanh() }

// Whether a plan has a supply for each rung of a ladder, stays on it, and tops it by the long wait.
pub spec fn Plan.fits(self, ladder: Ladder) -> Bool {
  @supplies.size == ladder.tolerances.size
    and @rungs.all(rung => rung <= ladder.top())
    and @rungs[long_stage] == ladder.top()
}

// Whether there's a fitting plan for each region.
pub spec fn covers(plans: [Plan], conditions: Conditions) -> Bool {
  plans.size == conditions.arrival_rates.size
    and every made in plans { made.fits(conditions.ladder) }
}
