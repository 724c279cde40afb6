// How one region's acceptable gap widens with waiting.

import ./stages { Stages, last_stage }

// Once a party has waited for `after`, it accepts a gap of up to `tolerance`.
pub data Step { after: Duration, tolerance: Int }

// The first step is at 0s, and each of the others is later and wider than the one before.
pub data Schedule { steps: List<Step> }

// Makes a schedule from a tolerance for each stage, with a step wherever that grows.
pub fn from_stages(stages: Stages, tolerances: [Int]) -> Schedule {
  require 1 <= tolerances.size <= last_stage + 1

  claim result.is_widening() and result.steps[0].after == 0s
  claim every step in result.steps { tolerances.has(step.tolerance) }
  claim every stage, tolerance in tolerances { result.allows(tolerance, stages.start(stage)) }

  var steps = List<Step>()
  for stage, tolerance in tolerances {
    invariant if stage == 0 { steps.is_empty() } else { steps.size > 0 and steps[0].after == 0s }
    invariant every step in steps {
      tolerances.has(step.tolerance) and step.after <= stages.start(stage - 1)
    }

    if steps.last() is some(last) and last.tolerance >= tolerance { continue }
    steps.push(Step { after: stages.start(stage), tolerance })
  }

  Schedule { steps }
}

// Returns the gap that the schedule allows after a wait.
pub fn Schedule.tolerance_after(self, waited: Duration) -> Int {
  claim if @is_widening() {
    every step in @steps { step.after > waited or step.tolerance <= result }
  }

  claim result == 0 or any step in @steps { step.after <= waited and step.tolerance == result }

  reached = @steps.partition_point(step => step.after <= waited)
  if reached == 0 { 0 } else { @steps[reached - 1].tolerance }
}

// Whether each step is later and wider than those before it.
pub spec fn Schedule.is_widening(self) -> Bool {
  every j in 0..@steps.size {
    every i in 0..j {
      @steps[i].after < @steps[j].after and @steps[i].tolerance < @steps[j].tolerance
    }
  }
}

// Whether some step has allowed a gap by the end of a wait.
pub spec fn Schedule.allows(self, gap: Int, waited: Duration) -> Bool {
  any step in @steps { step.after <= waited and step.tolerance >= gap }
}
