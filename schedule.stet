// How one region's acceptable gap widens with waiting.

import ./stages { Stages, last_stage }

// Once a party has waited for `after`, it accepts a gap of up to `tolerance`.
pub data Step { after: Duration, tolerance: Int }

// The first step is at 0s, and each of the others is later and wider than the one before.
pub data Schedule { steps: List<Step> }

// Makes a schedule from a tolerance for each stage, with a step wherever that grows.
pub fn from_stages(stages: Stages, tolerances: [Int]) -> Schedule {
  require tolerances.size <= last_stage + 1

  var steps = List<Step>()
  for stage, tolerance in tolerances {
    if steps.last() is some(last) and last.tolerance >= tolerance { continue }
    steps.push(Step { after: stages.start(stage), tolerance })
  }

  Schedule { steps }
}

// Returns the gap that the schedule allows after a wait.
pub fn Schedule.tolerance_after(self, waited: Duration) -> Int {
  reached = @steps.partition_point(step => step.after <= waited)
  if reached == 0 { 0 } else { @steps[reached - 1].tolerance }
}
