// Compares the pool with fixed schedules, on simulated crowds.

import ./crowd { Crowd, Learning }

// Returns the lowest cost of 40 fixed schedules, chosen with hindsight for these very visitors.
fn best_fixed_cost(visitors: [crowd.Visitor]) -> F64 {
  var best = F64.infinity()
  for first in [0, 3, 6, 12, 25, 50, 100, 200] {
    for ramp in [10s, 30s, 1m, 2m, 5m] { best = min(best, crowd.fixed_cost(first, ramp, visitors)) }
  }

  best
}

fn main() {
  trials = [
    ("very thin", Crowd { rates: [0.03], phase: 48h, patience: 1m }),
    ("thin", Crowd { rates: [0.2], phase: 10h, patience: 1m }),
    ("steady", Crowd { rates: [2.0], phase: 2h, patience: 1m }),
    ("impatient", Crowd { rates: [2.0], phase: 2h, patience: 10s }),
    ("patient", Crowd { rates: [2.0], phase: 2h, patience: 1h }),
    ("busy", Crowd { rates: [30.0], phase: 15m, patience: 1m }),
    ("changing", Crowd { rates: [0.3, 1.0, 10.0, 3.0, 0.1, 0.5], phase: 20m, patience: 1m }),
  ]

  Console.print("crowd       learned  best fixed  25 + 5/s")
  for (name, people) in trials {
    visitors = people.visitors(1)
    var lobby = Learning.new()
    learned = crowd.mean_cost(crowd.play(edit lobby, visitors))
    costs = [learned, best_fixed_cost(visitors), crowd.fixed_cost(25, 1m, visitors)]
    Console.print(name.pad_end(9) + costs.map(cost => cost.to_fixed(1).pad_start(10)).join(""))
  }
}
