// Compares the pool with fixed schedules, and its forecasts with events, on simulated crowds.

import ./crowd { Crowd, Learning }
import ./forecasts

// Returns the lowest cost of 40 fixed schedules, chosen with hindsight for these very visitors.
fn best_fixed_cost(visitors: [crowd.Visitor]) -> F64 {
  var best = F64.infinity()
  for first in [0, 3, 6, 12, 25, 50, 100, 200] {
    for ramp in [10s, 30s, 1m, 2m, 5m] { best = min(best, crowd.fixed_cost(first, ramp, visitors)) }
  }

  best
}

fn print_costs() {
  trials = [
    ("very thin", Crowd { rates: [0.03], phase: 48h, patience: 1m }),
    ("thin", Crowd { rates: [0.2], phase: 10h, patience: 1m }),
    ("steady", Crowd { rates: [2.0], phase: 2h, patience: 1m }),
    ("impatient", Crowd { rates: [2.0], phase: 2h, patience: 10s }),
    ("patient", Crowd { rates: [2.0], phase: 2h, patience: 1h }),
    ("busy", Crowd { rates: [30.0], phase: 15m, patience: 1m }),
    ("changing", Crowd { rates: [0.3, 1.0, 10.0, 3.0, 0.1, 0.5], phase: 20m, patience: 1m }),
  ]

  Console.print("crowd       learned  best fixed  25 + 5/s")
  for (name, people) in trials {
    visitors = people.visitors(1)
    var lobby = Learning.new()
    learned = crowd.mean_cost(crowd.play(edit lobby, visitors))
    costs = [learned, best_fixed_cost(visitors), crowd.fixed_cost(25, 1m, visitors)]
    Console.print(name.pad_end(9) + costs.map(cost => cost.to_fixed(1).pad_start(10)).join(""))
  }
}

fn print_forecasts() {
  Console.print("  arrivals/s  positions | wait told  actual  in 9/10 | matches told  actual")
  for (rate, phase) in [(0.05, 48h), (0.3, 10h), (2.0, 2h), (30.0, 15m)] {
    steadfast = Crowd { rates: [rate], phase, patience: 1000h }.visitors(2)
    hurried = Crowd { rates: [rate], phase, patience: 20s }.visitors(2)
    for (lowest, highest) in [(1200, 1799), (2100, 2549)] {
      waits = forecasts.accuracy(steadfast, lowest, highest)
      matches = forecasts.accuracy(hurried, lowest, highest)
      for at, call in ["forecast", "forecast_at"] {
        figures = [
          (waits[at].predicted_wait, 12),
          (waits[at].actual_wait, 8),
          (waits[at].within_nine_in_ten, 9),
          (matches[at].predicted_matches, 15),
          (matches[at].actual_matches, 8),
        ]

        columns = figures.map(((figure, width)) => figure.to_fixed(2).pad_start(width)).join("")
        Console.print("{rate.to_fixed(2).pad_start(12)}  {lowest}-{highest}{columns}  {call}")
      }
    }
  }
}

fn main() {
  print_costs()
  Console.print("")
  print_forecasts()
}
