import ./scale { Scale }
import ./stages { Stages, long_stage }

// The tolerance is 0 for a minute and then 1, and parties last 10 s on average. Unless `overdue`
// is given, everyone in reach is willing.
fn predicted(
  narrow: Offers,
  wide: Offers,
  subject: Subject = :newcomer,
  overdue: Offers? = none,
) -> Forecast {
  ladder = Ladder.new(1, Scale.new(0, 9, 1))
  stages = Stages.new(1m)
  walkout_rates = List.filled(last_stage + 1, 0.1)
  rungs = List.filled_by(last_stage + 1, stage => Size(Int(stage >= long_stage)))
  conditions = Conditions { ladder, stages, arrival_rates: [0.0], walkout_rates, walkout_cost: 2.0 }
  follow(
    subject,
    conditions,
    Plan { ..Plan.widest(ladder), rungs },
    [narrow, wide],
    overdue else wide,
  )
}

fn waiting(waited: Duration, tolerance: Int) -> Subject { :waiting(Progress { waited, tolerance }) }

fn is_about(wait: Duration?, expected: Duration) -> Bool {
  wait is some(found) and (found - expected).abs() < 1ms
}

test "steady offers give the textbook waits, however long the party has been there" {
  forecast = predicted(Offers { rate: 0.4 }, Offers { rate: 0.4 }, waiting(each(0s, 7s, 1h), 0))
  expect is_about(forecast.mean_wait, 2.5s) and is_about(forecast.nine_in_ten, 5756ms)
  expect forecast.match_chance is some(chance) and (chance - 0.8).abs() < 1e-9
}

test "with no offers, no wait is promised" {
  expect predicted(Offers {}, Offers {})
    == Forecast { mean_wait: none, nine_in_ten: none, match_chance: 0.0 }
}

test "partners who are already there are found on arrival or on widening, but only once" {
  crowded = Offers { waiting: 50.0 }
  expect predicted(crowded, crowded)
    == Forecast { mean_wait: 0s, nine_in_ten: 0s, match_chance: 1.0 }
  expect predicted(crowded, crowded, waiting(0s, 0)).mean_wait is none

  later = predicted(Offers {}, crowded, waiting(45s, 0))
  expect is_about(later.mean_wait, 15s) and is_about(later.nine_in_ten, 15s)
}

test "a party that's ahead of the plan keeps its wider tolerance" {
  expect is_about(predicted(Offers {}, Offers { rate: 1.0 }, waiting(5s, 1)).mean_wait, 1s)
  expect is_about(predicted(Offers {}, Offers { rate: 1.0 }, waiting(5s, 0)).mean_wait, 56s)
}

test "the unwilling are only offered from the long wait on" {
  overdue = Offers { rate: 1.0 }
  forecast = predicted(Offers {}, Offers {}, waiting(5s, each(0, 1)), overdue)
  expect is_about(forecast.mean_wait, 56s) and is_about(forecast.nine_in_ten, 57303ms)
  expect forecast.match_chance is some(chance) and (chance - (-5.5).exp() / 1.1).abs() < 1e-9
}

test "the unwilling who are already there are found at the long wait, but only once" {
  overdue = Offers { waiting: 50.0 }
  expect is_about(predicted(Offers {}, Offers {}, waiting(45s, 1), overdue).mean_wait, 15s)
  expect predicted(Offers {}, Offers {}, waiting(1m, 0), overdue).mean_wait == 0s
  expect predicted(Offers {}, Offers {}, waiting(1m, 1), overdue).mean_wait is none
}

test "a mean of over 100 long waits gives no waits, but still a chance" {
  (told, untold) = (Offers { rate: 1.0 / 5999.0 }, Offers { rate: 1.0 / 6001.0 })
  expect is_about(predicted(told, told).mean_wait, 5999s)
  expect predicted(told, told).nine_in_ten is some(wait) and wait > 100m
  expect predicted(untold, untold)
      is Forecast { mean_wait: none, nine_in_ten: none, match_chance: some(chance) }
    and chance > 0.001
}
