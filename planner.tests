import ./scale { Scale }

// Returns each region's tolerances by stage. There are 150 positions to a region, the hard limit is
// 300 and the long wait is a minute.
fn planned(
  arrival_rates: [F64],
  patience: F64 = 120.0,
  walkout_cost: F64 = 2.0,
) -> List<List<Int>> {
  ladder = Ladder.new(300, Scale.new(0, 150 * arrival_rates.size - 1, arrival_rates.size))
  stages = Stages.new(1m)
  walkout_rates = List.filled(last_stage + 1, 1.0 / patience)
  plans = plan(Conditions { ladder, stages, arrival_rates, walkout_rates, walkout_cost })
  plans.map(each_plan => each_plan.rungs.map(rung => ladder.tolerances[rung]))
}

test "with nobody to hold out for, the hard limit applies at once" {
  expect planned([0.0; 3]).all(tolerances => tolerances[0] == 300)
}

test "a busier crowd holds out for closer matches" {
  starts = [0.003, 0.03, 0.3, 3.0, 30.0].map(rate => planned([rate; 5])[2][0])
  for i in 1..starts.size { expect starts[i] < starts[i - 1] }
}

test "each region has its own schedule" {
  plans = planned([2.0, 2.0, 2.0, 0.02, 0.02, 0.02, 0.02])
  for stage in 0..long_stage { expect 3 * plans[1][stage] < plans[5][stage] }
}

test "impatience and costly walkouts each widen a schedule" {
  usual = planned([0.2; 5])[2]
  wider = each(planned([0.2; 5], patience: 10.0)[2], planned([0.2; 5], walkout_cost: 20.0)[2])
  for stage in 0..long_stage { expect wider[stage] > usual[stage] }
}

test "any plan only widens, and reaches the hard limit by the long wait" (
  crowd: [u8; 3],
  patience: u8,
  walkout_cost: u8,
) {
  rates = crowd.map(level => if level == 0 { 0.0 } else { 1.1.powi(Int(level) - 128) })
  for tolerances in planned(rates, 1.1.powi(Int(patience) - 100), F64(walkout_cost)) {
    expect tolerances.is_sorted() and tolerances[long_stage] == 300
  }
}

test "offers come from each neighbor's own arrivals, as far as they're willing" {
  // Each position is a region, and a gap of 1 reaches the one on either side.
  ladder = Ladder.new(1, Scale.new(0, 2, 3))
  stages = Stages.new(1m)
  (arrival_rates, walkout_rates) = ([1.0, 10.0, 100.0], List.filled(last_stage + 1, 0.1))
  conditions = Conditions { ladder, stages, arrival_rates, walkout_rates, walkout_cost: 2.0 }
  supplies: List<List<Supply>> = [
    [Supply { chance: 1.0, seconds: 9.0 }, Supply { chance: 0.5, seconds: 2.0 }],
    [Supply { chance: 1.0, seconds: 3.0 }, Supply { chance: 0.75, seconds: 7.0 }],
    [Supply { chance: 1.0, seconds: 9.0 }, Supply { chance: 0.25, seconds: 4.0 }],
  ]

  plans = supplies.map(supplied => Plan { ..Plan.widest(ladder), supplies: supplied })
  expect offers_through(ladder.overlaps[1], conditions, plans) == [
    Offers { rate: 10.0, gap_rate: 0.0, waiting: 30.0 },
    Offers { rate: 10.0 + 0.5 + 25.0, gap_rate: 0.5 + 25.0, waiting: 30.0 + 2.0 + 400.0 },
  ]

  // An overdue party doesn't need them to be willing.
  expect overdue_offers(ladder.overlaps[1], conditions, plans)
    == Offers { rate: 1.0 + 10.0 + 100.0, waiting: 9.0 + 30.0 + 900.0 }
}

test "an arrival supplies a gap only from the time that it accepts that gap" {
  // It finds nobody and widens at 1m. It lasts 100 s on average until then, and 10 s after.
  ladder = Ladder.new(1, Scale.new(0, 9, 1))
  stages = Stages.new(1m)
  walkout_rates =
    List.filled_by(last_stage + 1, stage => if stage < long_stage { 0.01 } else { 0.1 })
  rungs = List.filled_by(last_stage + 1, stage => Size(Int(stage >= long_stage)))
  conditions = Conditions { ladder, stages, arrival_rates: [0.0], walkout_rates, walkout_cost: 2.0 }
  supplies = supply_from(conditions, rungs, [Offers {}, Offers {}])

  lasting = (-0.6).exp()
  expect supplies[0].chance == 1.0 and (supplies[1].chance - lasting).abs() < 1e-9
  expect (supplies[0].seconds - (100.0 * (1.0 - lasting) + 10.0 * lasting)).abs() < 1e-9
  expect (supplies[1].seconds - 10.0 * lasting).abs() < 1e-9
}
