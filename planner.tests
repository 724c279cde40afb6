import ./scale { Scale }

// Returns each region's tolerances by stage. There are 150 positions to a region, the hard limit is
// 300 and the long wait is a minute.
fn planned(
  arrival_rates: [F64],
  patience: F64 = 120.0,
  walkout_cost: F64 = 2.0,
) -> List<List<Int>> {
  ladder = Ladder.new(300, Scale.new(0, 150 * arrival_rates.size - 1, arrival_rates.size))
  stages = Stages.new(1m)
  walkout_rates = List.filled(last_stage + 1, 1.0 / patience)
  plans = plan(Conditions { ladder, stages, arrival_rates, walkout_rates, walkout_cost })
  plans.map(each_plan => each_plan.rungs.map(rung => ladder.tolerances[rung]))
}

test "with nobody to hold out for, the hard limit applies at once" {
  expect planned([0.0; 3]).all(tolerances => tolerances[0] == 300)
}

test "a busier crowd holds out for closer matches" {
  starts = [0.003, 0.03, 0.3, 3.0, 30.0].map(rate => planned([rate; 5])[2][0])
  for i in 1..starts.size { expect starts[i] < starts[i - 1] }
}

test "each region has its own schedule" {
  plans = planned([2.0, 2.0, 2.0, 0.02, 0.02, 0.02, 0.02])
  for stage in 0..long_stage { expect 3 * plans[1][stage] < plans[5][stage] }
}

test "impatience and costly walkouts each widen a schedule" {
  usual = planned([0.2; 5])[2]
  wider = each(planned([0.2; 5], patience: 10.0)[2], planned([0.2; 5], walkout_cost: 20.0)[2])
  for stage in 0..long_stage { expect wider[stage] > usual[stage] }
}

test "any plan only widens, and reaches the hard limit by the long wait" (
  crowd: [u8; 3],
  patience: u8,
  walkout_cost: u8,
) {
  rates = crowd.map(level => if level == 0 { 0.0 } else { 1.1.powi(Int(level) - 128) })
  for tolerances in planned(rates, 1.1.powi(Int(patience) - 100), F64(walkout_cost)) {
    expect tolerances.is_sorted() and tolerances[long_stage] == 300
  }
}
