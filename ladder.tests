import ./party { farthest }

test "rungs rise from 0 to the hard limit" {
  hard_limit = each(0, 1, 300, 2 * farthest)
  ladder = Ladder.new(hard_limit, Scale.new(-farthest, farthest, 3))
  expect ladder.tolerances[0] == 0 and ladder.tolerances[ladder.top()] == hard_limit
  for rung in 1..=ladder.top() { expect ladder.tolerances[rung - 1] < ladder.tolerances[rung] }
}

test "the bands cover each position within the limit once" (limit: u8, highest: u8, regions: u8) {
  scale = Scale.new(0, highest, Int(regions) % 8 + 1)
  ladder = Ladder.new(limit, scale)
  for home, overlaps in ladder.overlaps {
    middle = (scale.lowest_in(home) + scale.highest_in(home)) / 2
    for region in 0..scale.region_count() {
      (low, high) = (scale.lowest_in(region), scale.highest_in(region))
      var in_reach = 0
      for position in low..=high { in_reach += Int((position - middle).abs() <= limit) }
      share = overlaps.filter(overlap => overlap.region == region).sum(overlap => overlap.share)
      expect (share * F64(high - low + 1) - F64(in_reach)).abs() < 1e-9
    }
  }
}

test "a rung's mean gap is the mean of the gaps that it adds" {
  ladder = Ladder.new(300, Scale.new(0, 9, 1))
  expect ladder.mean_gaps[0] == 0.0
  for rung in 1..=ladder.top() {
    (below, widest) = (ladder.tolerances[rung - 1], ladder.tolerances[rung])
    gaps = List.filled_by(widest - below, at => F64(widest - at))
    expect ladder.mean_gaps[rung] == gaps.sum() / F64(gaps.size)
  }
}
