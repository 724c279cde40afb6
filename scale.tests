import ./party { farthest }

test "regions cover the scale, with no gap or overlap" (lowest: i8, extra: u8, regions: u8) {
  highest = Int(lowest) + extra
  scale = Scale.new(lowest, highest, Int(regions) + 1)
  expect scale.region_count() == Int(min(regions, extra)) + 1

  var next = Int(lowest)
  for region in 0..scale.region_count() {
    expect scale.lowest_in(region) == next and scale.highest_in(region) >= next
    for position in next..=scale.highest_in(region) { expect scale.region_of(position) == region }
    next = scale.highest_in(region) + 1
  }

  expect next == highest + 1
}

test "round scales get round regions" {
  expect Scale.new(0, 3000, 4).edges == [0, 750, 1500, 2250, 3001]
  expect Scale.new(-farthest, farthest, 2).edges == [-farthest, 0, farthest + 1]
}
