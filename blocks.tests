const start = MonotonicTime.distant_past()

test "blocks that are over are dropped, and no others" {
  var blocks = Blocks<Int>.new()
  blocks.add(-1, -2, none, start)
  for second in 0..2000 {
    now = start + 1s * second
    blocks.add(second, second + 1, 10s + 1us, now)
    for id in max(second - 10, 0)..=second { expect blocks.has(id + 1, id, now) }

    // There are 12 in force, with two entries each.
    expect blocks.has(-1, -2, now) and blocks.last_instants.size <= 2 * 24
  }
}

test "a block that's renewed or removed leaves nothing behind" {
  var blocks = Blocks<Int>.new()
  for second in 0..100 { blocks.add(1, 2, 1h, start + 1s * second) }
  expect blocks.last_instants.size == 2
  blocks.remove(2, 1)
  expect blocks.last_instants.is_empty()
}
