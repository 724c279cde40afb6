// The range of positions, cut into regions of nearly equal width.

import ./party { Position, farthest }

type Edge = Int where -farthest <= it <= farthest + 1

// Region i runs from `edges[i]` up to, but not including, `edges[i + 1]`.
pub type Scale { edges: List<Edge> } where edges.size >= 2
  claim every j in 0..@edges.size {
    every i in 0..j { @edges[i] < @edges[j] }
  }

// If there are fewer positions than regions, each position gets one region.
pub fn Scale.new(lowest: Position, highest: Position, regions: Int) -> Scale {
  require lowest <= highest, regions >= 1

  claim result.region_count() == min(regions, highest - lowest + 1)
  claim result.lowest_in(0) == lowest and result.highest_in(result.region_count() - 1) == highest

  span = highest - lowest + 1
  count = min(regions, span)

  Scale { edges: List.filled_by(count + 1, i => lowest + Int(i128(span) * i / count)) }
}

pub fn Scale.region_count(self) -> Size { @edges.size - 1 }

pub fn Scale.lowest_in(self, region: Int) -> Int {
  require 0 <= region < @region_count()

  @edges[region]
}

pub fn Scale.highest_in(self, region: Int) -> Int {
  require 0 <= region < @region_count()

  @edges[region + 1] - 1
}

// Returns the region that holds a position. For one that's off the scale, it's the nearest region.
pub fn Scale.region_of(self, position: Int) -> Size {
  claim result < @region_count()
  claim result == 0 or @lowest_in(result) <= position
  claim result == @region_count() - 1 or position <= @highest_in(result)

  @edges[1..@edges.size - 1].partition_point(edge => edge <= position)
}
