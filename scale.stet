// The range of positions, cut into regions of nearly equal width.

import ./roster { Position }

// Region i runs from `edges[i]` up to, but not including, `edges[i + 1]`.
pub type Scale { edges: List<Int> } where edges.size >= 2

// If there are fewer positions than regions, each position gets one region.
pub fn Scale.new(lowest: Position, highest: Position, regions: Int) -> Scale {
  require lowest <= highest, regions >= 1

  span = highest - lowest + 1
  count = min(regions, span)
  Scale { edges: List.filled_by(count + 1, i => lowest + Int(i128(span) * i / count)) }
}

pub fn Scale.region_count(self) -> Size { @edges.size - 1 }
pub fn Scale.lowest_in(self, region: Int) -> Int { @edges[region] }
pub fn Scale.highest_in(self, region: Int) -> Int { @edges[region + 1] - 1 }

// Returns the region that holds a position. For one that's off the scale, it's the nearest region.
pub fn Scale.region_of(self, position: Int) -> Size {
  claim result < @region_count()

  @edges[1..@edges.size - 1].partition_point(edge => edge <= position)
}
