// The tolerances that a schedule can choose from, and whom each of them brings into reach.

import ./roster { Gap }
import ./scale { Scale }

// A rung's band is the gaps that it allows and the rung below doesn't. From the middle of some
// region, the band of `rung` covers this share of the positions in `region`.
pub data Overlap { rung: Size, region: Size, share: F64 }

pub type Ladder {
  pub readonly tolerances: List<Int>,          // By rung, from 0 up to the hard limit.
  pub readonly mean_gaps: List<F64>,           // By rung, the middle of its band.
  pub readonly overlaps: List<List<Overlap>>,  // By the region that they're seen from.
}

// Each rung is about a tenth wider than the last, which is as well as the rates are known.
pub fn Ladder.new(hard_limit: Gap, scale: Scale) -> Ladder {
  var bands: List<(Int, Int)> = [(0, 0)], top = 0
  while top < hard_limit {
    decreases hard_limit - top

    next = min(top + max(top / 10, 1), hard_limit)
    bands.push((top + 1, next))
    top = next
  }

  Ladder {
    tolerances: bands.map(((_, widest)) => widest),
    mean_gaps: bands.map(((narrowest, widest)) => F64(narrowest + widest) / 2.0),
    overlaps: List.filled_by(scale.region_count(), region => overlaps_from(region, scale, bands)),
  }
}

fn overlaps_from(home: Int, scale: Scale, bands: [(Int, Int)]) -> List<Overlap> {
  middle = (scale.lowest_in(home) + scale.highest_in(home)) / 2
  var overlaps = List<Overlap>()
  for rung, (narrowest, widest) in bands {
    // A gap of 0 is only counted on the upper side.
    below = (middle - widest, middle - max(narrowest, 1))
    for (low, high) in [below, (middle + narrowest, middle + widest)] {
      for region in scale.region_of(low)..=scale.region_of(high) {
        (lowest, highest) = (scale.lowest_in(region), scale.highest_in(region))
        covered = min(high, highest) - max(low, lowest) + 1
        if covered <= 0 { continue }
        overlaps.push(Overlap { rung, region, share: F64(covered) / F64(highest - lowest + 1) })
      }
    }
  }

  overlaps
}

pub fn Ladder.top(self) -> Size { @tolerances.size - 1 }
