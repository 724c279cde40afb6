// The tolerances that a schedule can choose from, and whom each of them brings into reach.

import ./party { Gap, Position }
import ./scale { Scale }

// A rung's band is the gaps that it allows and the rung below doesn't. From some position, the
// band of `rung` covers this share of the positions in `region`.
pub data Overlap { rung: Size, region: Size, share: F64 }

pub type Ladder {
  pub readonly tolerances: List<Int>,          // By rung, from 0 up to the hard limit.
  pub readonly mean_gaps: List<F64>,           // By rung, the middle of its band.
  pub readonly overlaps: List<List<Overlap>>,  // From the middle of each region.
  pub readonly scale: Scale,
  bands: List<(Gap, Gap)>,
}
  where tolerances.size >= 1
    and mean_gaps.size == tolerances.size
    and bands.size == tolerances.size
    and overlaps.size == scale.region_count()
  claim every seen in @overlaps {
    every overlap in seen {
      overlap.rung < @tolerances.size and overlap.region < @overlaps.size
    }
  }
  claim every tolerance in @tolerances { 0 <= tolerance <= @tolerances[@tolerances.size - 1] }

// Each rung is about a tenth wider than the last, which is as well as the rates are known.
pub fn Ladder.new(hard_limit: Gap, scale: Scale) -> Ladder {
  claim result.overlaps.size == scale.region_count()
  claim result.tolerances[result.top()] == hard_limit

  var bands: List<(Gap, Gap)> = [(0, 0)], top = 0
  while top < hard_limit {
    invariant 0 <= top <= hard_limit and bands.size >= 1 and bands[bands.size - 1].1 == top
    invariant every band in bands { band.1 <= top }
    decreases hard_limit - top

    next = min(top + max(top / 10, 1), hard_limit)
    bands.push((top + 1, next))
    top = next
  }

  Ladder {
    tolerances: bands.map(((_, widest)) => widest),
    mean_gaps: bands.map(((narrowest, widest)) => F64(narrowest + widest) / 2.0),
    overlaps: List.filled_by(scale.region_count(), region => {
      overlaps_from((scale.lowest_in(region) + scale.highest_in(region)) / 2, scale, bands)
    }),
    bands,
    scale,
  }
}

pub fn Ladder.overlaps_at(self, position: Position) -> List<Overlap> {
  overlaps_from(position, @scale, @bands)
}

fn overlaps_from(here: Position, scale: Scale, bands: [(Gap, Gap)]) -> List<Overlap> {
  claim every overlap in result {
    overlap.rung < bands.size and overlap.region < scale.region_count()
  }

  var overlaps = List<Overlap>()
  for rung, (narrowest, widest) in bands {
    // A gap of 0 is only counted on the upper side.
    below = (here - widest, here - max(narrowest, 1))
    for (low, high) in [below, (here + narrowest, here + widest)] {
      for region in scale.region_of(low)..=scale.region_of(high) {
        (lowest, highest) = (scale.lowest_in(region), scale.highest_in(region))
        covered = min(high, highest) - max(low, lowest) + 1
        if covered <= 0 { continue }
        overlaps.push(Overlap { rung, region, share: F64(covered) / F64(highest - lowest + 1) })
      }
    }
  }

  overlaps
}

pub fn Ladder.top(self) -> Size { @tolerances.size - 1 }
