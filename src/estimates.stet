// The fits of a batch's shapes, side by side.
import ./catalogues { Batch, Slack }
import ./fits { Fit, area_weight, edge_weight, least_burden }
import ./vectors { LaneBits, Lanes, bits_where, lanes_of }

// No shape has more matches than this, or fewer strays. A lane that has no shape has no matches.
pub data Estimate {
  matches: Lanes,
  strays: Lanes,
  edges: Lanes,
  splits: Lanes,
  is_field: Bool,
  slack: Slack,
}

const lane_numbers: Lanes = lanes_of(k => u16(k))

// Clears the lanes that have no shape.
pub inline fn only_in(batch: Batch, counts: Lanes) -> Lanes {
  lanes_of(k => if lane_numbers[k] < batch.size { counts[k] } else { 0 })
}

// These are whole numbers below 2^24, so they're exact.
pub inline fn Estimate.merit(self, k: Size) -> F32 {
  weight: F32 = if @is_field { 1.0 } else { F32(area_weight) }
  F32(edge_weight * i32(@edges[k])) + weight * F32(i32(@matches[k]))
}

pub inline fn Estimate.burden(self, k: Size) -> F32 {
  F32(least_burden + i32(@splits[k]) + i32(@strays[k]))
}

// A bit for each shape that may save coats.
pub inline fn Estimate.savers(self) -> LaneBits {
  savers = bits_where(k => @matches[k].saturating_sub(@strays[k]) > 1)
  if not @is_field { return savers }
  savers & bits_where(k => i32(@strays[k]) <= i32(@slack) * i32(@edges[k]))
}

// A bit for each of those that may have a score of at least `bar`.
pub inline fn Estimate.contenders(self, bar: F32) -> LaneBits {
  savers = @savers()
  if savers == 0 { 0 } else { savers & bits_where(k => @merit(k) >= bar * @burden(k)) }
}

// Scores are compared with a bar as F32s. One that's this far below a score allows for rounding.
pub fn bar_for(score: F64) -> F32 { F32(score * 0.99999) }

// The lane with the highest score, among those that have a bit in `lanes`. A tie goes to the first,
// or else to the last. The estimate has to be exact.
pub fn Estimate.best(self, lanes: LaneBits, prefers_last: Bool) -> (Size, Fit) {
  require lanes != 0

  var unseen = lanes, best = 0, best_merit = -1, best_burden = 1
  while unseen != 0 {
    k = unseen.trailing_zeros()
    unseen &= unseen - 1
    (merit, burden) = (@fit(k).merit(), @fit(k).burden())
    if merit * best_burden + Int(prefers_last) > best_merit * burden {
      (best, best_merit, best_burden) = (k, merit, burden)
    }
  }

  (best, @fit(best))
}

inline fn Estimate.fit(self, k: Size) -> Fit {
  Fit {
    matches: @matches[k],
    strays: @strays[k],
    edges: @edges[k],
    splits: @splits[k],
    is_field: @is_field,
  }
}
