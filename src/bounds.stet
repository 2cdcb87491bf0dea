// Limits on how well a batch of shapes can score, which hold even after later peels. They let the
// search pass over most batches without counting anything.
//
// A peel only takes things away. So a shape's merit never rises, and its burden falls by no more
// than the splits and strays that were taken.
import ./estimates { Estimate }
import ./fits { area_weight, least_burden }
import ./vectors { LaneBits, Lanes, bits_where, lane_count, lanes_of }

type Scores = [F32; lane_count]

const hopeless: u16 = 0xffff

// A shape would have to lose at least this many strays before it saved coats.
inline fn excess_of(matches: u16, strays: u16) -> u16 {
  if matches < 2 { hopeless } else { strays.saturating_sub(matches -% 2) }
}

// The bounds for a block's batches, with a lane for each. A batch is stale if it may have changed
// since it was last estimated. No shape in it can score more than its reach over its burden.
pub type Bounds {
  stale: LaneBits,
  bests: Scores,     // the highest score that saves coats, unless it's stale
  ceilings: Scores,  // the highest score that any peels could lead to
  reaches: Scores,
  burdens: Lanes,
  strays: Lanes,  // how much of the burden strays can account for
  excesses: Lanes,
}

// Nothing is known at first of the block's `size` batches.
pub fn Bounds.new(size: Size) -> Bounds {
  var ceilings = [F32(0); lane_count]
  ceilings[..size].fill(F32.infinity())
  zeros = [u16(0); lane_count]
  Bounds {
    stale: LaneBits((1 << size) - 1),
    bests: ceilings,
    ceilings,
    reaches: ceilings,
    burdens: zeros,
    strays: zeros,
    excesses: zeros,
  }
}

pub inline fn Bounds.record(edit self, lane: Size, estimate: Estimate) {
  excesses = lanes_of(k => excess_of(estimate.matches[k], estimate.strays[k]))
  savers = estimate.savers()
  var merits = [F32(0); lane_count], scores = copy merits, saving = copy merits
  for k in 0..lane_count {
    merits[k] = if estimate.matches[k] < 2 { 0.0 } else { estimate.merit(k) }
    scores[k] = merits[k] / estimate.burden(k)
    saving[k] = if (savers >> k) & 1 == 1 { scores[k] } else { 0.0 }
  }

  var burden = u16.max_value(), strays: u16 = 0, excess = hopeless
  for k in 0..lane_count {
    its_burden = estimate.splits[k].saturating_add(estimate.strays[k]).saturating_add(least_burden)
    burden = min(burden, if estimate.matches[k] < 2 { hopeless } else { its_burden })
    strays = max(strays, if estimate.matches[k] < 2 { 0 } else { estimate.strays[k] })
    excess = min(excess, excesses[k])
  }

  @stale &= ~(u32(1) << lane)
  @bests[lane] = highest(saving)
  @ceilings[lane] = highest(merits) / F32(least_burden)
  @reaches[lane] = highest(scores) * F32(i32(burden))
  (@burdens[lane], @strays[lane], @excesses[lane]) = (burden, strays, excess)
}

// Scores aren't negative, so their bits are in the same order as they are.
inline fn highest(scores: Scores) -> F32 {
  var bits: u32 = 0
  for k in 0..lane_count { bits = max(bits, scores[k].bits()) }
  F32.from_bits(bits)
}

// Allows for a peel that may have taken this many splits and strays from each batch in `touched`.
pub inline fn Bounds.loosen(edit self, touched: LaneBits, splits: u16, strays: u16) {
  @stale |= touched
  lost_splits = lanes_of(k => if (touched >> k) & 1 == 1 { splits } else { 0 })
  lost_strays = lanes_of(k => if (touched >> k) & 1 == 1 { strays } else { 0 })
  @burdens = lanes_of(k => {
    @burdens[k].saturating_sub(lost_splits[k]).saturating_sub(min(lost_strays[k], @strays[k]))
  })

  @strays = lanes_of(k => @strays[k].saturating_sub(lost_strays[k]))
  @excesses = lanes_of(k => @excesses[k].saturating_sub(lost_strays[k]))
}

// Allows for a paint that's no longer the field's. Shapes that saved no coats before may do so now.
pub fn Bounds.reweigh(edit self) {
  @stale = vectors.first_lanes(lane_count)
  for k in 0..lane_count {
    @ceilings[k] *= F32(area_weight)
    @reaches[k] *= F32(area_weight)
  }
}

// A bit for each stale batch that may have a shape that saves coats and reaches the bar.
pub inline fn Bounds.stale_contenders(self, bar: F32) -> LaneBits {
  candidates = @stale & bits_where(k => @excesses[k] == 0)
  if candidates == 0 { return 0 }
  candidates & bits_where(k => (@ceilings[k] >= bar) & (@reaches[k] >= bar * F32(i32(@burdens[k]))))
}

// The same for the other batches.
pub inline fn Bounds.fresh_contenders(self, bar: F32) -> LaneBits {
  ~@stale & bits_where(k => @bests[k] >= bar)
}
