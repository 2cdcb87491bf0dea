// Rules out most of a small frame's batches before any paint is counted. A batch is kept only if
// one of its shapes would reach the bar with no strays. In a small frame, that can all be worked
// out in 16 bits.
import ./band_sums { Marks }
import ./catalogues { Batch, Block }
import ./channels
import ./fits { area_weight, edge_weight, least_burden }
import ./shape_codes { Kind }
import ./small_sums
import ./tallies { Tallies }
import ./vectors { LaneBits, Lanes, bits_where, lane_count }

// Returns the bits of `wanted` whose batches are kept. For bands, `marks` has to be up to date.
pub fn sift(counter: Tallies, marks: Marks, block: Block, wanted: LaneBits, bar: F32) -> LaneBits {
  whole_bar = u16(bar.to_int_clamped(0, 255))  // A lower bar only keeps more.
  match block.kind {
    :cross => sift_crosses(counter, block, wanted, whole_bar)
    :roundel => sift_roundels(counter, block, wanted, whole_bar)
    :lozenge => sift_lozenges(counter, block, wanted, whole_bar)
    :canton(_) | :quarters => sift_corners(counter, block, wanted, whole_bar)
    :saltire | :bordure(_) | :surround(_) => wanted
    else => sift_bands(marks, counter.bands.thinnest_marked(block.kind), block, wanted, whole_bar)
  }
}

simd fn sift_bands(
  marks: Marks,
  thinnest: Size,
  block: Block,
  wanted: LaneBits,
  bar: u16,
) -> LaneBits {
  keep(block, wanted, batch => {
    [start, thickness] = batch.marks
    (splits, edges) = (
      marks.count(channels.splits, start, thickness),
      marks.count(channels.edges, start, thickness),
    )
    may_reach(bar, batch, marks.count(channels.pixels, start, thickness), edges, splits)
      | (thickness < thinnest)
  })
}

simd fn sift_crosses(counter: Tallies, block: Block, wanted: LaneBits, bar: u16) -> LaneBits {
  (seams, pixels) = (counter.small_sums.seams(), counter.corners.pair(channels.pixels))
  keep(block, wanted, batch => {
    cross = counter.cross_at(batch)
    may_reach_packed(bar, batch, pixels.count_crosses(cross), seams.count_crosses(cross))
  })
}

simd fn sift_corners(counter: Tallies, block: Block, wanted: LaneBits, bar: u16) -> LaneBits {
  (seams, pixels) = (counter.small_sums.seams(), counter.corners.pair(channels.pixels))
  keep(block, wanted, batch => {
    parts = counter.parts_at(block.kind, batch)
    may_reach_packed(bar, batch, pixels.count_parts(parts), seams.count_parts(parts))
  })
}

simd fn sift_roundels(counter: Tallies, block: Block, wanted: LaneBits, bar: u16) -> LaneBits {
  keep(block, wanted, batch => charge_may_reach(counter, :roundel, batch, bar))
}

simd fn sift_lozenges(counter: Tallies, block: Block, wanted: LaneBits, bar: u16) -> LaneBits {
  keep(block, wanted, batch => charge_may_reach(counter, :lozenge, batch, bar))
}

// Most charges wouldn't reach the bar even if none of their pixels had been peeled.
inline fn charge_may_reach(counter: Tallies, kind: Kind, batch: Batch, bar: u16) -> Bool {
  (seams, pixels, stencil) = counter.small_charge_tables(kind, batch)
  origin = Int(batch.marks[1]) * counter.corners.row_size + batch.marks[0]
  packed = seams.count_charges(stencil, origin)
  may_reach_packed(bar, batch, [counter.charge_area(kind, batch); lane_count], packed)
    and may_reach_packed(bar, batch, pixels.count_charges(stencil, origin), packed)
}

inline fn keep(block: Block, wanted: LaneBits, is_kept: fn(Batch) -> Bool) -> LaneBits {
  var kept: LaneBits = 0
  block.each(wanted, (lane, batch) => { kept |= u32(is_kept(batch)) << lane })
  kept
}

inline fn may_reach_packed(bar: u16, batch: Batch, pixels: Lanes, seams: Lanes) -> Bool {
  may_reach(bar, batch, pixels, small_sums.edges_in(seams), small_sums.splits_in(seams))
}

// No border here has over 250 seams, so only the lanes that have no shape can wrap.
inline fn may_reach(bar: u16, batch: Batch, pixels: Lanes, edges: Lanes, splits: Lanes) -> Bool {
  reaching = bits_where(k => {
    merit = edge_weight *% edges[k] +% area_weight *% pixels[k]
    merit > (bar *% (least_burden +% splits[k])).saturating_sub(1)
  })

  reaching.trailing_zeros() < batch.size
}
