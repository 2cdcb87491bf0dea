// Counts what remains of a picture under any shape, in whichever way suits the shape's kind.
import ./band_sums { BandSums }
import ./bit_rows { Run }
import ./catalogues { Batch, Catalogue }
import ./channels { Change, Channel, Counts, Paint }
import ./corner_sums { CornerSums, Corners }
import ./mirror_counts { MirrorCounts }
import ./remains { Remains }
import ./shape_codes { Code, Kind }
import ./shapes { Square }
import ./vectors { Lanes }

pub type Tallies {
  pub readonly paint_count: Size,  // any later paints aren't worth a layer, and aren't counted
  pub readonly corners: CornerSums,
  pub readonly bands: BandSums,
  mirrors: MirrorCounts,
  stencils: List<Stencil>,  // a roundel's and a lozenge's for each side on the grid
  stencil_corners: List<Corners>,
  folded: List<Run> = [],  // scratch space
}

// The range of `stencil_corners` that a charge has.
data Stencil { start: Size, end: Size, area: u16 }

pub fn Tallies.new(remains: Remains, catalogue: Catalogue) -> Tallies {
  (frame, step) = (catalogue.frame, catalogue.step)
  var paint_count = remains.amounts.size
  while paint_count > 0 and not remains.is_worth_a_layer(paint_count - 1) { paint_count -= 1 }

  corners = CornerSums(frame, step, paint_count)
  var stencils = List<Stencil>(), stencil_corners = List<Corners>()
  for side in step..=min(frame.width, frame.height) by step {
    for is_round in [true, false] {
      start = stencil_corners.size
      area = corners.add_stencil(side, is_round, edit stencil_corners)
      stencils.push(Stencil { start, end: stencil_corners.size, area: u16(area) })
    }
  }

  var tallies = Tallies {
    paint_count,
    corners,
    bands: BandSums(frame, paint_count),
    mirrors: MirrorCounts(catalogue.mirrors, paint_count),
    stencils,
    stencil_corners,
  }

  remains.each_gain(change => tallies.apply(change, catalogue))
  tallies
}

// This has to be called after each peel.
pub fn Tallies.catch_up(edit self, remains: Remains, catalogue: Catalogue) {
  remains.each_loss(change => @apply(change, catalogue))
}

fn Tallies.apply(edit self, change: Change, catalogue: Catalogue) {
  if change.channel > channels.pixels + @paint_count { return }
  change.fold(catalogue.frame, edit @folded)
  @corners.apply(change)
  @bands.apply(change, @folded)
  @mirrors.apply(catalogue.mirrors, change, @folded)
}

// Counts one shape. In a frame that has a grid, the shape needn't be in the catalogue.
pub fn Tallies.count(self, catalogue: Catalogue, code: Code, paint: Paint) -> Counts {
  [first, second, _] = code.measures
  if band_sums.is_band(code.kind) {
    return Counts.of(paint, channel => @bands.count(code.kind, channel, first, first + second))
  }

  if @corners.count(code.shape(), paint) is some(counts) { return counts }
  if first == 0 { return Counts {} }
  slot = catalogue.mirrors.saltire_slot(min(first, mirror_counts.full_saltire(catalogue.frame)))
  Counts.of(paint, channel => @mirrors.count(channel, slot))
}

pub fn is_charge(kind: Kind) -> Bool { kind is 12 | 13 }

pub inline fn square_of(batch: Batch) -> Square {
  Square { left: batch.measures[0], top: batch.measures[1], side: batch.measures[2] }
}

inline fn Tallies.stencil(self, catalogue: Catalogue, kind: Kind, batch: Batch) -> Stencil {
  @stencils[2 * (batch.measures[2] / u16(catalogue.step)) + kind - 14]
}

// How many pixels each of a batch of charges covers.
pub inline fn Tallies.charge_area(self, catalogue: Catalogue, kind: Kind, batch: Batch) -> u16 {
  @stencil(catalogue, kind, batch).area
}

// Counts one channel for each shape of a batch. Any lanes after those get nonsense.
pub simd fn Tallies.count_batch(
  self,
  catalogue: Catalogue,
  kind: Kind,
  batch: Batch,
  channel: Channel,
) -> Lanes {
  [first, second, _] = batch.measures
  match kind {
    12 | 13 => {
      stencil = @stencil(catalogue, kind, batch)
      @corners.count_charges(channel, @stencil_corners[stencil.start..stencil.end], first, second)
    }
    4 => @corners.count_crosses(channel, square_of(batch))
    14 => @corners.count_top_left(channel, first, second)
    15 => @corners.count_top_right(channel, catalogue.frame.width - first, second)
    16 => @corners.count_quarters(channel, first, second)
    5 | 17..=22 => @mirrors.count_lanes(channel, batch.slot)
    else => @bands.count_lanes(kind, channel, first, first + second, catalogue.step)
  }
}
