// Counts what remains of a picture under any shape, in whichever way suits the shape's kind.
import ./band_sums { BandSums }
import ./bit_rows { Run }
import ./catalogues { Batch, Catalogue }
import ./channels { Change, Channel, Counts, Paint }
import ./corner_sums { CornerSums, Corners }
import ./lozenge_strips { LozengeStrips }
import ./mirror_counts { MirrorCounts }
import ./remains { Loss, Remains }
import ./shape_codes { Code, Kind }
import ./shapes { Span, Square }
import ./small_charges { SmallCharges }
import ./vectors { Lanes, lanes_of }

pub type Tallies {
  pub readonly paint_count: Size,  // any later paints aren't worth a layer, and aren't counted
  pub readonly corners: CornerSums,
  pub readonly bands: BandSums,
  pub readonly mirrors: MirrorCounts,
  small_charges: SmallCharges,  // only for a frame that has no grid
  strips: LozengeStrips,        // only for one that has
  stencils: List<Stencil>,      // a roundel's and a lozenge's for each side on the grid
  stencil_corners: List<Corners>,
  folded: List<Run> = [],  // scratch space
}

// The range of `stencil_corners` that a charge has.
data Stencil { start: Size, end: Size, area: u16 }

pub fn Tallies.new(remains: Remains, catalogue: Catalogue) -> Tallies {
  (frame, step) = (catalogue.frame, catalogue.step)
  var paint_count = remains.amounts.size
  while paint_count > 0 and not remains.is_worth_a_layer(paint_count - 1) { paint_count -= 1 }

  corners = CornerSums(frame, step, paint_count)
  var stencils = List<Stencil>(), stencil_corners = List<Corners>()
  for side in step..=min(frame.width, frame.height) by step {
    for is_round in [true, false] {
      start = stencil_corners.size
      area = corners.add_stencil(side, is_round, edit stencil_corners)
      if step > 1 and not is_round {
        stencil_corners.truncate(start)
        corners.add_middle_stencil(side, side / step / 2 * step, edit stencil_corners)
      }

      stencils.push(Stencil { start, end: stencil_corners.size, area: u16(area) })
    }
  }

  var tallies = Tallies {
    paint_count,
    small_charges: SmallCharges(
      corners,
      if step == 1 { min(frame.width, frame.height) } else { 0 },
    ),
    corners,
    bands: BandSums(frame, paint_count),
    mirrors: MirrorCounts(catalogue.mirrors, paint_count),
    strips: LozengeStrips(frame, step, paint_count),
    stencils,
    stencil_corners,
  }

  remains.each_gain(change => tallies.apply(change, catalogue))
  if step == 1 { tallies.small_charges.refresh(tallies.corners) }
  for channel in 0..3 + paint_count {
    tallies.strips.refresh(tallies.corners, channel, Span { start: 0, end: frame.height })
  }

  tallies
}

// This has to be called after each peel.
pub fn Tallies.catch_up(edit self, remains: Remains, loss: Loss, catalogue: Catalogue) {
  remains.each_loss(change => @apply(change, catalogue))
  if catalogue.step == 1 { @small_charges.refresh(@corners) }
  rows = Span { start: loss.rect.top, end: loss.rect.bottom }
  for channel in 0..=channels.pixels { @strips.refresh(@corners, channel, rows) }
  for paint in 0..@paint_count {
    if loss.of_paint[paint] > 0 { @strips.refresh(@corners, channels.of_paint(paint), rows) }
  }
}

fn Tallies.apply(edit self, change: Change, catalogue: Catalogue) {
  if change.channel > channels.pixels + @paint_count { return }
  change.fold(catalogue.frame, edit @folded)
  @corners.apply(change)
  @bands.apply(change, @folded)
  @mirrors.apply(catalogue.mirrors, change, @folded)
}

// Counts one shape. In a frame that has a grid, the shape needn't be in the catalogue.
pub fn Tallies.count(self, catalogue: Catalogue, code: Code, paint: Paint) -> Counts {
  [first, second, _] = code.measures
  if band_sums.is_band(code.kind) {
    return Counts.of(paint, channel => @bands.count(code.kind, channel, first, first + second))
  }

  if @corners.count(code.shape(), paint) is some(counts) { return counts }
  if first == 0 { return Counts {} }
  slot = catalogue.mirrors.saltire_slot(min(first, mirror_counts.full_saltire(catalogue.frame)))
  Counts.of(paint, channel => @mirrors.count(channel, slot))
}

pub fn is_charge(kind: Kind) -> Bool { kind is 12 | 13 }

pub inline fn square_of(batch: Batch) -> Square {
  Square { left: batch.measures[0], top: batch.measures[1], side: batch.measures[2] }
}

inline fn Tallies.stencil(self, kind: Kind, batch: Batch) -> Stencil {
  @stencils[2 * Int(batch.slot) + kind - 14]
}

inline fn Tallies.corners_of(self, kind: Kind, batch: Batch) -> [Corners] {
  stencil = @stencil(kind, batch)
  @stencil_corners[stencil.start..stencil.end]
}

// How many pixels each of a batch of charges covers.
pub inline fn Tallies.charge_area(self, kind: Kind, batch: Batch) -> u16 {
  @stencil(kind, batch).area
}

pub inline fn Tallies.count_charges(self, kind: Kind, batch: Batch, channel: Channel) -> Lanes {
  by_corners =
    @corners.count_charges(channel, @corners_of(kind, batch), batch.measures[0], batch.measures[1])
  if kind == 12 or not @strips.are_in_use() { return by_corners }
  by_strips = @strips.count(channel, batch.first_mark, batch.top_mark, batch.slot)
  lanes_of(k => by_corners[k] +% by_strips[k])
}

// These two are for charges in a frame that has no grid. Edges are in each count's high byte.
pub inline fn Tallies.count_small_seams(self, kind: Kind, batch: Batch) -> Lanes {
  [left, top, side] = batch.measures
  if kind == 13 { return @small_charges.lozenge_seams(side, left, top) }
  @small_charges.roundel_seams(@corners_of(kind, batch), left, top)
}

pub inline fn Tallies.count_small_pixels(self, kind: Kind, batch: Batch) -> Lanes {
  [left, top, side] = batch.measures
  if kind == 13 { return @small_charges.lozenge_pixels(side, left, top) }
  @count_charges(kind, batch, channels.pixels)
}

// Counts one channel for each shape of a batch. Any lanes after those get nonsense.
pub simd fn Tallies.count_batch(
  self,
  catalogue: Catalogue,
  kind: Kind,
  batch: Batch,
  channel: Channel,
) -> Lanes {
  [first, second, _] = batch.measures
  match kind {
    12 | 13 => @count_charges(kind, batch, channel)
    4 => @corners.count_crosses(channel, @corners.locate_cross(square_of(batch)))
    14..=16 => @corners.count_parts(channel, @corners.locate_parts(kind, first, second))
    5 | 17..=22 => @mirrors.count_lanes(channel, batch.slot)
    else => @bands.count_lanes(kind, channel, first, first + second, catalogue.step)
  }
}
