// Counts what remains of a picture under any shape, in whichever way suits the shape's kind.
import ./band_sums { BandSums }
import ./bit_rows { Run }
import ./catalogues { Batch, Catalogue }
import ./channels { Change, Channel, Counts, Paint }
import ./corner_sums { CornerSums, Corners, Cross, Pair, Parts }
import ./lozenge_strips { LozengeStrips }
import ./mirror_counts { MirrorCounts }
import ./remains { Loss, Remains }
import ./shape_codes { Code, Kind }
import ./shapes { Measure, Span }
import ./small_sums { SmallSums }
import ./vectors { Lanes, lanes_of }

pub type Tallies {
  pub readonly paint_count: Size,  // any later paints aren't worth a layer, and aren't counted
  pub readonly corners: CornerSums,
  pub readonly bands: BandSums,
  pub readonly mirrors: MirrorCounts,
  pub readonly small_sums: SmallSums,  // only for a frame that has no grid
  strips: LozengeStrips,               // only for one that has
  stencils: List<Stencils>,            // for each side on the grid, from one step up
  stencil_corners: List<Corners>,
  folded: List<Run> = [],  // scratch space
}

// The range of `stencil_corners` that a charge has.
data Stencil { start: Size, end: Size, area: u16 }

data Stencils { roundel: Stencil, lozenge: Stencil }

pub fn Tallies.new(remains: Remains, catalogue: Catalogue) -> Tallies {
  claim terminates

  (frame, step) = (catalogue.frame, catalogue.step)
  var paint_count = remains.amounts.size
  while paint_count > 0 and not remains.is_worth_a_layer(paint_count - 1) { paint_count -= 1 }

  corners = CornerSums(frame, step, paint_count)
  var stencils = List<Stencils>(), stencil_corners = List<Corners>()
  for side in step..=min(frame.width, frame.height) by step {
    roundel = add_stencil(corners, :roundel, side, step, edit stencil_corners)
    lozenge = add_stencil(corners, :lozenge, side, step, edit stencil_corners)
    stencils.push(Stencils { roundel, lozenge })
  }

  var tallies = Tallies {
    paint_count,
    small_sums: SmallSums(corners, if step == 1 { min(frame.width, frame.height) } else { 0 }),
    corners,
    bands: BandSums(frame, paint_count),
    mirrors: MirrorCounts(catalogue.mirrors, paint_count),
    strips: LozengeStrips(frame, step, paint_count),
    stencils,
    stencil_corners,
  }

  remains.each_gain(change => tallies.apply(change, catalogue))
  if step == 1 { tallies.small_sums.refresh(tallies.corners) }
  for channel in 0..3 + paint_count {
    tallies.strips.refresh(tallies.corners, channel, Span { start: 0, end: frame.height })
  }

  tallies
}

// On a grid, the strips count most of a lozenge, so its stencil has just its middle.
fn add_stencil(
  sums: CornerSums,
  kind: Kind,
  side: Measure,
  step: Size,
  edit all: List<Corners>,
) -> Stencil {
  start = all.size
  area = sums.add_stencil(side, kind is :roundel, edit all)
  if step > 1 and kind is :lozenge {
    all.truncate(start)
    sums.add_middle_stencil(side, side / step / 2 * step, edit all)
  }

  Stencil { start, end: all.size, area: u16(area) }
}

// This has to be called after each peel.
pub fn Tallies.catch_up(edit self, remains: Remains, loss: Loss, catalogue: Catalogue) {
  claim terminates

  remains.each_loss(change => @apply(change, catalogue))
  if catalogue.step == 1 { @small_sums.refresh(@corners) }
  rows = Span { start: loss.rect.top, end: loss.rect.bottom }
  for channel in 0..=channels.pixels { @strips.refresh(@corners, channel, rows) }
  for paint in 0..@paint_count {
    if loss.of_paint[paint] > 0 { @strips.refresh(@corners, channels.of_paint(paint), rows) }
  }
}

fn Tallies.apply(edit self, change: Change, catalogue: Catalogue) {
  if change.channel > channels.pixels + @paint_count { return }
  change.fold(catalogue.frame, edit @folded)
  @corners.apply(change)
  @bands.apply(change, @folded)
  @mirrors.apply(catalogue.mirrors, change, @folded)
}

// Counts one shape. In a frame that has a grid, the shape needn't be in the catalogue.
pub fn Tallies.count(self, catalogue: Catalogue, code: Code, paint: Paint) -> Counts {
  [first, second, _] = code.measures
  if code.kind.is_band() {
    return Counts.of(paint, channel => @bands.count(code.kind, channel, first, first + second))
  }

  if @corners.count(code.shape(), paint) is some(counts) { return counts }
  if first == 0 { return Counts {} }
  slot = catalogue.mirrors.saltire_slot(min(first, mirror_counts.full_saltire(catalogue.frame)))
  Counts.of(paint, channel => @mirrors.count(channel, slot))
}

// The cross that has a batch's first measures.
pub inline fn Tallies.cross_at(self, batch: Batch) -> Cross {
  @corners.locate_cross(batch.measures[0], batch.measures[1], batch.measures[2])
}

pub inline fn Tallies.parts_at(self, kind: Kind, batch: Batch) -> Parts {
  @corners.locate_parts(kind, batch.measures[0], batch.measures[1])
}

inline fn Tallies.stencil(self, kind: Kind, batch: Batch) -> Stencil {
  both = @stencils[Int(batch.slot) - 1]
  if kind is :roundel { both.roundel } else { both.lozenge }
}

inline fn Tallies.corners_of(self, kind: Kind, batch: Batch) -> [Corners] {
  stencil = @stencil(kind, batch)
  @stencil_corners[stencil.start..stencil.end]
}

// How many pixels each of a batch of charges covers.
pub inline fn Tallies.charge_area(self, kind: Kind, batch: Batch) -> u16 {
  @stencil(kind, batch).area
}

pub inline fn Tallies.count_charges(self, kind: Kind, batch: Batch, channel: Channel) -> Lanes {
  origin = @corners.point(batch.measures[0], batch.measures[1])
  by_corners = @corners.pair(channel).count_charges(@corners_of(kind, batch), origin)
  if kind is :roundel or not @strips.are_in_use() { return by_corners }
  by_strips = @strips.count(channel, batch.marks[0], batch.marks[1], batch.slot)
  lanes_of(k => by_corners[k] +% by_strips[k])
}

// In a frame that has no grid, the quickest tables for a charge's packed seams and for its pixels,
// and its stencil for those.
pub inline fn Tallies.small_charge_tables(
  self,
  kind: Kind,
  batch: Batch,
) -> (Pair, Pair, [Corners]) {
  if kind is :roundel {
    return (@small_sums.seams(), @corners.pair(channels.pixels), @corners_of(:roundel, batch))
  }

  (@small_sums.lozenge_seams(), @small_sums.lozenge_pixels(), @small_sums.lozenge(batch.slot))
}

// Counts one channel for each shape of a batch. Any lanes after those get nonsense.
pub simd fn Tallies.count_batch(
  self,
  catalogue: Catalogue,
  kind: Kind,
  batch: Batch,
  channel: Channel,
) -> Lanes {
  match kind {
    :roundel | :lozenge => @count_charges(kind, batch, channel)
    :cross => @corners.pair(channel).count_crosses(@cross_at(batch))
    :canton(_) | :quarters => @corners.pair(channel).count_parts(@parts_at(kind, batch))
    :saltire | :bordure(_) | :surround(_) => @mirrors.count_lanes(channel, batch.slot)
    else => {
      [start, thickness, _] = batch.measures
      @bands.count_lanes(kind, channel, start, thickness, catalogue.spacing(kind, batch))
    }
  }
}
