// The shapes that the search chooses from. They depend only on the frame, so one catalogue serves
// any number of pictures. A saved stack doesn't refer to it, so it's free to change.
//
// Shapes aren't listed one by one. They come in batches that are weighed together, in which each
// shape differs from the last by the same amount in one measure.
import ./band_sums { Mark }
import ./mirror_counts { Mirrors, Rim }
import ./pictures { Frame, Rect }
import ./shape_codes { Code, Kind, kinds }
import ./shapes { Base, Outline, Span }
import ./vectors { LaneBits, Lanes, lane_count }

// `measures` are the first shape's. A charge's `slot` is its side in steps, and a saltire's or an
// outline's is its slot in the Mirrors.
pub data Batch {
  measures: [u16; 3] = [0, 0, 0],
  size: u16 = 0,
  slot: u16 = 0,
  marks: [Mark; 2] = [0, 0],  // the first two measures, in steps
}

// A lane for each of some batches of one kind, with the rectangle that each one's shapes lie in.
// For bands, `lefts` and `rights` are levels (see band_sums.stet).
pub data Block {
  kind: Kind,
  size: Size = 0,
  batches: [Batch; lane_count] = [Batch {}; lane_count],
  lefts: Lanes = [0; lane_count],
  tops: Lanes = [0; lane_count],
  rights: Lanes = [0; lane_count],
  bottoms: Lanes = [0; lane_count],
}

pub type Catalogue {
  pub readonly frame: Frame,
  pub readonly step: Size,
  pub readonly shape_count: Size,
  pub readonly blocks: List<Block>,  // in the order of their kinds' numbers
  pub readonly mirrors: Mirrors,
}

// How many pixels apart the catalogue's measures are. Every place and size is tried in a small
// frame, but in a large one that would be millions of shapes.
pub fn grid_step(frame: Frame) -> Size { max(frame.width, frame.height).ceil_div(40) }

pub fn Catalogue.new(frame: Frame) -> Catalogue {
  var draft = Draft { frame, step: grid_step(frame) }
  for kind in kinds {
    match kind {
      :fess | :pale | :bend(_) | :chevron(_) | :chevron_reversed(_) => draft.add_bands(kind)
      :cross => draft.add_crosses()
      :saltire => draft.add_saltires()
      :roundel | :lozenge => draft.add_charges(kind)
      :canton(_) | :quarters => draft.add_corners(kind)
      :bordure(base) | :surround(base) => draft.add_rims(kind, base)
    }
  }

  // On a grid, a saltire may be nudged to be thicker than any that's listed.
  saltire_count = if draft.step == 1 { frame.width / 2 } else { mirror_counts.full_saltire(frame) }
  mirrors = Mirrors(frame, draft.rims, saltire_count)
  for edit block in draft.blocks {
    if block.kind is not :saltire { continue }
    for edit batch in block.batches[..block.size] {
      batch.slot = u16(mirrors.saltire_slot(batch.measures[0]))
    }
  }

  Catalogue {
    frame,
    step: draft.step,
    shape_count: draft.shape_count,
    blocks: take draft.blocks,
    mirrors,
  }
}

// The range of blocks that have the shapes of one kind.
pub fn Catalogue.blocks_of(self, kind: Kind) -> Span {
  Span {
    start: @blocks.partition_point(block => block.kind.number() < kind.number()),
    end: @blocks.partition_point(block => block.kind.number() <= kind.number()),
  }
}

// How many pixels out the nearest shape on the grid may be, rounded up.
pub type Slack = Int where 1 <= it <= 4

pub inline fn Catalogue.slack(self) -> Slack { @step.ceil_div(2) }

// How many pixels apart a batch's shapes are. A band that's thinner than a step could lie between
// the grid's marks, so it's tried at every place.
pub inline fn Catalogue.spacing(self, kind: Kind, batch: Batch) -> Size {
  if kind.is_band() and batch.measures[1] < @step { 1 } else { @step }
}

// One of a batch's shapes. A band's end and an outline's shoulder stop at the frame's edge, even if
// that's off the grid.
pub fn Catalogue.code(self, kind: Kind, batch: Batch, lane: Size) -> Code {
  [first, second, third] = batch.measures
  shift = lane * @spacing(kind, batch)
  measures: [Int; 3] = match kind {
    :cross | :roundel | :lozenge | :canton(:dexter) | :quarters => [first + shift, second, third]
    :canton(:sinister) => [first - shift, second, 0]
    :saltire => [first + lane, 0, 0]
    :bordure(_) | :surround(_) => [min(first + shift, @frame.height), second, 0]
    else => [first + shift, min(second, band_sums.length(kind, @frame) - first - shift), 0]
  }

  Code { kind, measures: [measures[0], measures[1], measures[2]] }
}

// Visits each batch of a block that has a bit in `wanted`, with its lane.
pub inline fn Block.each(self, wanted: LaneBits, visit: fn(Size, Batch)) {
  var unseen = wanted
  while unseen != 0 {
    lane = unseen.trailing_zeros()
    unseen &= unseen - 1
    visit(lane, @batches[lane])
  }
}

// Among shapes of one kind, the search settles a tie in favour of the lower rank.
pub fn rank(code: Code) -> Int {
  [first, second, third] = code.measures
  if code.kind.measure_count() == 3 {
    (third << 20) + (second << 10) + first
  } else {
    (first << 10) + second
  }
}

// Whether rank falls from each lane of a batch to the next.
pub fn ranks_backward(kind: Kind) -> Bool { kind is :canton(:sinister) }

type Draft {
  frame: Frame,
  step: Size,
  shape_count: Size = 0,
  blocks: List<Block> = [],
  rims: List<Rim> = [],
}

// Adds `count` shapes. `describe` gives the measures of a batch and the rectangle that it lies in,
// from the numbers of its first and last shapes.
inline fn Draft.add(edit self, kind: Kind, count: Int, describe: fn(Int, Int) -> ([Int; 3], Rect)) {
  for first in 0..count by lane_count {
    size = min(count - first, lane_count)
    (measures, rect) = describe(first, first + size - 1)
    if not (@blocks.last() is some(last) and last.kind == kind and last.size < lane_count) {
      @blocks.push(Block { kind })
    }

    edit block = @blocks[@blocks.size - 1]
    at = block.size
    block.batches[at] = Batch {
      measures: [u16(measures[0]), u16(measures[1]), u16(measures[2])],
      size: u16(size),
      slot: u16(if kind.is_charge() { measures[2] / @step } else { @rims.size + first }),
      marks: [u8(measures[0] / @step), u8(measures[1] / @step)],
    }

    (block.lefts[at], block.tops[at]) = (u16(rect.left), u16(rect.top))
    (block.rights[at], block.bottoms[at]) = (u16(rect.right), u16(rect.bottom))
    block.size += 1
    @shape_count += size
  }
}

fn whole(frame: Frame) -> Rect {
  Rect { left: 0, top: 0, right: frame.width, bottom: frame.height }
}

fn Draft.add_bands(edit self, kind: Kind) {
  (length, step) = (band_sums.length(kind, @frame), @step)
  for thickness in 1..step { @add_band_places(kind, thickness, length - thickness + 1, 1) }

  marks = length.ceil_div(step)
  for steps in 1..=marks {
    @add_band_places(kind, steps * step, marks - steps + 1, step)
  }
}

fn Draft.add_band_places(edit self, kind: Kind, thickness: Size, count: Int, spacing: Size) {
  frame = @frame
  @add(kind, count, (first, last) => {
    rect = Rect { ..whole(frame), left: first * spacing, right: last * spacing + thickness }
    ([first * spacing, thickness, 0], rect)
  })
}

// A cross's arms meet in the middle half of the frame, and are at most half as thick as the frame.
fn Draft.add_crosses(edit self) {
  (step, frame) = (@step, @frame)
  for side in step..=min(frame.width, frame.height) / 2 by step {
    left = (frame.width - 2 * side).ceil_div(4).round_up(step)
    count = ((3 * frame.width - 2 * side) / 4 - left).floor_div(step) + 1
    highest = (frame.height - 2 * side).ceil_div(4).round_up(step)
    for top in highest..=(3 * frame.height - 2 * side) / 4 by step {
      @add(:cross, count, (first, _) => ([left + first * step, top, side], whole(frame)))
    }
  }
}

fn Draft.add_saltires(edit self) {
  frame = @frame
  @add(:saltire, frame.width / 2, (first, _) => ([first + 1, 0, 0], whole(frame)))
}

// Any smaller, and a roundel would be a patch, and a lozenge would be a roundel.
fn Draft.add_charges(edit self, kind: Kind) {
  (step, frame) = (@step, @frame)
  smallest = if kind is :roundel { 2 } else { 3 }
  for side in smallest.round_up(step)..=min(frame.width, frame.height) by step {
    count = (frame.width - side) / step + 1
    for top in 0..=frame.height - side by step {
      @add(
        kind,
        count,
        (first, last) => (
          [first * step, top, side],
          Rect { left: first * step, top, right: last * step + side, bottom: top + side },
        ),
      )
    }
  }
}

// Cantons and quarters. A batch's corner moves to the right, so a sinister canton gets narrower.
fn Draft.add_corners(edit self, kind: Kind) {
  (step, frame) = (@step, @frame)
  count = (frame.width - 1) / step
  for y in step..frame.height by step {
    @add(kind, count, (first, last) => {
      x = if kind is :canton(:sinister) { (count - first) * step } else { (first + 1) * step }
      rect = match kind {
        :canton(:dexter) => Rect { left: 0, top: 0, right: (last + 1) * step, bottom: y }
        :canton(:sinister) => Rect { left: frame.width - x, top: 0, right: frame.width, bottom: y }
        else => whole(frame)
      }

      ([x, y, 0], rect)
    })
  }
}

fn Draft.add_rims(edit self, kind: Kind, base: Base) {
  (step, frame) = (@step, @frame)
  (thinnest, thickest) = if kind is :bordure(_) {
    (step, min(frame.width, frame.height) / 5)
  } else {
    (0, 0)
  }

  count = frame.height.ceil_div(step) + 1
  for thickness in thinnest..=thickest by step {
    @add(kind, count, (first, _) => ([min(first * step, frame.height), thickness, 0], whole(frame)))
    for i in 0..count {
      outline = Outline { base, shoulder: min(i * step, frame.height) }
      @rims.push(Rim { outline, thickness })
    }
  }
}
