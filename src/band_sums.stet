// Counts what's under a fess, a pale, a bend or a chevron in a few steps, however long it is.
//
// For each kind of band, every pixel has a level, and a band covers the levels from its start up to
// its end. So a running sum over the levels gives its pixels. A seam goes by the lower of its two
// pixels' levels, with a sum for each rise that there can be from that one to the other.
import ./bit_rows { Part, Run }
import ./channels { Change, Channel }
import ./pictures { Frame, Rect }
import ./shape_codes { Kind, kinds }
import ./shapes { Hand, Pitch, Span }
import ./vectors { Lanes, add_to, lane_count, lanes_of, load }

pub type BandSums {
  frame: Frame,
  diagonals: List<Int>,    // the column where the diagonal crosses each row
  families: List<Family>,  // by the number of their kind. Only a band's has any sums
  cells: List<u16>,
  slopes: List<u16>,  // scratch space, which is all zeros between uses
}

// The sums for one kind of band. Each has, for each level, how much there is below it.
data Family {
  length: Size,  // no pixel's level is this high
  rises: [Size; 3],
  rise_count: Size,
  depth: Size,  // how many levels below 0 each sum has, for the seams that start there
  start: Size,
  sum_size: Size,
}

// How far a band of this kind can start or end from level 0.
pub fn length(kind: Kind, frame: Frame) -> Size {
  match kind {
    :pale => frame.width
    :bend(_) => 2 * frame.width
    else => frame.height
  }
}

pub fn BandSums.new(frame: Frame, paint_count: Size) -> BandSums {
  var families = List<Family>(), start = 0, longest_sum = 0
  for kind in kinds {
    // From row to row, a diagonal moves over by this many columns, or by one more.
    stride = frame.width / frame.height
    has_two_strides = frame.width % frame.height != 0
    var rises: [Size; 3] = [1, 0, 0], rise_count = 1
    for rise in [2, stride, stride + 1] {
      is_of_bends = kind is :bend(_) and stride <= rise <= stride + Int(has_two_strides)
      is_of_steep_chevrons = kind is :chevron(:steep) | :chevron_reversed(:steep) and rise == 2
      if (is_of_bends or is_of_steep_chevrons) and not rises.has(rise) and rise > 0 {
        rises[rise_count] = rise
        rise_count += 1
      }
    }

    depth = max(rises[rise_count - 1], 2)
    sum_size = if kind.is_band() { depth + length(kind, frame) + 2 + lane_count } else { 0 }
    families.push(Family { length: length(kind, frame), rises, rise_count, depth, start, sum_size })
    start += sum_size * (2 * rise_count + 1 + paint_count)
    longest_sum = max(longest_sum, sum_size)
  }

  BandSums {
    frame,
    diagonals: List.filled_by(frame.height, y => shapes.diagonal(frame, y)),
    cells: List.filled(start, 0),
    slopes: List.filled(longest_sum, 0),
    families,
  }
}

inline fn BandSums.family(self, kind: Kind) -> Family { @families[kind.number()] }

// Where a sum starts. `rise_place` is a place in the family's rises, and is 0 for pixels.
inline fn Family.sum_at(self, channel: Channel, rise_place: Size) -> Size {
  number = if channels.is_of_seams(channel) {
    channel * @rise_count + rise_place
  } else {
    2 * @rise_count + channel - channels.pixels
  }

  @start + number * @sum_size
}

// `folded` has the change's runs as distances from the middle.
pub simd fn BandSums.apply(edit self, change: Change, folded: [Run]) {
  if change.part is not :seam_beside { @apply_to_fesses(change) }
  if change.part is not :seam_below { @apply_to_pales(change) }
  for hand in Hand.all {
    rise_count = if change.part is :seam_below { @family(:bend(hand)).rise_count } else { 1 }
    for rise_place in 0..rise_count { @apply_to_bends(hand, rise_place, change) }
  }

  // These are written out, so that each is compiled for its own pitch.
  @apply_to_chevrons(:shallow, is_reversed: false, change, folded)
  @apply_to_chevrons(:square, is_reversed: false, change, folded)
  @apply_to_chevrons(:steep, is_reversed: false, change, folded)
  @apply_to_chevrons(:shallow, is_reversed: true, change, folded)
  @apply_to_chevrons(:square, is_reversed: true, change, folded)
  @apply_to_chevrons(:steep, is_reversed: true, change, folded)
}

// A run adds to a range of levels. Only the range's ends are noted, in `slopes`, and they're summed
// once all of the runs are in. These are the lowest and the highest that have been noted.
data Noted { low: Int = Int.max_value(), high: Int = 0 }

inline fn Noted.add(edit self, edit slopes: [u16], start: Int, end: Int, amount: u16) {
  slopes[start] = slopes[start] +% amount
  slopes[end] = slopes[end] -% amount
  (@low, @high) = (min(@low, start), max(@high, end))
}

inline fn BandSums.apply_to_fesses(edit self, change: Change) {
  family = @family(:fess)
  var noted = Noted {}
  for run in change.runs {
    level = family.depth + run.y
    noted.add(edit @slopes, level, level + 1, change.sign *% (run.end - run.start))
  }

  @sum_up(family, family.sum_at(change.channel, 0), noted, 1)
}

inline fn BandSums.apply_to_pales(edit self, change: Change) {
  family = @family(:pale)
  var noted = Noted {}
  for run in change.runs {
    noted.add(edit @slopes, family.depth + run.start, family.depth + run.end, change.sign)
  }

  @sum_up(family, family.sum_at(change.channel, 0), noted, 1)
}

inline fn BandSums.apply_to_bends(edit self, hand: Hand, rise_place: Size, change: Change) {
  family = @family(:bend(hand))
  mirror = @frame.width - Int(change.part is :seam_beside)
  var noted = Noted {}
  for run in change.runs {
    var diagonal = @diagonals[run.y]
    if change.part is :seam_below {
      if @diagonals[run.y + 1] - diagonal != family.rises[rise_place] { continue }
      diagonal = @diagonals[run.y + 1]
    }

    shift = family.depth + @frame.width - diagonal
    start = if hand is :dexter { Int(run.start) } else { mirror - run.end }
    noted.add(edit @slopes, shift + start, shift + start + (run.end - run.start), change.sign)
  }

  @sum_up(family, family.sum_at(change.channel, rise_place), noted, 1)
}

// A pixel's level is its row, less half of `fall` for each column that it is from the middle.
inline fn BandSums.apply_to_chevrons(
  edit self,
  pitch: Pitch,
  is_reversed: Bool,
  change: Change,
  folded: [Run],
) {
  family = @family(if is_reversed { :chevron_reversed(pitch) } else { :chevron(pitch) })
  fall = pitch.fall
  outward = Int(change.part is :seam_beside)  // The outer pixel is the lower.
  last_row = @frame.height - 1 - Int(change.part is :seam_below)
  stride = max(fall / 2, 1)
  var noted = Noted {}
  for run in folded {
    row = family.depth + (if is_reversed { last_row - run.y } else { Int(run.y) })
    start = run.start + outward
    end = min(run.end + outward, 2 * row / fall + 1)  // Any further is too low to matter.
    if start >= end { continue }
    top = row + stride
    if fall > 1 {
      noted.add(edit @slopes, top - end * stride, top - start * stride, change.sign)
      continue
    }

    // A shallow arm has two columns at each level, and the seam between them doesn't rise.
    noted.add(edit @slopes, top - (end + 1) / 2, top - (start + 1) / 2, change.sign)
    if outward == 0 {
      noted.add(edit @slopes, top - end / 2, top - start / 2, change.sign)
    }
  }

  rise_place = if pitch is :steep { outward } else { 0 }
  @sum_up(family, family.sum_at(change.channel, rise_place), noted, stride)
}

// With a stride of 2, each range only has every other level.
inline fn BandSums.sum_up(edit self, family: Family, sum_at: Size, noted: Noted, stride: Size) {
  if noted.low > noted.high { return }
  edit sums = @cells[sum_at + noted.low + 1..sum_at + noted.high + 2]
  edit slopes = @slopes[noted.low..noted.high + 1]
  var here: u16 = 0, before: u16 = 0, below: u16 = 0
  for i, edit slope in slopes {
    (before, here) = (here, (if stride == 1 { here } else { before }) +% slope)
    slope = 0
    below = below +% here
    sums[i] = sums[i] +% below
  }

  for at in sum_at + noted.high + 2..=sum_at + family.depth + family.length by lane_count {
    add_to(edit @cells, at, [below; lane_count])
  }
}

// The seams that have one end in a band and one outside it. The sums are those at its start and its
// end, and at one rise below each. A seam that rises more than 1 can leap a thin band, and then the
// middle two sums change places. Only the sums for a rise of 1 have enough seams to wrap.
inline fn crossings(rise: Size, start: u16, below_start: u16, end: u16, below_end: u16) -> u16 {
  is_leapt = (rise > 1) & (below_end < start)
  end -% below_start -% (if is_leapt { start -% below_end } else { below_end -% start })
}

// Counts one band, which may run past the last level.
pub inline fn BandSums.count(self, kind: Kind, channel: Channel, start: Size, end: Size) -> u16 {
  family = @family(kind)
  (low, high) = (family.depth + min(start, family.length), family.depth + min(end, family.length))
  if low == high { return 0 }
  if not channels.is_of_seams(channel) {
    at = family.sum_at(channel, 0)
    return @cells[at + high] -% @cells[at + low]
  }

  var count: u16 = 0
  for place in 0..family.rise_count {
    (at, rise) = (family.sum_at(channel, place), family.rises[place])
    count += crossings(
      rise,
      @cells[at + low],
      @cells[at + low - rise],
      @cells[at + high],
      @cells[at + high - rise],
    )
  }

  count
}

// Counts a batch of bands of one thickness, whose starts are `step` apart. Those that end more than
// a step past the last level get nonsense.
pub inline fn BandSums.count_lanes(
  self,
  kind: Kind,
  channel: Channel,
  start: Size,
  thickness: Size,
  step: Size,
) -> Lanes {
  family = @family(kind)
  end = start + thickness
  if not channels.is_of_seams(channel) {
    at = family.sum_at(channel, 0) + family.depth
    (starts, ends) = (@gather(family, at, start, step), @gather(family, at, end, step))
    return lanes_of(k => ends[k] -% starts[k])
  }

  var counts = [u16(0); lane_count]
  for place in 0..family.rise_count {
    (at, rise) = (family.sum_at(channel, place) + family.depth, family.rises[place])
    (starts, ends) = (@gather(family, at, start, step), @gather(family, at, end, step))
    below_starts = @gather(family, at - rise, start, step)
    below_ends = @gather(family, at - rise, end, step)
    counts = lanes_of(
      k => counts[k] +% crossings(rise, starts[k], below_starts[k], ends[k], below_ends[k])
    )
  }

  counts
}

inline fn BandSums.gather(self, family: Family, at: Size, first: Size, step: Size) -> Lanes {
  if step == 1 { return load(@cells, at + first) }
  sums = @cells[at..=at + family.length]
  lanes_of(k => sums[min(first + k * step, family.length)])
}

// One kind of band's sums at the marks of the catalogue's grid, side by side. For seams, they're
// the number that cross each mark.
pub type Marks { sums: List<[u16; 192]> }

// A place on the grid, or a distance between two.
pub type Mark = u8 where it <= 80

pub fn Marks.new() -> Marks { Marks { sums: [] } }

// Fills in the marks for the seams, for all pixels, and for each paint that has a bit in `paints`.
pub simd fn BandSums.mark(self, kind: Kind, step: Size, paints: u32, edit marks: Marks) {
  family = @family(kind)
  wanted = (paints << channels.of_paint(0)) | 0b111
  marks.sums.grow_to(u64(wanted).bit_width(), [0; 192])
  for channel, edit sums in marks.sums {
    if (wanted >> channel) & 1 == 0 { continue }
    if not channels.is_of_seams(channel) {
      at = family.sum_at(channel, 0) + family.depth
      @each_mark(family, at, at, step, edit sums, (_, below, _) => below)
      continue
    }

    for place in 0..family.rise_count {
      at = family.sum_at(channel, place) + family.depth
      @each_mark(
        family,
        at,
        at - family.rises[place],
        step,
        edit sums,
        (so_far, below, wholly_below) => {
          (if place == 0 { 0 } else { so_far }) +% below -% wholly_below
        },
      )
    }
  }
}

// Works out each mark's new value from its old one, and from the two sums that start at `at` and at
// `lower`. The last mark is at the last level, even if that's off the grid.
inline fn BandSums.each_mark(
  self,
  family: Family,
  at: Size,
  lower: Size,
  step: Size,
  edit values: [u16],
  value: fn(u16, u16, u16) -> u16,
) {
  length = family.length
  if step == 1 {
    for mark in 0..=length by lane_count {
      (was, these, those) =
        (load(values, mark), load(@cells, at + mark), load(@cells, lower + mark))
      vectors.store(edit values, mark, lanes_of(k => value(was[k], these[k], those[k])))
    }

    return
  }

  (these, those) = (@cells[at..=at + length], @cells[lower..=lower + length])
  for mark, edit slot in values[..=length.ceil_div(step)] {
    level = min(mark * step, length)
    slot = value(slot, these[level], those[level])
  }
}

// The marks only serve for bands that are this thick, so that no seam can leap one.
pub fn BandSums.thinnest_marked(self, kind: Kind) -> Size {
  family = @family(kind)
  family.rises[family.rise_count - 1]
}

// Counts a batch of bands of one thickness, that start at each of the marks from `start` on. Those
// that would end past the last mark get nonsense.
pub inline fn Marks.count(self, channel: Channel, start: Mark, thickness: Mark) -> Lanes {
  (starts, ends) = (load(@sums[channel], start), load(@sums[channel], start + thickness))
  lanes_of(k => if channels.is_of_seams(channel) {
    ends[k] +% starts[k]
  } else {
    ends[k] -% starts[k]
  })
}

// The levels that the pixels of a rectangle have. It mustn't be empty.
pub fn BandSums.levels(self, kind: Kind, rect: Rect) -> Span {
  Frame { width, height } = @frame
  Rect { left, top, right, bottom } = rect
  match kind {
    :fess => Span { start: top, end: bottom }
    :pale => Span { start: left, end: right }
    :bend(hand) => {
      (start, end) = if hand is :dexter { (left, right) } else { (width - right, width - left) }
      Span { start: start + width - @diagonals[bottom - 1], end: end + width - @diagonals[top] }
    }
    :chevron(pitch) | :chevron_reversed(pitch) => {
      (start, end) = if kind is :chevron(_) {
        (top, bottom)
      } else {
        (height - bottom, height - top)
      }

      nearest = max(max(left, width - right) - width / 2, 0)
      furthest = max(right - 1, width - 1 - left) - width / 2
      Span { start: start - furthest * pitch.fall / 2, end: end - nearest * pitch.fall / 2 }
    }
    else => panic("only a band has levels")
  }
}
