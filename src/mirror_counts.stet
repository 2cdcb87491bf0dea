// Keeps a count for each of many saltires and outlines. They have too many corners to be counted
// afresh, but each is its own mirror image, so a byte or two describe a row of one. A run can then
// be compared with 64 of them at once.
import ./bit_rows { Run }
import ./channels { Change, Channel }
import ./outlines { Openings }
import ./pictures { Frame }
import ./shapes { Measure, Outline }
import ./vectors { Lanes, lane_count }

const block_size = 64

// The shapes' rows, which depend only on the frame. Each shape has a slot, with the outlines first.
// In a row, it covers the distances from the middle that go from its `near` up to its `far`.
pub type Mirrors {
  outline_slots: Size,
  saltire_slots: Size,
  openings: List<u8>,  // for each row, each outline's `near`. It has no `far`
  nears: List<u8>,     // for each row, each saltire's
  fars: List<u8>,
}

// A surround is a bordure of no thickness.
pub data Rim { outline: Outline, thickness: Measure }

// Each rim's slot is its place in the list. The saltires are those from 1 to `saltire_count` thick.
pub simd fn Mirrors.new(frame: Frame, rims: [Rim], saltire_count: Size) -> Mirrors {
  Frame { width, height } = frame
  outline_slots = rims.size.round_up(block_size)
  var openings = List.filled(height * outline_slots, u8(0)), found: Openings = [0; 256 + 32]
  for slot, rim in rims {
    outlines.find_openings(rim.outline, rim.thickness, frame, edit found)
    for y in 0..height { openings[y * outline_slots + slot] = found[y] }
  }

  saltire_slots = saltire_count.round_up(block_size)
  var nears = List.filled(height * saltire_slots, u8(0)), fars = copy nears
  for y in 0..height {
    diagonal = shapes.diagonal(frame, y)
    for slot in 0..saltire_slots {
      start = diagonal - (slot + 1) / 2
      end = start + slot + 1
      nears[y * saltire_slots + slot] = u8(max(max(start, width - end) - width / 2, 0))
      fars[y * saltire_slots + slot] = u8(min(max(end, width - start), width) - width / 2)
    }
  }

  Mirrors { outline_slots, saltire_slots, openings, nears, fars }
}

// A saltire this thick covers the whole frame, so any thicker one is the same.
pub fn full_saltire(frame: Frame) -> Size { frame.width + 2 }

pub fn Mirrors.saltire_slot(self, thickness: Size) -> Size {
  require 1 <= thickness <= @saltire_slots

  @outline_slots + thickness - 1
}

pub type MirrorCounts {
  slot_count: Size,
  counts: List<u16>,  // for each channel, each slot's
  pending: List<u8>,  // scratch space, which is all zeros between uses
}

pub fn MirrorCounts.new(mirrors: Mirrors, paint_count: Size) -> MirrorCounts {
  slot_count = mirrors.outline_slots + mirrors.saltire_slots
  MirrorCounts {
    slot_count,
    counts: List.filled(slot_count * (3 + paint_count) + lane_count, 0),
    pending: List.filled(slot_count, 0),
  }
}

pub inline fn MirrorCounts.count(self, channel: Channel, slot: Size) -> u16 {
  @counts[channel * @slot_count + slot]
}

// Counts the shapes in this slot and in those after it.
pub inline fn MirrorCounts.count_lanes(self, channel: Channel, slot: Size) -> Lanes {
  vectors.load(@counts, channel * @slot_count + slot)
}

// `folded` has the change's runs as distances from the middle. Their overlaps are added up in
// bytes, for as long as the runs' own lengths would fit in one.
pub simd fn MirrorCounts.apply(edit self, mirrors: Mirrors, change: Change, folded: [Run]) {
  var room = 255
  for run in folded {
    if run.end - run.start > room {
      @flush(change)
      room = 255
    }

    room -= run.end - run.start
    add_outlines(edit @pending[..mirrors.outline_slots], mirrors, change, run)
    add_saltires(edit @pending[mirrors.outline_slots..], mirrors, change, run)
  }

  @flush(change)
}

inline fn add_outlines(edit sums: [u8], mirrors: Mirrors, change: Change, run: Run) {
  (start, end) = (u8(run.start), u8(run.end))
  nears = mirrors.openings.chunk(run.y, sums.size)
  match change.part {
    :pixel => add_each(edit sums, i => end -% min(max(nears[i], start), end))
    :seam_beside => add_each(edit sums, i => is_across(nears[i], start, end))
    :seam_below => {
      lower_nears = mirrors.openings.chunk(run.y + 1, sums.size)
      add_each(edit sums, i => {
        (upper, lower) = (nears[i], lower_nears[i])
        overlap(min(upper, lower), max(upper, lower), start, end)
      })
    }
  }
}

inline fn add_saltires(edit sums: [u8], mirrors: Mirrors, change: Change, run: Run) {
  (start, end) = (u8(run.start), u8(run.end))
  (nears, fars) = (mirrors.nears.chunk(run.y, sums.size), mirrors.fars.chunk(run.y, sums.size))
  match change.part {
    :pixel => add_each(edit sums, i => overlap(nears[i], fars[i], start, end))
    :seam_beside => {
      add_each(edit sums, i => is_across(nears[i], start, end) +% is_across(fars[i], start, end))
    }
    :seam_below => {
      lower_nears = mirrors.nears.chunk(run.y + 1, sums.size)
      lower_fars = mirrors.fars.chunk(run.y + 1, sums.size)
      add_each(edit sums, i => {
        upper = overlap(nears[i], fars[i], start, end)
        lower = overlap(lower_nears[i], lower_fars[i], start, end)
        both = overlap(max(nears[i], lower_nears[i]), min(fars[i], lower_fars[i]), start, end)
        (upper -% both) +% (lower -% both)
      })
    }
  }
}

inline fn overlap(near: u8, far: u8, start: u8, end: u8) -> u8 {
  min(far, end).saturating_sub(max(near, start))
}

// Returns 1 if a span that starts or ends at this distance has a seam of the run on its border.
inline fn is_across(distance: u8, start: u8, end: u8) -> u8 {
  u8((start < distance) & (distance <= end))
}

inline fn add_each(edit sums: [u8], amount: fn(Size) -> u8) {
  var at: Size = 0
  while at + block_size <= sums.size {
    var amounts = [u8(0); block_size]
    for k in 0..block_size { amounts[k] = amount(at + k) }
    for k in 0..block_size { sums[at + k] = sums[at + k] +% amounts[k] }
    at += block_size
  }
}

inline fn MirrorCounts.flush(edit self, change: Change) {
  edit counts = @counts[change.channel * @slot_count..][..@pending.size]
  for slot, edit sum in @pending {
    counts[slot] = counts[slot] +% change.sign *% u16(sum)
    sum = 0
  }
}
