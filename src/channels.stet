// The things that the search counts under a shape, and the changes that a peel makes to them.
//
// Running sums are kept modulo 2^16, so that many fit in a vector. They wrap freely, and the
// count that's worked out from them is still exact if it's below 2^16. The only one that isn't is
// all the pixels of the largest frame.
import ./bit_rows { Part, Run }
import ./pictures { Frame }

// Layers are only sought in this many of the commonest colours. Any others are left to patches.
pub const max_paints = 16

// A colour's place among those, commonest first.
pub type Paint = Int where 0 <= it < max_paints

// Seams are counted along a shape's border, and pixels inside it.
pub type Channel = Int where 0 <= it < 3 + max_paints

pub const splits: Channel = 0  // the seams within one colour, which a border there would split
pub const edges: Channel = 1   // the seams between two
pub const pixels: Channel = 2  // the pixels of any colour

pub fn of_paint(paint: Paint) -> Channel { 3 + paint }

pub fn is_of_seams(channel: Channel) -> Bool { channel < pixels }

// What one shape has in the channels that matter to one paint.
pub data Counts { matches: u16 = 0, pixels: u16 = 0, edges: u16 = 0, splits: u16 = 0 }

pub inline fn Counts.of(paint: Paint, count: fn(Channel) -> u16) -> Counts {
  Counts {
    matches: count(of_paint(paint)),
    pixels: count(pixels),
    edges: count(edges),
    splits: count(splits),
  }
}

pub inline fn Counts.plus(self, other: Counts) -> Counts {
  Counts {
    matches: @matches +% other.matches,
    pixels: @pixels +% other.pixels,
    edges: @edges +% other.edges,
    splits: @splits +% other.splits,
  }
}

pub inline fn Counts.minus(self, other: Counts) -> Counts {
  Counts {
    matches: @matches -% other.matches,
    pixels: @pixels -% other.pixels,
    edges: @edges -% other.edges,
    splits: @splits -% other.splits,
  }
}

pub const gain: u16 = 1
pub const loss: u16 = 0xffff  // This is -1.

// Some runs that a channel gains or loses, in reading order. `sign` is `gain` or `loss`.
pub data Change { channel: Channel, part: Part, runs: [Run], sign: u16 } where not runs.is_empty()

// Many shapes are their own mirror images, so all that matters about a column is how far it is from
// the middle. This is how many such distances there are.
pub fn half_width(frame: Frame) -> Int { frame.width.ceil_div(2) }

// Replaces `folded` with the same runs as distances from the middle. A seam beside a pixel goes by
// the nearer of its two, and one on the middle line is left out, as it's on no such shape's border.
pub fn Change.fold(self, frame: Frame, edit folded: List<Run>) {
  middle = u16(frame.width / 2)
  mirror = u16(half_width(frame) - Int(@part is :seam_beside))
  odd_column = u16(frame.width % 2 == 1 and @part is not :seam_beside)
  left_end = mirror - odd_column
  folded.clear()
  for Run { y, start, end } in @runs {
    if start < left_end {
      folded.push(Run { y, start: mirror - min(end, left_end), end: mirror - start })
    }

    if end > middle {
      folded.push(Run { y, start: max(start, middle) - middle, end: end - middle })
    }
  }
}
