// A shape as plain numbers, for code that treats all shapes alike. Saved stacks hold these numbers,
// so a kind has to keep its own. Bespoke shapes aren't in the catalogue, and have theirs in
// bespoke_codes.stet.
import ./shapes { Band, Base, Hand, Measure, Outline, Pitch, Shape, Square }

pub const kind_count = 23

pub type Kind = Int where 0 <= it < kind_count

// A kind with fewer than three measures ignores the rest.
pub data Code { kind: Kind, measures: [Measure; 3] }

pub fn measure_count(kind: Kind) -> Int {
  match kind {
    5 | 20..=22 => 1
    4 | 12 | 13 => 3
    else => 2
  }
}

pub fn Code.of(shape: Shape) -> Code {
  require not shape.is_bespoke()

  claim result.shape() == shape
  claim every i in measure_count(result.kind)..3 { result.measures[i] == 0 }

  match shape {
    :fess(band) => Code(0, band.start, band.thickness)
    :pale(band) => Code(1, band.start, band.thickness)
    :bend(hand, band) => Code(2 + Int(hand), band.start, band.thickness)
    :cross(square) => Code(4, square.left, square.top, square.side)
    :saltire(thickness) => Code(5, thickness)
    :chevron(pitch, band) => Code(6 + Int(pitch), band.start, band.thickness)
    :chevron_reversed(pitch, band) => Code(9 + Int(pitch), band.start, band.thickness)
    :roundel(square) => Code(12, square.left, square.top, square.side)
    :lozenge(square) => Code(13, square.left, square.top, square.side)
    :canton(hand, width, height) => Code(14 + Int(hand), width, height)
    :quarters(left, top) => Code(16, left, top)
    :bordure(outline, thickness) => Code(17 + Int(outline.base), outline.shoulder, thickness)
    :surround(outline) => Code(20 + Int(outline.base), outline.shoulder)
    :billet(_) | :pattern(_) | :cloth(_) => panic("the shape isn't bespoke")
  }
}

fn Code.new(kind: Kind, first: Measure, second: Measure = 0, third: Measure = 0) -> Code {
  Code { kind, measures: [first, second, third] }
}

pub fn Code.shape(self) -> Shape {
  [first, second, third] = @measures
  band = Band { start: first, thickness: second }
  square = Square { left: first, top: second, side: third }
  match @kind {
    0 => :fess(band)
    1 => :pale(band)
    2..=3 => :bend(Hand.all[@kind - 2], band)
    4 => :cross(square)
    5 => :saltire(first)
    6..=8 => :chevron(Pitch.all[@kind - 6], band)
    9..=11 => :chevron_reversed(Pitch.all[@kind - 9], band)
    12 => :roundel(square)
    13 => :lozenge(square)
    14..=15 => :canton(Hand.all[@kind - 14], first, second)
    16 => :quarters(first, second)
    17..=19 => :bordure(Outline { base: Base.all[@kind - 17], shoulder: first }, second)
    20..=22 => :surround(Outline { base: Base.all[@kind - 20], shoulder: first })
  }
}

test "each kind uses just as many measures as it says" {
  kind = each(0..kind_count)
  code = Code.of(Code(kind, 7, 8, 9).shape())
  expect code.kind == kind
  expect code.measures.filter(measure => measure > 0) == [7, 8, 9].first_items(measure_count(kind))
}
