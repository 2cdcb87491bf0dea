// A shape as its kind and its measures, for code that treats all shapes alike. Bespoke shapes
// aren't in the catalogue, and have their codes in bespoke_codes.stet.
import ./shapes { Band, Base, Hand, Measure, Outline, Pitch, Shape, Square }

// All that there is to a shape, apart from its measures.
pub type Kind =
  | fess
  | pale
  | bend(Hand)
  | cross
  | saltire
  | chevron(Pitch)
  | chevron_reversed(Pitch)
  | roundel
  | lozenge
  | canton(Hand)
  | quarters
  | bordure(Base)
  | surround(Base)

pub const kind_count = 23

pub type KindNumber = Int where 0 <= it < kind_count

// A kind's place here is its number. Saved stacks hold those numbers, so each has to keep its own.
pub const kinds: [Kind; kind_count] = [
  :fess,
  :pale,
  :bend(:dexter),
  :bend(:sinister),
  :cross,
  :saltire,
  :chevron(:shallow),
  :chevron(:square),
  :chevron(:steep),
  :chevron_reversed(:shallow),
  :chevron_reversed(:square),
  :chevron_reversed(:steep),
  :roundel,
  :lozenge,
  :canton(:dexter),
  :canton(:sinister),
  :quarters,
  :bordure(:heater),
  :bordure(:round),
  :bordure(:pointed),
  :surround(:heater),
  :surround(:round),
  :surround(:pointed),
]

pub inline fn Kind.number(self) -> KindNumber {
  claim kinds[result] == self

  match self {
    :fess => 0
    :pale => 1
    :bend(hand) => 2 + Int(hand)
    :cross => 4
    :saltire => 5
    :chevron(pitch) => 6 + Int(pitch)
    :chevron_reversed(pitch) => 9 + Int(pitch)
    :roundel => 12
    :lozenge => 13
    :canton(hand) => 14 + Int(hand)
    :quarters => 16
    :bordure(base) => 17 + Int(base)
    :surround(base) => 20 + Int(base)
  }
}

// Whether its measures are a start and a thickness.
pub fn Kind.is_band(self) -> Bool {
  self is :fess | :pale | :bend(_) | :chevron(_) | :chevron_reversed(_)
}

pub fn Kind.is_charge(self) -> Bool { self is :roundel | :lozenge }

pub fn Kind.measure_count(self) -> Int {
  match self {
    :saltire | :surround(_) => 1
    :cross | :roundel | :lozenge => 3
    else => 2
  }
}

// A kind with fewer than three measures ignores the rest.
pub data Code { kind: Kind, measures: [Measure; 3] }

pub fn Code.of(shape: Shape) -> Code {
  require not shape.is_bespoke()

  claim result.shape() == shape
  claim every i in result.kind.measure_count()..3 { result.measures[i] == 0 }

  match shape {
    :fess(band) => Code(:fess, band.start, band.thickness)
    :pale(band) => Code(:pale, band.start, band.thickness)
    :bend(hand, band) => Code(:bend(hand), band.start, band.thickness)
    :cross(square) => Code(:cross, square.left, square.top, square.side)
    :saltire(thickness) => Code(:saltire, thickness)
    :chevron(pitch, band) => Code(:chevron(pitch), band.start, band.thickness)
    :chevron_reversed(pitch, band) => Code(:chevron_reversed(pitch), band.start, band.thickness)
    :roundel(square) => Code(:roundel, square.left, square.top, square.side)
    :lozenge(square) => Code(:lozenge, square.left, square.top, square.side)
    :canton(hand, width, height) => Code(:canton(hand), width, height)
    :quarters(left, top) => Code(:quarters, left, top)
    :bordure(outline, thickness) => Code(:bordure(outline.base), outline.shoulder, thickness)
    :surround(outline) => Code(:surround(outline.base), outline.shoulder)
    :billet(_) | :pattern(_) | :cloth(_) => panic("the shape isn't bespoke")
  }
}

fn Code.new(kind: Kind, first: Measure, second: Measure = 0, third: Measure = 0) -> Code {
  Code { kind, measures: [first, second, third] }
}

pub fn Code.shape(self) -> Shape {
  [first, second, third] = @measures
  band = Band { start: first, thickness: second }
  square = Square { left: first, top: second, side: third }
  match @kind {
    :fess => :fess(band)
    :pale => :pale(band)
    :bend(hand) => :bend(hand, band)
    :cross => :cross(square)
    :saltire => :saltire(first)
    :chevron(pitch) => :chevron(pitch, band)
    :chevron_reversed(pitch) => :chevron_reversed(pitch, band)
    :roundel => :roundel(square)
    :lozenge => :lozenge(square)
    :canton(hand) => :canton(hand, first, second)
    :quarters => :quarters(first, second)
    :bordure(base) => :bordure(Outline { base, shoulder: first }, second)
    :surround(base) => :surround(Outline { base, shoulder: first })
  }
}

test "each kind's number is its place in the list" {
  for number, kind in kinds { expect kind.number() == number }
}

test "each kind uses just as many measures as it says" {
  kind = each(kinds)
  code = Code.of(Code(kind, 7, 8, 9).shape())
  expect code.kind == kind
  expect code.measures.filter(measure => measure > 0) == [7, 8, 9].first_items(kind.measure_count())
}
