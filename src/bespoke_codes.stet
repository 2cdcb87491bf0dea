// A bespoke shape as a kind and a list of numbers, for saving it. Its kinds follow on from those in
// shape_codes.stet, and each has to keep its own.
import ./curves
import ./cuts { Cut, Reach }
import ./patterns { Stripes }
import ./pictures { Line }
import ./shapes { Billet, Measure, Shape }

// A cloth has its top, and then a number for each side of each row.
pub const max_numbers = 1 + 2 * pictures.max_side

pub type BespokeKind = Int where 23 <= it <= 27

pub fn kind_of(shape: Shape) -> BespokeKind? {
  claim (result is not none) == shape.is_bespoke()

  match shape {
    :billet(_) => 23
    :pattern(:barry(_)) => 24
    :pattern(:paly(_)) => 25
    :pattern(:chequy(_, _)) => 26
    :cloth(_) => 27
    else => none
  }
}

pub spec fn numbers_in(shape: Shape) -> [Int] {
  opaque

  claim result.size <= max_numbers and every number in result { 0 <= number < 1024 }

  match shape {
    :billet(billet) => [billet.left, billet.top, billet.breadth, billet.depth]
    :pattern(:barry(stripes) | :paly(stripes)) => [stripes.breadth, stripes.first]
    :pattern(:chequy(columns, rows)) => [columns.breadth, columns.first, rows.breadth, rows.first]
    :cloth(cut) => [cut.top]
      + curves.swerves_in(cut.reaches.map(reach => reach.dexter))
      + curves.swerves_in(cut.reaches.map(reach => reach.sinister))
    else => []
  }
}

pub fn numbers_of(shape: Shape) -> List<Measure> {
  claim result == numbers_in(shape)

  match shape {
    :billet(billet) => [billet.left, billet.top, billet.breadth, billet.depth]
    :pattern(:barry(stripes) | :paly(stripes)) => [stripes.breadth, stripes.first]
    :pattern(:chequy(columns, rows)) => [columns.breadth, columns.first, rows.breadth, rows.first]
    :cloth(cut) => {
      var numbers: List<Measure> = [cut.top]
      numbers.extend(curves.swerves_of(cut.reaches.map(reach => reach.dexter)))
      numbers.extend(curves.swerves_of(cut.reaches.map(reach => reach.sinister)))
      numbers
    }
    else => []
  }
}

// Returns none if no shape of that kind has those numbers.
pub fn shape_of(kind: BespokeKind, numbers: [Measure]) -> Shape? {
  claim every shape: Shape {
    if kind_of(shape) == kind and numbers == numbers_in(shape) { result == shape }
  }

  match (kind, numbers) {
    (23, [left, top, breadth, depth]) => :billet(Billet { left, top, breadth, depth })
    (24, [depth, top]) => :pattern(:barry(try stripes_of(depth, top)))
    (25, [breadth, left]) => :pattern(:paly(try stripes_of(breadth, left)))
    (26, [breadth, left, depth, top]) =>
      :pattern(:chequy(try stripes_of(breadth, left), try stripes_of(depth, top)))
    (27, [top, ..]) => :cloth(try cut_of(top, numbers[1..]))
    else => none
  }
}

fn stripes_of(breadth: Measure, first: Measure) -> Stripes? {
  if 1 <= first <= breadth { Stripes { breadth, first } } else { none }
}

fn cut_of(top: Measure, swerves: [Measure]) -> Cut? {
  rows = swerves.size / 2
  if swerves.size % 2 == 1 or rows > pictures.max_side { return none }
  dexter = try curves.reaches_of(swerves[..rows])
  sinister = try curves.reaches_of(swerves[rows..])
  reaches = List.filled_by(rows, i => Reach { dexter: dexter[i], sinister: sinister[i] })
  Cut { top: try Line.of(top), reaches }
}
