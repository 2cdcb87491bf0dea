// A bespoke shape as a kind and a list of numbers, for saving it. Its kinds follow on from those in
// shape_codes.stet, and each has to keep its own.
import ./patterns { Stripes }
import ./shapes { Billet, Measure, Shape }

pub const max_numbers = 4

pub type BespokeKind = Int where 23 <= it <= 26

pub fn kind_of(shape: Shape) -> BespokeKind? {
  claim (result is not none) == shape.is_bespoke()

  match shape {
    :billet(_) => 23
    :pattern(:barry(_)) => 24
    :pattern(:paly(_)) => 25
    :pattern(:chequy(_, _)) => 26
    else => none
  }
}

pub spec fn numbers_in(shape: Shape) -> [Int] {
  opaque

  claim result.size <= max_numbers and every number in result { 0 <= number < 1024 }

  match shape {
    :billet(billet) => [billet.left, billet.top, billet.breadth, billet.depth]
    :pattern(:barry(stripes) | :paly(stripes)) => [stripes.breadth, stripes.first]
    :pattern(:chequy(columns, rows)) => [columns.breadth, columns.first, rows.breadth, rows.first]
    else => []
  }
}

pub fn numbers_of(shape: Shape) -> List<Measure> {
  claim result == numbers_in(shape)

  match shape {
    :billet(billet) => [billet.left, billet.top, billet.breadth, billet.depth]
    :pattern(:barry(stripes) | :paly(stripes)) => [stripes.breadth, stripes.first]
    :pattern(:chequy(columns, rows)) => [columns.breadth, columns.first, rows.breadth, rows.first]
    else => []
  }
}

// Returns none if no shape of that kind has those numbers.
pub fn shape_of(kind: BespokeKind, numbers: [Measure]) -> Shape? {
  claim every shape: Shape {
    if kind_of(shape) == kind and numbers == numbers_in(shape) { result == shape }
  }

  match (kind, numbers) {
    (23, [left, top, breadth, depth]) => :billet(Billet { left, top, breadth, depth })
    (24, [depth, top]) => :pattern(:barry(try stripes_of(depth, top)))
    (25, [breadth, left]) => :pattern(:paly(try stripes_of(breadth, left)))
    (26, [breadth, left, depth, top]) =>
      :pattern(:chequy(try stripes_of(breadth, left), try stripes_of(depth, top)))
    else => none
  }
}

fn stripes_of(breadth: Measure, first: Measure) -> Stripes? {
  if 1 <= first <= breadth { Stripes { breadth, first } } else { none }
}
