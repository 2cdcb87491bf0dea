// Measures a roundel or a lozenge straight off a picture, from its first pixel.
import ./pictures { Frame, Line, Picture, run_length }
import ./shapes { Measure, Shape, Square }
import ./stacks { Layer }

part proofs/charge_measures

// Rule 5 of NOTES.md only promises to find a roundel or a lozenge that's this broad.
pub const narrowest_promised = 6

// The charge whose first pixel in reading order would be this one, however narrow it is. That
// pixel's column runs the whole height of the charge, and its row is centred. Only a lozenge starts
// with a point, though one that's 4 broad is a roundel too.
pub fn charge_from(picture: Picture, x: Line, top: Line) -> Layer? {
  require x < picture.frame.width, top < picture.frame.height

  claim every charge: Layer {
    if stands_out(charge, picture) and starts_at(charge, picture.frame, x, top) { result == charge }
  }

  colour = picture.pixel(x, top)
  side = run_length(picture.frame.height - top, i => picture.pixel(x, top + i) == colour)
  tip = run_length(picture.frame.width - x, i => picture.pixel(x + i, top) == colour)
  prove every charge: Layer {
    if stands_out(charge, picture) and starts_at(charge, picture.frame, x, top) {
      square_of(charge.shape) is some(its)
        and colour == charge.colour
        and its.side == side
        and its.top == top
        and tip == side - 2 * (x - its.left)
        and (tip <= 2) == (charge.shape is :lozenge(_))
    }
  } by {
    if square_of(charge.shape) is some(its) {
      its_runs_give_its_measures(charge, its, picture, x, top)
    }
  }

  square = Square { left: try Measure.of(x - (side - tip) / 2), top, side }
  Layer { shape: if tip <= 2 and side > 4 { :lozenge(square) } else { :roundel(square) }, colour }
}

pub fn is_at_least(charge: Layer, breadth: Size) -> Bool {
  charge.shape is :roundel(square) | :lozenge(square) and square.side >= breadth
}
