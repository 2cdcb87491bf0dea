part of charge_measures

pub spec fn square_of(shape: Shape) -> Square? {
  match shape {
    :roundel(square) | :lozenge(square) => square
    else => none
  }
}

// It's at least 6 broad, and a pixel clear of the picture's edge.
pub spec fn fits(square: Square, frame: Frame) -> Bool {
  square.side >= 6
    and 1 <= square.left < frame.width - square.side
    and 1 <= square.top < frame.height - square.side
}

pub spec fn is_near(square: Square, x: Int, y: Int) -> Bool {
  square.left - 1 <= x <= square.left + square.side
    and square.top - 1 <= y <= square.top + square.side
}

// In its square and for a pixel all round, the charge's colour is just where the charge is.
pub spec fn stands_out(charge: Layer, picture: Picture) -> Bool {
  frame = picture.frame
  square_of(charge.shape) is some(square) and fits(square, frame) and every y in 0..frame.height {
    every x in 0..frame.width {
      if is_near(square, x, y) {
        (picture.pixel(x, y) == charge.colour) == charge.shape.covers(frame, x, y)
      }
    }
  }
}

// The pixel is the first of the charge's, in reading order.
pub spec fn starts_at(charge: Layer, frame: Frame, x: Line, y: Line) -> Bool {
  square_of(charge.shape) is some(square)
    and fits(square, frame)
    and y == square.top
    and x == square.left + top_margin(charge.shape, square, frame)
}

// How far a charge's top row is from each side of its square.
pub spec fn top_margin(shape: Shape, square: Square, frame: Frame) -> Int {
  require fits(square, frame)

  shape.spans(frame, square.top)[0].start - square.left
}

pub proof fn a_charge_stays_in_its_square(shape: Shape, square: Square, frame: Frame) {
  require square_of(shape) == square, fits(square, frame)

  claim every y in 0..frame.height {
    every x in 0..frame.width {
      if shape.covers(frame, x, y) {
        square.left <= x < square.left + square.side and square.top <= y < square.top + square.side
      }
    }
  }
}

pub proof fn its_top_row_is_centred(shape: Shape, square: Square, frame: Frame) {
  require square_of(shape) == square, fits(square, frame)

  spec margin = top_margin(shape, square, frame)
  claim 0 <= 2 * margin < square.side
  claim (square.side - 2 * margin <= 2) == (shape is :lozenge(_))
  claim every x in 0..frame.width {
    shape.covers(frame, x, square.top)
      == (square.left + margin <= x < square.left + square.side - margin)
  }
}

proof fn no_row_is_narrower(shape: Shape, square: Square, frame: Frame, x: Line, y: Line) {
  require square_of(shape) == square, fits(square, frame)
  require shape.covers(frame, x, square.top), square.top <= y < square.top + square.side

  claim shape.covers(frame, x, y)

  (side, rise) = (square.side, (2 * (y - square.top) + 1 - square.side).abs())
  shapes.roots_keep_order(2 * side - 1, (side - rise) * (side + rise))
}

pub proof fn its_runs_give_its_measures(
  charge: Layer,
  square: Square,
  picture: Picture,
  x: Line,
  top: Line,
) {
  require square_of(charge.shape) == square
  require stands_out(charge, picture), starts_at(charge, picture.frame, x, top)

  spec tip = square.side - 2 * (x - square.left)
  claim 0 < tip <= square.side and (tip <= 2) == (charge.shape is :lozenge(_))
  claim every i in 0..=square.side {
    (picture.pixel(x, top + i) == charge.colour) == (i < square.side)
  }

  claim every i in 0..=tip { (picture.pixel(x + i, top) == charge.colour) == (i < tip) }

  frame = picture.frame
  its_top_row_is_centred(charge.shape, square, frame)
  prove every y in top..top + square.side { charge.shape.covers(frame, x, y) } by {
    no_row_is_narrower(charge.shape, square, frame, x, y)
  }

  prove every i in 0..square.side { picture.pixel(x, top + i) == charge.colour } by {
    prove charge.shape.covers(frame, x, top + i)
  }

  prove not charge.shape.covers(frame, x, top + square.side)
}
