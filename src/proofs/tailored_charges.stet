part of tailored_charges

// A billet has some paint, and a roundel or a lozenge is at least 6 broad. Nothing else is a
// charge.
pub spec fn box_of(shape: Shape) -> Billet? {
  match shape {
    :billet(billet) if billet.breadth > 0 and billet.depth > 0 => billet
    :roundel(square) | :lozenge(square) if square.side >= 6 => Billet {
      left: square.left,
      top: square.top,
      breadth: square.side,
      depth: square.side,
    }
    else => none
  }
}

pub spec fn is_in(box: Billet, x: Int, y: Int) -> Bool {
  box.left <= x < box.left + box.breadth and box.top <= y < box.top + box.depth
}

pub spec fn is_near(box: Billet, x: Int, y: Int) -> Bool {
  box.left - 1 <= x <= box.left + box.breadth and box.top - 1 <= y <= box.top + box.depth
}

pub spec fn is_clear_of_the_edge(box: Billet, frame: Frame) -> Bool {
  1 <= box.left < frame.width - box.breadth and 1 <= box.top < frame.height - box.depth
}

pub proof fn a_charge_stays_in_its_box(shape: Shape, box: Billet, frame: Frame) {
  require box_of(shape) == box, is_clear_of_the_edge(box, frame)

  claim every y in 0..frame.height {
    every x in 0..frame.width {
      if shape.covers(frame, x, y) { is_in(box, x, y) }
    }
  }
}

pub spec fn Ground.shows_at(self, charge: Layer, x: Int, y: Int) -> Bool {
  @opening.has(x, y)
    and (@picture.pixel(x, y) == charge.colour) == charge.shape.covers(@picture.frame, x, y)
}

// Its box is bare for a pixel all round, and has its colour just where it covers.
pub spec fn Ground.shows_alone(self, charge: Layer) -> Bool {
  charge.shape.box() is some(box) and every y in box.top - 1..box.top + box.depth + 1 {
    every x in box.left - 1..box.left + box.breadth + 1 { @shows_at(charge, x, y) }
  }
}

pub spec fn Ground.sets_off(self, charge: Layer) -> Bool {
  box_of(charge.shape) is some(box)
    and is_clear_of_the_edge(box, @picture.frame)
    and @shows_alone(charge)
}

pub spec fn Ground.is_explained(self, charges: [Layer], x: Line, y: Line) -> Bool {
  not @opening.has(x, y)
    or @picture.pixel(x, y) == @field
    or @picture.pixel(x, y) == @figure
    or any charge in charges { charge.shape.covers(@picture.frame, x, y) }
}

// So are all the pixels before this one, in reading order.
pub spec fn Ground.is_explained_until(self, charges: [Layer], end_x: Int, end_y: Int) -> Bool {
  every y in 0..@picture.frame.height {
    every x in 0..@picture.frame.width {
      if y < end_y or (y == end_y and x < end_x) { @is_explained(charges, x, y) }
    }
  }
}

pub spec fn Ground.has_just(self, charges: [Layer]) -> Bool {
  charges.size <= 3
    and @is_explained_until(charges, 0, @picture.frame.height)
    and every charge in charges {
      @sets_off(charge)
        and charge.colour != @field
        and charge.colour != @figure
        and every other in charges {
          other == charge or are_apart(charge.shape, other.shape, @picture.frame)
        }
    }
}

spec fn is_first_pixel(shape: Shape, frame: Frame, first_x: Line, first_y: Line) -> Bool {
  shape.covers(frame, first_x, first_y) and every y in 0..frame.height {
    every x in 0..frame.width {
      if shape.covers(frame, x, y) { y > first_y or (y == first_y and x >= first_x) }
    }
  }
}

pub proof fn a_charge_is_in_view(ground: Ground, charge: Layer) {
  require ground.sets_off(charge)

  spec frame = ground.picture.frame
  claim every y in 0..frame.height {
    every x in 0..frame.width {
      if charge.shape.covers(frame, x, y) {
        ground.opening.has(x, y) and ground.picture.pixel(x, y) == charge.colour
      }
    }
  }
}

proof fn another_charge_starts_there(
  ground: Ground,
  charges: [Layer],
  found: [Layer],
  charge: Layer,
  x: Line,
  y: Line,
) {
  require ground.has_just(charges), charges.has(charge)
  require found.all_distinct(layer => layer), every layer in found { charges.has(layer) }
  require x < ground.picture.frame.width, y < ground.picture.frame.height
  require not ground.is_explained(found, x, y), ground.is_explained_until(found, x, y)
  require charge.shape.covers(ground.picture.frame, x, y)

  claim is_first_pixel(charge.shape, ground.picture.frame, x, y)
  claim not found.has(charge) and found.size < charges.size

  a_charge_is_in_view(ground, charge)
  prove every layer in found { are_apart(charge.shape, layer.shape, ground.picture.frame) }

  pigeonhole(found + [charge], layer => layer, charges)
}

proof fn a_billet_has_its_runs(ground: Ground, charge: Layer, box: Billet, x: Line, y: Line) {
  require ground.sets_off(charge), charge.shape == :billet(box)
  require x < ground.picture.frame.width, y < ground.picture.frame.height
  require is_first_pixel(charge.shape, ground.picture.frame, x, y)

  claim x == box.left and y == box.top and ground.picture.pixel(x, y) == charge.colour
  claim every i in 0..=box.breadth {
    (ground.picture.pixel(x + i, y) == charge.colour) == (i < box.breadth)
  }

  claim every i in 0..=box.depth {
    (ground.picture.pixel(x, y + i) == charge.colour) == (i < box.depth)
  }

  prove charge.shape.covers(ground.picture.frame, box.left, box.top)
  prove x == box.left and y == box.top
  prove every i in 0..=box.breadth { ground.shows_at(charge, x + i, y) }
  prove every i in 0..=box.depth { ground.shows_at(charge, x, y + i) }
}

proof fn a_roundel_or_lozenge_stands_out(
  ground: Ground,
  charge: Layer,
  square: Square,
  x: Line,
  y: Line,
) {
  require ground.sets_off(charge), square_of(charge.shape) == square
  require x < ground.picture.frame.width, y < ground.picture.frame.height
  require is_first_pixel(charge.shape, ground.picture.frame, x, y)

  spec frame = ground.picture.frame
  claim charge_measures.stands_out(charge, ground.picture)
  claim charge_measures.starts_at(charge, frame, x, y)

  charge_measures.its_top_row_is_centred(charge.shape, square, frame)
  first = square.left + charge_measures.top_margin(charge.shape, square, frame)
  prove charge.shape.covers(frame, first, square.top)
}

// Its middle row reaches past its top row.
proof fn a_roundel_or_lozenge_is_no_billet(
  ground: Ground,
  charge: Layer,
  square: Square,
  x: Line,
  y: Line,
  breadth: Measure,
  depth: Measure,
) {
  require ground.sets_off(charge), square_of(charge.shape) == square
  require charge_measures.starts_at(charge, ground.picture.frame, x, y), depth == square.side

  claim not ground.shows_alone(Layer {
    shape: :billet(Billet { left: x, top: y, breadth, depth }),
    colour: charge.colour,
  })

  (frame, middle) = (ground.picture.frame, square.top + square.side / 2)
  charge_measures.its_top_row_is_centred(charge.shape, square, frame)
  its_middle_row_is_broader(charge.shape, square, frame)
  prove charge.shape.covers(frame, x - 1, middle)
  billet = Layer {
    shape: :billet(Billet { left: x, top: y, breadth, depth }),
    colour: charge.colour,
  }

  prove not ground.shows_at(billet, x - 1, middle)
}

proof fn its_middle_row_is_broader(shape: Shape, square: Square, frame: Frame) {
  require square_of(shape) == square, charge_measures.fits(square, frame)

  claim charge_measures.top_margin(shape, square, frame) > 0
  claim every x in square.left..square.left + square.side {
    shape.covers(frame, x, square.top + square.side / 2)
  }

  side = square.side
  prove (2 * side - 1).isqrt() <= side - 2
  prove (side * side).isqrt() == side and ((side - 1) * (side + 1)).isqrt() == side - 1
}
