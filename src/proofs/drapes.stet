part of drapes

spec fn is_narrowed(row: Span, left: Span, can_cover: fn(Line) -> Bool) -> Bool {
  0 <= row.start <= left.start <= left.end <= row.end <= 256
    and (every x in row.start..row.end { left.start <= x < left.end or can_cover(x) })
    and (left.start == left.end or not (can_cover(left.start) or can_cover(left.end - 1)))
}

// Whether it's just what the cut leaves bare.
pub spec fn Opening.is_left_by(self, cut: Cut) -> Bool {
  every y, row in @rows { leaves(cut, @frame, y, row) }
}

spec fn leaves(cut: Cut, frame: Frame, y: Line, row: Span) -> Bool {
  match cut.reach(frame, y) {
    some(reach) => row.start == reach.dexter and row.end == frame.width - reach.sinister
    none => row.start == row.end
  }
}

// The cloths paint the picture outside the opening, and nothing in it.
pub spec fn Drape.hangs_on(self, picture: Picture) -> Bool {
  @opening.frame == picture.frame and every y in 0..picture.frame.height {
    every x in 0..picture.frame.width { @is_right_at(picture, x, y) }
  }
}

pub spec fn Drape.is_right_at(self, picture: Picture, x: Line, y: Line) -> Bool {
  require x < picture.frame.width, y < picture.frame.height

  match stacks.top_paint(@cloths, picture.frame, x, y) {
    some(colour) => not @opening.has(x, y) and colour == picture.pixel(x, y)
    none => @opening.has(x, y)
  }
}

// The cloth covers all that's outside the opening, and just what has its colour inside it.
pub spec fn Opening.shows_cloth(self, cut: Cut, colour: Colour, picture: Picture) -> Bool {
  @frame == picture.frame and every y in 0..picture.frame.height {
    every x in 0..picture.frame.width {
      Shape.cloth(cut).covers(@frame, x, y) == (not @has(x, y) or picture.pixel(x, y) == colour)
    }
  }
}

proof fn a_row_is_narrowed_to_its_cloth(
  outer: Opening,
  cut: Cut,
  colour: Colour,
  picture: Picture,
  y: Line,
  row: Span,
) {
  require outer.shows_cloth(cut, colour, picture), y < outer.frame.height
  require is_narrowed(outer.rows[y], row, x => picture.pixel(x, y) == colour)

  claim leaves(cut, picture.frame, y, row)

  (cloth, frame) = (Shape.cloth(cut), picture.frame)
  if cut.reach(frame, y) is some(reach) {
    prove not cloth.covers(frame, reach.dexter, y)
    prove not cloth.covers(frame, frame.width - 1 - reach.sinister, y)
  }
}
