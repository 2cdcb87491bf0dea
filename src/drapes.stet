// Traces cut cloths in from the sides of a picture, from the top layer down.
import ./colours { Colour }
import ./cuts { Cut, Reach }
import ./pictures { Frame, Line, Picture }
import ./shapes { Shape, Span }
import ./stacks { Layer }

part proofs/drapes

// What a cloth leaves bare of each row. A row that it covers has a span that ends where it starts.
pub data Opening { frame: Frame, rows: List<Span> }
  where rows.size == frame.height, every row in rows { 0 <= row.start <= row.end <= frame.width }

pub fn Opening.whole(frame: Frame) -> Opening {
  Opening { frame, rows: List.filled(frame.height, Span { start: 0, end: frame.width }) }
}

pub fn Opening.has(self, x: Int, y: Int) -> Bool {
  @rows.get(y) is some(row) and row.start <= x < row.end
}

// What's left if a cloth reaches in as far as this one, and then over every pixel that it can.
pub inline fn Opening.narrowed(self, can_cover: fn(Line, Line) -> Bool) -> Opening {
  claim result.frame == @frame
  claim every y, row in result.rows { is_narrowed(@rows[y], row, x => can_cover(x, y)) }

  rows = List.filled_by(@frame.height, y => narrowed_row(@rows[y], x => can_cover(x, y)))
  Opening { frame: @frame, rows }
}

inline fn narrowed_row(row: Span, can_cover: fn(Line) -> Bool) -> Span {
  require 0 <= row.start <= row.end <= pictures.max_side

  claim is_narrowed(row, result, can_cover)

  var Span { start, end } = row
  while start < end and can_cover(start) {
    invariant row.start <= start <= end and every x in row.start..start { can_cover(x) }

    start += 1
  }

  while start < end and can_cover(end - 1) {
    invariant start <= end <= row.end and every x in end..row.end { can_cover(x) }

    end -= 1
  }

  Span { start, end }
}

// A band in the cloth's own colour covers whole rows, but the bare rows have to be consecutive. So
// each of those is opened like the row above it, though never past the outer cloth.
pub fn Opening.bridged(self, outer: Opening) -> Opening {
  require outer.frame == @frame

  top = @rows.find_where(row => row.start < row.end) else return self
  bottom = @rows.find_last_where(row => row.start < row.end) else return self
  var rows = copy @rows
  for y in top + 1..bottom {
    if rows[y].start < rows[y].end { continue }
    start = max(rows[y - 1].start, outer.rows[y].start)
    end = min(rows[y - 1].end, outer.rows[y].end)
    rows[y] = if start < end { Span { start, end } } else { outer.rows[y] }
  }

  Opening { frame: @frame, rows }
}

// The opening and a margin all round it.
pub fn Opening.grown(self, margin: Size) -> Opening {
  rows = List.filled_by(@frame.height, y => {
    near = @rows[max(y - margin, 0)..min(y + margin + 1, @frame.height)].filter(
      row => row.start < row.end
    )
    start = near.map(row => row.start).min() else return @rows[y]
    end = near.map(row => row.end).max() else return @rows[y]
    Span { start: max(start - margin, 0), end: min(end + margin, @frame.width) }
  })

  Opening { frame: @frame, rows }
}

// Draws the cloth back from every pixel that it can. A covered row is opened at its longest
// stretch.
pub inline fn Opening.let_out(self, can_bare: fn(Line, Line) -> Bool) -> Opening {
  rows = List.filled_by(@frame.height, y => {
    row = @rows[y]
    var best = row, start = 0
    for x in 0..=@frame.width {
      if x < @frame.width and (@has(x, y) or can_bare(x, y)) { continue }
      has_row = row.start == row.end or start <= row.start < x
      if has_row and x - start > best.end - best.start { best = Span { start, end: x } }
      start = x + 1
    }

    best
  })

  Opening { frame: @frame, rows }
}

// The cloth with that opening, whether or not it may be cut like that.
pub fn Opening.outside(self) -> Cut {
  claim result.top == 0 and result.reaches.size == @frame.height and @is_left_by(result)

  reaches = @rows.map(row => {
    if row.start == row.end { return Reach { dexter: 255, sinister: 255 } }
    Reach { dexter: u8(row.start), sinister: u8(@frame.width - row.end) }
  })

  Cut { top: 0, reaches }
}

// Returns none if no cloth may be cut like that.
pub fn Opening.cut(self) -> Cut? {
  claim if result is some(cut) { @is_left_by(cut) }
  claim every cut: Cut {
    if @is_left_by(cut) { cut.is_proper(@frame) == (result is not none) }
  }

  prove every cut: Cut {
    if @is_left_by(cut) {
      range_list(0, @frame.height).sum(y => cut.bare_breadth(@frame, y))
        == @rows.sum(row => row.end - row.start)
    }
  }

  Frame { width, height } = @frame
  top = try @rows.find_where(row => row.start < row.end)
  bottom = try @rows.find_last_where(row => row.start < row.end)
  if @rows[top..=bottom].any(row => row.start == row.end) { return none }
  if @has(0, height - 1) or @has(width - 1, height - 1) { return none }
  if 3 * @rows.sum(row => row.end - row.start) < @frame.area() { return none }

  Cut { top, reaches: @outside().reaches[top..=bottom] }
}

// Up to two cut cloths, in painting order, and what they leave bare.
pub data Drape { cloths: List<Layer>, opening: Opening }

pub fn Drape.undraped(frame: Frame) -> Drape { Drape { cloths: [], opening: Opening.whole(frame) } }

// Adds a cloth under the others, if one may be cut to that opening.
pub fn Drape.over(self, opening: Opening, colour: Colour) -> Drape? {
  claim if result is some(drape) {
    drape.opening == opening
      and drape.cloths.first() is some(cloth)
      and drape.cloths == [cloth] + @cloths
      and cloth.colour == colour
      and cloth.shape is :cloth(cut)
      and opening.is_left_by(cut)
      and cut.is_proper(opening.frame)
  }

  claim every cut: Cut {
    if opening.is_left_by(cut) and cut.is_proper(opening.frame) { result is not none }
  }

  cloth = Layer { shape: :cloth(try opening.cut()), colour }
  Drape { cloths: [cloth] + @cloths, opening }
}

// Adds a cloth that goes in as far as its colour does.
pub fn Drape.over_all_of(self, colour: Colour, picture: Picture) -> Drape? {
  require picture.frame == @opening.frame

  claim if result is some(drape) {
    drape.opening.frame == picture.frame and drape.cloths.size == @cloths.size + 1
  }

  claim if @hangs_on(picture) and result is some(drape) { drape.hangs_on(picture) }
  claim every cut: Cut {
    if cut.is_proper(picture.frame) and @opening.shows_cloth(cut, colour, picture) {
      result is some(drape) and drape.opening.is_left_by(cut)
    }
  }

  opening = @opening.narrowed((x, y) => picture.pixel(x, y) == colour)
  prove every cut: Cut {
    if @opening.shows_cloth(cut, colour, picture) { opening.is_left_by(cut) }
  } by {
    prove every y, row in opening.rows { leaves(cut, picture.frame, y, row) } by {
      a_row_is_narrowed_to_its_cloth(@opening, cut, colour, picture, y, row)
    }
  }

  drape = try @over(opening, colour)
  prove if @hangs_on(picture) { drape.hangs_on(picture) } by {
    prove every y in 0..picture.frame.height {
      every x in 0..picture.frame.width { drape.is_right_at(picture, x, y) }
    } by {
      stacks.later_layers_go_on_top([drape.cloths[0]], @cloths, picture.frame, x, y)
      prove @is_right_at(picture, x, y)
      prove drape.cloths[0].shape.covers(picture.frame, x, y) != opening.has(x, y)
    }
  }

  drape
}
