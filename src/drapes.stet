// Traces cut cloths in from the sides of a picture, from the top layer down.
import ./colours { Colour }
import ./cuts { Cut, Reach }
import ./pictures { Frame, Line }
import ./shapes { Span }
import ./stacks { Layer }

// What a cloth leaves bare of each row. A row that it covers has a span that ends where it starts.
pub data Opening { frame: Frame, rows: List<Span> }
  where rows.size == frame.height, every row in rows { 0 <= row.start <= row.end <= frame.width }

pub fn Opening.whole(frame: Frame) -> Opening {
  Opening { frame, rows: List.filled(frame.height, Span { start: 0, end: frame.width }) }
}

pub fn Opening.has(self, x: Int, y: Int) -> Bool {
  @rows.get(y) is some(row) and row.start <= x < row.end
}

// What's left if a cloth reaches in as far as this one, and then over every pixel that it can.
pub inline fn Opening.narrowed(self, can_cover: fn(Line, Line) -> Bool) -> Opening {
  rows = List.filled_by(@frame.height, y => {
    var Span { start, end } = @rows[y]
    while start < end and can_cover(start, y) { start += 1 }
    while start < end and can_cover(end - 1, y) { end -= 1 }
    Span { start, end }
  })

  Opening { frame: @frame, rows }
}

// A band in the cloth's own colour covers whole rows, but the bare rows have to be consecutive. So
// each of those is opened like the row above it, though never past the outer cloth.
pub fn Opening.bridged(self, outer: Opening) -> Opening {
  require outer.frame == @frame

  top = @rows.find_where(row => row.start < row.end) else return self
  bottom = @rows.find_last_where(row => row.start < row.end) else return self
  var rows = copy @rows
  for y in top + 1..bottom {
    if rows[y].start < rows[y].end { continue }
    start = max(rows[y - 1].start, outer.rows[y].start)
    end = min(rows[y - 1].end, outer.rows[y].end)
    rows[y] = if start < end { Span { start, end } } else { outer.rows[y] }
  }

  Opening { frame: @frame, rows }
}

// The opening and a margin all round it.
pub fn Opening.grown(self, margin: Size) -> Opening {
  rows = List.filled_by(@frame.height, y => {
    near = @rows[max(y - margin, 0)..min(y + margin + 1, @frame.height)].filter(
      row => row.start < row.end
    )
    start = near.map(row => row.start).min() else return @rows[y]
    end = near.map(row => row.end).max() else return @rows[y]
    Span { start: max(start - margin, 0), end: min(end + margin, @frame.width) }
  })

  Opening { frame: @frame, rows }
}

// Draws the cloth back from every pixel that it can. A covered row is opened at its longest
// stretch.
pub inline fn Opening.let_out(self, can_bare: fn(Line, Line) -> Bool) -> Opening {
  rows = List.filled_by(@frame.height, y => {
    row = @rows[y]
    var best = row, start = 0
    for x in 0..=@frame.width {
      if x < @frame.width and (@has(x, y) or can_bare(x, y)) { continue }
      has_row = row.start == row.end or start <= row.start < x
      if has_row and x - start > best.end - best.start { best = Span { start, end: x } }
      start = x + 1
    }

    best
  })

  Opening { frame: @frame, rows }
}

// The cloth with that opening, whether or not it may be cut like that.
pub fn Opening.outside(self) -> Cut {
  reaches = @rows.map(row => {
    if row.start == row.end { return Reach { dexter: 255, sinister: 255 } }
    Reach { dexter: u8(row.start), sinister: u8(@frame.width - row.end) }
  })

  Cut { top: 0, reaches }
}

// Returns none if no cloth may be cut like that.
pub fn Opening.cut(self) -> Cut? {
  Frame { width, height } = @frame
  top = try @rows.find_where(row => row.start < row.end)
  bottom = try @rows.find_last_where(row => row.start < row.end)
  if @rows[top..=bottom].any(row => row.start == row.end) { return none }
  if @has(0, height - 1) or @has(width - 1, height - 1) { return none }
  if 3 * @rows.sum(row => row.end - row.start) < @frame.area() { return none }

  Cut { top, reaches: @outside().reaches[top..=bottom] }
}

// Up to two cut cloths, in painting order, and what they leave bare.
pub data Drape { cloths: List<Layer>, opening: Opening }

pub fn Drape.undraped(frame: Frame) -> Drape { Drape { cloths: [], opening: Opening.whole(frame) } }

// Adds a cloth under the others, if one may be cut to that opening.
pub fn Drape.over(self, opening: Opening, colour: Colour) -> Drape? {
  cloth = Layer { shape: :cloth(try opening.cut()), colour }
  Drape { cloths: [cloth] + @cloths, opening }
}
