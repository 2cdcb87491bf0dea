// What one coat has to do for a picture to come out right, and the bands and patterns that do it.
import ./patterns { Pattern, Stripes }
import ./pictures { Frame, Line, Side }
import ./shapes { Band }

// Either will do where a later coat hides the pixel, or an earlier one has the same colour.
pub type Need = covered | bare | either

pub data Needs { frame: Frame, pixels: List<Need> } where pixels.size == frame.area()

pub inline fn Needs.of(frame: Frame, need: fn(Line, Line) -> Need) -> Needs {
  Needs {
    frame,
    pixels: List.filled_by(frame.area(), at => need(at % frame.width, at / frame.width)),
  }
}

pub fn Needs.at(self, x: Line, y: Line) -> Need {
  require x < @frame.width, y < @frame.height

  @pixels[y * @frame.width + x]
}

pub fn Needs.row(self, y: Line) -> [Need] {
  require y < @frame.height

  @pixels[y * @frame.width..(y + 1) * @frame.width]
}

// Swaps rows and columns, so that what finds a fess or bars can find a pale or pallets.
pub fn Needs.transposed(self) -> Needs {
  Needs.of(Frame { width: @frame.height, height: @frame.width }, (x, y) => @at(y, x))
}

// The rows for a fess. It runs on to the top or the base if nothing there has to be bare.
pub fn Needs.band(self) -> Band? {
  rows = List.filled_by(@frame.height, y => (@row(y).has(:covered), @row(y).has(:bare)))
  first = try rows.find_where(((has_covered, _)) => has_covered)
  last = try rows.find_last_where(((has_covered, _)) => has_covered)
  if rows[first..=last].any(((_, has_bare)) => has_bare) { return none }

  start = if rows[..first].any(((_, has_bare)) => has_bare) { first } else { 0 }
  end = if rows[last..].any(((_, has_bare)) => has_bare) { last + 1 } else { rows.size }
  Band { start, thickness: end - start }
}

// The rows for barry, if any will do. They're judged by a pixel of each row, so they still have to
// be checked.
pub fn Needs.bars(self) -> Stripes? {
  samples = @samples()
  @likely_rows()
    .first_where(rows => samples.all(sample => rows.is_odd(sample.y) == sample.is_covered))
}

// Chequy, if any will do. It too has to be checked. Its rows or its columns may never change.
//
// Given the columns, a pixel of each row says which rows have to be odd. So the rows are looked up
// by that, as there can be too many to try every pair.
pub fn Needs.checks(self) -> Pattern? {
  samples = @samples()
  var by_odd_rows = Map<List<Bool>, Stripes>()
  for rows in @likely_rows() {
    _ = by_odd_rows.get_or_insert(samples.map(sample => rows.is_odd(sample.y)), rows)
  }

  for columns in @transposed().likely_rows() {
    odd_rows = samples.map(sample => columns.is_odd(sample.x) != sample.is_covered)
    if by_odd_rows.get(odd_rows) is some(rows) { return :chequy(columns, rows) }
  }

  none
}

data Sample { x: Line, y: Line, is_covered: Bool }

// The first pixel that matters in each row.
fn Needs.samples(self) -> List<Sample> {
  var samples = List<Sample>()
  for y in 0..@frame.height {
    x = @row(y).find_where(need => need != :either) else continue
    samples.push(Sample { x, y, is_covered: @at(x, y) == :covered })
  }

  samples
}

// The stripes that change between just the same rows as the needs do, where that can be seen.
fn Needs.likely_rows(self) -> List<Stripes> {
  var seams = List<(Line, Bool)>()
  for y in 1..@frame.height {
    for x in 0..@frame.width {
      (above, below) = (@at(x, y - 1), @at(x, y))
      if above == :either or below == :either { continue }
      seams.push((y, above != below))
      break
    }
  }

  all_stripes(@frame.height).filter(rows => {
    seams.all(((y, changes)) => (rows.is_odd(y - 1) != rows.is_odd(y)) == changes)
  })
}

// Each way to divide a length, broadest first. Stripes that only change once are as broad as their
// broader piece.
fn all_stripes(length: Side) -> List<Stripes> {
  var found = List<Stripes>()
  for breadth in reverse 1..=length {
    found.push(Stripes { breadth, first: breadth })
    for first in 1..min(breadth, length - breadth + 1) { found.push(Stripes { breadth, first }) }
  }

  found
}
