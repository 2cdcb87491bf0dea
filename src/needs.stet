// What one coat has to do for a picture to come out right, and the bands and patterns that do it.
import ./patterns { Pattern, Stripes }
import ./pictures { Frame, Line, Side }
import ./shapes { Band, Shape }

part proofs/needs

// Either will do where a later coat hides the pixel, or an earlier one has the same colour.
pub type Need = covered | bare | either

pub data Needs { frame: Frame, rows: List<List<Need>> }
  where rows.size == frame.height, every row in rows { row.size == frame.width }

pub inline fn Needs.of(frame: Frame, need: fn(Line, Line) -> Need) -> Needs {
  claim result.frame == frame
  claim every y in 0..frame.height {
    every x in 0..frame.width { result.rows[y][x] == need(x, y) }
  }

  Needs {
    frame,
    rows: List.filled_by(frame.height, y => List.filled_by(frame.width, x => need(x, y))),
  }
}

// Swaps rows and columns, so that what finds a fess or bars can find a pale or pallets.
pub fn Needs.transposed(self) -> Needs {
  claim result.frame == Frame { width: @frame.height, height: @frame.width }
  claim every y in 0..@frame.height {
    every x in 0..@frame.width { result.rows[x][y] == @rows[y][x] }
  }

  Needs.of(Frame { width: @frame.height, height: @frame.width }, (x, y) => @rows[x][y])
}

pub fn Need.allows(self, is_covered: Bool) -> Bool {
  self == :either or (self == :covered) == is_covered
}

pub spec fn Needs.are_met_by(self, shape: Shape) -> Bool {
  every y in 0..@frame.height {
    every x in 0..@frame.width { @rows[y][x].allows(shape.covers(@frame, x, y)) }
  }
}

// A fess, a pale or a pattern, if any has to be there and will do. Barry and paly come back as
// chequy.
pub fn Needs.ordinary(self) -> Shape? {
  claim if result is some(shape) { @are_met_by(shape) }
  claim every shape: Shape {
    if shape is :fess(_) | :pale(_) | :pattern(_)
        and @are_met_by(shape)
        and any row in @rows { row.has(:covered) } {
      result is not none
    }
  }

  if not @rows.any(row => row.has(:covered)) { return none }
  transposed = @transposed()
  prove every band: Band {
    (if @are_met_by(:fess(band)) { @suit_band(band) })
      and if @are_met_by(:pale(band)) { transposed.suit_band(band) }
  }

  prove any row in transposed.rows { row.has(:covered) }
  if @band() is some(band) { return :fess(band) }
  if transposed.band() is some(band) { return :pale(band) }
  prove every pattern: Pattern {
    if @are_met_by(:pattern(pattern)) { @suit(columns_of(pattern), rows_of(pattern)) }
  } by {
    any_pattern_is_chequy(self, pattern)
  }

  (columns, rows) = try @checks()
  :pattern(:chequy(columns, rows))
}

// The rows for a fess. It runs on to the top or the base if nothing there has to be bare.
pub fn Needs.band(self) -> Band? {
  claim if result is some(band) { @suit_band(band) }
  claim every band: Band {
    if @suit_band(band) and any row in @rows { row.has(:covered) } { result is not none }
  }

  first = try @rows.find_where(row => row.has(:covered))
  last = try @rows.find_last_where(row => row.has(:covered))
  has_bare = @rows.map(row => row.has(:bare))
  if has_bare[first..=last].has(true) { return none }

  start = if has_bare[..first].has(true) { first } else { 0 }
  end = if has_bare[last..].has(true) { last + 1 } else { @rows.size }
  Band { start, thickness: end - start }
}

// The rows for barry, if any will do. They're judged by a pixel of each row, so they still have to
// be checked.
pub fn Needs.bars(self) -> Stripes? {
  samples = @samples()
  @likely_rows()
    .first_where(rows => samples.all(sample => rows.is_odd(sample.y) == sample.is_covered))
}

// The columns and the rows for chequy, either of which may never change.
//
// Given the columns, a pixel of each row says which rows have to be odd. So the rows are looked up
// by that, as there can be too many to try every pair.
fn Needs.checks(self) -> (Stripes, Stripes)? {
  claim if result is some((columns, rows)) { @suit(columns, rows) }
  claim every columns: Stripes {
    every rows: Stripes {
      if @suit(columns, rows) { result is not none }
    }
  }

  samples = @samples()
  transposed = @transposed()
  all_columns = transposed.likely_rows()
  by_odd_rows = by_odd_samples(@likely_rows(), samples)
  prove every columns: Stripes {
    every rows: Stripes {
      if @suit(columns, rows) {
        all_columns.has(listed_like(columns, @frame.width))
          and by_odd_rows.get(odd_rows_for(listed_like(columns, @frame.width), samples))
            is some(found)
          and @suit(listed_like(columns, @frame.width), found)
      }
    }
  } by {
    checks_change_with_their_stripes(self, transposed, columns, rows)
    (its_columns, its_rows) = (listed_like(columns, @frame.width), listed_like(rows, @frame.height))
    prove @suit(its_columns, its_rows)
    prove odd_rows_for(its_columns, samples) == odd_rows_of(its_rows, samples)
    if by_odd_rows.get(odd_rows_of(its_rows, samples)) is some(found) {
      samples_settle_the_rows(self, samples, its_columns, its_rows, found)
    }
  }

  for i, columns in all_columns {
    invariant every earlier in all_columns[..i] {
      not (by_odd_rows.get(odd_rows_for(earlier, samples)) is some(rows) and @suit(earlier, rows))
    }

    rows = by_odd_rows.get(odd_rows_for(columns, samples)) else continue
    if @allow_checks(columns, rows) { return (columns, rows) }
  }

  none
}

// Of several that are odd at the same samples, the first is kept.
fn by_odd_samples(all_rows: [Stripes], samples: [Sample]) -> Map<List<Bool>, Stripes> {
  claim every rows in all_rows { result.has(odd_rows_of(rows, samples)) }
  claim every odd_rows, rows in result { odd_rows == odd_rows_of(rows, samples) }

  var found = Map<List<Bool>, Stripes>()
  for rows in all_rows { _ = found.get_or_insert(odd_rows_of(rows, samples), rows) }
  found
}

fn odd_rows_of(rows: Stripes, samples: [Sample]) -> List<Bool> {
  samples.map(sample => rows.is_odd(sample.y))
}

fn odd_rows_for(columns: Stripes, samples: [Sample]) -> List<Bool> {
  samples.map(sample => columns.is_odd(sample.x) != sample.is_covered)
}

fn Needs.allow_checks(self, columns: Stripes, rows: Stripes) -> Bool {
  claim result == @suit(columns, rows)

  for y, row in @rows {
    for x, need in row {
      if not need.allows(columns.is_odd(x) != rows.is_odd(y)) { return false }
    }
  }

  true
}

data Sample { x: Line, y: Line, is_covered: Bool }

// The first pixel that matters in each row.
fn Needs.samples(self) -> List<Sample> {
  claim @are_sampled_by(result)

  var samples = List<Sample>()
  for y, row in @rows {
    x = row.find_where(need => need != :either) else continue
    samples.push(Sample { x, y, is_covered: row[x] == :covered })
  }

  samples
}

// The stripes that change between just the same rows as the needs do, where that can be seen.
fn Needs.likely_rows(self) -> List<Stripes> {
  claim every rows: Stripes {
    if @change_with(rows) { result.has(listed_like(rows, @frame.height)) }
  }

  seams = @seams()
  all_stripes(@frame.height).filter(rows => {
    seams.all(seam => (rows.is_odd(seam.above) != rows.is_odd(seam.below)) == seam.changes)
  })
}

data Seam { above: Line, below: Line, changes: Bool }

// Two rows may have one of each, and then no pattern will do.
fn Needs.seams(self) -> List<Seam> {
  claim every seam in result { @has_seam(seam) }

  var seams = List<Seam>()
  for y in 1..@frame.height {
    for changes in [true, false] {
      if has_pair(@rows[y - 1], @rows[y], changes) {
        seams.push(Seam { above: y - 1, below: y, changes })
      }
    }
  }

  seams
}

fn has_pair(above: [Need], below: [Need], changes: Bool) -> Bool {
  require above.size == below.size

  claim result == any x in 0..above.size { is_pair(above[x], below[x], changes) }

  for x, need in above {
    if is_pair(need, below[x], changes) { return true }
  }

  false
}

fn is_pair(above: Need, below: Need, changes: Bool) -> Bool {
  above != :either and below != :either and (above != below) == changes
}

// Each way to divide a length, broadest first. Stripes that only change once are as broad as their
// broader piece.
fn all_stripes(length: Side) -> List<Stripes> {
  claim every stripes: Stripes {
    if is_listed(stripes, length) { result.has(stripes) }
  }

  var found = List<Stripes>()
  for breadth in reverse 1..length + 1 {
    invariant every stripes: Stripes {
      if is_listed(stripes, length) and stripes.breadth >= breadth { found.has(stripes) }
    }

    found.extend(stripes_of(breadth, length))
  }

  found
}

fn stripes_of(breadth: Side, length: Side) -> List<Stripes> {
  require breadth <= length

  claim every stripes: Stripes {
    if is_listed(stripes, length) and stripes.breadth == breadth { result.has(stripes) }
  }

  var found: List<Stripes> = [Stripes { breadth, first: breadth }]
  for first in 1..min(breadth, length - breadth + 1) {
    invariant every stripes: Stripes {
      if stripes.breadth == breadth and (stripes.first < first or stripes.first == breadth) {
        found.has(stripes)
      }
    }

    found.push(Stripes { breadth, first })
  }

  found
}
