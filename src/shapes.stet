// The shapes that a layer can have, and the pixels that each covers.
//
// Measures are in pixels, from the top left. Any measures make a shape, which is cut off at the
// frame. A saved stack holds only the measures, so a change to this geometry changes old pictures.
import ./cuts { Cut }
import ./patterns { Pattern }
import ./pictures { Frame, Line }

pub type Measure = Int where 0 <= it < 1024

// A shield's sides are named for whoever carries it, so dexter is on the viewer's left.
pub type Hand = dexter | sinister

// How many rows a chevron's arm drops in two columns.
pub type Fall = Int where 1 <= it <= 4

pub table Pitch | fall: Fall {
  shallow       | 1
  square        | 2
  steep         | 4
}

pub type Base = heater | round | pointed

// A shield's edge. Its sides are straight down to the shoulder, and then close in to its base.
pub data Outline { base: Base, shoulder: Measure }

// An even thickness of paint, from the row or column `start`.
pub data Band { start: Measure, thickness: Measure }

// The square that a charge fits in, or where the arms of a cross meet.
pub data Square { left: Measure, top: Measure, side: Measure }

// An upright rectangle.
pub data Billet { left: Measure, top: Measure, breadth: Measure, depth: Measure }

pub type Shape =
  | fess(Band)        // a band across
  | pale(Band)        // a band down
  | bend(Hand, Band)  // a band that's parallel to a diagonal
  | cross(Square)
  | saltire(thickness: Measure)    // both diagonals
  | chevron(Pitch, Band)           // its band starts at its apex
  | chevron_reversed(Pitch, Band)  // the same, upside down
  | roundel(Square)
  | lozenge(Square)
  | canton(Hand, width: Measure, height: Measure)  // a top corner
  | quarters(left: Measure, top: Measure)          // the top right and bottom left of that point
  | bordure(Outline, thickness: Measure)           // a rim inside the outline, and all outside it
  | surround(Outline)                              // all that's outside the outline
  | billet(Billet)
  | pattern(Pattern)
  | cloth(Cut)

// Whether only `compress --bespoke` may use the shape. All the others are stock shapes.
pub fn Shape.is_bespoke(self) -> Bool { self is :billet(_) | :pattern(_) | :cloth(_) }

// The upright rectangle that a charge just fits in. No other shape has one.
pub fn Shape.box(self) -> Billet? {
  match self {
    :billet(billet) => billet
    :roundel(square) | :lozenge(square) => Billet {
      left: square.left,
      top: square.top,
      breadth: square.side,
      depth: square.side,
    }
    else => none
  }
}

// The columns or rows from `start` up to, but not including, `end`.
pub data Span { start: Int, end: Int }

// Only a pattern crosses a row more than twice. The two spans may overlap, and either may be empty.
pub type Spans = [Span; 2]

const nothing = Span { start: 0, end: 0 }

pub fn Shape.covers(self, frame: Frame, x: Line, y: Line) -> Bool {
  if self is :pattern(pattern) and not pattern.covers(x, y) { return false }
  @spans(frame, y).any(span => span.start <= x < span.end)
}

pub spec fn are_apart(a: Shape, b: Shape, frame: Frame) -> Bool {
  every y in 0..frame.height {
    every x in 0..frame.width { not (a.covers(frame, x, y) and b.covers(frame, x, y)) }
  }
}

// The shape covers nothing outside these rows.
pub fn Shape.rows(self, frame: Frame) -> Span {
  claim 0 <= result.start <= result.end <= frame.height
  claim every y in 0..frame.height {
    every x in 0..frame.width {
      if @covers(frame, x, y) { result.start <= y < result.end }
    }
  }

  claim never panics

  unclipped = match self {
    :fess(band) => run(band.start, band.thickness)
    :roundel(square) | :lozenge(square) => run(square.top, square.side)
    :canton(_, _, height) => run(0, height)
    :billet(billet) => run(billet.top, billet.depth)
    else => run(0, frame.height)
  }

  Span { start: min(unclipped.start, frame.height), end: min(unclipped.end, frame.height) }
}

// The part of row y that the shape covers. A pattern has the whole row, but only covers pieces of
// it.
pub fn Shape.spans(self, frame: Frame, y: Line) -> Spans {
  claim every span in result { 0 <= span.start <= span.end <= frame.width }
  claim never panics

  [first, second] = @unclipped_spans(frame, y)
  [first.clipped_to(frame), second.clipped_to(frame)]
}

fn Shape.unclipped_spans(self, frame: Frame, y: Line) -> Spans {
  whole_row = Span { start: 0, end: frame.width }
  match self {
    :fess(band) => [if band.has(y) { whole_row } else { nothing }, nothing]
    :pale(band) => [run(band.start, band.thickness), nothing]
    :bend(hand, band) => {
      // A band that starts at the frame's width begins on the diagonal itself.
      start = diagonal(frame, y) + band.start - frame.width
      [run(start, band.thickness).seen_from(hand, frame), nothing]
    }
    :cross(middle) => {
      is_in_arm = middle.top <= y < middle.top + middle.side
      [if is_in_arm { whole_row } else { run(middle.left, middle.side) }, nothing]
    }
    :saltire(thickness) => run(diagonal(frame, y) - thickness / 2, thickness).with_mirror(frame)
    :chevron(pitch, band) => chevron_spans(pitch, band, frame, y)
    :chevron_reversed(pitch, band) => chevron_spans(pitch, band, frame, frame.height - 1 - y)
    :roundel(square) => [
      square.chord(y, rise => ((square.side - rise) * (square.side + rise)).isqrt()),
      nothing,
    ]
    :lozenge(square) => [square.chord(y, rise => square.side - rise), nothing]
    :canton(hand, width, height) => {
      [if y < height { run(0, width).seen_from(hand, frame) } else { nothing }, nothing]
    }
    :quarters(left, top) => [if y < top { run(left, frame.width) } else { run(0, left) }, nothing]
    :bordure(outline, thickness) => outline.outside(thickness, frame, y)
    :surround(outline) => outline.outside(0, frame, y)
    :billet(Billet { left, top, breadth, depth }) => {
      [if top <= y < top + depth { run(left, breadth) } else { nothing }, nothing]
    }
    :pattern(_) => [whole_row, nothing]
    :cloth(cut) => {
      reach = cut.reach(frame, y) else return [whole_row, nothing]
      [run(0, reach.dexter), run(0, reach.sinister).seen_from(:sinister, frame)]
    }
  }
}

fn Band.has(self, at: Int) -> Bool { @start <= at < @start + @thickness }

fn run(start: Int, length: Int) -> Span { Span { start, end: start + length } }

fn Span.clipped_to(self, frame: Frame) -> Span {
  start = @start.clamp(0, frame.width)
  Span { start, end: @end.clamp(start, frame.width) }
}

fn Span.seen_from(self, hand: Hand, frame: Frame) -> Span {
  match hand {
    :dexter => self
    :sinister => Span { start: frame.width - @end, end: frame.width - @start }
  }
}

fn Span.with_mirror(self, frame: Frame) -> Spans { [self, @seen_from(:sinister, frame)] }

// The column where the line from the top left corner to the bottom right crosses mid-row.
pub fn diagonal(frame: Frame, y: Line) -> Int { (2 * y + 1) * frame.width / (2 * frame.height) }

fn chevron_spans(pitch: Pitch, band: Band, frame: Frame, y: Int) -> Spans {
  middle = frame.width / 2
  depth = y - band.start
  right_arm = Span {
    start: middle + pitch.reach(depth - band.thickness),
    end: middle + pitch.reach(depth),
  }

  right_arm.with_mirror(frame)
}

// How many columns an arm has spread by, `depth` rows below its apex.
fn Pitch.reach(self, depth: Int) -> Int {
  if depth < 0 { 0 } else { (2 * (depth + 1)).ceil_div(@fall) }
}

// Row y of a figure that's centred in the square. `reach` gives how far the figure goes to each
// side, at a distance above or below its centre. Both are in half pixels, so that they're whole.
fn Square.chord(self, y: Line, reach: fn(Int) -> Int) -> Span {
  if y < @top or y >= @top + @side { return nothing }
  margin = (@side - reach((2 * (y - @top) + 1 - @side).abs())) / 2
  Span { start: @left + margin, end: @left + @side - margin }
}

// The part of row y that's outside the outline, once that's moved in by `inset` all round.
fn Outline.outside(self, inset: Measure, frame: Frame, y: Line) -> Spans {
  width = frame.width - 2 * inset
  foot = frame.height - inset
  if y < inset or y >= foot or width <= 0 { return [run(0, frame.width), nothing] }
  if y < @shoulder { return run(0, inset).with_mirror(frame) }

  // These are in half pixels below the shoulder.
  depth = 2 * (y - @shoulder) + 1
  full_depth = 2 * (foot - @shoulder)
  squares_left = (full_depth - depth) * (full_depth + depth)
  prove 0 < depth < full_depth
  prove squares_left >= 0
  prove width * width >= 0
  inside = match @base {
    :heater => width * squares_left / (full_depth * full_depth)
    :round => (width * width * squares_left).isqrt() / full_depth
    :pointed => width * (full_depth - depth) / full_depth
  }

  run(0, inset + (width - inside) / 2).with_mirror(frame)
}

// A roundel and a round base are both drawn with square roots.
pub proof fn roots_keep_order(low: Size, high: Size) {
  require low <= high

  claim low.isqrt() <= high.isqrt()
}
