// Counts what's under a shape by looking only at its corners, as a summed-area table does.
//
// A channel of pixels has one table, which gives for each point of the frame how many are above
// and to the left of it. For a channel of seams, let V be how many are on the line straight up from
// the point, and H how many are on the line to its left. One table has V + H and another V - H, so
// that a corner takes one look whichever way it turns.
import masks
import ./bit_rows { Run }
import ./channels { Change, Channel, Counts, Paint }
import ./outlines { Openings }
import ./pictures { Frame, Rect }
import ./shape_codes { Kind }
import ./shapes { Billet, Measure, Outline, Shape, Square }
import ./vectors { Lanes, add_to, lane_count, lanes_of, load }

// In a row of a table, the points that are `step` apart lie side by side. So one load serves a
// corner of a batch of shapes that are next to each other on the catalogue's grid.
pub type CornerSums {
  frame: Frame,
  pub readonly row_size: RowSize,
  pub readonly table_size: Size,
  places: [Place; 257],  // the cell in a row for each x
  columns: List<u16>,    // the x for each cell in a row
  cells: List<u16>,
  increase: List<u16>,  // scratch space for one row
}

// The most cells in a row, and in a table, of any frame.
const max_row_size = 288
const max_table_size = 257 * max_row_size

type RowSize = Int where 0 < it <= max_row_size
type Place = u16 where it < max_row_size
pub type Offset = u32 where it < max_table_size

// A table is read through a window that would hold the largest, so that no offset needs checking.
// The cells have spare room at their end for that, which costs nothing as it's never touched.
pub const window_size = max_table_size + lane_count

// Where a rectangle's corners are in a table.
pub data Corners { top_left: Offset, top_right: Offset, bottom_left: Offset, bottom_right: Offset }

pub fn CornerSums.new(frame: Frame, step: Size, paint_count: Size) -> CornerSums {
  require 1 <= step <= 7

  per_phase = frame.width / step + 2
  row_size = (step * per_phase).round_up(lane_count)
  var places: [Place; 257] = [0; 257], columns = List.filled(row_size, u16(0))
  for x in 0..=frame.width {
    places[x] = u16(x % step * per_phase + x / step)
    columns[places[x]] = u16(x)
  }

  table_size = row_size * (frame.height + 1)
  cells = List.filled(table_size * (5 + paint_count) + window_size, u16(0))
  CornerSums {
    frame,
    row_size,
    table_size,
    places,
    columns,
    cells,
    increase: List.filled(row_size, 0),
  }
}

// Where the table starts for corners like the top left and the bottom right.
inline fn CornerSums.main_table(self, channel: Channel) -> Size { (channel + 2) * @table_size }

// The same for the other two corners. For pixels it's the same table.
inline fn CornerSums.cross_table(self, channel: Channel) -> Size {
  if channels.is_of_seams(channel) { channel * @table_size } else { @main_table(channel) }
}

pub simd fn CornerSums.apply(edit self, change: Change) {
  (main, cross) = (@main_table(change.channel), @cross_table(change.channel))
  match change.part {
    :pixel => @sweep(change, main, none, (run, x) => count_left_of(run, x))
    :seam_beside => @sweep(change, main, cross, (run, x) => u16((run.start < x) & (x <= run.end)))
    :seam_below => for run in change.runs {
      row = (run.y + 1) * @row_size
      for at in 0..@row_size by lane_count {
        columns = load(@columns, at)
        amounts = lanes_of(k => change.sign *% count_left_of(run, columns[k]))
        add_to(edit @cells, main + row + at, amounts)
        add_to(edit @cells, cross + row + at, lanes_of(k => 0 -% amounts[k]))
      }
    }
  }
}

inline fn count_left_of(run: Run, x: u16) -> u16 { min(x, run.end).saturating_sub(run.start) }

// Adds each run's amounts to every row below it. Only differences between rows are ever used, so
// where it's less work, this takes them from every row above it instead.
inline fn CornerSums.sweep(
  edit self,
  change: Change,
  table: Size,
  twin: Size?,
  amount: fn(Run, u16) -> u16,
) {
  runs = change.runs
  (first, last) = (Int(runs[0].y), Int(runs[runs.size - 1].y))
  var y = first + 1, end = @frame.height + 1
  @increase.fill(0)
  if first + 2 * runs.size < @frame.height - last {
    for run in runs { @raise(run, 0 -% change.sign, amount) }
    (y, end) = (0, last + 1)
  }

  for run in runs {
    @add_rows(y, run.y + 1, table, twin)
    y = run.y + 1
    @raise(run, change.sign, amount)
  }

  @add_rows(y, end, table, twin)
}

inline fn CornerSums.raise(edit self, run: Run, sign: u16, amount: fn(Run, u16) -> u16) {
  for at in 0..@row_size by lane_count {
    columns = load(@columns, at)
    add_to(edit @increase, at, lanes_of(k => sign *% amount(run, columns[k])))
  }
}

inline fn CornerSums.add_rows(edit self, start: Int, end: Int, table: Size, twin: Size?) {
  for y in start..end {
    row = y * @row_size
    for at in 0..@row_size by lane_count {
      amounts = load(@increase, at)
      add_to(edit @cells, table + row + at, amounts)
      if twin is some(other) { add_to(edit @cells, other + row + at, amounts) }
    }
  }
}

// Any part of the rectangle that's past the frame is cut off.
inline fn CornerSums.corners(self, rect: Rect) -> Corners {
  Frame { width, height } = @frame
  (top, bottom) = (min(rect.top, height) * @row_size, min(rect.bottom, height) * @row_size)
  (left, right) = (@places[min(rect.left, width)], @places[min(rect.right, width)])
  Corners {
    top_left: u32(top + left),
    top_right: u32(top + right),
    bottom_left: u32(bottom + left),
    bottom_right: u32(bottom + right),
  }
}

// A rectangle's two sides add up to its border, and their difference is its area.
pub inline fn join_sides(is_of_seams: Bool, left: u16, right: u16) -> u16 {
  if is_of_seams { right +% left } else { right -% left }
}

// Visits rectangles that make a charge if they're added and taken away by turns. Those to add get
// wider and shorter, and between each two comes their overlap.
inline fn each_rect(square: Square, is_round: Bool, visit: fn(Rect)) {
  Square { left, top, side } = square
  var margin = (side + 1) / 2
  for row in 0..(side + 1) / 2 {
    rise = side - 1 - 2 * row
    var next = margin - 1
    if is_round {
      next = margin
      while next > 0 and (side + 1 - 2 * next).pow(2) <= (side - rise) * (side + rise) { next -= 1 }
      if next == margin { continue }
    }

    (upper, lower) = (top + row, top + side - row)
    if row > 0 {
      visit(Rect { left: left + margin, top: upper, right: left + side - margin, bottom: lower })
    }

    margin = next
    visit(Rect { left: left + margin, top: upper, right: left + side - margin, bottom: lower })
  }
}

// Two vectors of a table's row y from column x, and the same of the row below it.
pub inline fn CornerSums.rows_from(
  self,
  channel: Channel,
  is_main: Bool,
  x: Size,
  y: Size,
) -> ([u16], [u16]) {
  at = (if is_main { @main_table(channel) } else { @cross_table(channel) })
    + y * @row_size
    + @places[x]
  (@cells[at..at + 2 * lane_count], @cells[at + @row_size..at + @row_size + 2 * lane_count])
}

// The tables that one paint needs.
data Tables {
  matches: [u16],
  pixels: [u16],
  edges: [u16],
  cross_edges: [u16],
  splits: [u16],
  cross_splits: [u16],
}
  where matches.size == window_size,
    pixels.size == window_size,
    edges.size == window_size,
    cross_edges.size == window_size,
    splits.size == window_size,
    cross_splits.size == window_size

inline fn CornerSums.table(self, start: Size) -> [u16] { @cells[start..start + window_size] }

inline fn CornerSums.tables(self, paint: Paint) -> Tables {
  Tables {
    matches: @table(@main_table(channels.of_paint(paint))),
    pixels: @table(@main_table(channels.pixels)),
    edges: @table(@main_table(channels.edges)),
    cross_edges: @table(@cross_table(channels.edges)),
    splits: @table(@main_table(channels.splits)),
    cross_splits: @table(@cross_table(channels.splits)),
  }
}

// What the bottom two corners of a rectangle add to its counts. The top two take the same away,
// apart from turning the other way.
inline fn Tables.ledge(self, left: Offset, right: Offset) -> Counts {
  Counts {
    matches: @matches[right] -% @matches[left],
    pixels: @pixels[right] -% @pixels[left],
    edges: @edges[right] +% @cross_edges[left],
    splits: @splits[right] +% @cross_splits[left],
  }
}

inline fn Tables.lintel(self, left: Offset, right: Offset) -> Counts {
  Counts {
    matches: @matches[right] -% @matches[left],
    pixels: @pixels[right] -% @pixels[left],
    edges: @cross_edges[right] +% @edges[left],
    splits: @cross_splits[right] +% @splits[left],
  }
}

inline fn Tables.rect(self, at: Corners) -> Counts {
  @ledge(at.bottom_left, at.bottom_right).minus(@lintel(at.top_left, at.top_right))
}

// Counts one shape, which needn't be on the grid. Returns none for a band or a saltire, which would
// have too many corners.
pub fn CornerSums.count(self, shape: Shape, paint: Paint) -> Counts? {
  Frame { width, height } = @frame
  tables = @tables(paint)
  match shape {
    :cross(Square { left, top, side }) => {
      if side == 0 { return Counts {} }
      (right, bottom) = (left + side, top + side)
      fess = tables.rect(@corners(Rect { left: 0, top, right: width, bottom }))
      pale = tables.rect(@corners(Rect { left, top: 0, right, bottom: height }))
      fess.plus(pale).minus(tables.rect(@corners(Rect { left, top, right, bottom })))
    }
    :canton(hand, breadth, bottom) => {
      left = if hand is :dexter { 0 } else { max(width - breadth, 0) }
      tables.rect(@corners(Rect { left, top: 0, right: left + breadth, bottom }))
    }
    :quarters(x, y) => {
      upper = tables.rect(@corners(Rect { left: x, top: 0, right: width, bottom: y }))
      upper.plus(tables.rect(@corners(Rect { left: 0, top: y, right: x, bottom: height })))
    }
    :roundel(square) | :lozenge(square) => {
      var sum = Counts {}
      each_rect(square, shape is :roundel(_), rect => {
        sum = tables.rect(@corners(rect)).minus(sum)
      })

      sum
    }
    :bordure(outline, thickness) => @count_outside(outline, thickness, paint)
    :surround(outline) => @count_outside(outline, 0, paint)
    else => none
  }
}

pub inline fn CornerSums.count_billet(self, billet: Billet, paint: Paint) -> Counts {
  Billet { left, top, breadth, depth } = billet
  @tables(paint).rect(@corners(Rect { left, top, right: left + breadth, bottom: top + depth }))
}

simd fn CornerSums.count_outside(self, outline: Outline, inset: Measure, paint: Paint) -> Counts {
  Frame { width, height } = @frame
  tables = @tables(paint)
  var openings: Openings = [0; 256 + 32]
  outlines.find_openings(outline, inset, @frame, edit openings)

  // The opening only narrows from its top, so there are corners just where it changes.
  (middle, mirror) = (width / 2, channels.half_width(@frame))
  var inside = Counts {}
  if inset < height and openings[inset] > 0 {
    var row = u32(inset * @row_size)
    var left = @places[mirror - openings[inset]], right = @places[middle + openings[inset]]
    inside = inside.minus(tables.lintel(row + left, row + right))
    for block in inset..height by 32 {
      (upper, lower) = (openings[block..block + 32], openings[block + 1..block + 33])
      var changes = u64(masks.bitmask_x32(k => upper[k] != lower[k]))
      while changes != 0 {
        y = block + 1 + masks.first_set_bit(changes)
        changes = masks.clear_first_set_bit(changes)
        row = u32(y * @row_size)
        inside = inside.plus(tables.ledge(row + left, row + right))
        if openings[y] == 0 { break }
        (left, right) = (@places[mirror - openings[y]], @places[middle + openings[y]])
        inside = inside.minus(tables.ledge(row + left, row + right))
      }
    }
  }

  whole = tables.rect(@corners(Rect { left: 0, top: 0, right: width, bottom: height }))
  Counts { ..whole.minus(inside), edges: inside.edges, splits: inside.splits }
}

// The rest of this file counts one channel of a batch. The first shape has the measures given, and
// each of the others is a step to the right of the last. Those that leave the frame get nonsense.

// Adds the corners of a roundel or a lozenge at the top left of the frame, and returns its area.
pub fn CornerSums.add_stencil(
  self,
  side: Measure,
  is_round: Bool,
  edit stencil: List<Corners>,
) -> Int {
  var area = 0
  each_rect(Square { left: 0, top: 0, side }, is_round, rect => {
    stencil.push(@corners(rect))
    area = (rect.right - rect.left) * (rect.bottom - rect.top) - area
  })

  area
}

// Adds the corners that a lozenge still needs if `done` rows at its top and bottom are counted by
// their ends alone. Where that's all of its rows, it's the line between its halves.
pub fn CornerSums.add_middle_stencil(self, side: Measure, done: Size, edit stencil: List<Corners>) {
  if 2 * done == side {
    stencil.push(@corners(Rect { left: 0, top: done, right: side, bottom: done }))
  }

  var number = 0
  each_rect(Square { left: 0, top: 0, side }, false, rect => {
    if number >= 2 * done { stencil.push(@corners(rect)) }
    number += 1
  })
}

// A channel's two tables, each with all the cells that come after it.
pub data Pair { main: [u16], cross: [u16], is_of_seams: Bool }

pub inline fn CornerSums.pair(self, channel: Channel) -> Pair {
  Pair {
    main: @cells[@main_table(channel)..],
    cross: @cells[@cross_table(channel)..],
    is_of_seams: channels.is_of_seams(channel),
  }
}

pub inline fn CornerSums.point(self, x: Size, y: Size) -> Size { y * @row_size + @places[x] }

// `origin` is the point at the first charge's top left, which has to be on the grid.
pub inline fn Pair.count_charges(self, stencil: [Corners], origin: Size) -> Lanes {
  (main, cross) = (@main[origin..origin + window_size], @cross[origin..origin + window_size])
  var lefts = [u16(0); lane_count], rights = [u16(0); lane_count]
  for at in stencil {
    (top_left, top_right) = (load(main, at.top_left), load(cross, at.top_right))
    (bottom_left, bottom_right) = (load(cross, at.bottom_left), load(main, at.bottom_right))
    lefts = lanes_of(k => bottom_left[k] -% top_left[k] -% lefts[k])
    rights = lanes_of(k => bottom_right[k] -% top_right[k] -% rights[k])
  }

  lanes_of(k => join_sides(@is_of_seams, lefts[k], rights[k]))
}

pub data Cross { fess: Corners, pale: Corners, middle: Corners }

pub inline fn CornerSums.locate_cross(self, left: Size, top: Size, side: Size) -> Cross {
  Frame { width, height } = @frame
  (right, bottom) = (left + side, top + side)
  Cross {
    fess: @corners(Rect { left: 0, top, right: width, bottom }),
    pale: @corners(Rect { left, top: 0, right, bottom: height }),
    middle: @corners(Rect { left, top, right, bottom }),
  }
}

pub inline fn Pair.count_crosses(self, cross: Cross) -> Lanes {
  fess = @count_rects(cross.fess, :frame, :frame)
  pale = @count_rects(cross.pale, :moving, :moving)
  middle = @count_squares(cross)
  lanes_of(k => fess[k] +% pale[k] -% middle[k])
}

// The squares where the crosses' arms meet.
pub inline fn Pair.count_squares(self, cross: Cross) -> Lanes {
  @count_rects(cross.middle, :moving, :moving)
}

// A canton or quarters, as a rectangle that's against the frame's left side and one that's against
// its right. A canton's other one has no height.
pub data Parts { on_left: Corners, on_right: Corners }

pub inline fn CornerSums.locate_parts(self, kind: Kind, first: Size, y: Size) -> Parts {
  Frame { width, height } = @frame
  x = if kind is :canton(:sinister) { width - first } else { first }
  (top, bottom) = match kind {
    :canton(:dexter) => (0, y)
    :canton(:sinister) => (0, 0)
    else => (y, height)
  }

  right_bottom = if kind is :canton(:dexter) { 0 } else { y }
  Parts {
    on_left: @corners(Rect { left: 0, top, right: x, bottom }),
    on_right: @corners(Rect { left: x, top: 0, right: width, bottom: right_bottom }),
  }
}

pub inline fn Pair.count_parts(self, parts: Parts) -> Lanes {
  on_left = @count_rects(parts.on_left, :frame, :moving)
  on_right = @count_rects(parts.on_right, :moving, :frame)
  lanes_of(k => on_left[k] +% on_right[k])
}

// A side of some rectangles either moves from lane to lane, or stays on the frame.
type Upright = moving | frame

inline fn Pair.count_rects(self, at: Corners, left: Upright, right: Upright) -> Lanes {
  (main, cross) = (@main[..window_size], @cross[..window_size])
  lefts = match left {
    :moving => minus(load(cross, at.bottom_left), load(main, at.top_left))
    :frame => [u16(0); lane_count]
  }

  rights = match right {
    :moving => minus(load(main, at.bottom_right), load(cross, at.top_right))
    :frame => [main[at.bottom_right] -% cross[at.top_right]; lane_count]
  }

  lanes_of(k => join_sides(@is_of_seams, lefts[k], rights[k]))
}

inline fn minus(these: Lanes, those: Lanes) -> Lanes { lanes_of(k => these[k] -% those[k]) }
