// Quicker counts for a frame that has no grid. Its tables of corners are small enough to be copied
// into better forms after every peel.
//
// A shape there that's counted by its corners has fewer than 256 seams on its border, so one count
// can have its splits in the low byte and its edges in the high byte. And a lozenge's corners lie
// along four diagonals, so with tables that are summed along their diagonals, it takes sixteen
// looks whatever its size.
import ./channels
import ./corner_sums { CornerSums, Corners, Pair, window_size }
import ./vectors { Lanes, lane_count, lanes_of, load }

pub type SmallSums {
  row_size: Size,
  table_size: Size,
  cells: List<u16>,
  lozenges: List<[Corners; 4]>,  // the stencil for each side from 1 up
}

// The tables, in pairs of a main one and a cross one.
const both_seams = 0
const slanted_seams = 2
const slanted_pixels = 4

pub fn SmallSums.new(sums: CornerSums, longest_side: Size) -> SmallSums {
  require longest_side <= 40

  // Each table starts with two spare rows, since a slanted sum looks just past a lozenge's top.
  table_size = sums.table_size + 2 * sums.row_size
  SmallSums {
    row_size: sums.row_size,
    table_size,
    cells: List.filled(6 * table_size + window_size, 0),
    lozenges: List.filled_by(longest_side, i => lozenge_stencil(i + 1, sums.row_size)),
  }
}

// A lozenge is some rectangles, less the overlaps of each with the next (see corner_sums.stet).
// Each kind of corner of each of those is a stretch of a diagonal, which is the difference between
// the sum at its end and the sum just before its start.
fn lozenge_stencil(side: Size, row_size: Size) -> [Corners; 4] {
  half = (side + 1) / 2
  rest = side - half
  [
    corners_at([(-1, half), (-1, rest), (rest, -1), (rest, side + 1)], row_size),
    corners_at([(half - 1, 0), (half - 1, side), (side, half - 1), (side, rest + 1)], row_size),
    corners_at(
      [(half - 1, 1), (half - 1, side - 1), (side - 1, half - 1), (side - 1, rest + 1)],
      row_size,
    ),
    corners_at([(0, half), (0, rest), (rest, 0), (rest, side)], row_size),
  ]
}

// Each point is a row and a column.
fn corners_at(points: [(Int, Int); 4], row_size: Size) -> Corners {
  var offsets = [u32(0); 4]
  for i, (y, x) in points { offsets[i] = u32((y + 2) * row_size + x) }
  Corners {
    top_left: offsets[0],
    top_right: offsets[1],
    bottom_left: offsets[2],
    bottom_right: offsets[3],
  }
}

// This has to be called whenever the sums have changed.
pub simd fn SmallSums.refresh(edit self, sums: CornerSums) {
  (splits, edges) = (sums.pair(channels.splits), sums.pair(channels.edges))
  pixels = sums.pair(channels.pixels).main
  for at in 0..sums.table_size by lane_count {
    main = pack(load(splits.main, at), load(edges.main, at))
    cross = pack(load(splits.cross, at), load(edges.cross, at))
    @put(both_seams, at, main)
    @put(both_seams + 1, at, cross)
    @put_slanted(slanted_seams, at, main, cross)
    @put_slanted(slanted_pixels, at, load(pixels, at), load(pixels, at))
  }
}

inline fn pack(splits: Lanes, edges: Lanes) -> Lanes {
  lanes_of(k => splits[k] +% (edges[k] <<% 8))
}

pub inline fn splits_in(packed: Lanes) -> Lanes { lanes_of(k => packed[k] & 0xff) }

pub inline fn edges_in(packed: Lanes) -> Lanes { lanes_of(k => packed[k] >> 8) }

inline fn SmallSums.start_of(self, table: Size) -> Size { table * @table_size + 2 * @row_size }

inline fn SmallSums.put(edit self, table: Size, at: Size, values: Lanes) {
  vectors.store(edit @cells, @start_of(table) + at, values)
}

// The main table is summed down to the left, and the cross table down to the right.
inline fn SmallSums.put_slanted(edit self, pair: Size, at: Size, main: Lanes, cross: Lanes) {
  above_right = load(@cells, @start_of(pair) + at - @row_size + 1)
  above_left = load(@cells, @start_of(pair + 1) + at - @row_size - 1)
  @put(pair, at, lanes_of(k => main[k] +% above_right[k]))
  @put(pair + 1, at, lanes_of(k => cross[k] +% above_left[k]))
}

inline fn SmallSums.pair(self, start: Size, is_of_seams: Bool) -> Pair {
  Pair { main: @cells[start..], cross: @cells[start + @table_size..], is_of_seams }
}

// These give packed counts for any shape that the corner sums can count.
pub inline fn SmallSums.seams(self) -> Pair { @pair(@start_of(both_seams), true) }

// These two are only for use with `lozenge`.
pub inline fn SmallSums.lozenge_seams(self) -> Pair { @pair(slanted_seams * @table_size, true) }

pub inline fn SmallSums.lozenge_pixels(self) -> Pair { @pair(slanted_pixels * @table_size, false) }

pub inline fn SmallSums.lozenge(self, side: Size) -> [Corners] { @lozenges[side - 1] }
