// Quicker counts for the roundels and lozenges of a frame that has no grid. Its tables are small
// enough to be copied into better forms after every peel.
//
// A charge there has fewer than 256 seams on its border, so one count can have its cuts in the low
// byte and its edges in the high byte. And a lozenge's corners lie along four diagonals, so with
// tables that are summed along their diagonals, it takes sixteen looks whatever its size.
import ./channels { Channel }
import ./corner_sums { CornerSums, Corners, window_size }
import ./vectors { Lanes, lane_count, lanes_of, load }

pub type SmallCharges {
  pitch: Size,
  table_size: Size,
  cells: List<u16>,
  lozenges: List<[Corners; 4]>,  // the stencil for each side from 1 up
}

// The tables, in pairs of a main one and a cross one.
const both_seams = 0
const slanted_seams = 2
const slanted_pixels = 4

pub fn SmallCharges.new(sums: CornerSums, longest_side: Size) -> SmallCharges {
  require longest_side <= 40

  // Each table starts with two spare rows, since a slanted sum looks just past a lozenge's top.
  table_size = sums.table_size + 2 * sums.pitch
  SmallCharges {
    pitch: sums.pitch,
    table_size,
    cells: List.filled(6 * table_size + window_size, 0),
    lozenges: List.filled_by(longest_side, i => lozenge_stencil(i + 1, sums.pitch)),
  }
}

// A lozenge is some rectangles, less the overlaps of each with the next (see corner_sums.stet).
// Each kind of corner of each of those is a stretch of a diagonal, which is the difference between
// the sum at its end and the sum just before its start.
fn lozenge_stencil(side: Size, pitch: Size) -> [Corners; 4] {
  half = (side + 1) / 2
  rest = side - half
  [
    corners_at([(-1, half), (-1, rest), (rest, -1), (rest, side + 1)], pitch),
    corners_at([(half - 1, 0), (half - 1, side), (side, half - 1), (side, rest + 1)], pitch),
    corners_at(
      [(half - 1, 1), (half - 1, side - 1), (side - 1, half - 1), (side - 1, rest + 1)],
      pitch,
    ),
    corners_at([(0, half), (0, rest), (rest, 0), (rest, side)], pitch),
  ]
}

// Each point is a row and a column.
fn corners_at(points: [(Int, Int); 4], pitch: Size) -> Corners {
  var offsets = [u32(0); 4]
  for i, (y, x) in points { offsets[i] = u32((y + 2) * pitch + x) }
  Corners {
    top_left: offsets[0],
    top_right: offsets[1],
    bottom_left: offsets[2],
    bottom_right: offsets[3],
  }
}

// This has to be called whenever the sums have changed.
pub simd fn SmallCharges.refresh(edit self, sums: CornerSums) {
  (cuts, cross_cuts) = sums.tables_of(channels.cuts)
  (edges, cross_edges) = sums.tables_of(channels.edges)
  (pixels, _) = sums.tables_of(channels.pixels)
  for at in 0..pixels.size by lane_count {
    main = pack(load(cuts, at), load(edges, at))
    cross = pack(load(cross_cuts, at), load(cross_edges, at))
    @put(both_seams, at, main)
    @put(both_seams + 1, at, cross)
    @put_slanted(slanted_seams, at, main, cross)
    @put_slanted(slanted_pixels, at, load(pixels, at), load(pixels, at))
  }
}

inline fn pack(cuts: Lanes, edges: Lanes) -> Lanes { lanes_of(k => cuts[k] +% (edges[k] <<% 8)) }

inline fn SmallCharges.start_of(self, table: Size) -> Size { table * @table_size + 2 * @pitch }

inline fn SmallCharges.put(edit self, table: Size, at: Size, values: Lanes) {
  vectors.store(edit @cells, @start_of(table) + at, values)
}

// The main table is summed down to the left, and the cross table down to the right.
inline fn SmallCharges.put_slanted(edit self, pair: Size, at: Size, main: Lanes, cross: Lanes) {
  above_right = load(@cells, @start_of(pair) + at - @pitch + 1)
  above_left = load(@cells, @start_of(pair + 1) + at - @pitch - 1)
  @put(pair, at, lanes_of(k => main[k] +% above_right[k]))
  @put(pair + 1, at, lanes_of(k => cross[k] +% above_left[k]))
}

inline fn SmallCharges.sum(self, channel: Channel, start: Size, stencil: [Corners]) -> Lanes {
  (main, cross) = (@cells[start..start + window_size], @cells[start + @table_size..][..window_size])
  corner_sums.sum_stencil(channel, main, cross, stencil)
}

// Each of these counts sixteen charges, from the one at `left` and `top`. Seams are packed.

pub inline fn SmallCharges.roundel_seams(self, stencil: [Corners], left: Size, top: Size) -> Lanes {
  @sum(channels.cuts, @start_of(both_seams) + top * @pitch + left, stencil)
}

pub inline fn SmallCharges.lozenge_seams(self, side: Size, left: Size, top: Size) -> Lanes {
  @sum(channels.cuts, slanted_seams * @table_size + top * @pitch + left, @lozenges[side - 1])
}

pub inline fn SmallCharges.lozenge_pixels(self, side: Size, left: Size, top: Size) -> Lanes {
  @sum(channels.pixels, slanted_pixels * @table_size + top * @pitch + left, @lozenges[side - 1])
}
