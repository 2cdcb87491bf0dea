// Quicker counts for the lozenges on a large frame's grid.
//
// Each row of a lozenge adds the difference between two rows of the corner sums, at each of its
// ends. Here those are added up in advance for the slanting line that an edge makes across a strip,
// which is the rows from one mark of the grid to the next. A lozenge then takes a look for each
// strip of each edge. If it's an odd number of strips tall, the middle one is left to its corners.
import ./channels { Channel }
import ./corner_sums { CornerSums }
import ./pictures { Frame }
import ./shapes { Span }
import ./vectors { Lanes, lane_count, lanes_of, load }

// There's a table for each channel and edge, for lozenges that are an even number of strips tall,
// and another for the odd ones. It has a row for each strip, and a cell for each step along it.
pub type LozengeStrips { step: Size, strip_count: Size, row_size: Size, cells: List<u16> }

table Edge    | is_left: Bool | falls_left: Bool {
  upper_left  | true          | true
  upper_right | false         | false
  lower_left  | true          | false
  lower_right | false         | true
}

pub fn LozengeStrips.new(frame: Frame, step: Size, paint_count: Size) -> LozengeStrips {
  require step > 0

  // A frame with no grid, or with no room for a lozenge that's two strips tall, has no use for
  // them.
  strip_count = if step > 1 and frame.width >= 2 * step { frame.height / step } else { 0 }
  row_size = (frame.width / step + 1).round_up(lane_count)
  cells = List.filled((3 + paint_count) * 8 * strip_count * row_size + lane_count, u16(0))
  LozengeStrips { step, strip_count, row_size, cells }
}

pub fn LozengeStrips.are_in_use(self) -> Bool { @strip_count > 0 }

inline fn LozengeStrips.row_at(
  self,
  channel: Channel,
  steps: Size,
  edge: Edge,
  strip: Size,
) -> Size {
  (((channel * 2 + steps % 2) * 4 + Int(edge)) * @strip_count + strip) * @row_size
}

// For a lozenge that's this many steps broad, the column where an edge leaves the top or the
// bottom. The left edges end just before it, and the right ones start on it.
inline fn LozengeStrips.tip(self, steps: Size, is_left: Bool) -> Size {
  side = steps * @step
  if is_left { (side + 1) / 2 } else { side / 2 + 1 }
}

// This has to be called whenever a channel's sums have changed. `rows` has all the pixels on either
// side of what was changed.
pub simd fn LozengeStrips.refresh(edit self, sums: CornerSums, channel: Channel, rows: Span) {
  for strip in rows.start / @step..min(rows.end.ceil_div(@step), @strip_count) {
    for steps in 0..2 {
      for edge in Edge.all {
        phase = @tip(steps, edge.is_left) % @step
        start = @row_at(channel, steps, edge, strip)
        var totals = [[u16(0); lane_count]; 2]
        for row in 0..@step {
          x = phase + (if edge.falls_left { @step - 1 - row } else { row })
          (upper, lower) = sums.rows_from(channel, edge.falls_left, x, strip * @step + row)
          for part in 0..2 {
            (above, below) = (load(upper, part * lane_count), load(lower, part * lane_count))
            totals[part] = lanes_of(k => totals[part][k] +% below[k] -% above[k])
          }
        }

        for part in 0..2 {
          if part * lane_count < @row_size {
            vectors.store(edit @cells, start + part * lane_count, totals[part])
          }
        }
      }
    }
  }
}

// Counts all but the middle of each of a batch of lozenges. The measures are in steps.
pub inline fn LozengeStrips.count(
  self,
  channel: Channel,
  left: Size,
  top: Size,
  steps: Size,
) -> Lanes {
  if steps < 2 { return [0; lane_count] }

  // The left tip is this many whole steps along, and the right one is the same or one more.
  on_left = left + steps / 2 - 1
  on_right = left + steps / 2 + Int(steps % 2 == 1 and @step == 2)
  bottom = top + steps - 1
  upper_left = @row_at(channel, steps, :upper_left, top) + on_left
  upper_right = @row_at(channel, steps, :upper_right, top) + on_right
  lower_left = @row_at(channel, steps, :lower_left, bottom) + on_left
  lower_right = @row_at(channel, steps, :lower_right, bottom) + on_right
  var lefts = [u16(0); lane_count], rights = [u16(0); lane_count]
  for i in 0..steps / 2 {
    (falling_left, falling_right) = (i * (@row_size - 1), i * (@row_size + 1))
    (a, b) = (load(@cells, upper_left + falling_left), load(@cells, lower_left - falling_right))
    (c, d) = (load(@cells, upper_right + falling_right), load(@cells, lower_right - falling_left))
    lefts = lanes_of(k => lefts[k] +% a[k] +% b[k])
    rights = lanes_of(k => rights[k] +% c[k] +% d[k])
  }

  lanes_of(k => corner_sums.join_sides(channels.is_of_seams(channel), lefts[k], rights[k]))
}
