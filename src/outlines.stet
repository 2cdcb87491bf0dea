// Works out all the rows of a shield's outline at once, for the search. shapes.stet defines them.
import ./pictures { Frame }
import ./shapes { Measure, Outline }

// For each row, how many columns on each side of the middle a bordure leaves bare. Both sides
// include the middle column, if there is one. The rows past the frame are spare.
pub type Openings = [u8; 256 + 32]

// A quotient that isn't whole is at least 2^-28 short of the next whole number, and rounding is
// off by far less than this. So adding it makes each quotient round down as an integer's would.
const allowance = 1.0e-10

const half_rows: List<F64> = List.filled_by(256 + 8, y => F64(2 * y + 1))

pub simd fn find_openings(outline: Outline, inset: Measure, frame: Frame, edit openings: Openings) {
  openings = [0; 256 + 32]
  (width, foot) = (frame.width - 2 * inset, frame.height - inset)
  if width <= 0 or foot <= inset { return }

  widest = u8(width.ceil_div(2))
  shoulder = outline.shoulder.clamp(inset, foot)
  openings[inset..shoulder].fill(widest)
  if shoulder == foot { return }

  full = F64(2 * (foot - outline.shoulder))
  (above, scale) = (F64(2 * outline.shoulder), F64(width) / full)
  inverse = 1.0 / full
  for y in shoulder..foot by 8 {
    rows = half_rows[y..y + 8]
    var depth = [0.0; 8], inside = [0.0; 8]
    for k in 0..8 {
      depth[k] = if rows[k] - above < full { rows[k] - above } else { full }
    }

    match outline.base {
      :heater => for k in 0..8 { inside[k] = (full - depth[k]) * (full + depth[k]) * inverse }
      :round => for k in 0..8 { inside[k] = ((full - depth[k]) * (full + depth[k])).sqrt() }
      :pointed => for k in 0..8 { inside[k] = full - depth[k] }
    }

    var columns = [i32(0); 8]
    for k in 0..8 {
      columns[k] = i32((inside[k] * scale + allowance).to_int_clamped(0, 256))
    }

    edit eight = openings[y..y + 8]
    for k in 0..8 {
      eight[k] = widest -% u8.wrap((i32.wrap(width) -% columns[k]) >> 1)
    }
  }

  openings[foot..foot + 8].fill(0)
}
