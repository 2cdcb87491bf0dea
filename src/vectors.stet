// Counts side by side, which a `simd fn` keeps in one or two registers.
import masks

pub const lane_count = 32

pub type Lanes = [u16; lane_count]

pub inline fn lanes_of(value: fn(Size) -> u16) -> Lanes {
  var lanes = [u16(0); lane_count]
  for k in 0..lane_count { lanes[k] = value(k) }
  lanes
}

// A bit for each lane.
pub type LaneBits = u32

pub inline fn bits_where(is_set: fn(Size) -> Bool) -> LaneBits { masks.bitmask_x32(k => is_set(k)) }

pub inline fn first_lanes(count: Size) -> LaneBits { u32((1 << count) - 1) }

pub inline fn load(cells: [u16], at: Int) -> Lanes {
  window = cells[at..at + lane_count]
  lanes_of(k => window[k])
}

pub inline fn add_to(edit cells: [u16], at: Int, amounts: Lanes) {
  edit window = cells[at..at + lane_count]
  for k in 0..lane_count { window[k] = window[k] +% amounts[k] }
}

pub inline fn store(edit cells: [u16], at: Int, values: Lanes) {
  edit window = cells[at..at + lane_count]
  for k in 0..lane_count { window[k] = values[k] }
}
