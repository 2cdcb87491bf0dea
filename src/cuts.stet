// The cut of a cloth, which reaches in any distance from each side of each row.
import ./pictures { Frame, Line, max_side }

pub data Reach { dexter: u8, sinister: u8 }

// The reaches are for the rows from `top` down. The cloth goes right across all the others.
pub data Cut { top: Line, reaches: List<Reach> } where reaches.size <= max_side

// Returns none if the row is wholly covered.
pub fn Cut.reach(self, frame: Frame, y: Line) -> Reach? {
  reach = try @reaches.get(y - @top)
  if Int(reach.dexter) + reach.sinister < frame.width { reach } else { none }
}
