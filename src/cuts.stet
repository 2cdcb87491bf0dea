// The cut of a cloth, which reaches in any distance from each side of each row.
import ./pictures { Frame, Line, max_side }

pub data Reach { dexter: u8, sinister: u8 }

// The reaches are for the rows from `top` down. The cloth goes right across all the others.
pub data Cut { top: Line, reaches: List<Reach> } where reaches.size <= max_side

// Returns none if the row is wholly covered.
pub fn Cut.reach(self, frame: Frame, y: Line) -> Reach? {
  reach = try @reaches.get(y - @top)
  if Int(reach.dexter) + reach.sinister < frame.width { reach } else { none }
}

pub spec fn Cut.bare_breadth(self, frame: Frame, y: Line) -> Int {
  reach = @reach(frame, y) else return 0
  frame.width - reach.dexter - reach.sinister
}

// A cut cloth covers both bottom corners, and leaves at least a third of the picture bare, on
// consecutive rows.
pub spec fn Cut.is_proper(self, frame: Frame) -> Bool {
  (@reach(frame, frame.height - 1) is not some(foot) or (foot.dexter > 0 and foot.sinister > 0))
    and 3 * range_list(0, frame.height).sum(y => @bare_breadth(frame, y)) >= frame.area()
    and every above in 0..frame.height {
      every below in above..frame.height {
        if @reach(frame, above) is not none and @reach(frame, below) is not none {
          every y in above..below { @reach(frame, y) is not none }
        }
      }
    }
}
