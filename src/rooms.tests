// Finds places for the charges of a sample shield, a pixel clear of all else.
import random { Rng }
import ./pictures { Frame }
import ./shapes { Billet, Shape }

// What a new charge has to keep clear of. The borders are a rim, or cloths.
pub data Room { frame: Frame, borders: List<Shape>, taken: List<Billet> = [] }

// Returns none if there's no space for the box where it is. Half of the others are pushed along
// until they're just a pixel clear of something.
pub fn Room.place(self, edit rng: Rng, box: Billet) -> Billet? {
  if not @has_space_for(box) { return none }
  if rng.chance(0.5) { return box }

  (across, down) = [(-1, 0), (1, 0), (0, -1), (0, 1)][rng.below(4)]
  var pushed = box
  loop {
    next = Billet { ..pushed, left: pushed.left + across, top: pushed.top + down }
    if not @has_space_for(next) { return pushed }
    pushed = next
  }
}

// A charge has to lie inside each border, though it may lie on either side of an outline.
fn Room.has_space_for(self, box: Billet) -> Bool {
  (left, top) = (box.left - 1, box.top - 1)
  (right, bottom) = (box.left + box.breadth + 1, box.top + box.depth + 1)
  if left < 0 or top < 0 or right > @frame.width or bottom > @frame.height { return false }
  for other in @taken {
    if max(left, other.left) < min(right, other.left + other.breadth)
        and max(top, other.top) < min(bottom, other.top + other.depth) {
      return false
    }
  }

  @borders.all(border => {
    rows = List.filled_by(bottom - top, i => border.spans(@frame, top + i))
    is_inside = rows.all(row => row.all(span => max(left, span.start) >= min(right, span.end)))
    is_outside = rows.all(row => row.any(span => span.start <= left and right <= span.end))
    is_inside or (is_outside and border is :surround(_))
  })
}
