// Draws simple shields, as rule 5 of NOTES.md describes them.
import random { Rng }
import ./colours { Colour }
import ./pictures { Frame }
import ./shapes { Base, Outline, Shape, Square }
import ./stacks { Layer, Stack }

// There are few colours, so shapes often share one.
pub fn shield(edit rng: Rng, frame: Frame) -> Stack {
  field = Colour(u32(rng.below(4)))
  rim: Shape? = if rng.chance(0.75) { any_rim(edit rng, frame) } else { none }
  var shapes = List<Shape>(), room = Room { frame, rim, taken: [] }
  if rim is some(shape) { shapes.push(shape) }
  for _ in 0..rng.below(4) {
    square = room.any_square(edit rng) else continue
    room.taken.push(square)
    shapes.push(if rng.chance(0.5) { :roundel(square) } else { :lozenge(square) })
  }

  layers = shapes.map(shape => Layer { shape, colour: (field + u32(rng.between(1, 3))) % 4 })
  Stack { frame, field, layers, patches: [] }
}

pub fn any_frame(edit rng: Rng) -> Frame {
  Frame { width: often_extreme(edit rng, 24, 256), height: often_extreme(edit rng, 24, 256) }
}

pub fn often_extreme(edit rng: Rng, low: Int, high: Int) -> Int {
  match rng.below(8) {
    0 => low
    1 => high
    else => rng.between(low, high)
  }
}

pub fn any_outline(edit rng: Rng, frame: Frame) -> Outline {
  shoulder = often_extreme(edit rng, frame.height / 4, (3 * frame.height).ceil_div(4))
  Outline { base: Base.all[rng.below(3)], shoulder }
}

fn any_rim(edit rng: Rng, frame: Frame) -> Shape {
  outline = any_outline(edit rng, frame)
  if rng.chance(0.4) { return :surround(outline) }
  :bordure(outline, often_extreme(edit rng, 2, min(frame.width, frame.height) / 8))
}

// What a new charge has to keep clear of.
data Room { frame: Frame, rim: Shape?, taken: List<Square> }

// Half of the squares are pushed along until they're just a pixel clear of something.
fn Room.any_square(self, edit rng: Rng) -> Square? {
  for _ in 0..50 {
    side = often_extreme(edit rng, 6, min(@frame.width, @frame.height) - 2)
    left = rng.between(1, @frame.width - side - 1)
    var square = Square { left, top: rng.between(1, @frame.height - side - 1), side }
    if not @has_space_for(square) { continue }
    if rng.chance(0.5) { return square }

    (across, down) = [(-1, 0), (1, 0), (0, -1), (0, 1)][rng.below(4)]
    loop {
      next = Square { left: square.left + across, top: square.top + down, side }
      if not @has_space_for(next) { return square }
      square = next
    }
  }

  none
}

fn Room.has_space_for(self, square: Square) -> Bool {
  (left, top) = (square.left - 1, square.top - 1)
  (right, bottom) = (square.left + square.side + 1, square.top + square.side + 1)
  if left < 0 or top < 0 or right > @frame.width or bottom > @frame.height { return false }
  for other in @taken {
    if max(left, other.left) < min(right, other.left + other.side)
        and max(top, other.top) < min(bottom, other.top + other.side) {
      return false
    }
  }

  rim = @rim else return true
  rows = List.filled_by(bottom - top, i => rim.spans(@frame, top + i))
  is_inside = rows.all(row => row.all(span => max(left, span.start) >= min(right, span.end)))
  is_outside = rows.all(row => row.any(span => span.start <= left and right <= span.end))
  is_inside or (is_outside and rim is :surround(_))
}
