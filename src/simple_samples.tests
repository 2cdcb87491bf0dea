// Draws simple shields, as rule 5 of NOTES.md describes them.
import random { Rng }
import ./colours { Colour }
import ./pictures { Frame }
import ./rooms { Room }
import ./shapes { Base, Billet, Outline, Shape, Square }
import ./stacks { Layer, Stack }

// There are few colours, so shapes often share one.
pub fn shield(edit rng: Rng, frame: Frame) -> Stack {
  field = Colour(u32(rng.below(4)))
  var shapes = List<Shape>()
  if rng.chance(0.75) { shapes.push(any_rim(edit rng, frame)) }
  var room = Room { frame, borders: shapes }
  for _ in 0..rng.below(4) {
    box = any_box(edit rng, room) else continue
    room.taken.push(box)
    square = Square { left: box.left, top: box.top, side: box.breadth }
    shapes.push(if rng.chance(0.5) { :roundel(square) } else { :lozenge(square) })
  }

  layers = shapes.map(shape => Layer { shape, colour: (field + u32(rng.between(1, 3))) % 4 })
  Stack { frame, field, layers, patches: [] }
}

pub fn any_frame(edit rng: Rng) -> Frame {
  Frame { width: often_extreme(edit rng, 24, 256), height: often_extreme(edit rng, 24, 256) }
}

pub fn often_extreme(edit rng: Rng, low: Int, high: Int) -> Int {
  match rng.below(8) {
    0 => low
    1 => high
    else => rng.between(low, high)
  }
}

pub fn any_outline(edit rng: Rng, frame: Frame) -> Outline {
  shoulder = often_extreme(edit rng, frame.height / 4, (3 * frame.height).ceil_div(4))
  Outline { base: Base.all[rng.below(3)], shoulder }
}

fn any_rim(edit rng: Rng, frame: Frame) -> Shape {
  outline = any_outline(edit rng, frame)
  if rng.chance(0.4) { return :surround(outline) }
  :bordure(outline, often_extreme(edit rng, 2, min(frame.width, frame.height) / 8))
}

fn any_box(edit rng: Rng, room: Room) -> Billet? {
  Frame { width, height } = room.frame
  for _ in 0..50 {
    side = often_extreme(edit rng, 6, min(width, height) - 2)
    left = rng.between(1, width - side - 1)
    box = Billet { left, top: rng.between(1, height - side - 1), breadth: side, depth: side }
    if room.place(edit rng, box) is some(placed) { return placed }
  }

  none
}
