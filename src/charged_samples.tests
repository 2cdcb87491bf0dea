// Draws roundels and lozenges on and beside other shapes, and tells which have to be named.
import random { Rng }
import ./pictures { Frame, Picture }
import ./samples
import ./shapes { Shape, Square }
import ./stacks { Layer, Stack }

// There are few colours, so a charge often shares one with the field or another shape. A charge may
// touch the picture's edge, and the cloths are painted last.
pub fn shield(edit rng: Rng, frame: Frame, cloths: [Shape] = []) -> Stack {
  shorter = min(frame.width, frame.height)
  var shapes = List.filled_by(rng.below(3), _ => samples.any_shape(edit rng, frame))
  if rng.chance(0.5) { shapes.push(:saltire(rng.between(2, frame.width / 3 + 1))) }
  for _ in 0..rng.between(1, 4) {
    side = rng.between(4, if rng.chance(0.8) { min(7, shorter) } else { shorter })
    left = rng.between(0, frame.width - side)
    square = Square { left, top: rng.between(0, frame.height - side), side }
    shapes.push(if rng.chance(0.5) { :roundel(square) } else { :lozenge(square) })
  }

  layers = (shapes + cloths).map(shape => Layer { shape, colour: u32(rng.below(5)) })
  Stack { frame, field: 0, layers, patches: [] }
}

// No goutte of `found` may lie in a charge that shows whole in the shield.
pub fn expect_charges_named(shield: Stack, found: Stack) {
  (frame, picture) = (shield.frame, shield.paint())
  expect found.paint() == picture
  for charge in shield.layers.filter(layer => shows_whole(layer, picture)) {
    for patch in found.patches {
      expect not charge.shape.covers(
        frame,
        Int(patch.at) % frame.width,
        Int(patch.at) / frame.width,
      )
    }
  }
}

// Whether it's a roundel or a lozenge that's at least 4 broad, is wholly in view, and touches
// nothing else of its colour, unless only at a corner.
fn shows_whole(charge: Layer, picture: Picture) -> Bool {
  frame = picture.frame
  :roundel(square) | :lozenge(square) = charge.shape else return false
  Square { left, top, side } = square
  if side < 4 or left + side > frame.width or top + side > frame.height { return false }
  for y in top..top + side {
    for x in left..left + side {
      if not charge.shape.covers(frame, x, y) { continue }
      for (near_x, near_y) in [(x, y), (x - 1, y), (x + 1, y), (x, y - 1), (x, y + 1)] {
        if not (0 <= near_x < frame.width and 0 <= near_y < frame.height) { continue }
        has_its_colour = picture.pixel(near_x, near_y) == charge.colour
        if has_its_colour != charge.shape.covers(frame, near_x, near_y) { return false }
      }
    }
  }

  true
}
