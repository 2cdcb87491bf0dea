import ./colours { Colour }
import ./samples { picture_of }
import ./shapes { Band, Square }

const frame = Frame { width: 20, height: 20 }

// What's made of a stack that has only the `found` layers, and patches.
fn named(picture: Picture, found: [Layer]) -> Stack {
  with_charges_named(stacks.mend(picture, 0, found), picture)
}

fn roundel(left: Int, top: Int, side: Int, colour: Colour = 1) -> Layer {
  Layer { shape: :roundel(Square { left, top, side }), colour }
}

test "charges are named from the top down, and one that's 4 broad is a roundel" {
  lozenge = Layer { shape: :lozenge(Square { left: 0, top: 15, side: 5 }), colour: 1 }
  layers = [roundel(16, 0, 4), roundel(3, 3, 5), lozenge]
  expect named(picture_of(frame, layers), []) == Stack { frame, field: 0, layers, patches: [] }
}

test "a layer that stood for part of a charge is left out" {
  expect named(picture_of(frame, [roundel(3, 3, 9)]), [roundel(4, 4, 7)]).layers
    == [roundel(3, 3, 9)]
}

test "a charge is named even if it only saves one patch" {
  // These leave the field showing through all of the charge but its last column.
  bands: List<Shape> = [
    :fess(Band { start: 0, thickness: 3 }),
    :fess(Band { start: 8, thickness: 12 }),
    :pale(Band { start: 0, thickness: 3 }),
    :pale(Band { start: 7, thickness: 13 }),
  ]

  found = bands.map(shape => Layer { shape, colour: 1 })
  charge = Layer { shape: :lozenge(Square { left: 3, top: 3, side: 5 }), colour: 0 }
  picture = Stack { frame, field: 1, layers: [charge], patches: [] }.paint()
  expect named(picture, found).layers == found + [charge]
  expect named(picture, found).depth() == stacks.mend(picture, 0, found).depth()
}

test "a colour that's not among the 16 commonest stays as patches" {
  others = each(14, 15)
  bars = List.filled_by(others, y => Layer {
    shape: :fess(Band { start: y, thickness: 1 }),
    colour: u32(y + 2),
  })

  found = named(picture_of(frame, bars + [roundel(3, 16, 4)]), bars)
  expect found.patches.size == if others == 14 { 0 } else { 12 }
}
