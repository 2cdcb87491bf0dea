import random
import ./colours { Colour }
import ./cuts { Cut, Reach }
import ./patterns { Stripes }
import ./plain/stand_ins as plain
import ./samples
import ./shapes { Billet }

const small = Frame { width: 8, height: 6 }

// Each shape has a colour of its own.
fn replaced(shapes: [Shape]) -> List<Shape> {
  layers = List.filled_by(shapes.size, i => Layer { shape: shapes[i], colour: u32(i + 1) })
  with_stand_ins(Stack { frame: small, field: 0, layers, patches: [] }).layers
    .map(layer => layer.shape)
}

fn billet(left: Int, top: Int, breadth: Int, depth: Int) -> Shape {
  :billet(Billet { left, top, breadth, depth })
}

test "a billet that reaches the frame is a fess, a pale or a canton" {
  expect replaced([billet(0, 2, 8, 3)]) == [:fess(Band { start: 2, thickness: 3 })]
  expect replaced([billet(1, 0, 2, 6)]) == [:pale(Band { start: 1, thickness: 2 })]
  expect replaced([billet(5, 0, 3, 2)]) == [:canton(:sinister, 3, 2)]
  expect replaced([billet(0, 1, 3, 2)]) == [billet(0, 1, 3, 2)]
}

test "a billet that reaches a cloth on each side is a fess" {
  cloth = Shape.cloth(Cut { top: 1, reaches: List.filled(4, Reach { dexter: 1, sinister: 2 }) })
  expect replaced([billet(1, 1, 5, 2), cloth]) == [:fess(Band { start: 0, thickness: 3 }), cloth]
}

test "a stock shape is used for the upper cloth, even after a cut one" {
  lower = Shape.cloth(Cut { top: 1, reaches: List.filled(3, Reach { dexter: 1, sinister: 2 }) })
  upper = Shape.cloth(Cut { top: 0, reaches: List.filled(5, Reach { dexter: 0, sinister: 0 }) })
  expect replaced([lower, upper]) == [lower, :fess(Band { start: 5, thickness: 1 })]
}

test "chequy gives way to barry, paly or quarters" {
  (never_changing, thin) = (Stripes { breadth: 9, first: 9 }, Stripes { breadth: 2, first: 1 })
  once = Stripes { breadth: 9, first: 3 }
  expect replaced([:pattern(:chequy(never_changing, thin))]) == [:pattern(:barry(thin))]
  expect replaced([:pattern(:chequy(thin, never_changing))]) == [:pattern(:paly(thin))]
  expect replaced([:pattern(:chequy(once, once))]) == [:quarters(3, 3)]
}

test "a bespoke layer that does nothing is left out" {
  expect replaced([billet(2, 2, 1, 1), billet(1, 1, 3, 3)]) == [billet(1, 1, 3, 3)]
}

test "no bespoke shape is left where a stock one would do" (seed: u32) {
  set_time_limit(120s)
  var rng = random.new(seed)
  frame = Frame { width: rng.between(1, 10), height: rng.between(1, 10) }
  var shapes = samples.bespoke_shapes(edit rng, frame) + [samples.any_shape(edit rng, frame)]
  rng.shuffle(edit shapes)
  layers = shapes.first_items(rng.between(1, 4))
    .map(shape => Layer { shape, colour: Colour(u32(rng.below(4))) })
  stack = Stack { frame, field: 0, layers, patches: [] }
  found = with_stand_ins(stack)
  expect found.paint() == stack.paint()
  expect plain.missed_stand_in(found) is none
}
