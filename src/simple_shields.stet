// Measures a simple shield straight off its picture: a field, perhaps a rim, and up to three
// charges that touch nothing.
//
// The search can't promise to find those, as it's greedy and may start from a grid. But each of
// them is in plain view, so there's nothing to weigh.
import ./charge_measures { fits, is_near, narrowest_promised, square_of, stands_out, starts_at }
import ./colours { Colour }
import ./pictures { Frame, Line, Picture }
import ./remains
import ./rims { is_in_middle_half }
import ./shapes { Measure, Shape, Square, are_apart }
import ./stacks { Layer, Stack, is_covered }

part proofs/simple_shields

const max_charges = 3

// The limits that rule 5 of NOTES.md gives. The layers may be in any order.
pub spec fn is_simple(shield: Stack) -> Bool {
  Stack { frame, field, layers, patches } = shield
  min(frame.width, frame.height) >= 24
    and patches.is_empty()
    and layers.count(layer => square_of(layer.shape) is not none) <= 3
    and layers.count(layer => square_of(layer.shape) is none) <= 1
    and every layer in layers {
      layer.colour != field and match square_of(layer.shape) {
        some(square) => fits(square, frame)
          and every other in layers { other == layer or is_clear_of(square, other.shape, frame) }
        none => is_rim(layer.shape, frame)
      }
    }
}

spec fn is_clear_of(square: Square, shape: Shape, frame: Frame) -> Bool {
  every y in 0..frame.height {
    every x in 0..frame.width { not (is_near(square, x, y) and shape.covers(frame, x, y)) }
  }
}

spec fn is_rim(shape: Shape, frame: Frame) -> Bool {
  match shape {
    :surround(outline) => is_in_middle_half(outline.shoulder, frame.height)
    :bordure(outline, thickness) => {
      is_in_middle_half(outline.shoulder, frame.height)
        and 2 <= thickness <= min(frame.width, frame.height) / 8
    }
    else => false
  }
}

// Returns none if the picture has to be left to the search.
pub fn find_stack(picture: Picture) -> Stack? {
  claim if result is some(stack) { stack.paint() == picture and stack.needs_its_patches() }
  claim if result is some(stack) {
    every colour: Colour { stack.depth() <= stacks.bare_depth(picture, colour) }
  }

  claim every shield: Stack {
    if is_simple(shield) and shield.paint() == picture {
      result is some(stack) and stack.depth() <= shield.depth()
    }
  }

  claim never panics except ["deep recursion"]  // It goes a call deeper for each charge.

  candidates = uncharged_stacks(picture)
  found = candidates.filter_map(uncharged => with_charges(uncharged, max_charges, picture))
  prove every shield: Stack {
    if is_simple(shield) and shield.paint() == picture {
      any stack in found { stack.depth() <= shield.depth() }
    }
  } by {
    its_field_and_rim_show(shield, picture)
    if candidates.first_where(uncharged => is_just(uncharged, shield.field, rims_of(shield)))
        is some(uncharged) {
      it_lacks_only_its_charges(shield, picture, uncharged)
    }
  }

  shortest = try found.min_by(stack => stack.depth())
  stacks.or_bare(shortest, picture, remains.commonest_colours(picture)[0])
}

// What may lie under the charges: a plain field, or a field and any rim whose edge is in the
// picture.
fn uncharged_stacks(picture: Picture) -> List<Stack> {
  claim every uncharged in result {
    uncharged.frame == picture.frame and uncharged.patches.is_empty()
  }

  claim has_uncharged(result, picture.pixel(0, 0), [])
  claim every rim: Layer {
    every field: Colour {
      if has_rim(picture, rim, field) { has_uncharged(result, field, [rim]) }
    }
  }

  frame = picture.frame
  var found: List<Stack> = [Stack { frame, field: picture.pixel(0, 0), layers: [], patches: [] }]

  colour = picture.pixel(0, frame.height - 1)  // Every rim covers the bottom corners.
  thickness = rim_thickness(picture, colour) else return found
  field = picture.pixel(thickness, thickness)
  shapes = rim_shapes(frame, thickness)
  for i, shape in shapes {
    invariant every earlier in shapes[..i] {
      if has_rim(picture, Layer { shape: earlier, colour }, field) {
        has_uncharged(found, field, [Layer { shape: earlier, colour }])
      }
    }

    rim = Layer { shape, colour }
    if shows_edge(picture, rim, field) {
      found.push(Stack { frame, field, layers: [rim], patches: [] })
    }
  }

  found
}

// How far a rim of that colour reaches in from the top corner. A surround doesn't cover it at all.
fn rim_thickness(picture: Picture, colour: Colour) -> Line? {
  claim if result is some(thickness) { thickness < min(picture.frame.width, picture.frame.height) }
  claim every rim: Layer {
    every field: Colour {
      if rim.colour == colour and has_rim(picture, rim, field) { result == thickness_of(rim.shape) }
    }
  }

  // This is the catalogue's broadest. One that hid the whole field would seem to fit every outline.
  for i in 0..min(picture.frame.width, picture.frame.height) / 5 + 1 {
    invariant every rim: Layer {
      every field: Colour {
        if rim.colour == colour and has_rim(picture, rim, field) { i <= thickness_of(rim.shape) }
      }
    }

    if picture.pixel(i, i) != colour { return i }
  }

  none
}

fn rim_shapes(frame: Frame, thickness: Measure) -> List<Shape> {
  claim every shape: Shape {
    if is_rim(shape, frame) and thickness_of(shape) == thickness { result.has(shape) }
  }

  rims.middle_outlines(frame).map(outline => rims.shape_of(outline, thickness))
}

// Whether the rim gives way to the field just where it should, down the dexter side. Outlines
// differ most at the foot, so this starts there.
fn shows_edge(picture: Picture, rim: Layer, field: Colour) -> Bool {
  claim result == every y in 0..picture.frame.height { has_edge(picture, rim, field, y) }

  for y in reverse 0..picture.frame.height {
    edge = rim.shape.spans(picture.frame, y)[0].end
    if 2 * edge >= picture.frame.width { continue }
    if picture.pixel(edge, y) != field { return false }
    if edge > 0 and picture.pixel(edge - 1, y) != rim.colour { return false }
  }

  true
}

// Adds up to `room` charges to the stack, until it paints the picture.
fn with_charges(stack: Stack, room: Size, picture: Picture) -> Stack? {
  require stack.frame == picture.frame

  claim if result is some(found) { found.paint() == picture and found.patches == stack.patches }
  claim every charges: List<Layer> {
    if charges.size <= room and lacks_only(stack, charges, picture) {
      result is some(found) and found.depth() <= stack.depth() + charges.size
    }
  }

  (x, y) = stack.first_difference(picture) else return stack
  if room == 0 { return none }
  charge = charge_measures.charge_from(picture, x, y)
  prove every charges: List<Layer> {
    if lacks_only(stack, charges, picture) { charge is some(layer) and charges.has(layer) }
  } by {
    if charges.first_where(layer => layer.shape.covers(picture.frame, x, y)) is some(layer) {
      a_charge_starts_at_the_first_difference(stack, charges, picture, layer, x, y)
    }
  }

  layer = try charge
  if not charge_measures.is_at_least(layer, narrowest_promised) { return none }
  charged = Stack { ..stack, layers: stack.layers + [layer] }
  best = with_charges(charged, room - 1, picture)
  prove every charges: List<Layer> {
    if charges.size <= room and lacks_only(stack, charges, picture) {
      best is some(found) and found.depth() <= stack.depth() + charges.size
    }
  } by {
    one_charge_fewer(stack, charges, picture, layer, charged)
  }

  best
}
