part of simple_shields

// Rims

spec fn thickness_of(rim: Shape) -> Int {
  if rim is :bordure(_, thickness) { thickness } else { 0 }
}

proof fn a_rim_covers_the_foot(shape: Shape, frame: Frame) {
  require is_rim(shape, frame), frame.width >= 24, frame.height >= 24

  claim shape.covers(frame, 0, frame.height - 1)

  if shape is :surround(outline) { rims.a_surround_covers_the_foot(outline, frame) }
}

proof fn a_rim_starts_the_diagonal(shape: Shape, frame: Frame) {
  require is_rim(shape, frame), frame.width >= 24, frame.height >= 24

  spec thickness = thickness_of(shape)
  claim every i in 0..thickness { shape.covers(frame, i, i) }
  claim not shape.covers(frame, thickness, thickness)
}

proof fn a_rim_ends_at_its_edge(shape: Shape, frame: Frame, y: Line) {
  require is_rim(shape, frame), y < frame.height

  spec edge = shape.spans(frame, y)[0].end
  claim if 2 * edge < frame.width { not shape.covers(frame, edge, y) }
  claim if edge > 0 { shape.covers(frame, edge - 1, y) }
}

// What the picture of a simple shield looks like

proof fn a_new_layer_goes_on_top(before: Stack, layer: Layer, after: Stack, x: Line, y: Line) {
  require after.frame == before.frame, after.field == before.field
  require after.layers == before.layers + [layer],
    before.patches.is_empty(),
    after.patches.is_empty()
  require x < before.frame.width, y < before.frame.height

  claim after.colour_at(x, y)
    == if layer.shape.covers(before.frame, x, y) { layer.colour } else { before.colour_at(x, y) }
}

spec fn charges_of(shield: Stack) -> [Layer] {
  shield.layers.filter(layer => square_of(layer.shape) is not none)
}

spec fn rims_of(shield: Stack) -> [Layer] {
  shield.layers.filter(layer => square_of(layer.shape) is none)
}

proof fn its_layers_are_apart(shield: Stack, a: Layer, b: Layer) {
  require is_simple(shield), shield.layers.has(a), shield.layers.has(b), a != b

  claim are_apart(a.shape, b.shape, shield.frame)

  if square_of(a.shape) is some(square) {
    charge_measures.a_charge_stays_in_its_square(a.shape, square, shield.frame)
  } else if square_of(b.shape) is some(square) {
    charge_measures.a_charge_stays_in_its_square(b.shape, square, shield.frame)
  }
}

// No layer hides any of another.
spec fn hides_nothing(shield: Stack, picture: Picture) -> Bool {
  frame = picture.frame
  shield.frame == frame and every y in 0..frame.height {
    every x in 0..frame.width {
      (is_covered(shield.layers, frame, x, y) or picture.pixel(x, y) == shield.field)
        and every layer in shield.layers {
          if layer.shape.covers(frame, x, y) { picture.pixel(x, y) == layer.colour }
        }
    }
  }
}

proof fn a_simple_shield_hides_nothing(shield: Stack, picture: Picture) {
  require is_simple(shield), shield.shows(picture)

  claim hides_nothing(shield, picture)

  frame = picture.frame
  prove every a in shield.layers {
    every b in shield.layers {
      if a != b { are_apart(a.shape, b.shape, frame) }
    }
  } by {
    its_layers_are_apart(shield, a, b)
  }
}

// Finding the field and the rim

spec fn has_edge(picture: Picture, rim: Layer, field: Colour, y: Line) -> Bool {
  require y < picture.frame.height

  edge = rim.shape.spans(picture.frame, y)[0].end
  2 * edge >= picture.frame.width
    or (picture.pixel(edge, y) == field and (edge == 0 or picture.pixel(edge - 1, y) == rim.colour))
}

spec fn has_rim(picture: Picture, rim: Layer, field: Colour) -> Bool {
  frame = picture.frame
  thickness = thickness_of(rim.shape)
  is_rim(rim.shape, frame)
    and rim.colour != field
    and picture.pixel(0, frame.height - 1) == rim.colour
    and picture.pixel(thickness, thickness) == field
    and (every i in 0..thickness { picture.pixel(i, i) == rim.colour })
    and every y in 0..frame.height { has_edge(picture, rim, field, y) }
}

// No charge comes up to the picture's edge, or to the rim.
proof fn the_field_shows_inside_the_rim(shield: Stack, picture: Picture, x: Line, y: Line) {
  require is_simple(shield),
    hides_nothing(shield, picture),
    x < shield.frame.width,
    y < shield.frame.height
  require not is_covered(rims_of(shield), shield.frame, x, y)
  require x == 0 or is_covered(rims_of(shield), shield.frame, x - 1, y)

  claim picture.pixel(x, y) == shield.field

  prove every layer in shield.layers { not layer.shape.covers(shield.frame, x, y) } by {
    if square_of(layer.shape) is some(square) {
      charge_measures.a_charge_stays_in_its_square(layer.shape, square, shield.frame)
    }
  }
}

proof fn its_rim_shows(shield: Stack, picture: Picture, rim: Layer) {
  require is_simple(shield), hides_nothing(shield, picture), rims_of(shield) == [rim]

  claim has_rim(picture, rim, shield.field)

  (frame, thickness) = (shield.frame, thickness_of(rim.shape))
  prove shield.layers.has(rim) and is_rim(rim.shape, frame)
  a_rim_covers_the_foot(rim.shape, frame)
  a_rim_starts_the_diagonal(rim.shape, frame)
  prove thickness == 0 or rim.shape.covers(frame, thickness - 1, thickness)
  the_field_shows_inside_the_rim(shield, picture, thickness, thickness)
  prove every y in 0..frame.height { has_edge(picture, rim, shield.field, y) } by {
    a_rim_ends_at_its_edge(rim.shape, frame, y)
    edge = rim.shape.spans(frame, y)[0].end
    if 2 * edge < frame.width { the_field_shows_inside_the_rim(shield, picture, edge, y) }
  }
}

spec fn is_just(stack: Stack, field: Colour, its_rims: [Layer]) -> Bool {
  stack.field == field and stack.layers == its_rims and stack.patches.is_empty()
}

// Finding the charges

// The stack would paint the picture if it had these charges too.
spec fn lacks_only(stack: Stack, charges: [Layer], picture: Picture) -> Bool {
  frame = picture.frame
  stack.frame == frame
    and stack.patches.is_empty()
    and (every charge in charges { stands_out(charge, picture) })
    and (every charge in charges {
      every other in charges {
        charge == other or are_apart(charge.shape, other.shape, frame)
      }
    })
    and every y in 0..frame.height {
      every x in 0..frame.width {
        (stack.colour_at(x, y) != picture.pixel(x, y)) == is_covered(charges, frame, x, y)
      }
    }
}

proof fn it_lacks_only_its_charges(shield: Stack, picture: Picture, uncharged: Stack) {
  require is_simple(shield), hides_nothing(shield, picture)
  require uncharged.frame == shield.frame, is_just(uncharged, shield.field, rims_of(shield))

  claim lacks_only(uncharged, charges_of(shield), picture)

  (frame, charges) = (shield.frame, charges_of(shield))
  prove every a in shield.layers {
    every b in shield.layers {
      if a != b { are_apart(a.shape, b.shape, frame) }
    }
  } by {
    its_layers_are_apart(shield, a, b)
  }

  prove every charge in charges { stands_out(charge, picture) } by {
    its_charge_stands_out(shield, picture, charge)
  }

  prove every y in 0..frame.height {
    every x in 0..frame.width {
      (uncharged.colour_at(x, y) != picture.pixel(x, y)) == is_covered(charges, frame, x, y)
    }
  } by {
    // Taking the two cases apart keeps the search short.
    if charges.first_where(charge => charge.shape.covers(frame, x, y)) is some(charge) {
      a_charge_differs_from_the_field(shield, picture, uncharged, charge, x, y)
    } else {
      stacks.a_pixel_shows_a_layer_or_the_field(uncharged, x, y)
      prove is_covered(shield.layers, frame, x, y) == is_covered(uncharged.layers, frame, x, y)
      prove uncharged.colour_at(x, y) == picture.pixel(x, y)
    }
  }
}

proof fn its_charge_stands_out(shield: Stack, picture: Picture, charge: Layer) {
  require is_simple(shield), hides_nothing(shield, picture), charges_of(shield).has(charge)

  claim stands_out(charge, picture)

  prove shield.layers.has(charge) and charge.colour != shield.field
}

proof fn a_charge_differs_from_the_field(
  shield: Stack,
  picture: Picture,
  uncharged: Stack,
  charge: Layer,
  x: Line,
  y: Line,
) {
  require is_simple(shield), hides_nothing(shield, picture)
  require uncharged.frame == shield.frame, is_just(uncharged, shield.field, rims_of(shield))
  require x < shield.frame.width, y < shield.frame.height
  require charges_of(shield).has(charge), charge.shape.covers(shield.frame, x, y)

  claim uncharged.colour_at(x, y) != picture.pixel(x, y)

  prove every rim in uncharged.layers { not rim.shape.covers(shield.frame, x, y) } by {
    its_layers_are_apart(shield, charge, rim)
  }
}

proof fn a_charge_starts_at_the_first_difference(
  stack: Stack,
  charges: [Layer],
  picture: Picture,
  charge: Layer,
  x: Line,
  y: Line,
) {
  require lacks_only(stack, charges, picture), stack.is_right_until(picture, x, y)
  require x < picture.frame.width, y < picture.frame.height
  require charges.has(charge), charge.shape.covers(picture.frame, x, y)

  claim starts_at(charge, picture.frame, x, y)

  frame = picture.frame
  if square_of(charge.shape) is some(square) {
    charge_measures.a_charge_stays_in_its_square(charge.shape, square, frame)
    charge_measures.its_top_row_is_centred(charge.shape, square, frame)
    first = square.left + charge_measures.top_margin(charge.shape, square, frame)
    prove charge.shape.covers(frame, first, square.top)
  }
}

proof fn one_charge_fewer(
  before: Stack,
  charges: [Layer],
  picture: Picture,
  charge: Layer,
  after: Stack,
) {
  require lacks_only(before, charges, picture), charges.has(charge)
  require after.frame == before.frame, is_just(after, before.field, before.layers + [charge])

  spec rest = charges.filter(other => other != charge)
  claim lacks_only(after, rest, picture) and rest.size < charges.size

  frame = picture.frame
  if square_of(charge.shape) is some(square) {
    charge_measures.a_charge_stays_in_its_square(charge.shape, square, frame)
  }

  prove every y in 0..frame.height {
    every x in 0..frame.width {
      (after.colour_at(x, y) != picture.pixel(x, y)) == is_covered(rest, frame, x, y)
    }
  } by {
    a_new_layer_goes_on_top(before, charge, after, x, y)
  }
}

proof fn its_field_and_rim_show(shield: Stack, picture: Picture) {
  require is_simple(shield), shield.paint() == picture

  spec its_rims = rims_of(shield)
  claim hides_nothing(shield, picture)
  claim its_rims.size <= 1 and charges_of(shield).size <= 3
  claim its_rims.size + charges_of(shield).size == shield.layers.size
  claim if its_rims.is_empty() {
    picture.pixel(0, 0) == shield.field
  } else {
    has_rim(picture, its_rims[0], shield.field)
  }

  stacks.a_stack_shows_what_it_paints(shield, picture)
  a_simple_shield_hides_nothing(shield, picture)
  if its_rims.is_empty() {
    the_field_shows_inside_the_rim(shield, picture, 0, 0)
  } else {
    its_rim_shows(shield, picture, its_rims[0])
  }
}

spec fn has_uncharged(candidates: [Stack], field: Colour, its_rims: [Layer]) -> Bool {
  any uncharged in candidates { is_just(uncharged, field, its_rims) }
}

// The rule would hold for nothing if `is_simple` asked too much.
pub proof fn one_clear_charge_makes_a_simple_shield(shield: Stack, charge: Layer, square: Square) {
  require shield.layers == [charge], shield.patches.is_empty(), charge.colour != shield.field
  require charge.shape == :roundel(square) or charge.shape == :lozenge(square)
  require shield.frame.width >= 24, shield.frame.height >= 24, square.side >= 6
  require square.left >= 1, square.left + square.side + 1 <= shield.frame.width
  require square.top >= 1, square.top + square.side + 1 <= shield.frame.height

  claim is_simple(shield)
}
