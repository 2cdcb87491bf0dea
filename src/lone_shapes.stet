// Measures a lone shape on a plain field: a bordure, perhaps inside its outline, or a charge.
//
// The catalogue has no broad bordures, and no charges that run off the picture. But a few pixels
// give all of a lone shape's measures except its outline or its breadth, so each of those is tried.
import ./charge_measures { narrowest_promised, square_of }
import ./colours { Colour }
import ./pictures { Frame, Line, Picture, run_length }
import ./rims { is_in_middle_half }
import ./shapes { Measure, Outline, Shape, Square }
import ./stacks { Layer, Stack }

part proofs/lone_shapes

// The limits that rule 5 of NOTES.md gives.
pub spec fn is_lone(shield: Stack) -> Bool {
  opaque

  Stack { frame, layers, patches, .. } = shield
  min(frame.width, frame.height) >= 24
    and patches.is_empty()
    and (is_a_bordure(layers, frame) or is_a_charge(layers, frame))
}

// It may be inside an outline of the same base and shoulder.
spec fn is_a_bordure(layers: [Layer], frame: Frame) -> Bool {
  layers.first() is some(first)
    and first.shape is :bordure(outline, thickness)
    and thickness >= 1
    and is_in_middle_half(outline.shoulder, frame.height)
    and (layers.size == 1 or (layers.size == 2 and layers[1].shape == :surround(outline)))
}

// If half of a charge shows, then so does half of its breadth, and half of its depth.
spec fn is_a_charge(layers: [Layer], frame: Frame) -> Bool {
  layers.size == 1
    and square_of(layers[0].shape) is some(square)
    and 6 <= square.side <= min(frame.width, frame.height)
    and 2 * (frame.width - square.left) >= square.side
    and 2 * (frame.height - square.top) >= square.side
}

// Returns the stack, unless a lone shape paints the picture in fewer coats.
pub fn or_lone(take stack: Stack, picture: Picture) -> Stack {
  claim if (old stack).paint() == picture { result.paint() == picture }
  claim if (old stack).needs_its_patches() { result.needs_its_patches() }
  claim result.depth() <= (old stack).depth()
  claim every shield: Stack {
    if is_lone(shield) and shield.paint() == picture { result.depth() <= shield.depth() }
  }

  claim never panics

  first_shortest(stack, bordures(picture) + charges(picture), picture)
}

// A pixel that one guess gets wrong rules out many others, so few have to be painted. That works
// best if the largest come first.
fn first_shortest(take best: Stack, guesses: [Stack], picture: Picture) -> Stack {
  proved require every guess in guesses {
    guess.frame == picture.frame and guess.patches.is_empty()
  }

  claim result == old best or (result.paint() == picture and result.patches.is_empty())
  claim result.depth() <= (old best).depth()
  claim every guess in guesses {
    if guess.shows(picture) { result.depth() <= guess.depth() }
  }

  var telltales = List<(Line, Line)>()
  for guess in guesses {
    invariant every place in telltales {
      place.0 < picture.frame.width and place.1 < picture.frame.height
    }

    if guess.depth() >= best.depth() { continue }
    if telltales.any(((x, y)) => unpatched_colour(guess, x, y) != picture.pixel(x, y)) { continue }
    match guess.first_difference(picture) {
      some(place) => telltales.push(place)
      none => best = guess
    }
  }

  best
}

fn unpatched_colour(stack: Stack, x: Line, y: Line) -> Colour {
  claim result == (stacks.top_paint(stack.layers, stack.frame, x, y) else stack.field)

  var colour = stack.field
  for layer in stack.layers {
    if layer.shape.covers(stack.frame, x, y) { colour = layer.colour }
  }

  colour
}

// All that has to be known of a bordure, apart from its outline.
data Bordure { frame: Frame, field: Colour, colour: Colour, thickness: Measure, backdrop: Colour }

// The middle column crosses the top of a bordure, and any outline has the bottom corners.
fn Bordure.of(picture: Picture) -> Bordure {
  claim result.is_measured_from(picture)

  Frame { width, height } = picture.frame
  colour = picture.pixel(width / 2, 0)
  thickness = run_length(height / 2, y => picture.pixel(width / 2, y) == colour)
  Bordure {
    frame: picture.frame,
    field: picture.pixel(width / 2, thickness),
    colour,
    thickness,
    backdrop: picture.pixel(0, height - 1),
  }
}

fn Bordure.stack(self, outline: Outline, is_surrounded: Bool) -> Stack {
  var layers: List<Layer> = [Layer { shape: :bordure(outline, @thickness), colour: @colour }]
  if is_surrounded {
    layers.push(Layer { shape: :surround(outline), colour: @backdrop })
  }

  Stack { frame: @frame, field: @field, layers, patches: [] }
}

fn bordures(picture: Picture) -> List<Stack> {
  claim every guess in result { guess.frame == picture.frame and guess.patches.is_empty() }
  claim every shield: Stack {
    if is_lone(shield) and is_a_bordure(shield.layers, shield.frame) and shield.shows(picture) {
      has_match(result, shield, picture)
    }
  }

  (bordure, outlines) = (Bordure.of(picture), rims.middle_outlines(picture.frame).reversed())
  alone = outlines.map(outline => bordure.stack(outline, false))
  surrounded = outlines.map(outline => bordure.stack(outline, true))
  prove every shield: Stack {
    if is_lone(shield) and is_a_bordure(shield.layers, shield.frame) and shield.shows(picture) {
      has_match(alone, shield, picture) or has_match(surrounded, shield, picture)
    }
  } by {
    if shield.layers[0].shape is :bordure(outline, thickness)
        and outlines.find(outline) is some(i) {
      guess = if shield.layers.size == 1 { alone[i] } else { surrounded[i] }
      its_outline_gives_a_match(shield, picture, outline, thickness, bordure, guess)
    }
  }

  alone + surrounded
}

// No charge covers the top left corner. Its first pixel gives its place, once its breadth is known.
fn charges(picture: Picture) -> List<Stack> {
  claim every guess in result { guess.frame == picture.frame and guess.patches.is_empty() }
  claim every shield: Stack {
    if is_lone(shield) and is_a_charge(shield.layers, shield.frame) and shield.shows(picture) {
      has_match(result, shield, picture)
    }
  }

  frame = picture.frame
  bare = Stack { frame, field: picture.pixel(0, 0), layers: [], patches: [] }
  difference = bare.first_difference(picture)
  proof stacks.a_stack_shows_what_it_paints(bare, picture)
  (x, top) = difference else return [bare]
  var guesses = List<Stack>()
  for side in reverse narrowest_promised..min(frame.width, frame.height) + 1 {
    invariant every guess in guesses { guess.frame == frame and guess.patches.is_empty() }
    invariant every shield: Stack {
      if starts_at(shield, picture, x, top)
          and square_of(shield.layers[0].shape) is some(square)
          and square.side >= side {
        guesses.has(shield)
      }
    }

    for is_round in [true, false] {
      left = Measure.of(x - top_margin(is_round, side, frame)) else continue
      layer = Layer {
        shape: charge(is_round, Square { left, top, side }),
        colour: picture.pixel(x, top),
      }

      guesses.push(Stack { ..bare, layers: [layer] })
    }
  }

  prove every shield: Stack {
    if is_lone(shield) and is_a_charge(shield.layers, shield.frame) and shield.shows(picture) {
      starts_at(shield, picture, x, top)
    }
  } by {
    if square_of(shield.layers[0].shape) is some(square) {
      it_starts_at_the_first_difference(shield, picture, square, bare, x, top)
    }
  }

  guesses
}

fn charge(is_round: Bool, square: Square) -> Shape {
  if is_round { :roundel(square) } else { :lozenge(square) }
}

// How far a charge's top row is from each side of its square.
fn top_margin(is_round: Bool, side: Measure, frame: Frame) -> Int {
  charge(is_round, Square { left: 0, top: 0, side }).spans(frame, 0)[0].start
}
