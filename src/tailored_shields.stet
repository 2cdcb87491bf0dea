// Measures a tailored shield straight off its picture.
//
// It has few colours, and each belongs to one kind of coat. Once it's known which are the cloths',
// the field's and the ordinary's, every coat is in plain view. So each way to share them out is
// tried. Here an ordinary is a fess, a pale or a pattern.
import ./colours { Colour }
import ./cuts { Cut }
import ./drapes { Drape, Opening }
import ./needs { Needs }
import ./patterns { Pattern }
import ./pictures { Frame, Line, Picture }
import ./shapes { Billet, Shape, are_apart }
import ./stacks { Layer, Stack, top_paint }
import ./stand_ins
import ./tailored_charges { Ground, box_of }

part proofs/tailored_shields

const max_coats = 7

// The limits that rule 5 of NOTES.md gives.
pub spec fn is_tailored(shield: Stack) -> Bool {
  Stack { frame, field, layers, patches } = shield
  (ordinaries, its_charges, cloths) = (ordinaries_of(shield), charges_of(shield), cloths_of(shield))
  min(frame.width, frame.height) >= 24
    and patches.is_empty()
    and layers == ordinaries + its_charges + cloths
    and ordinaries.size <= 1
    and its_charges.size <= 3
    and cloths.size <= 2
    and (every charge in its_charges { is_clear(charge, its_charges, cloths, frame) })
    and (every cloth in cloths { cloth.shape is :cloth(cut) and cut.is_proper(frame) })
    and (cloths.size < 2 or reaches_as_far(cloths[0].shape, cloths[1].shape, frame))
    and (every layer in layers { layer.colour != field })
    and every a in layers {
      every b in layers {
        a == b
          or a.colour != b.colour
          or (box_of(a.shape) is not none and box_of(b.shape) is not none)
      }
    }
}

spec fn ordinaries_of(shield: Stack) -> [Layer] {
  shield.layers.filter(layer => layer.shape is :fess(_) | :pale(_) | :pattern(_))
}

spec fn charges_of(shield: Stack) -> [Layer] {
  shield.layers.filter(layer => box_of(layer.shape) is not none)
}

spec fn cloths_of(shield: Stack) -> [Layer] {
  shield.layers.filter(layer => layer.shape is :cloth(_))
}

// The box around it is at least a pixel clear of the others, the cloths and the picture's edge.
spec fn is_clear(charge: Layer, others: [Layer], cloths: [Layer], frame: Frame) -> Bool {
  box_of(charge.shape) is some(box)
    and tailored_charges.is_clear_of_the_edge(box, frame)
    and every y in 0..frame.height {
      every x in 0..frame.width {
        if tailored_charges.is_near(box, x, y) {
          (every cloth in cloths { not cloth.shape.covers(frame, x, y) })
            and every other in others {
              other == charge
                or not (box_of(other.shape) is some(its_box)
                  and tailored_charges.is_in(its_box, x, y))
            }
        }
      }
    }
}

spec fn reaches_as_far(lower: Shape, upper: Shape, frame: Frame) -> Bool {
  every y in 0..frame.height {
    every x in 0..frame.width { lower.covers(frame, x, y) or not upper.covers(frame, x, y) }
  }
}

// Returns none if the picture has to be left to the search.
pub fn find_stack(picture: Picture) -> Stack? {
  claim if result is some(stack) { stack.paint() == picture and stack.patches.is_empty() }
  claim every shield: Stack {
    if is_tailored(shield) and shield.paint() == picture {
      result is some(stack) and stack.depth() <= shield.depth()
    }
  }

  candidates = guesses(picture)
  found = candidates.filter_map(guess => guess.stack(picture))
  prove every shield: Stack {
    if is_tailored(shield) and shield.paint() == picture {
      any stack in found { stack.depth() <= shield.depth() }
    }
  } by {
    a_tailored_shield_is_laid_out(shield, picture)
  }

  shortest = try found.min_by(stack => stack.depth())
  found
    .filter(stack => stack.depth() == shortest.depth())
    .map(stack => stand_ins.with_stand_ins(stack))
    .min_by(stack => (stack.depth(), bespoke_count(stack)))
}

// A picture may be read in several ways, such as a fess on one colour or barry on the other. The
// way with the fewest bespoke coats is taken, and chequy counts twice.
fn bespoke_count(stack: Stack) -> Int {
  stack.layers.count(layer => layer.shape.is_bespoke())
    + stack.layers.count(layer => layer.shape is :pattern(:chequy(_, _)))
}

// The figure is the ordinary's colour, or the field's again if there's no ordinary.
data Guess { drape: Drape, field: Colour, figure: Colour }

// Those with fewer cloths come first, and then those with a commoner field.
fn guesses(picture: Picture) -> List<Guess> {
  claim every guess in result { guess.drape.opening.frame == picture.frame }
  claim every shield: Stack {
    if is_laid_out(shield, picture) {
      any guess in result { guess.is_right(shield, picture) }
    }
  }

  listed = few_colours(picture)
  prove every shield: Stack {
    if is_laid_out(shield, picture) { listed is not none }
  } by {
    it_has_few_colours(shield, picture)
  }

  colours = listed else return []
  all_drapes = drapes_of(picture, colours)
  found = all_guesses(all_drapes, colours)
  prove every shield: Stack {
    if is_laid_out(shield, picture) {
      any guess in found { guess.is_right(shield, picture) }
    }
  } by {
    if all_drapes.first_where(drape => is_drape_of(drape, shield, picture)) is some(drape) {
      its_ground_can_be_guessed(shield, picture, drape)
      prove found.has(right_guess(shield, picture, drape))
    }
  }

  found
}

fn all_guesses(all_drapes: [Drape], colours: [Colour]) -> List<Guess> {
  claim every guess: Guess {
    result.has(guess)
      == (all_drapes.has(guess.drape) and colours.has(guess.field) and colours.has(guess.figure))
  }

  all_drapes.flat_map(drape => {
    colours.flat_map(field => colours.map(figure => Guess { drape, field, figure }))
  })
}

// The commonest comes first. Returns none if there are too many for a tailored shield.
fn few_colours(picture: Picture) -> List<Colour>? {
  claim if result is some(colours) {
    every colour: Colour { colours.has(colour) == picture.pixels.has(colour) }
  }

  claim every palette: List<Colour> {
    if palette.size <= 7 and every colour in picture.pixels { palette.has(colour) } {
      result is not none
    }
  }

  var found = List<Colour>()
  for colour in picture.pixels {
    invariant found.all_distinct(other => other)
    invariant every other in found { picture.pixels.has(other) }

    if found.has(colour) { continue }
    found.push(colour)
    prove every palette: List<Colour> {
      if every other in picture.pixels { palette.has(other) } { found.size <= palette.size }
    } by {
      pigeonhole(found, other => other, palette)
    }

    if found.size > max_coats { return none }
  }

  found.sorted_by(colour => -picture.pixels.count(pixel => pixel == colour))
}

fn drapes_of(picture: Picture, colours: [Colour]) -> List<Drape> {
  proved require every colour in picture.pixels { colours.has(colour) }

  claim every drape in result { drape.opening.frame == picture.frame }
  claim every shield: Stack {
    if is_laid_out(shield, picture) {
      any drape in result { is_drape_of(drape, shield, picture) }
    }
  }

  undraped = Drape.undraped(picture.frame)
  backdrop = picture.pixel(0, picture.frame.height - 1)  // A cloth covers the bottom corners.
  draped = undraped.over_all_of(backdrop, picture)
  prove undraped.hangs_on(picture)
  prove every shield: Stack {
    if is_laid_out(shield, picture) {
      match cloths_of(shield).last() {
        some(cloth) => draped is some(upper)
          and upper.hangs_on(picture)
          and is_outside(upper.opening, cloth.shape)
        none => is_drape_of(undraped, shield, picture)
      }
    }
  } by {
    if cloths_of(shield).last() is some(cloth) and cloth.shape is :cloth(cut) {
      its_upper_cloth_shows(shield, picture, undraped.opening, cloth, cut)
      if draped is some(upper) { an_opening_is_outside_its_cut(upper.opening, cut) }
    }
  }

  upper = draped else return [undraped]
  lined = colours.filter_map(colour => upper.over_all_of(colour, picture))
  prove every shield: Stack {
    if is_laid_out(shield, picture) and cloths_of(shield).size > 0 {
      is_drape_of(upper, shield, picture)
        or any drape in lined { is_drape_of(drape, shield, picture) }
    }
  } by {
    lowest = cloths_of(shield)[0]
    if cloths_of(shield).size == 2
        and lowest != cloths_of(shield)[1]
        and lowest.shape is :cloth(cut) {
      its_lower_cloth_shows(shield, picture, upper.opening, cut)
      if colours.has(lowest.colour) and upper.over_all_of(lowest.colour, picture) is some(drape) {
        an_opening_is_outside_its_cut(drape.opening, cut)
        prove lined.has(drape) and is_drape_of(drape, shield, picture)
      }
    }
  }

  [undraped, upper] + lined
}

// The stack that has those cloths, that field and any ordinary in the figure's colour. All else
// that's bare has to be a charge.
fn Guess.stack(self, picture: Picture) -> Stack? {
  require @drape.opening.frame == picture.frame

  claim if result is some(stack) { stack.paint() == picture and stack.patches.is_empty() }
  claim every shield: Stack {
    if @is_right(shield, picture) { result is some(stack) and stack.depth() <= shield.depth() }
  }

  found = try @ground(picture).charges()
  ordinaries = try @ordinaries(picture)
  spec (its_ordinaries, its_charges) = (ordinaries, found)
  stack = Stack {
    frame: picture.frame,
    field: @field,
    layers: ordinaries + found + @drape.cloths,
    patches: [],
  }

  prove every shield: Stack {
    if @is_right(shield, picture) { stack.paint() == picture }
  } by {
    its_parts_paint_the_picture(self, shield, picture, its_ordinaries, its_charges, stack)
  }

  if stack.paint() == picture { stack } else { none }
}

fn Guess.ground(self, picture: Picture) -> Ground {
  require @drape.opening.frame == picture.frame

  Ground { picture, opening: @drape.opening, field: @field, figure: @figure }
}

// There's one, unless the figure is the field's colour.
fn Guess.ordinaries(self, picture: Picture) -> List<Layer>? {
  claim if result is some(layers) { @has_ordinaries(layers, picture) }
  claim @figure != @field or result is not none
  claim every shape: Shape {
    if @shows_ordinary(shape, picture) { result is not none }
  }

  if @figure == @field { return [] }
  needs = Needs.of(picture.frame, (x, y) => {
    if not @drape.opening.has(x, y) { return :either }
    colour = picture.pixel(x, y)
    if colour == @figure { :covered } else if colour == @field { :bare } else { :either }
  })

  [Layer { shape: try needs.ordinary(), colour: @figure }]
}
