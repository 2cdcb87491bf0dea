part of tailored_shields

// What the picture of a tailored shield looks like

spec fn is_laid_out(shield: Stack, picture: Picture) -> Bool {
  frame = picture.frame
  is_tailored(shield) and shield.frame == frame and every y in 0..frame.height {
    every x in 0..frame.width { picture.pixel(x, y) == colour_by_parts(shield, x, y) }
  }
}

// What `colour_at` comes to here: a cloth, or else a charge, or else the ordinary, or else the
// field.
spec fn colour_by_parts(shield: Stack, x: Line, y: Line) -> Colour {
  if top_paint(cloths_of(shield), shield.frame, x, y) is some(colour) { return colour }
  if top_paint(charges_of(shield), shield.frame, x, y) is some(colour) { return colour }
  top_paint(ordinaries_of(shield), shield.frame, x, y) else shield.field
}

proof fn three_parts_go_in_order(
  lowest: [Layer],
  middle: [Layer],
  highest: [Layer],
  frame: Frame,
  x: Line,
  y: Line,
) {
  claim top_paint(lowest + middle + highest, frame, x, y)
    == (top_paint(highest, frame, x, y)
      else (top_paint(middle, frame, x, y) else top_paint(lowest, frame, x, y)))
}

proof fn a_tailored_shield_is_laid_out(shield: Stack, picture: Picture) {
  require is_tailored(shield), shield.paint() == picture

  claim is_laid_out(shield, picture)

  prove every y in 0..picture.frame.height {
    every x in 0..picture.frame.width { picture.pixel(x, y) == colour_by_parts(shield, x, y) }
  } by {
    three_parts_go_in_order(
      ordinaries_of(shield),
      charges_of(shield),
      cloths_of(shield),
      shield.frame,
      x,
      y,
    )
  }
}

spec fn appears(colour: Colour, picture: Picture) -> Bool {
  any y in 0..picture.frame.height {
    any x in 0..picture.frame.width { picture.pixel(x, y) == colour }
  }
}

proof fn a_colour_appears_at_a_pixel(colour: Colour, picture: Picture) {
  claim picture.pixels.has(colour) == appears(colour, picture)

  if picture.pixels.find(colour) is some(at) {
    a_pixel_appears(picture, at % picture.frame.width, at / picture.frame.width)
  }
}

proof fn a_pixel_appears(picture: Picture, x: Line, y: Line) {
  require x < picture.frame.width, y < picture.frame.height

  claim appears(picture.pixel(x, y), picture)
}

proof fn it_has_few_colours(shield: Stack, picture: Picture) {
  require is_laid_out(shield, picture)

  spec palette = [shield.field] + shield.layers.map(layer => layer.colour)
  claim palette.size <= 7 and every colour in picture.pixels { palette.has(colour) }

  prove every layer in shield.layers { palette.has(layer.colour) }
  prove every colour in picture.pixels { palette.has(colour) } by {
    a_colour_appears_at_a_pixel(colour, picture)
  }
}

// Finding the cloths

spec fn is_outside(opening: Opening, cloth: Shape) -> Bool {
  every y in 0..opening.frame.height {
    every x in 0..opening.frame.width { opening.has(x, y) != cloth.covers(opening.frame, x, y) }
  }
}

proof fn an_opening_is_outside_its_cut(opening: Opening, cut: Cut) {
  require opening.is_left_by(cut)

  claim is_outside(opening, :cloth(cut))
}

spec fn is_drape_of(drape: Drape, shield: Stack, picture: Picture) -> Bool {
  frame = picture.frame
  drape.hangs_on(picture)
    and drape.cloths.size <= cloths_of(shield).size
    and every y in 0..frame.height {
      every x in 0..frame.width {
        drape.opening.has(x, y)
          == every cloth in cloths_of(shield) { not cloth.shape.covers(frame, x, y) }
      }
    }
}

proof fn its_upper_cloth_shows(
  shield: Stack,
  picture: Picture,
  whole: Opening,
  cloth: Layer,
  cut: Cut,
) {
  require is_laid_out(shield, picture), whole == Opening.whole(picture.frame)
  require cloths_of(shield).last() == cloth, cloth.shape == :cloth(cut)

  claim whole.shows_cloth(cut, cloth.colour, picture) and cut.is_proper(picture.frame)
  claim picture.pixel(0, picture.frame.height - 1) == cloth.colour

  frame = picture.frame
  prove cloths_of(shield).has(cloth) and shield.layers.has(cloth)
  prove every y in 0..frame.height {
    every x in 0..frame.width {
      cloth.shape.covers(frame, x, y) == (colour_by_parts(shield, x, y) == cloth.colour)
    }
  }

  prove cloth.shape.covers(frame, 0, frame.height - 1)
}

proof fn its_lower_cloth_shows(shield: Stack, picture: Picture, opening: Opening, cut: Cut) {
  require is_laid_out(shield, picture), opening.frame == picture.frame, cloths_of(shield).size == 2
  require cloths_of(shield)[0].shape == :cloth(cut), is_outside(opening, cloths_of(shield)[1].shape)

  spec lower = cloths_of(shield)[0]
  claim cut.is_proper(picture.frame)
  claim lower == cloths_of(shield)[1] or opening.shows_cloth(cut, lower.colour, picture)

  (frame, upper) = (picture.frame, cloths_of(shield)[1])
  prove shield.layers.has(lower) and shield.layers.has(upper)
  prove every y in 0..frame.height {
    every x in 0..frame.width {
      upper.shape.covers(frame, x, y)
        or lower.shape.covers(frame, x, y) == (colour_by_parts(shield, x, y) == lower.colour)
    }
  }
}

// Finding the ground

spec fn Guess.follows(self, shape: Shape, picture: Picture) -> Bool {
  every y in 0..picture.frame.height {
    every x in 0..picture.frame.width {
      if @drape.opening.has(x, y) {
        picture.pixel(x, y) != if shape.covers(picture.frame, x, y) { @field } else { @figure }
      }
    }
  }
}

spec fn Guess.shows_ordinary(self, shape: Shape, picture: Picture) -> Bool {
  shape is :fess(_) | :pale(_) | :pattern(_)
    and @follows(shape, picture)
    and any y in 0..picture.frame.height {
      any x in 0..picture.frame.width {
        @drape.opening.has(x, y) and picture.pixel(x, y) == @figure
      }
    }
}

spec fn Guess.has_ordinaries(self, layers: [Layer], picture: Picture) -> Bool {
  if @figure == @field { return layers.is_empty() }
  layers.size == 1 and layers[0].colour == @figure and @follows(layers[0].shape, picture)
}

spec fn Guess.is_right(self, shield: Stack, picture: Picture) -> Bool {
  ordinaries = ordinaries_of(shield)
  @drape.hangs_on(picture)
    and 1 + ordinaries.size + charges_of(shield).size + @drape.cloths.size <= shield.depth()
    and @ground(picture).has_just(charges_of(shield))
    and (@figure == @field
      or (ordinaries.size == 1 and @shows_ordinary(ordinaries[0].shape, picture)))
}

spec fn figure_of(shield: Stack) -> Colour {
  ordinaries_of(shield).first()?.colour else shield.field
}

// The field or the ordinary may be wholly hidden, and then the other is taken for a plain field.
spec fn right_guess(shield: Stack, picture: Picture, drape: Drape) -> Guess {
  (field, figure) = (shield.field, figure_of(shield))
  match (picture.pixels.has(field), picture.pixels.has(figure)) {
    (true, true) => Guess { drape, field, figure }
    (true, false) => Guess { drape, field, figure: field }
    (false, true) => Guess { drape, field: figure, figure }
    (false, false) => Guess { drape, field: picture.pixels[0], figure: picture.pixels[0] }
  }
}

// Off its charges, the opening has just the field and the ordinary.
spec fn has_plain_ground(shield: Stack, picture: Picture, drape: Drape) -> Bool {
  frame = picture.frame
  every y in 0..frame.height {
    every x in 0..frame.width {
      pixel = picture.pixel(x, y)
      if drape.opening.has(x, y) and top_paint(charges_of(shield), frame, x, y) is none {
        pixel
          == if ordinaries_of(shield).first() is some(ordinary)
              and ordinary.shape.covers(frame, x, y) {
                figure_of(shield)
              } else {
                shield.field
              }
      } else {
        pixel != shield.field and pixel != figure_of(shield)
      }
    }
  }
}

proof fn its_ground_is_plain(shield: Stack, picture: Picture, drape: Drape) {
  require is_laid_out(shield, picture), is_drape_of(drape, shield, picture)

  claim has_plain_ground(shield, picture, drape)
  claim every layer in charges_of(shield) {
    layer.colour != shield.field and layer.colour != figure_of(shield)
  }

  prove every layer in ordinaries_of(shield) { shield.layers.has(layer) }
  prove every layer in charges_of(shield) {
    layer.colour != shield.field and layer.colour != figure_of(shield)
  }

  prove every layer in cloths_of(shield) {
    layer.colour != shield.field and layer.colour != figure_of(shield)
  }
}

proof fn a_charge_is_set_off(
  shield: Stack,
  picture: Picture,
  guess: Guess,
  charge: Layer,
  box: Billet,
) {
  require is_laid_out(shield, picture), is_drape_of(guess.drape, shield, picture)
  require charges_of(shield).has(charge), box_of(charge.shape) == box

  spec frame = picture.frame
  claim guess.ground(picture).sets_off(charge)
  claim every other in charges_of(shield) {
    other == charge or are_apart(charge.shape, other.shape, frame)
  }

  claim picture.pixels.has(shield.field) or picture.pixels.has(figure_of(shield))

  its_ground_is_plain(shield, picture, guess.drape)
  prove is_clear(charge, charges_of(shield), cloths_of(shield), frame)
  tailored_charges.a_charge_stays_in_its_box(charge.shape, box, frame)
  prove every other in charges_of(shield) {
    every y in 0..frame.height {
      every x in 0..frame.width {
        other == charge
          or not (tailored_charges.is_near(box, x, y) and other.shape.covers(frame, x, y))
      }
    }
  } by {
    if box_of(other.shape) is some(its_box) {
      tailored_charges.a_charge_stays_in_its_box(other.shape, its_box, frame)
    }
  }

  prove every y in 0..frame.height {
    every x in 0..frame.width {
      if tailored_charges.is_near(box, x, y) { guess.ground(picture).shows_at(charge, x, y) }
    }
  } by {
    prove guess.drape.opening.has(x, y)
    prove top_paint(cloths_of(shield), frame, x, y) is none
  }

  prove tailored_charges.is_near(box, box.left - 1, box.top)
  prove top_paint(charges_of(shield), frame, box.left - 1, box.top) is none
}

proof fn its_ground_can_be_guessed(shield: Stack, picture: Picture, drape: Drape) {
  require is_laid_out(shield, picture), is_drape_of(drape, shield, picture)

  spec guess = right_guess(shield, picture, drape)
  claim guess.drape == drape
    and picture.pixels.has(guess.field)
    and picture.pixels.has(guess.figure)
  claim guess.is_right(shield, picture)

  (frame, ground) = (picture.frame, guess.ground(picture))
  its_ground_is_plain(shield, picture, drape)
  a_colour_appears_at_a_pixel(shield.field, picture)
  a_colour_appears_at_a_pixel(figure_of(shield), picture)
  prove every charge in charges_of(shield) {
    ground.sets_off(charge)
      and charge.colour != guess.field
      and charge.colour != guess.figure
      and every other in charges_of(shield) {
        other == charge or are_apart(charge.shape, other.shape, frame)
      }
  } by {
    if box_of(charge.shape) is some(box) {
      a_charge_is_set_off(shield, picture, guess, charge, box)
    }
  }

  prove ground.is_explained_until(charges_of(shield), 0, frame.height)
  prove ground.has_just(charges_of(shield))
  if guess.figure != guess.field {
    prove ordinaries_of(shield).size == 1 and guess.follows(ordinaries_of(shield)[0].shape, picture)
  }
}

// Putting them together

spec fn is_in_view(charge: Layer, picture: Picture) -> Bool {
  every y in 0..picture.frame.height {
    every x in 0..picture.frame.width {
      if charge.shape.covers(picture.frame, x, y) { picture.pixel(x, y) == charge.colour }
    }
  }
}

proof fn its_parts_paint_the_picture(
  guess: Guess,
  shield: Stack,
  picture: Picture,
  ordinaries: [Layer],
  found: [Layer],
  stack: Stack,
) {
  require guess.is_right(shield, picture), guess.has_ordinaries(ordinaries, picture)
  require guess.ground(picture).is_explained_until(found, 0, picture.frame.height)
  require every charge in found { charges_of(shield).has(charge) }
  require stack.frame == picture.frame, stack.field == guess.field, stack.patches.is_empty()
  require stack.layers == ordinaries + found + guess.drape.cloths

  claim stack.paint() == picture

  frame = picture.frame
  prove every charge in found { is_in_view(charge, picture) } by {
    tailored_charges.a_charge_is_in_view(guess.ground(picture), charge)
  }

  prove every y in 0..frame.height {
    every x in 0..frame.width { picture.pixel(x, y) == stack.colour_at(x, y) }
  } by {
    three_parts_go_in_order(ordinaries, found, guess.drape.cloths, frame, x, y)
  }
}

// The rule would hold for nothing if `is_tailored` asked too much.
pub proof fn a_draped_pattern_with_a_billet_is_tailored(
  shield: Stack,
  pattern: Pattern,
  billet: Billet,
  cut: Cut,
) {
  require shield.frame == Frame { width: 24, height: 24 },
    shield.field == 0,
    shield.patches.is_empty()
  require shield.layers == [
    Layer { shape: :pattern(pattern), colour: 1 },
    Layer { shape: :billet(billet), colour: 2 },
    Layer { shape: :cloth(cut), colour: 3 },
  ]
  require cut.top == 0,
    cut.reaches.size == 8,
    every reach in cut.reaches { reach.dexter == 0 and reach.sinister == 0 }
  require billet == Billet { left: 1, top: 1, breadth: 22, depth: 6 }

  claim is_tailored(shield)

  prove every y in 0..24 {
    cut.bare_breadth(shield.frame, y) == if y < 8 { 24 } else { 0 }
  }

  prove range_list(0, 8).sum(y => cut.bare_breadth(shield.frame, y)) == 192
  prove cut.is_proper(shield.frame)
  prove ordinaries_of(shield) == [shield.layers[0]]
  prove charges_of(shield) == [shield.layers[1]]
  prove cloths_of(shield) == [shield.layers[2]]
}
