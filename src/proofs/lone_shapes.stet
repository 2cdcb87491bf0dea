part of lone_shapes

spec fn has_match(guesses: [Stack], shield: Stack, picture: Picture) -> Bool {
  any guess in guesses { guess.shows(picture) and guess.depth() <= shield.depth() }
}

// Bordures

proof fn an_outline_leaves_the_middle_bare(outline: Outline, frame: Frame, y: Line) {
  require frame.width >= 24, frame.height >= 24, is_in_middle_half(outline.shoulder, frame.height)
  require y <= frame.height / 2

  claim not Shape.surround(outline).covers(frame, frame.width / 2, y)

  if y >= outline.shoulder {
    half_way_down_is_open(
      frame.width,
      2 * (y - outline.shoulder) + 1,
      2 * (frame.height - outline.shoulder),
    )
  }
}

// These are the widths that each base leaves open, where the depths are in half pixels.
proof fn half_way_down_is_open(width: Int, depth: Int, full: Int) {
  require 24 <= width <= 256, 0 < depth, 2 * depth <= full <= 512

  spec squares = (full - depth) * (full + depth)
  claim width * squares / (full * full) >= 1
  claim (width * width * squares).isqrt() / full >= 1
  claim width * (full - depth) / full >= 1
}

// A bordure is at its most open in the middle of the row below its top.
proof fn a_closed_bordure_hides_all(
  outline: Outline,
  thickness: Measure,
  frame: Frame,
  x: Line,
  y: Line,
) {
  require x < frame.width, y < frame.height
  require thickness > frame.height / 2
    or Shape.bordure(outline, thickness).covers(frame, frame.width / 2, thickness)

  claim Shape.bordure(outline, thickness).covers(frame, x, y)

  (width, foot) = (frame.width - 2 * thickness, frame.height - thickness)
  if outline.shoulder <= thickness <= y < foot and width > 0 {
    (high, low) = (2 * (thickness - outline.shoulder) + 1, 2 * (y - outline.shoulder) + 1)
    a_base_only_narrows(width, high, low, 2 * (foot - outline.shoulder))
  }
}

proof fn a_base_only_narrows(width: Int, high: Int, low: Int, full: Int) {
  require 0 < width <= 256, 0 < high <= low < full <= 512

  spec (above, below) = ((full - high) * (full + high), (full - low) * (full + low))
  claim 0 <= width * below / (full * full) <= width * above / (full * full)
  claim 0 <= (width * width * below).isqrt() / full <= (width * width * above).isqrt() / full
  claim 0 <= width * (full - low) / full <= width * (full - high) / full

  shapes.roots_keep_order(width * width * below, width * width * above)
}

spec fn Bordure.is_measured_from(self, picture: Picture) -> Bool {
  Frame { width, height } = picture.frame
  @frame == picture.frame
    and @colour == picture.pixel(width / 2, 0)
    and @thickness <= height / 2
    and (every y in 0..@thickness { picture.pixel(width / 2, y) == @colour })
    and @field == picture.pixel(width / 2, @thickness)
    and (@thickness == height / 2 or @field != @colour)
    and @backdrop == picture.pixel(0, height - 1)
}

proof fn a_pixel_shows_the_top_of_two(stack: Stack, x: Line, y: Line) {
  require 1 <= stack.layers.size <= 2, stack.patches.is_empty()
  require x < stack.frame.width, y < stack.frame.height

  spec (lower, upper) = (stack.layers[0], stack.layers[stack.layers.size - 1])
  claim stack.colour_at(x, y)
    == if upper.shape.covers(stack.frame, x, y) {
      upper.colour
    } else if lower.shape.covers(stack.frame, x, y) {
      lower.colour
    } else {
      stack.field
    }
}

// Down to the middle of the picture, its middle column has just the bordure and the field.
spec fn shows_at_the_top(bordure: Layer, field: Colour, picture: Picture) -> Bool {
  frame = picture.frame
  every y in 0..frame.height / 2 + 1 {
    picture.pixel(frame.width / 2, y)
      == if bordure.shape.covers(frame, frame.width / 2, y) { bordure.colour } else { field }
  }
}

proof fn the_middle_column_measures_it(
  bordure: Layer,
  outline: Outline,
  thickness: Measure,
  field: Colour,
  picture: Picture,
  measured: Bordure,
) {
  require bordure.shape == :bordure(outline, thickness), thickness >= 1
  require shows_at_the_top(bordure, field, picture), measured.is_measured_from(picture)

  claim measured.colour == bordure.colour

  // If none of the field shows, it doesn't matter how thick the bordure is taken to be.
  claim (measured.thickness == thickness and measured.field == field)
    or (measured.field == bordure.colour
      and (field == bordure.colour or hides_all(bordure.shape, picture.frame)))

  (frame, middle) = (picture.frame, picture.frame.width / 2)
  prove bordure.shape.covers(frame, middle, 0)
  if thickness > frame.height / 2 or bordure.shape.covers(frame, middle, thickness) {
    prove every y in 0..frame.height {
      every x in 0..frame.width { bordure.shape.covers(frame, x, y) }
    } by {
      a_closed_bordure_hides_all(outline, thickness, frame, x, y)
    }

    prove bordure.shape.covers(frame, middle, measured.thickness)
  } else {
    prove if measured.thickness < thickness {
      bordure.shape.covers(frame, middle, measured.thickness)
    }
  }
}

spec fn hides_all(shape: Shape, frame: Frame) -> Bool {
  every y in 0..frame.height {
    every x in 0..frame.width { shape.covers(frame, x, y) }
  }
}

proof fn its_outline_gives_a_match(
  shield: Stack,
  picture: Picture,
  outline: Outline,
  thickness: Measure,
  measured: Bordure,
  guess: Stack,
) {
  require is_lone(shield), is_a_bordure(shield.layers, shield.frame), shield.shows(picture)
  require shield.layers[0].shape == :bordure(outline, thickness), measured.is_measured_from(picture)
  require guess == measured.stack(outline, shield.layers.size == 2)

  claim guess.shows(picture) and guess.depth() == shield.depth()

  (frame, bordure) = (shield.frame, shield.layers[0])
  middle = frame.width / 2
  prove every y in 0..frame.height / 2 + 1 {
    picture.pixel(middle, y)
      == if bordure.shape.covers(frame, middle, y) { bordure.colour } else { shield.field }
  } by {
    an_outline_leaves_the_middle_bare(outline, frame, y)
  }

  the_middle_column_measures_it(bordure, outline, thickness, shield.field, picture, measured)
  prove if shield.layers.size == 2 { measured.backdrop == shield.layers[1].colour } by {
    rims.a_surround_covers_the_foot(outline, frame)
    a_pixel_shows_the_top_of_two(shield, 0, frame.height - 1)
  }
}

// Charges

// The shield is a lone charge, and this is its first pixel in reading order.
spec fn starts_at(shield: Stack, picture: Picture, x: Line, y: Line) -> Bool {
  Stack { frame, field, layers, patches } = shield
  frame == picture.frame
    and x < frame.width
    and y < frame.height
    and field == picture.pixel(0, 0)
    and patches.is_empty()
    and layers.size == 1
    and layers[0].colour == picture.pixel(x, y)
    and square_of(layers[0].shape) is some(square)
    and 6 <= square.side <= min(frame.width, frame.height)
    and y == square.top
    and x == square.left + top_margin(layers[0].shape is :roundel(_), square.side, frame)
}

proof fn its_top_row_shows(shape: Shape, square: Square, frame: Frame) {
  require square_of(shape) == square, 6 <= square.side <= min(frame.width, frame.height)
  require 2 * (frame.width - square.left) >= square.side, square.top < frame.height

  spec first = square.left + top_margin(shape is :roundel(_), square.side, frame)
  claim square.left < first < frame.width and shape.covers(frame, first, square.top)
  claim every y in 0..frame.height {
    every x in 0..frame.width {
      if shape.covers(frame, x, y) { y > square.top or (y == square.top and x >= first) }
    }
  }
}

proof fn it_starts_at_the_first_difference(
  shield: Stack,
  picture: Picture,
  square: Square,
  bare: Stack,
  x: Line,
  y: Line,
) {
  require is_lone(shield), is_a_charge(shield.layers, shield.frame), shield.shows(picture)
  require square_of(shield.layers[0].shape) == square
  require bare.frame == picture.frame,
    bare.field == picture.pixel(0, 0),
    bare.layers.is_empty(),
    bare.patches.is_empty()
  require bare.first_difference(picture) == (x, y)

  claim starts_at(shield, picture, x, y)

  (frame, shape) = (shield.frame, shield.layers[0].shape)
  first = square.left + top_margin(shape is :roundel(_), square.side, frame)
  its_top_row_shows(shape, square, frame)
  a_pixel_shows_the_top_of_two(shield, x, y)
  a_pixel_shows_the_top_of_two(shield, first, square.top)
  stacks.a_pixel_shows_a_layer_or_the_field(bare, x, y)
  stacks.a_pixel_shows_a_layer_or_the_field(bare, first, square.top)
}
