// Measures a simple shield straight off its picture: a field, perhaps a rim, and up to three
// charges that touch nothing. A rim is an outline's surround or a bordure.
//
// The search can't promise to find those, as it's greedy and may start from a grid. But each of
// them is in plain view, so there's nothing to weigh.
import ./colours { Colour }
import ./pictures { Line, Picture }
import ./remains
import ./shapes { Base, Measure, Outline, Shape, Square }
import ./stacks { Layer, Stack }

const max_charges = 3
const narrowest_charge = 6

// Returns none if the picture has to be left to the search.
pub fn find_stack(picture: Picture) -> Stack? {
  claim if result is some(stack) { stack.paint() == picture }
  claim if result is some(stack) {
    every colour: Colour { stack.depth() <= stacks.bare_depth(picture, colour) }
  }

  found = grounds(picture).filter_map(ground => with_charges(ground, max_charges, picture))
  shortest = try found.min_by(stack => stack.depth())
  stacks.or_bare(shortest, picture, remains.commonest_colours(picture)[0])
}

// What may lie under the charges: a plain field, or a field and any rim whose edge is in the
// picture.
fn grounds(picture: Picture) -> List<Stack> {
  frame = picture.frame
  var found: List<Stack> = [Stack { frame, field: picture.pixel(0, 0), layers: [], patches: [] }]

  // Every rim covers the bottom corners, and only a bordure covers the top ones.
  colour = picture.pixel(0, frame.height - 1)
  diagonal = min(frame.width, frame.height)
  thickness = run_length(diagonal, i => picture.pixel(i, i) == colour)
  if thickness == diagonal { return found }

  field = picture.pixel(thickness, thickness)
  for base in Base.all {
    for shoulder in frame.height / 4..=(3 * frame.height).ceil_div(4) {
      outline = Outline { base, shoulder }
      shape: Shape = if thickness == 0 { :surround(outline) } else { :bordure(outline, thickness) }
      rim = Layer { shape, colour }
      if shows_edge(picture, rim, field) {
        found.push(Stack { frame, field, layers: [rim], patches: [] })
      }
    }
  }

  found
}

// Whether the rim gives way to the field just where it should, down the dexter side. Outlines
// differ most at the foot, so this starts there.
fn shows_edge(picture: Picture, rim: Layer, field: Colour) -> Bool {
  for y in reverse 0..picture.frame.height {
    edge = rim.shape.spans(picture.frame, y)[0].end
    if 2 * edge >= picture.frame.width { continue }
    if picture.pixel(edge, y) != field { return false }
    if edge > 0 and picture.pixel(edge - 1, y) != rim.colour { return false }
  }

  true
}

// Adds up to `room` charges to the stack, until it paints the picture.
fn with_charges(take stack: Stack, room: Size, picture: Picture) -> Stack? {
  require stack.frame == picture.frame

  claim if result is some(found) { found.paint() == picture }

  (x, y) = first_difference(stack.paint(), picture) else return stack
  if room == 0 { return none }
  stack.layers.push(try charge_from(picture, x, y))
  with_charges(stack, room - 1, picture)
}

fn first_difference(painted: Picture, picture: Picture) -> (Line, Line)? {
  require painted.frame == picture.frame

  for at, colour in picture.pixels {
    if painted.pixels[at] != colour { return (at % picture.frame.width, at / picture.frame.width) }
  }

  none
}

// The charge whose first pixel in reading order would be this one. That pixel's column runs the
// whole height of the charge, and its row is centred. Only a lozenge starts with a point.
fn charge_from(picture: Picture, x: Line, top: Line) -> Layer? {
  require x < picture.frame.width, top < picture.frame.height

  colour = picture.pixel(x, top)
  side = run_length(picture.frame.height - top, i => picture.pixel(x, top + i) == colour)
  if side < narrowest_charge { return none }

  tip = run_length(picture.frame.width - x, i => picture.pixel(x + i, top) == colour)
  square = Square { left: try Measure.of(x - (side - tip) / 2), top, side }
  Layer { shape: if tip <= 2 { :lozenge(square) } else { :roundel(square) }, colour }
}

inline fn run_length(limit: Size, goes_on: fn(Size) -> Bool) -> Size {
  for i in 0..limit {
    if not goes_on(i) { return i }
  }

  limit
}
