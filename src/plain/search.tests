// The plain version of the search, which the fast one has to agree with. It keeps a count for every
// shape, and weighs them all at every peel. It shares only the shapes and the stacks with that one.
import ./bitmasks { Mask, MaskIndex }
import ./catalogues { Catalogue }
import ../colours { Colour }
import ../pictures { Frame, Line, Picture }
import ../samples { Noise }
import ../shape_codes { Code, kind_count }
import ../shapes { Measure, Shape, Square }
import ../stacks { Layer, Stack }
import ./tidy

// Layers are only sought in this many of the commonest colours. Any others are left to patches.
const max_layer_colours = 16

pub fn find_stack(picture: Picture, catalogue: Catalogue) -> Stack {
  require catalogue.frame == picture.frame

  var remains = Remains(picture, catalogue), layers = List<Layer>()
  while remains.best_choice(catalogue) is some(choice) {
    layers.push(Layer { shape: choice.shape, colour: remains.paints[choice.paint].colour })
    remains.peel(choice.shape, catalogue)
  }

  layers.reverse()
  field = remains.field()
  peeled = stacks.mend(picture, field, tidy.without_idle_layers(picture, field, layers))

  // In noise, the peeling can end on a field that does worse than the commonest colour alone.
  bare = stacks.mend(picture, remains.paints[0].colour, [])
  if peeled.depth() < bare.depth() { peeled } else { bare }
}

// How well a shape in one colour suits what remains of the picture.
pub data Fit {
  matches: Int,    // its pixels of that colour
  strays: Int,     // its other pixels, which have to come off first as patches
  edges: Int,      // the seams on its border where the colour changes
  splits: Int,     // the seams on its border where it doesn't
  is_field: Bool,  // whether that colour is the field's
}

// A layer is one coat, and each stray is another. Together they have to beat patching the matches.
fn saves_coats(matches: Int, strays: Int) -> Bool { 1 + strays < matches }

// The field's own pixels need no patches, so a shape in its colour is only of use for its edges.
// On a grid, each of those may be half a step out.
fn Fit.is_idle(self, frame: Frame) -> Bool {
  @is_field and @strays > (catalogues.grid_step(frame) + 1) / 2 * @edges
}

// The weights come from trials on made-up shields, where halving or doubling one changed little.
// Area in the field's colour counts for less, since the field may well paint it for nothing.
fn Fit.score(self) -> F64 {
  area_weight = if @is_field { 1 } else { 4 }
  F64(64 * @edges + area_weight * @matches) / F64(4 + @splits + @strays)
}

// `paint` is a place in the Remains' paints.
data Choice { shape: Shape, paint: Size, fit: Fit }

// What's left of a picture as layers come off it. A pixel that has been peeled is a wildcard, so
// neither it nor its seams are in any of the masks.
type Remains {
  paints: List<Paint>,  // commonest first
  pixels: Tally,
  edges: Tally,   // the seams between two colours
  smooth: Tally,  // the seams within one
  refinements: Map<Choice, Choice> = Map(),
}

type Paint { colour: Colour, pixels: Tally }

// A mask, and how much of it each shape in the catalogue overlaps.
type Tally { mask: Mask, overlaps: List<i32> }

fn Tally.new(take mask: Mask, index: MaskIndex) -> Tally {
  Tally { overlaps: index.overlaps(mask), mask }
}

fn Tally.remove(edit self, lost: Mask, index: MaskIndex) {
  index.deduct(edit @overlaps, @mask.remove(lost))
}

// Specks come off first, or shapes would bend to avoid them, and they'd still need their patches.
fn Remains.new(picture: Picture, catalogue: Catalogue) -> Remains {
  specks = Mask.of_pixels(picture.frame, (x, y) => is_speck(picture, x, y))
  paints = commonest_colours(picture).map(colour => {
    var mask = Mask.of_colour(picture, colour)
    mask.remove(specks)
    Paint { colour, pixels: Tally(mask, catalogue.areas) }
  })

  var everything = Mask.of_pixels(picture.frame, (_, _) => true)
  everything.remove(specks)
  var edges = everything.inner_seams(), smooth = everything.inner_seams()
  for paint in paints { edges.remove(paint.pixels.mask.inner_seams()) }
  smooth.remove(edges)
  Remains {
    paints,
    pixels: Tally(everything, catalogue.areas),
    edges: Tally(edges, catalogue.borders),
    smooth: Tally(smooth, catalogue.borders),
  }
}

// Whether none of a pixel's eight neighbours has its colour.
pub fn is_speck(picture: Picture, x: Line, y: Line) -> Bool {
  colour = picture.row(y)[x]
  var alike = 0
  for near_y in max(y - 1, 0)..min(y + 2, picture.frame.height) {
    near = picture.row(near_y)[max(x - 1, 0)..min(x + 2, picture.frame.width)]
    alike += near.count(pixel => pixel == colour)
  }

  alike == 1
}

fn commonest_colours(picture: Picture) -> List<Colour> {
  var counts = Map<Colour, Int>()
  for colour in picture.pixels { counts.increment(colour) }
  ranked = counts.entry_list().sorted_by(entry => -entry.value)
  ranked.first_items(max_layer_colours).map(entry => entry.key)
}

// The colour that the field would have if the peeling stopped now.
fn Remains.field(self) -> Colour {
  commonest = @paints.max_by(paint => paint.pixels.mask.count())
    else panic("a picture has at least one pixel")
  commonest.colour
}

// Returns none when the field and patches should do the rest.
fn Remains.best_choice(edit self, catalogue: Catalogue) -> Choice? {
  field = @field()
  if not @paints.any(paint => paint.colour != field and paint.is_worth_a_layer()) { return none }

  var choices = List<Choice>()
  for paint in 0..@paints.size {
    if not @paints[paint].is_worth_a_layer() { continue }
    for choice in @best_of_each_kind(paint, @paints[paint].colour == field, catalogue) {
      choices.push(@refined(choice, catalogue.frame))
    }
  }

  choices.max_by(choice => choice.fit.score())
}

// Weighs every shape in the catalogue in one colour.
fn Remains.best_of_each_kind(
  self,
  paint: Size,
  is_field: Bool,
  catalogue: Catalogue,
) -> List<Choice> {
  var best: [Choice?; kind_count] = [none; kind_count], scores = [0.0; kind_count]
  for i, matches in @paints[paint].pixels.overlaps {
    strays = Int(@pixels.overlaps[i]) - matches
    if not saves_coats(matches, strays) { continue }
    fit = Fit { matches, strays, edges: @edges.overlaps[i], splits: @smooth.overlaps[i], is_field }
    kind = catalogue.kinds[i].number()
    if not fit.is_idle(catalogue.frame) and fit.score() > scores[kind] {
      scores[kind] = fit.score()
      best[kind] = Choice { shape: catalogue.shapes[i], paint, fit }
    }
  }

  best.filter_map(choice => choice)
}

// A large frame's catalogue is on a grid, so its best shape may be a few pixels out. Most peels are
// far from most choices, so an earlier answer stands for as long as its fit hasn't changed.
fn Remains.refined(edit self, choice: Choice, frame: Frame) -> Choice {
  if catalogues.grid_step(frame) == 1 { return choice }
  if @refinements.get(choice) is some(known) and @with_shape(known, known.shape, frame) == known {
    return known
  }

  better = @nudged(choice, frame)
  @refinements[choice] = better
  better
}

// Moves and resizes a shape, by ever smaller strides, for as long as that improves it.
fn Remains.nudged(self, take choice: Choice, frame: Frame) -> Choice {
  var stride = catalogues.grid_step(frame) / 2
  while stride > 0 {
    start = choice.shape
    for shape in neighbours(start, stride) {
      other = @with_shape(choice, shape, frame)
      fit = other.fit
      if saves_coats(fit.matches, fit.strays)
          and not fit.is_idle(frame)
          and fit.score() > choice.fit.score() {
        choice = other
      }
    }

    if choice.shape == start { stride -= 1 }
  }

  choice
}

// Weighs a shape, which needn't be in the catalogue, in the same colour as the choice.
fn Remains.with_shape(self, choice: Choice, shape: Shape, frame: Frame) -> Choice {
  mask = Mask.of_shape(shape, frame)
  border = mask.border()
  matches = mask.count_shared(@paints[choice.paint].pixels.mask)
  fit = Fit {
    matches,
    strays: mask.count_shared(@pixels.mask) - matches,
    edges: border.count_shared(@edges.mask),
    splits: border.count_shared(@smooth.mask),
    is_field: choice.fit.is_field,
  }

  Choice { shape, paint: choice.paint, fit }
}

fn Paint.is_worth_a_layer(self) -> Bool { saves_coats(@pixels.mask.count(), 0) }

// Turns the shape's pixels into wildcards, strays and all. `stacks.mend` finds the strays again.
fn Remains.peel(edit self, shape: Shape, catalogue: Catalogue) {
  mask = Mask.of_shape(shape, catalogue.frame)
  @pixels.remove(mask, catalogue.areas)
  for edit paint in @paints { paint.pixels.remove(mask, catalogue.areas) }

  seams = mask.touched_seams()
  @edges.remove(seams, catalogue.borders)
  @smooth.remove(seams, catalogue.borders)
}

// The shapes of the same kind whose measures are a stride away. The last measure is a size, and may
// change by two strides, so that a shape can grow or shrink about its centre.
pub fn neighbours(shape: Shape, stride: Int) -> List<Shape> {
  var codes: List<Code> = [Code.of(shape)]
  count = codes[0].kind.measure_count()
  for i in 0..count {
    reach = if i == count - 1 { 2 } else { 1 }
    var moved = List<Code>()
    for code in codes {
      for strides in -reach..=reach {
        var next = code
        next.measures[i] = Measure.of(code.measures[i] + strides * stride) else continue
        moved.push(next)
      }
    }

    codes = moved
  }

  codes.map(code => code.shape()).filter(other => other != shape)
}

test "a neighbour's measures stay in range" {
  expect neighbours(:saltire(3), 2) == [:saltire(1), :saltire(5), :saltire(7)]
  expect neighbours(:roundel(Square { left: 5, top: 5, side: 5 }), 1).size == 3 * 3 * 5 - 1
}

// The masks that a shape's fit in one colour is counted from.
pub type Scales { frame: Frame, matches: Mask, pixels: Mask, edges: Mask, smooth: Mask }

pub fn Scales.new(picture: Picture, peeled: [Shape], colour: Colour) -> Scales {
  frame = picture.frame
  var pixels = Mask.of_pixels(frame, (x, y) => not is_speck(picture, x, y))
  for shape in peeled { pixels.remove(Mask.of_shape(shape, frame)) }
  var edges = pixels.inner_seams(), smooth = pixels.inner_seams()
  for paint in commonest_colours(picture) {
    edges.remove(Mask.of_colour(picture, paint).inner_seams())
  }

  smooth.remove(edges)
  matches = Mask.of_colour(picture, colour).shared_with(pixels)
  Scales { frame, matches, pixels, edges, smooth }
}

pub fn Scales.weigh(self, shape: Shape) -> Fit {
  mask = Mask.of_shape(shape, @frame)
  (border, matches) = (mask.border(), mask.count_shared(@matches))
  Fit {
    matches,
    strays: mask.count_shared(@pixels) - matches,
    edges: border.count_shared(@edges),
    splits: border.count_shared(@smooth),
    is_field: false,
  }
}

fn is_wild(picture: Picture, peeled: [Shape], x: Line, y: Line) -> Bool {
  is_speck(picture, x, y) or peeled.any(shape => shape.covers(picture.frame, x, y))
}

// Works out a fit a pixel at a time, with no masks.
fn plain_fit(picture: Picture, peeled: [Shape], shape: Shape, colour: Colour) -> Fit {
  frame = picture.frame
  var fit = Fit { matches: 0, strays: 0, edges: 0, splits: 0, is_field: false }
  for at, pixel in picture.pixels {
    (x, y) = (at % frame.width, at / frame.width)
    if is_wild(picture, peeled, x, y) { continue }
    is_inside = shape.covers(frame, x, y)
    if is_inside {
      if pixel == colour { fit.matches += 1 } else { fit.strays += 1 }
    }

    for (next_x, next_y) in [(x + 1, y), (x, y + 1)] {
      if next_x == frame.width or next_y == frame.height { continue }
      if is_wild(picture, peeled, next_x, next_y) { continue }
      if shape.covers(frame, next_x, next_y) == is_inside { continue }
      if picture.row(next_y)[next_x] == pixel { fit.splits += 1 } else { fit.edges += 1 }
    }
  }

  fit
}

test "after any peels, the tallies match a count by pixels" (
  noise: Noise,
  peeled: [Shape; 2],
  pick: u16,
) {
  picture = noise.picture()
  catalogue = Catalogue(picture.frame)
  var remains = Remains(picture, catalogue)
  for shape in peeled { remains.peel(shape, catalogue) }

  i = Int(pick) * 101 % catalogue.shapes.size
  for place, paint in remains.paints {
    fit = plain_fit(picture, peeled, catalogue.shapes[i], paint.colour)
    expect paint.pixels.overlaps[i] == fit.matches
    expect remains.pixels.overlaps[i] == fit.matches + fit.strays
    expect remains.edges.overlaps[i] == fit.edges and remains.smooth.overlaps[i] == fit.splits

    choice = Choice { shape: catalogue.shapes[i], paint: place, fit }
    expect remains.with_shape(choice, choice.shape, picture.frame) == choice
  }
}
