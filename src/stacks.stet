// A stack of paint, and the picture that it makes.
import ./colours { Colour }
import ./patterns { Pattern }
import ./pictures { Frame, Line, Picture }
import ./shapes { Shape }

pub data Layer { shape: Shape, colour: Colour }

// One pixel of paint. `at` counts pixels in reading order.
pub data Patch { at: u16, colour: Colour }

// The field is painted first, then the layers in order, and then the patches. A patch has its
// pixel's final colour, so nothing would be gained by putting one under a layer.
pub data Stack { frame: Frame, field: Colour, layers: List<Layer>, patches: List<Patch> }
  where every patch in patches { patch.at < frame.area() },
    every i in 1..patches.size { patches[i - 1].at < patches[i].at }

// How many coats of paint there are. The field is one, and so is each patch.
pub fn Stack.depth(self) -> Int { 1 + @layers.size + @patches.size }

// What painting order means: a pixel shows its patch, or else the last layer that covers it, or
// else the field.
pub spec fn Stack.colour_at(self, x: Line, y: Line) -> Colour {
  require x < @frame.width, y < @frame.height

  at = y * @frame.width + x
  if @patches.find_where(patch => patch.at == at) is some(i) { return @patches[i].colour }
  top_paint(@layers, @frame, x, y) else @field
}

pub spec fn Stack.shows(self, picture: Picture) -> Bool {
  @frame == picture.frame and every y in 0..@frame.height {
    every x in 0..@frame.width { picture.pixel(x, y) == @colour_at(x, y) }
  }
}

// No other picture has those pixels, so a proof can go either way.
pub proof fn a_stack_shows_what_it_paints(stack: Stack, picture: Picture) {
  claim stack.shows(picture) == (stack.paint() == picture)
}

// Every patch changes its pixel.
pub spec fn Stack.needs_its_patches(self) -> Bool {
  opaque

  every patch in @patches {
    (x, y) = (Int(patch.at) % @frame.width, Int(patch.at) / @frame.width)
    patch.colour != (top_paint(@layers, @frame, x, y) else @field)
  }
}

// The colour of the last layer that covers a pixel.
pub spec fn top_paint(layers: [Layer], frame: Frame, x: Line, y: Line) -> Colour? {
  claim match result {
    some(colour) => any layer in layers {
      layer.shape.covers(frame, x, y) and layer.colour == colour
    }
    none => every layer in layers { not layer.shape.covers(frame, x, y) }
  }

  last = try layers.last()
  if last.shape.covers(frame, x, y) { return last.colour }
  top_paint(layers[..layers.size - 1], frame, x, y)
}

pub spec fn is_covered(layers: [Layer], frame: Frame, x: Line, y: Line) -> Bool {
  any layer in layers { layer.shape.covers(frame, x, y) }
}

pub proof fn a_pixel_shows_a_layer_or_the_field(stack: Stack, x: Line, y: Line) {
  require stack.patches.is_empty(), x < stack.frame.width, y < stack.frame.height

  claim if is_covered(stack.layers, stack.frame, x, y) {
    any layer in stack.layers {
      layer.shape.covers(stack.frame, x, y) and stack.colour_at(x, y) == layer.colour
    }
  } else {
    stack.colour_at(x, y) == stack.field
  }
}

pub proof fn later_layers_go_on_top(
  lower: [Layer],
  upper: [Layer],
  frame: Frame,
  x: Line,
  y: Line,
) {
  decreases upper.size

  claim top_paint(lower + upper, frame, x, y)
    == (top_paint(upper, frame, x, y) else top_paint(lower, frame, x, y))

  if upper.size > 0 {
    later_layers_go_on_top(lower, upper[..upper.size - 1], frame, x, y)
  }
}

pub fn Stack.paint(self) -> Picture {
  claim @shows(result)
  claim result.pixels == patched(undercoat(@frame, @field, @layers), @patches)
  claim never panics

  var pixels = undercoat(@frame, @field, @layers)
  for patch in @patches { pixels[patch.at] = patch.colour }

  Picture { frame: @frame, pixels }
}

// The first pixel, in reading order, that the stack gets wrong.
pub fn Stack.first_difference(self, picture: Picture) -> (Line, Line)? {
  require @frame == picture.frame

  claim if result is none { @paint() == picture }
  claim if result is some((x, y)) {
    x < picture.frame.width
      and y < picture.frame.height
      and @colour_at(x, y) != picture.pixel(x, y)
      and @is_right_until(picture, x, y)
  }

  painted = @paint()
  for at, colour in picture.pixels {
    if painted.pixels[at] != colour { return (at % picture.frame.width, at / picture.frame.width) }
  }

  none
}

// The pixels before this one, in reading order, are right.
pub spec fn Stack.is_right_until(self, picture: Picture, end_x: Int, end_y: Int) -> Bool {
  require @frame == picture.frame

  every y in 0..picture.frame.height {
    every x in 0..picture.frame.width {
      if y < end_y or (y == end_y and x < end_x) { @colour_at(x, y) == picture.pixel(x, y) }
    }
  }
}

// Makes a stack from the layers, with a patch on each pixel that they get wrong. So a mistake in
// choosing the layers can make a stack longer, but can't spoil its picture.
pub fn mend(picture: Picture, field: Colour, layers: [Layer]) -> Stack {
  claim result.paint() == picture
  claim result.needs_its_patches()
  claim if layers.is_empty() { result.depth() == bare_depth(picture, field) }

  painted = undercoat(picture.frame, field, layers)
  var patches = List<Patch>()
  for at, colour in picture.pixels {
    invariant patched(painted, patches) == picture.pixels[..at] + painted[at..]
    invariant if layers.is_empty() { patches.size == at - picture.pixels[..at].count_of(field) }

    if painted[at] != colour { patches.push(Patch { at: u16(at), colour }) }
  }

  Stack { frame: picture.frame, field, layers, patches }
}

// Returns the stack, unless that field and patches would do as well.
pub fn or_bare(take stack: Stack, picture: Picture, field: Colour) -> Stack {
  claim if (old stack).paint() == picture { result.paint() == picture }
  claim if (old stack).needs_its_patches() { result.needs_its_patches() }
  claim result.depth() == min((old stack).depth(), bare_depth(picture, field))

  patch_count = picture.pixels.count(pixel => pixel != field)
  prove 1 + patch_count == bare_depth(picture, field)
  if stack.depth() < 1 + patch_count { stack } else { mend(picture, field, []) }
}

// The coats that a picture takes with no layers: its field, and a patch on every other pixel.
pub spec fn bare_depth(picture: Picture, field: Colour) -> Int {
  1 + picture.pixels.size - picture.pixels.count_of(field)
}

// The pixels as they are before any patches.
fn undercoat(frame: Frame, field: Colour, layers: [Layer]) -> List<Colour> {
  claim result.size == frame.area()
  claim every at, colour in result {
    colour == (top_paint(layers, frame, at % frame.width, at / frame.width) else field)
  }

  var pixels = List.filled(frame.area(), field)
  for layer in layers { layer.paint(frame, edit pixels) }

  pixels
}

fn Layer.paint(self, frame: Frame, edit pixels: [Colour]) {
  require pixels.size == frame.area()

  claim every at, colour in pixels {
    colour
      == if @shape.covers(frame, at % frame.width, at / frame.width) {
        @colour
      } else {
        (old pixels)[at]
      }
  }

  if @shape is :pattern(pattern) { return paint_pattern(pattern, @colour, frame, edit pixels) }
  rows = @shape.rows(frame)
  for y in rows.start..rows.end {
    invariant every at, colour in pixels {
      colour
        == if at / frame.width < y and @shape.covers(frame, at % frame.width, at / frame.width) {
          @colour
        } else {
          (old pixels)[at]
        }
    }

    @paint_row(frame, y, edit pixels)
  }
}

inline fn Layer.paint_row(self, frame: Frame, y: Line, edit pixels: [Colour]) {
  require pixels.size == frame.area(), y < frame.height, @shape is not :pattern(_)

  claim every at, colour in pixels {
    colour
      == if at / frame.width == y and @shape.covers(frame, at % frame.width, at / frame.width) {
        @colour
      } else {
        (old pixels)[at]
      }
  }

  row = y * frame.width
  for span in @shape.spans(frame, y) { pixels[row + span.start..row + span.end].fill(@colour) }
}

fn paint_pattern(pattern: Pattern, colour: Colour, frame: Frame, edit pixels: [Colour]) {
  require pixels.size == frame.area()

  claim every at, pixel in pixels {
    pixel
      == if pattern.covers(at % frame.width, at / frame.width) { colour } else { (old pixels)[at] }
  }

  odd_columns = List.filled_by(frame.width, x => pattern.is_odd_column(x))
  for y in 0..frame.height {
    (row, is_odd_row) = (y * frame.width, pattern.is_odd_row(y))
    for x, edit pixel in pixels[row..row + frame.width] {
      pixel = if odd_columns[x] != is_odd_row { colour } else { pixel }
    }
  }
}

spec fn patched(pixels: [Colour], patches: [Patch]) -> [Colour] {
  claim result.size == pixels.size
  claim every at, colour in result {
    colour == pixels[at] or any patch in patches { patch.at == at }
  }

  claim if every i in 1..patches.size { patches[i - 1].at < patches[i].at } {
    every patch in patches {
      patch.at <= patches[patches.size - 1].at
        and if patch.at < result.size { result[patch.at] == patch.colour }
    }
  }

  last = patches.last() else return pixels
  before = patched(pixels, patches[..patches.size - 1])
  if last.at < before.size { before.with_item_at(last.at, last.colour) } else { before }
}
