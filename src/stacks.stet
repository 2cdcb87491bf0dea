// A stack of paint, and the picture that it makes.
import ./colours { Colour }
import ./pictures { Frame, Picture }
import ./shapes { Shape }

pub data Layer { shape: Shape, colour: Colour }

// One pixel of paint. `at` counts pixels in reading order.
pub data Patch { at: u16, colour: Colour }

// The field is painted first, then the layers in order, and then the patches. A patch has its
// pixel's final colour, so nothing would be gained by putting one under a layer.
pub data Stack { frame: Frame, field: Colour, layers: List<Layer>, patches: List<Patch> }
  where every patch in patches { patch.at < frame.area() },
    every i in 1..patches.size { patches[i - 1].at < patches[i].at }

// How many coats of paint there are. The field is one, and so is each patch.
pub fn Stack.depth(self) -> Int { 1 + @layers.size + @patches.size }

pub fn Stack.paint(self) -> Picture {
  claim result.frame == @frame
  claim result.pixels == patched(undercoat(@frame, @field, @layers), @patches)
  claim never panics

  var pixels = undercoat(@frame, @field, @layers)
  for patch in @patches { pixels[patch.at] = patch.colour }

  Picture { frame: @frame, pixels }
}

// Makes a stack from the layers, with a patch on each pixel that they get wrong. So a mistake in
// choosing the layers can make a stack longer, but can't spoil its picture.
pub fn mend(picture: Picture, field: Colour, layers: [Layer]) -> Stack {
  claim result.paint() == picture

  painted = undercoat(picture.frame, field, layers)
  var patches = List<Patch>()
  for at, colour in picture.pixels {
    invariant patched(painted, patches) == picture.pixels[..at] + painted[at..]

    if painted[at] != colour { patches.push(Patch { at: u16(at), colour }) }
  }

  Stack { frame: picture.frame, field, layers, patches }
}

// The pixels as they are before any patches.
fn undercoat(frame: Frame, field: Colour, layers: [Layer]) -> List<Colour> {
  claim result.size == frame.area()

  var pixels = List.filled(frame.area(), field)
  for layer in layers {
    rows = layer.shape.rows(frame)
    for y in rows.start..rows.end {
      row = y * frame.width
      for span in layer.shape.spans(frame, y) {
        pixels[row + span.start..row + span.end].fill(layer.colour)
      }
    }
  }

  pixels
}

spec fn patched(pixels: [Colour], patches: [Patch]) -> [Colour] {
  claim result.size == pixels.size

  last = patches.last() else return pixels
  before = patched(pixels, patches[..patches.size - 1])
  if last.at < before.size { before.with_item_at(last.at, last.colour) } else { before }
}
