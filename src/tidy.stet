// A layer can look worthwhile when it's peeled, and turn out to repeat what lies under it.
import ./bit_rows { Mask }
import ./colours { Colour }
import ./pictures { Frame, Picture }
import ./stacks { Layer, Stack }

// Makes a stack from the layers that aren't idle, with a patch on each pixel that they get wrong.
pub fn stack_from(picture: Picture, field: Colour, take layers: List<Layer>) -> Stack {
  claim result.paint() == picture and result.needs_its_patches()

  stacks.mend(picture, field, without_idle_layers(picture, field, layers))
}

// Leaves out layers until each that's left saves at least two patches.
pub fn without_idle_layers(
  picture: Picture,
  field: Colour,
  take layers: List<Layer>,
) -> List<Layer> {
  claim terminates

  if layers.is_empty() { return layers }
  var by_colour = Map<Colour, Mask>()
  for colour in layers.map(layer => layer.colour) + [field] {
    _ = by_colour.get_or_insert_by(colour, () => Mask.of_colour(picture, colour))
  }

  loop {
    kept = sweep(picture.frame, by_colour, field, layers)
    if kept.size == layers.size { return kept }
    layers = kept
  }
}

// Judges each layer from the bottom up, against those that have been kept below it.
simd fn sweep(
  frame: Frame,
  by_colour: Map<Colour, Mask>,
  field: Colour,
  layers: [Layer],
) -> List<Layer> {
  var correct = copy words_of(by_colour, field), kept = List<Layer>()
  var visible = visible_parts(frame, layers, correct.size)
  for number, layer in layers {
    wanted = words_of(by_colour, layer.colour)
    var patches_saved = 0
    while visible.last() is some(Part { layer: owner, at, bits }) and owner == number {
      patches_saved += (bits & wanted[at]).count_ones() - (bits & correct[at]).count_ones()
      _ = visible.pop()
    }

    if patches_saved < 2 { continue }
    kept.push(layer)
    bit_rows.each_word(layer.shape, frame, (at, bits) => {
      correct[at] = (correct[at] & ~bits) | (wanted[at] & bits)
    })
  }

  kept
}

fn words_of(by_colour: Map<Colour, Mask>, colour: Colour) -> [u64] {
  mask = by_colour.get(colour) else panic("each colour in the stack has a mask")
  mask.words
}

// Some of a layer's pixels, in one word of a mask.
data Part { layer: u32, at: u32, bits: u64 }

// The pixels of each layer that no later one hides, from the top layer down.
fn visible_parts(frame: Frame, layers: [Layer], word_count: Size) -> List<Part> {
  var parts = List<Part>(), hidden = List.filled(word_count, u64(0))
  for number, layer in reverse layers {
    bit_rows.each_word(layer.shape, frame, (at, bits) => {
      shown = bits & ~hidden[at]
      if shown != 0 {
        parts.push(Part { layer: u32(number), at: u32(at), bits: shown })
      }

      hidden[at] |= bits
    })
  }

  parts
}
