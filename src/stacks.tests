import ./colours { Tincture }
import ./letters
import ./samples { Noise }
import ./shapes { Band }

const fess = Layer { shape: :fess(Band { start: 1, thickness: 1 }), colour: Tincture.gules.colour }
const pale = Layer { shape: :pale(Band { start: 1, thickness: 2 }), colour: Tincture.azure.colour }

test "later paint hides earlier paint" {
  stack = Stack {
    frame: Frame { width: 4, height: 3 },
    field: Tincture.gold.colour,
    layers: [fess, pale],
    patches: [Patch { at: 6, colour: Tincture.sable.colour }],
  }

  expect stack.paint() == letters.parse("obbo\ngbsg\nobbo")
  expect stack.depth() == 4
}

test "only the pixels that are wrong get patches" {
  stack = mend(letters.parse("oos\ngog\nooo"), Tincture.gold.colour, [fess])
  expect stack.patches.map(patch => patch.at) == [2, 4]
}

test "any layers can be mended into any picture" (
  noise: Noise,
  field: Colour,
  layers: List<Layer>,
) {
  expect mend(noise.picture(), field, layers).paint() == noise.picture()
}

test "a pixel shows the top layer that covers it" (
  noise: Noise,
  field: Colour,
  layers: List<Layer>,
) {
  frame = noise.picture().frame
  for at, colour in undercoat(frame, field, layers) {
    top = layers.last_where(layer => layer.shape.covers(frame, at % frame.width, at / frame.width))
    expect colour == (top?.colour else field)
  }
}
