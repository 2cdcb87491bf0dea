import ./colours { Tincture }
import ./invent
import ./letters
import ./pictures { Frame }
import ./plain/catalogues as plain_catalogues
import ./plain/search as plain_search
import ./samples { Blots, Noise }
import ./shapes { Band, Square }

fn stack_of(picture: Picture) -> Stack { find_stack(picture, Catalogue(picture.frame)) }

test "a plain picture is just a field" {
  stack = stack_of(letters.parse(each("v", "vvv\nvvv")))
  expect stack.field == Tincture.vert.colour and stack.depth() == 1
}

test "a shape is found whole, though a charge hides part of it" {
  stack = stack_of(letters.parse("""
    ooooooooo
    ooooooooo
    oooobbooo
    gggbbbbgg
    gggbbbbgg
    oooobbooo
    ooooooooo
    ooooooooo
    """))

  expect stack.field == Tincture.gold.colour and stack.patches.is_empty()
  expect stack.layers == [
    Layer { shape: :fess(Band { start: 3, thickness: 2 }), colour: Tincture.gules.colour },
    Layer { shape: :roundel(Square { left: 3, top: 2, side: 4 }), colour: Tincture.azure.colour },
  ]
}

test "a speck costs one patch, and doesn't break up the shape under it" {
  stack = stack_of(letters.parse("oogggoo\noogggoo\noogsgoo\noogggoo\noogggoo"))
  expect stack.layers.map(layer => layer.shape) == [:pale(Band { start: 2, thickness: 3 })]
  expect stack.patches.map(patch => patch.at) == [17]
}

test "a thin diagonal isn't taken for specks" {
  expect stack_of(letters.parse("soooo\nosooo\noosoo\noooso\noooos")).depth() == 2
}

test "noise is repainted exactly" (noise: Noise) {
  expect stack_of(noise.picture()).paint() == noise.picture()
}

test "no stack is longer than a plain field with patches" (noise: Noise) {
  picture = noise.picture()
  depth = stack_of(picture).depth()
  for field in Tincture.all {
    expect depth <= 1 + picture.pixels.count(pixel => pixel != field.colour)
  }
}

test "more colours than are searched are repainted exactly" {
  frame = Frame { width: 6, height: 20 }
  picture = Picture { frame, pixels: List.filled_by(120, at => u32(at / 6)) }
  expect stack_of(picture).paint() == picture
}

test "made-up shields come back about as short as they were made" {
  set_time_limit(120s)
  catalogue = Catalogue(invent.frame)
  for seed in 1..=10 {
    made = invent.shield(seed)
    found = find_stack(made.paint(), catalogue)
    expect found.paint() == made.paint()
    expect found.depth() <= made.depth() + 1
  }
}

test "shapes that are off a large frame's grid are found exactly" {
  frame = Frame { width: 100, height: 30 }
  layers: List<Layer> = [
    Layer { shape: :pale(Band { start: 13, thickness: 10 }), colour: 1 },
    Layer { shape: :roundel(Square { left: 17, top: 7, side: 14 }), colour: 2 },
  ]

  made = Stack { frame, field: 0, layers, patches: [] }
  expect catalogues.grid_step(frame) == 3
  expect stack_of(made.paint()) == made
}

fn plain_stack_of(picture: Picture) -> Stack {
  plain_search.find_stack(picture, plain_catalogues.Catalogue(picture.frame))
}

test "the stack is the one that the plain search finds" (blots: Blots) {
  set_time_limit(120s)
  expect stack_of(blots.picture()) == plain_stack_of(blots.picture())
}

test "so it is for noise" (noise: Noise) {
  expect stack_of(noise.picture()) == plain_stack_of(noise.picture())
}
