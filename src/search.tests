import random
import ./band_sums
import ./bit_rows { Mask }
import ./colours { Tincture }
import ./invent
import ./letters
import ./pictures { Frame }
import ./plain/catalogues as plain_catalogues
import ./plain/search as plain_search
import ./samples { Blots, Extreme, Noise, picture_of }
import ./shape_codes { Code, kinds }
import ./shapes { Band, Square }

fn stack_of(picture: Picture) -> Stack { find_stack(picture, Catalogue(picture.frame)) }

test "a plain picture is just a field" {
  stack = stack_of(letters.parse(each("v", "vvv\nvvv")))
  expect stack.field == Tincture.vert.colour and stack.depth() == 1
}

test "a shape is found whole, though a charge hides part of it" {
  stack = stack_of(letters.parse("""
    ooooooooo
    ooooooooo
    oooobbooo
    gggbbbbgg
    gggbbbbgg
    oooobbooo
    ooooooooo
    ooooooooo
    """))

  expect stack.field == Tincture.gold.colour and stack.patches.is_empty()
  expect stack.layers == [
    Layer { shape: :fess(Band { start: 3, thickness: 2 }), colour: Tincture.gules.colour },
    Layer { shape: :roundel(Square { left: 3, top: 2, side: 4 }), colour: Tincture.azure.colour },
  ]
}

test "a speck costs one patch, and doesn't break up the shape under it" {
  stack = stack_of(letters.parse("oogggoo\noogggoo\noogsgoo\noogggoo\noogggoo"))
  expect stack.layers.map(layer => layer.shape) == [:pale(Band { start: 2, thickness: 3 })]
  expect stack.patches.map(patch => patch.at) == [17]
}

test "a thin diagonal isn't taken for specks" {
  expect stack_of(letters.parse("soooo\nosooo\noosoo\noooso\noooos")).depth() == 2
}

test "noise is repainted exactly" (noise: Noise) {
  expect stack_of(noise.picture()).paint() == noise.picture()
}

test "no stack is longer than a plain field with patches" (noise: Noise) {
  picture = noise.picture()
  depth = stack_of(picture).depth()
  for field in Tincture.all {
    expect depth <= 1 + picture.pixels.count(pixel => pixel != field.colour)
  }
}

test "more colours than are searched are repainted exactly" {
  frame = Frame { width: 6, height: 20 }
  picture = Picture { frame, pixels: List.filled_by(120, at => u32(at / 6)) }
  expect stack_of(picture).paint() == picture
}

test "made-up shields come back about as short as they were made" {
  set_time_limit(120s)
  catalogue = Catalogue(invent.frame)
  for seed in 1..=10 {
    made = invent.shield(seed)
    found = find_stack(made.paint(), catalogue)
    expect found.paint() == made.paint()
    expect found.depth() <= made.depth() + 1
  }
}

test "shapes that are off a large frame's grid are found exactly" {
  frame = Frame { width: 100, height: 30 }
  layers: List<Layer> = [
    Layer { shape: :pale(Band { start: 13, thickness: 10 }), colour: 1 },
    Layer { shape: :roundel(Square { left: 17, top: 7, side: 14 }), colour: 2 },
  ]

  made = Stack { frame, field: 0, layers, patches: [] }
  expect catalogues.grid_step(frame) == 3
  expect stack_of(made.paint()) == made
}

test "stripes that are finer than the grid take no more than a coat each" {
  picture =
    letters.parse(["o", "s", "g"].map(letter => "{letter.repeat(90)}\n").join("").repeat(10))
  expect catalogues.grid_step(picture.frame) == 3
  expect stack_of(picture).depth() <= 30
}

fn speck_count(picture: Picture) -> Int {
  picture.frame.area() - Mask.without_specks(picture).count()
}

test "a thin band of any kind is found wherever it lies, at each step of the grid" {
  set_time_limit(300s)
  step = each(2..=7)
  var rng = random.new(step)
  for kind in kinds {
    if not kind.is_band() { continue }
    (long, short) = (min(40 * step, 256) - rng.below(16), rng.between(48, 64))
    frame = if kind is :pale | :bend(_) {
      Frame { width: long, height: short }
    } else {
      Frame { width: short, height: long }
    }

    catalogue = Catalogue(frame)
    for thickness in 1..=step {
      start = rng.between(0, band_sums.length(kind, frame) - thickness)
      band = Code { kind, measures: [start, thickness, 0] }.shape()
      picture = picture_of(frame, [Layer { shape: band, colour: 1 }])

      // The field may be peeled first, from one side. A band so thin that it's dotted is all
      // specks.
      expect find_stack(picture, catalogue).depth() <= 3 + speck_count(picture)
    }
  }
}

test "a small roundel on a large field is a layer, and not a heap of patches" {
  roundel = Layer { shape: :roundel(Square { left: 8, top: 100, side: 4 }), colour: 1 }
  expect stack_of(picture_of(Frame { width: 128, height: 144 }, [roundel])).depth() == 2
}

test "the catalogue's smallest shapes of each kind aren't left to patches" {
  set_time_limit(300s)
  frame = Frame { width: each(16, 40, 80), height: 40 }
  catalogue = Catalogue(frame)
  var rng = random.new(frame.width)
  for kind in kinds {
    block = catalogue.blocks.first_where(block => block.kind == kind) else panic("every kind fits")
    for batch in block.batches[..min(block.size, 2)] {
      shape = catalogue.code(kind, batch, rng.below(batch.size)).shape()
      picture = picture_of(frame, [Layer { shape, colour: 1 }])
      if speck_count(picture) > 0 { continue }  // A dotted line is patched (see README.md).

      // Two patches are one coat more than a layer, which is what peeling the field first may cost.
      found = find_stack(picture, catalogue)
      expect found.patches.is_empty() or found.depth() <= 3
    }
  }
}

test "a roundel that's off the grid is found, though its colour is the commonest" {
  roundel = Layer { shape: :roundel(Square { left: 4, top: 9, side: 247 }), colour: 1 }
  expect stack_of(picture_of(Frame { width: 256, height: 256 }, [roundel])).depth() == 2
}

// Alone, these are all measured (see compressor.tests). Among other shapes, they rely on nudging.
test "nine in ten large roundels that are off the grid are found, as nudging misses a few" {
  set_time_limit(300s)
  catalogue = Catalogue(Frame { width: 256, height: 256 })
  var found = 0
  for side in 206..256 {
    roundel = Layer {
      shape: :roundel(Square { left: (256 - side) / 2, top: 256 - side, side }),
      colour: 1,
    }

    if find_stack(picture_of(catalogue.frame, [roundel]), catalogue).depth() == 2 { found += 1 }
  }

  expect found >= 46
}

fn plain_stack_of(picture: Picture) -> Stack {
  plain_search.find_stack(picture, plain_catalogues.Catalogue(picture.frame))
}

test "the stack is the one that the plain search finds" (blots: Blots) {
  set_time_limit(120s)
  expect stack_of(blots.picture()) == plain_stack_of(blots.picture())
}

test "noise gets the plain search's stack" (noise: Noise) {
  expect stack_of(noise.picture()) == plain_stack_of(noise.picture())
}

fn expect_plain_stacks(frame: Frame, extremes: [Extreme], seed: Int) {
  var rng = random.new(seed)
  catalogue = plain_catalogues.Catalogue(frame)
  for extreme in extremes {
    picture = extreme.picture(frame, edit rng)
    expect stack_of(picture) == plain_search.find_stack(picture, catalogue)
  }
}

test "the highest counts give the plain search's stack, with no grid" {
  set_time_limit(300s)
  expect_plain_stacks(Frame { width: 40, height: 40 }, Extreme.all, 1)
}

// The plain search is slow on the other extremes, so test/same_stacks.sh has those.
test "the highest counts give the plain search's stack, in the largest frame" {
  set_time_limit(600s)
  expect_plain_stacks(Frame { width: 256, height: 256 }, [:nearly_plain, :halves, :rimmed], 1)
}

test "blots that are wide and tall get the plain search's stack, at each step of the grid" {
  set_time_limit(600s)
  step = each(2..=7)
  var rng = random.new(step)
  side = min(40 * step, 256)
  frame = Frame { width: side - rng.below(16), height: side - rng.below(16) }
  expect catalogues.grid_step(frame) == step
  expect_plain_stacks(frame, [:blots], step)
}

// The search's tables are laid out by the frame, so a slip in an index may show at only one size.
test "the search ends without a panic at every width and every height" {
  set_time_limit(300s)
  for side in each(1, 2, 3, 4)..=256 by 4 {
    var rng = random.new(side)
    other = if side <= 40 { rng.between(1, 40) } else { side % 15 + 1 }
    for frame in [Frame { width: side, height: other }, Frame { width: other, height: side }] {
      picture = samples.blotted(edit rng, frame)
      expect stack_of(picture).paint() == picture
    }
  }
}
