import ./colours { Tincture }
import ./invent
import ./letters
import ./samples { Noise }
import ./shapes { Band, Square }

fn stack_of(picture: Picture) -> Stack { find_stack(picture, Catalogue(picture.frame)) }

test "a plain picture is just a field" {
  stack = stack_of(letters.parse(each("v", "vvv\nvvv")))
  expect stack.field == Tincture.vert.colour and stack.depth() == 1
}

test "a shape is found whole, though a charge hides part of it" {
  stack = stack_of(letters.parse("""
    ooooooooo
    ooooooooo
    oooobbooo
    gggbbbbgg
    gggbbbbgg
    oooobbooo
    ooooooooo
    ooooooooo
    """))

  expect stack.field == Tincture.gold.colour and stack.patches.is_empty()
  expect stack.layers == [
    Layer { shape: :fess(Band { start: 3, thickness: 2 }), colour: Tincture.gules.colour },
    Layer { shape: :roundel(Square { left: 3, top: 2, side: 4 }), colour: Tincture.azure.colour },
  ]
}

test "a speck costs one patch, and doesn't break up the shape under it" {
  stack = stack_of(letters.parse("oogggoo\noogggoo\noogsgoo\noogggoo\noogggoo"))
  expect stack.layers.map(layer => layer.shape) == [:pale(Band { start: 2, thickness: 3 })]
  expect stack.patches.map(patch => patch.at) == [17]
}

test "a thin diagonal isn't taken for specks" {
  expect stack_of(letters.parse("soooo\nosooo\noosoo\noooso\noooos")).depth() == 2
}

test "noise is repainted exactly" (noise: Noise) {
  expect stack_of(noise.picture()).paint() == noise.picture()
}

test "no stack is longer than a plain field with patches" (noise: Noise) {
  picture = noise.picture()
  depth = stack_of(picture).depth()
  for field in Tincture.all {
    expect depth <= 1 + picture.pixels.count(pixel => pixel != field.colour)
  }
}

test "more colours than are searched are repainted exactly" {
  frame = Frame { width: 6, height: 20 }
  picture = Picture { frame, pixels: List.filled_by(120, at => u32(at / 6)) }
  expect stack_of(picture).paint() == picture
}

test "made-up shields come back about as short as they were made" {
  set_time_limit(120s)
  catalogue = Catalogue(invent.frame)
  for seed in 1..=10 {
    made = invent.shield(seed)
    found = find_stack(made.paint(), catalogue)
    expect found.paint() == made.paint()
    expect found.depth() <= made.depth() + 1
  }
}

test "shapes that are off a large frame's grid are found exactly" {
  frame = Frame { width: 100, height: 30 }
  layers: List<Layer> = [
    Layer { shape: :pale(Band { start: 13, thickness: 10 }), colour: 1 },
    Layer { shape: :roundel(Square { left: 17, top: 7, side: 14 }), colour: 2 },
  ]

  made = Stack { frame, field: 0, layers, patches: [] }
  expect plain_catalogues.grid_step(frame) == 3
  expect stack_of(made.paint()) == made
}

fn is_wild(picture: Picture, peeled: [Shape], x: Line, y: Line) -> Bool {
  is_speck(picture, x, y) or peeled.any(shape => shape.covers(picture.frame, x, y))
}

// Works out a fit a pixel at a time, with no masks.
fn plain_fit(picture: Picture, peeled: [Shape], shape: Shape, colour: Colour) -> Fit {
  frame = picture.frame
  var fit = Fit { matches: 0, strays: 0, edges: 0, cuts: 0, is_field: false }
  for at, pixel in picture.pixels {
    (x, y) = (at % frame.width, at / frame.width)
    if is_wild(picture, peeled, x, y) { continue }
    is_inside = shape.covers(frame, x, y)
    if is_inside {
      if pixel == colour { fit.matches += 1 } else { fit.strays += 1 }
    }

    for (next_x, next_y) in [(x + 1, y), (x, y + 1)] {
      if next_x == frame.width or next_y == frame.height { continue }
      if is_wild(picture, peeled, next_x, next_y) { continue }
      if shape.covers(frame, next_x, next_y) == is_inside { continue }
      if picture.row(next_y)[next_x] == pixel { fit.cuts += 1 } else { fit.edges += 1 }
    }
  }

  fit
}

test "after any peels, the tallies match a count by pixels" (
  noise: Noise,
  peeled: [Shape; 2],
  pick: u16,
) {
  picture = noise.picture()
  catalogue = Catalogue(picture.frame)
  var remains = Remains(picture, catalogue)
  for shape in peeled { remains.peel(shape, catalogue) }

  i = Int(pick) * 101 % catalogue.shapes.size
  for place, paint in remains.paints {
    fit = plain_fit(picture, peeled, catalogue.shapes[i], paint.colour)
    expect paint.pixels.overlaps[i] == fit.matches
    expect remains.pixels.overlaps[i] == fit.matches + fit.strays
    expect remains.edges.overlaps[i] == fit.edges and remains.smooth.overlaps[i] == fit.cuts

    choice = Choice { shape: catalogue.shapes[i], paint: place, fit }
    expect remains.with_shape(choice, choice.shape, picture.frame) == choice
  }
}
