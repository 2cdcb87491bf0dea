import random { Rng }
import ./compressor
import ./cuts { Cut, Reach }
import ./patterns { Stripes }
import ./pictures { Frame }
import ./plain/stand_ins as plain_stand_ins
import ./samples { Blots, picture_of }
import ./shapes { Band, Billet, Outline, Shape, Square }
import ./tailored_samples

fn stack_of(picture: Picture) -> Stack {
  catalogue = Catalogue(picture.frame)
  found = find_stack(picture, catalogue, compressor.compress(picture, catalogue).stack)
  expect found.paint() == picture
  found
}

// A notched shield with a margin, whose outline is none of the program's.
fn drawn_cloth(frame: Frame, inset: Int, colour: Colour) -> Layer {
  Frame { width, height } = frame
  margin = width / 32 + inset
  reaches = List.filled_by(height - 2 * margin, i => {
    closing =
      max(2 * i - height, 0).pow(3) * (width / 2 - margin - 1) / (height - 4 * margin).pow(3)
    notch = if height / 8 <= i < height / 5 { width / 10 } else { 0 }
    Reach { dexter: u8(margin + closing + notch), sinister: u8(margin + closing) }
  })

  Layer { shape: :cloth(Cut { top: margin, reaches }), colour }
}

fn ordinaries(frame: Frame) -> List<Shape> {
  Frame { width, height } = frame
  [
    :cross(Square { left: 2 * width / 5, top: height / 3, side: width / 5 }),
    :bend(:dexter, Band { start: width - width / 8, thickness: width / 4 }),
    :chevron(:square, Band { start: height / 4, thickness: height / 5 }),
  ]
}

const frames: List<Frame> = [Frame { width: 32, height: 36 }, Frame { width: 83, height: 71 }]

test "a cross, a bend or a chevron takes one coat in a drawn outline, with or without a border" {
  set_time_limit(120s)
  frame = each(frames)
  (ordinary, backdrop) =
    (Layer { shape: each(ordinaries(frame)), colour: 1 }, drawn_cloth(frame, 0, 2))
  expect stack_of(picture_of(frame, [ordinary, backdrop])).depth() == 3
  expect stack_of(picture_of(frame, [ordinary, drawn_cloth(frame, 2, 3), backdrop])).depth() == 4
}

test "an ordinary takes one coat where the backdrop or the border has the field's colour" {
  frame = frames[0]
  ordinary = Layer { shape: each(ordinaries(frame)), colour: 1 }
  expect stack_of(picture_of(frame, [ordinary, drawn_cloth(frame, 0, 0)])).depth() == 3
  bordered = [ordinary, drawn_cloth(frame, 2, 0), drawn_cloth(frame, 0, 2)]
  expect stack_of(picture_of(frame, bordered)).depth() == 4
}

test "a cross, a bend or a chevron in any cut costs at most one coat too many" (seed: u32) {
  set_time_limit(120s)
  var rng = random.new(seed)
  frame = Frame { width: 24, height: 24 }
  var layers: List<Layer> = [Layer { shape: ordinaries(frame)[rng.below(3)], colour: 1 }]
  for shape in tailored_samples.any_cloths(edit rng, frame, rng.between(1, 2)) {
    layers.push(Layer { shape, colour: u32(layers.size + 1) })
  }

  expect stack_of(picture_of(frame, layers)).depth() <= layers.size + 2
}

test "a cross that stops short of the edges is two billets" {
  set_time_limit(120s)
  frame = each(frames)
  Frame { width, height } = frame
  arms: List<Billet> = [
    Billet { left: width / 5, top: height / 3, breadth: 3 * width / 5, depth: width / 7 },
    Billet { left: 3 * width / 7, top: height / 9, breadth: width / 7, depth: 2 * height / 3 },
  ]

  layers = arms.map(arm => Layer { shape: :billet(arm), colour: 1 })
  expect stack_of(picture_of(frame, layers)).depth() == 3
  expect stack_of(picture_of(frame, layers + [drawn_cloth(frame, 0, 2)])).depth() == 4
}

test "a chequy fess is a pattern, a chief and a base, whatever colour they are" {
  set_time_limit(120s)
  (frame, check, rows) = (frames[0], each(1, 3, 4), each(2, 3))
  (top, bottom) = (frame.height / 3, frame.height / 3 + rows * check)
  (columns, bars) =
    (Stripes { breadth: check, first: 1 }, Stripes { breadth: check, first: (top - 1) % check + 1 })
  colour: Colour = each(0, 1, 2)
  layers: List<Layer> = [
    Layer { shape: :pattern(:chequy(columns, bars)), colour: 1 },
    Layer { shape: :fess(Band { start: 0, thickness: top }), colour },
    Layer { shape: :fess(Band { start: bottom, thickness: frame.height }), colour },
  ]

  expect stack_of(picture_of(frame, layers)).depth() <= 4
  expect stack_of(picture_of(frame, layers + [drawn_cloth(frame, 0, 3)])).depth() <= 5
}

test "a chequy fess takes four coats, though its first and last checks are cut short" {
  (columns, rows) = (Stripes { breadth: 4, first: 4 }, Stripes { breadth: 3, first: 3 })
  layers: List<Layer> = [
    Layer { shape: :pattern(:chequy(columns, rows)), colour: 1 },
    Layer { shape: :fess(Band { start: 0, thickness: 10 }), colour: 0 },
    Layer { shape: :fess(Band { start: 16, thickness: 20 }), colour: 0 },
  ]

  expect stack_of(picture_of(frames[0], layers)).depth() == 4
}

test "a cross, a bend or a chevron takes one coat on a pattern" {
  set_time_limit(120s)
  (frame, stripes) = (frames[0], Stripes { breadth: 3, first: 2 })
  layers: List<Layer> = [
    Layer {
      shape: :pattern(each(:barry(stripes), :paly(stripes), :chequy(stripes, stripes))),
      colour: 1,
    },
    Layer { shape: each(ordinaries(frame)), colour: 2 },
    drawn_cloth(frame, 0, 3),
  ]

  expect stack_of(picture_of(frame, layers)).depth() == 4
}

test "a fess in the backdrop's colour doesn't part the cloth" {
  frame = frames[0]
  fess = Layer { shape: :fess(Band { start: 12, thickness: 9 }), colour: 1 }
  expect stack_of(picture_of(frame, [fess, drawn_cloth(frame, 0, 1)])).depth() == 3
}

test "a border is one coat, though it only shows as specks" {
  (frame, upper) = (frames[0], drawn_cloth(frames[0], 0, 3))
  :cloth(cut) = upper.shape else panic("it's a cloth")
  reaches =
    List.filled_by(20, i => Reach { ..cut.reaches[i], dexter: cut.reaches[i].dexter + u8(i % 2) })
  lower = Layer { shape: :cloth(Cut { ..cut, reaches: reaches + cut.reaches[20..] }), colour: 2 }
  bend = Layer { shape: ordinaries(frame)[1], colour: 1 }
  expect stack_of(picture_of(frame, [bend, lower, upper])).depth() == 4
}

test "a speck on the backdrop costs one patch" {
  frame = frames[0]
  var picture = picture_of(frame, [drawn_cloth(frame, 0, 1)])
  picture.pixels[33 * frame.width + 3] = 2
  expect stack_of(picture).depth() == 3
}

// Puts a speck of a colour of its own on each of those pixels.
fn expect_a_coat_for_each_speck(picture: Picture, places: [(Int, Int)]) {
  var specked = copy picture
  for (x, y) in places { specked.pixels[y * picture.frame.width + x] = 9 }
  found = stack_of(specked)
  expect found.depth() <= stack_of(picture).depth() + places.size
  tailored_samples.expect_well_cut(found)
}

fn corners(frame: Frame) -> List<(Int, Int)> {
  (right, foot) = (frame.width - 1, frame.height - 1)
  [(0, 0), (right, 0), (0, foot), (right, foot)]
}

test "a speck in any corner, or in several, costs one patch, with or without a border" {
  set_time_limit(120s)
  frame = frames[0]
  var layers: List<Layer> = [Layer { shape: ordinaries(frame)[0], colour: 1 }]
  if each(false, true) { layers.push(drawn_cloth(frame, 2, 3)) }
  picture = picture_of(frame, layers + [drawn_cloth(frame, 0, 2)])
  places = corners(frame)
  expect_a_coat_for_each_speck(
    picture,
    each(places[..1], places[1..2], places[2..3], places[3..], places[2..], places[..]),
  )
}

test "a speck in a bottom corner of any cut costs one patch" {
  set_time_limit(300s)
  var rng = random.new(each(1..=4))
  frame = Frame { width: 24, height: 24 }
  for _ in 0..6 {
    var layers: List<Layer> = [Layer { shape: ordinaries(frame)[rng.below(3)], colour: 1 }]
    for shape in tailored_samples.any_cloths(edit rng, frame, rng.between(1, 2)) {
      layers.push(Layer { shape, colour: u32(layers.size + 1) })
    }

    picture = picture_of(frame, layers)
    for place in corners(frame)[2..] { expect_a_coat_for_each_speck(picture, [place]) }
  }
}

test "a corner speck costs one patch, though it hides all of the cloth on its side" {
  frame = frames[0]
  reaches =
    List.filled_by(frame.height, y => Reach { dexter: u8(3 - y % 3), sinister: u8(1 + y % 5) })
  layers: List<Layer> = [
    Layer { shape: ordinaries(frame)[0], colour: 1 },
    Layer { shape: :cloth(Cut { top: 0, reaches }), colour: 2 },
  ]

  expect_a_coat_for_each_speck(picture_of(frame, layers), [each(corners(frame)[2..])])
}

test "a picture with more shapes than a trial peels is searched to its end" {
  set_time_limit(120s)
  frame = frames[1]
  var rng = random.new(1)
  dots = List.filled_by(120, i => Layer {
    shape: :roundel(Square { left: 16 + i % 12 * 5, top: 8 + i / 12 * 5, side: 4 }),
    colour: u32(rng.between(1, 3)),
  })

  expect stack_of(picture_of(frame, dots + [drawn_cloth(frame, 0, 4)])).depth() <= 122
}

test "any picture's cloths keep the rules, and no bespoke coat is needless" (seed: u32) {
  set_time_limit(120s)
  var rng = random.new(seed)
  frame = Frame { width: rng.between(1, 14), height: rng.between(1, 14) }
  var layers = List<Layer>()
  for _ in 0..rng.below(4) {
    shape =
      (samples.bespoke_shapes(edit rng, frame) + [samples.any_shape(edit rng, frame)])[rng.below(6)]
    layers.push(Layer { shape, colour: u32(rng.below(3)) })
  }

  found = stack_of(
    picture_of(
      frame,
      layers + [Layer { shape: samples.bespoke_shapes(edit rng, frame)[4], colour: 2 }],
    )
  )
  tailored_samples.expect_well_cut(found)
  expect plain_stand_ins.missed_stand_in(found) is none
}

test "blots are repainted exactly" (blots: Blots) {
  set_time_limit(120s)
  tailored_samples.expect_well_cut(stack_of(blots.picture()))
}
