import random
import ./charged_samples
import ./colours { Tincture }
import ./pictures { Frame }
import ./samples
import ./shapes { Outline, Shape, Square }
import ./simple_samples
import ./stacks { Layer }
import ./tailored_samples

fn stack_of(picture: Picture) -> Stack { compress(picture, Catalogue(picture.frame)).stack }

test "two roundels in a bordure come back as four coats" {
  gold = Tincture.gold.colour
  layers: List<Layer> = [
    Layer { shape: :roundel(Square { left: 107, top: 69, side: 65 }), colour: gold },
    Layer { shape: :roundel(Square { left: 180, top: 114, side: 6 }), colour: gold },
    Layer {
      shape: :bordure(Outline { base: :heater, shoulder: 77 }, 26),
      colour: Tincture.gules.colour,
    },
  ]

  frame = Frame { width: 224, height: 252 }
  shield = Stack { frame, field: Tincture.azure.colour, layers, patches: [] }
  expect stack_of(shield.paint()).depth() == 4
}

fn expect_no_more_coats(shield: Stack) {
  picture = shield.paint()
  found = stack_of(picture)
  expect found.depth() <= shield.depth()
  expect found.paint() == picture
}

test "a simple shield comes back in no more coats than it was painted in" (seed: u32) {
  set_time_limit(120s)
  var rng = random.new(seed)
  frame = simple_samples.any_frame(edit rng)
  expect_no_more_coats(simple_samples.shield(edit rng, frame))
}

test "a simple shield takes no extra coats at any width or height" {
  set_time_limit(300s)
  for side in each(24, 25, 26, 27)..=256 by 4 {
    var rng = random.new(side)
    for _ in 0..4 {
      Frame { width, height } = simple_samples.any_frame(edit rng)
      for frame in [Frame { width: side, height }, Frame { width, height: side }] {
        expect_no_more_coats(simple_samples.shield(edit rng, frame))
      }
    }
  }
}

test "a lone roundel or lozenge takes no extra coats at any breadth" {
  set_time_limit(300s)
  (frame, is_round) = (Frame { width: 256, height: 256 }, each(true, false))
  var rng = random.new(1)
  for side in 6..=254 {
    square = Square { left: rng.between(1, 255 - side), top: rng.between(1, 255 - side), side }
    layer = Layer { shape: if is_round { :roundel(square) } else { :lozenge(square) }, colour: 1 }
    expect_no_more_coats(Stack { frame, field: 0, layers: [layer], patches: [] })
  }
}

test "a lone roundel is found though it touches the foot, and its colour is the commonest" {
  set_time_limit(120s)
  frame = Frame { width: 256, height: 256 }
  for side in 206..256 {
    roundel = Shape.roundel(Square { left: (256 - side) / 2, top: 256 - side, side })
    layer = Layer { shape: roundel, colour: 1 }
    expect_no_more_coats(Stack { frame, field: 0, layers: [layer], patches: [] })
  }
}

// Most are small, since the search is slow on a large one.
fn lone_frame(edit rng: random.Rng) -> Frame {
  if rng.chance(0.1) { return simple_samples.any_frame(edit rng) }
  Frame { width: rng.between(24, 44), height: rng.between(24, 44) }
}

// There are few colours, so two coats often share one.
test "a bordure of any breadth takes no extra coats, alone or in its outline" (seed: u32) {
  set_time_limit(120s)
  var rng = random.new(seed)
  frame = lone_frame(edit rng)
  outline = simple_samples.any_outline(edit rng, frame)
  thickness = simple_samples.often_extreme(edit rng, 0, min(frame.width, frame.height) / 2 + 1)
  shapes =
    [Shape.bordure(outline, thickness), Shape.surround(outline)].first_items(rng.between(1, 2))
  layers = shapes.map(shape => Layer { shape, colour: u32(rng.below(5)) })
  expect_no_more_coats(Stack { frame, field: 0, layers, patches: [] })
}

test "a charge that runs up to half off the foot or the right edge takes no extra coats" (
  seed: u32,
) {
  set_time_limit(120s)
  var rng = random.new(seed)
  frame = lone_frame(edit rng)
  side = simple_samples.often_extreme(edit rng, 6, min(frame.width, frame.height))
  left = simple_samples.often_extreme(edit rng, 0, frame.width - side.ceil_div(2))
  top = simple_samples.often_extreme(edit rng, 0, frame.height - side.ceil_div(2))
  square = Square { left, top, side }
  layer = Layer {
    shape: if rng.chance(0.5) { :roundel(square) } else { :lozenge(square) },
    colour: 1,
  }

  expect_no_more_coats(Stack { frame, field: 0, layers: [layer], patches: [] })
}

test "pictures of other shapes come back no longer than the search would make them" {
  set_time_limit(120s)
  var rng = random.new(each(1..=4))
  for _ in 0..250 {
    frame = Frame { width: rng.between(1, 30), height: rng.between(1, 30) }
    layers = List.filled_by(rng.below(3), _ => Layer {
      shape: samples.any_shape(edit rng, frame),
      colour: u32(rng.below(3)),
    })

    picture = samples.picture_of(frame, layers)
    expect stack_of(picture).paint() == picture
    expect stack_of(picture).depth() <= search.find_stack(picture, Catalogue(frame)).depth()
  }
}

test "bespoke coats give a shorter stack, or else the same file" (seed: u32) {
  set_time_limit(120s)
  var rng = random.new(seed)
  frame = Frame { width: rng.between(1, 20), height: rng.between(1, 20) }
  (picture, catalogue) = (samples.blotted(edit rng, frame), Catalogue(frame))
  plain = compress(picture, catalogue)
  found = with_bespoke_coats(plain, picture, catalogue)
  expect found.file == plain.file or found.stack.depth() < plain.stack.depth()
  expect stack_file.decode(found.file).paint() == picture
}

test "no goutte lies in a charge that shows whole" (seed: u32) {
  set_time_limit(120s)
  var rng = random.new(seed)
  frame = Frame { width: rng.between(4, 40), height: rng.between(4, 40) }
  for _ in 0..3 {
    shield = charged_samples.shield(edit rng, frame)
    charged_samples.expect_charges_named(shield, stack_of(shield.paint()))
  }
}

test "no goutte lies in a charge that shows whole, at any step of the grid" {
  set_time_limit(300s)
  step = each(2..=7)
  var rng = random.new(step)
  for _ in 0..4 {
    frame = Frame { width: min(40 * step, 256) - rng.below(16), height: rng.between(24, 120) }
    shield = charged_samples.shield(edit rng, frame)
    charged_samples.expect_charges_named(shield, stack_of(shield.paint()))
  }
}

test "with bespoke coats, no goutte lies in a charge that shows whole, and cloths stay on top" {
  set_time_limit(300s)
  var rng = random.new(each(1..=4))
  frame = Frame { width: 32, height: 36 }
  catalogue = Catalogue(frame)
  for _ in 0..10 {
    cloths = tailored_samples.any_cloths(edit rng, frame, rng.below(3))
    shield = charged_samples.shield(edit rng, frame, cloths)
    picture = shield.paint()
    found = with_bespoke_coats(compress(picture, catalogue), picture, catalogue).stack
    charged_samples.expect_charges_named(shield, found)
    tailored_samples.expect_well_cut(found)
  }
}
