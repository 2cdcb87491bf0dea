import random { Rng }
import ./letters
import ./plain/stand_ins as plain
import ./shapes { Band }
import ./simple_samples
import ./tailored_samples

// The corners of a charge's box, or none for any other layer.
fn corner_of(layer: Layer) -> (Int, Int)? {
  match layer.shape {
    :billet(box) => (box.top, box.left)
    :roundel(square) | :lozenge(square) => (square.top, square.left)
    else => none
  }
}

fn expect_measured(shield: Stack) -> Stack {
  found = find_stack(shield.paint()) else panic("the shield is tailored")
  expect found.paint() == shield.paint()
  expect found.depth() <= shield.depth() and found.patches.is_empty()

  // The charges come together, in order, after at most an ordinary and before at most two cloths.
  corners = found.layers.filter_map(corner_of)
  expect corners.is_sorted()
  if found.layers.find_where(layer => corner_of(layer) is not none) is some(first) {
    expect first <= 1 and found.layers.size - first - corners.size <= 2
    expect found.layers[first..first + corners.size].filter_map(corner_of) == corners
    expect found.layers[..first].all(
      layer => layer.shape is :fess(_) | :pale(_) | :pattern(_) | :canton(_, _, _) | :quarters(_, _)
    )
  }

  tailored_samples.expect_well_cut(found)
  found
}

fn small_frame(edit rng: Rng) -> Frame {
  Frame { width: rng.between(24, 40), height: rng.between(24, 40) }
}

test "small tailored shields are measured" {
  set_time_limit(300s)
  var rng = random.new(each(1..=4))
  for _ in 0..1000 {
    _ = expect_measured(tailored_samples.shield(edit rng, small_frame(edit rng)))
  }
}

test "tailored shields of every width and every height are measured" {
  set_time_limit(300s)
  for side in each(24, 25, 26, 27)..=256 by 4 {
    var rng = random.new(side)
    Frame { width, height } = simple_samples.any_frame(edit rng)
    for frame in [Frame { width: side, height }, Frame { width, height: side }] {
      _ = expect_measured(tailored_samples.shield(edit rng, frame))
    }
  }
}

test "no tailored shield keeps a bespoke coat where a stock one would do" (seed: u32) {
  set_time_limit(120s)
  var rng = random.new(seed)
  found = expect_measured(tailored_samples.shield(edit rng, Frame { width: 24, height: 24 }))
  expect plain.missed_stand_in(found) is none
}

test "three stripes are a fess, whichever colour is commoner" {
  found = find_stack(letters.parse(".....\n.ooo.\n.ggg.\n.ggg.\n.ggg.\n.ooo.\n.oo.."))
  expect found?.layers[0].shape == :fess(Band { start: 2, thickness: 3 })
}
