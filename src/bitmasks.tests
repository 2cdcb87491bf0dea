// These compare the bit tricks with plain versions that go a pixel at a time.
import random

// Up to three tiles each way, so that there's a middle one.
type TestSide = Int where 1 <= it <= 24

fn Mask.has(self, x: Size, y: Size) -> Bool {
  (@words[y / 8 * @tiles_across + x / 8] >> (y % 8 * 8 + x % 8)) & 1 == 1
}

fn speckle(width: TestSide, height: TestSide, seed: u32) -> Picture {
  var rng = random.new(seed)
  Picture {
    frame: Frame { width, height },
    pixels: List.filled_by(width * height, _ => u32(rng.below(2))),
  }
}

fn is_lit(picture: Picture, x: Size, y: Size) -> Bool {
  x < picture.frame.width and y < picture.frame.height and picture.row(y)[x] == 1
}

fn lit_mask(picture: Picture) -> Mask { Mask.of_colour(picture, 1) }

test "a shape's mask has just the pixels that it covers" (
  shape: Shape,
  width: TestSide,
  height: TestSide,
) {
  frame = Frame { width, height }
  mask = Mask.of_shape(shape, frame)
  var count = 0
  for y in 0..height {
    for x in 0..width {
      expect mask.has(x, y) == shape.covers(frame, x, y)
      count += Int(mask.has(x, y))
    }
  }

  expect mask.count() == count
}

test "seams join each pixel to the next, across tiles" (
  width: TestSide,
  height: TestSide,
  seed: u32,
) {
  picture = speckle(width, height, seed)
  mask = lit_mask(picture)
  (border, inner, touched) = (mask.border(), mask.inner_seams(), mask.touched_seams())
  for y in 0..height {
    for x in 0..width {
      here = is_lit(picture, x, y)
      right = (y, is_lit(picture, x + 1, y))
      below = (y + height.round_up(8), is_lit(picture, x, y + 1))
      for (row, there) in [right, below] {
        expect border.has(x, row) == (here != there)
        expect inner.has(x, row) == (here and there)
        expect touched.has(x, row) == (here or there)
      }
    }
  }
}

test "an index counts overlaps, and keeps up as pixels are lost" (
  width: TestSide,
  height: TestSide,
  seeds: [u32; 5],
) {
  [target, eraser, a, b, c] =
    seeds.map(seed => speckle(width, height, seed)) else panic("there are five seeds")
  var index = MaskIndex(), left = lit_mask(target)
  for picture in [a, b, c] { index.add(lit_mask(picture)) }
  var counts = index.overlaps(left)
  index.deduct(edit counts, left.remove(lit_mask(eraser)))

  for i, picture in [a, b, c] {
    var expected = 0
    for at, pixel in picture.pixels {
      if pixel == 1 and target.pixels[at] == 1 and eraser.pixels[at] == 0 { expected += 1 }
    }

    expect counts[i] == expected
    expect left.count_shared(lit_mask(picture)) == expected
  }
}
