// Sets of pixels as bits, so that one instruction handles 64 of them.
import random
import ../pictures { Frame, Line, Picture }
import ../colours { Colour }
import ../shapes { Shape }

// Each word is a tile of 8 by 8 pixels, with a byte for each row and the leftmost pixel lowest. A
// small charge or a thin band touches far fewer tiles than it would whole rows.
pub type Mask { tiles_across: Size, pub readonly words: List<u64> }

const left_column: u64 = 0x0101_0101_0101_0101

pub fn Mask.empty(frame: Frame) -> Mask {
  tiles_across = frame.width.ceil_div(8)
  Mask { tiles_across, words: List.filled(tiles_across * frame.height.ceil_div(8), u64(0)) }
}

pub fn Mask.of_shape(shape: Shape, frame: Frame) -> Mask {
  if shape is :pattern(_) {
    return Mask.of_pixels(frame, (x, y) => shape.covers(frame, x, y))
  }

  var mask = Mask.empty(frame)
  for y in 0..frame.height {
    for span in shape.spans(frame, y) { mask.add_run(y, span.start, span.end) }
  }

  mask
}

pub fn Mask.of_pixels(frame: Frame, is_wanted: fn(Line, Line) -> Bool) -> Mask {
  var mask = Mask.empty(frame)
  for y in 0..frame.height {
    for x in 0..frame.width {
      if is_wanted(x, y) { mask.add_run(y, x, x + 1) }
    }
  }

  mask
}

pub fn Mask.of_colour(picture: Picture, colour: Colour) -> Mask {
  Mask.of_pixels(picture.frame, (x, y) => picture.row(y)[x] == colour)
}

inline fn Mask.add_run(edit self, y: Size, start: Size, end: Size) {
  var x = start
  while x < end {
    length = min(end - x, 8 - x % 8)
    @words[y / 8 * @tiles_across + x / 8] |= ((u64(1) << length) - 1) << (y % 8 * 8 + x % 8)
    x += length
  }
}

pub fn Mask.count(self) -> Int { @words.sum(word => word.count_ones()) }

pub simd fn Mask.count_shared(self, other: Mask) -> Int {
  var count = 0
  for i, word in @words { count += (word & other.words[i]).count_ones() }
  count
}

pub fn Mask.add(edit self, other: Mask) {
  for i, edit word in @words { word |= other.words[i] }
}

pub fn Mask.shared_with(self, other: Mask) -> Mask {
  words = List.filled_by(@words.size, i => @words[i] & other.words[i])
  Mask { tiles_across: @tiles_across, words }
}

// Removes the pixels that are also in `other`, and returns them.
pub fn Mask.remove(edit self, other: Mask) -> ignorable Mask {
  removed = @shared_with(other)
  for i, edit word in @words { word ^= removed.words[i] }
  removed
}

// A seam lies between two neighbouring pixels. A mask of seams is twice as long as one of pixels:
// it has the seam to the right of each pixel, and then the seam below each.

// The seams that have one pixel in the mask and one outside it.
pub fn Mask.border(self) -> Mask { @seams((pixels, neighbours) => pixels ^ neighbours) }

// The seams that have both of their pixels in the mask.
pub fn Mask.inner_seams(self) -> Mask { @seams((pixels, neighbours) => pixels & neighbours) }

// The seams that have either of their pixels in the mask.
pub fn Mask.touched_seams(self) -> Mask { @seams((pixels, neighbours) => pixels | neighbours) }

fn Mask.seams(self, choose: fn(u64, u64) -> u64) -> Mask {
  var words = List.filled(2 * @words.size, u64(0))
  for row in 0..@words.size by @tiles_across {
    next_row = row + @tiles_across
    for i in row..next_row {
      tile = @words[i]
      right = if i + 1 < next_row { @words[i + 1] } else { 0 }
      below = if next_row < @words.size { @words[i + @tiles_across] } else { 0 }
      words[i] = choose(tile, ((tile & ~left_column) >> 1) | ((right & left_column) << 7))
      words[@words.size + i] = choose(tile, (tile >> 8) | (below <<% 56))
    }
  }

  Mask { tiles_across: @tiles_across, words }
}

// Many masks, filed by tile, so that one more can be compared with them all at once. The work is
// only for the tiles where both have pixels, so a small mask is cheap however many there are.
pub type MaskIndex { tiles: List<TileEntries> = [], mask_count: u32 = 0 }

// The masks that have pixels in one tile, and the word that each has there.
type TileEntries { masks: List<u32> = [], words: List<u64> = [] }

pub fn MaskIndex.new() -> MaskIndex { MaskIndex {} }

// Masks are numbered from 0, in the order that they're added.
pub fn MaskIndex.add(edit self, mask: Mask) {
  @tiles.grow_to(mask.words.size, TileEntries {})
  for i, word in mask.words {
    if word == 0 { continue }
    @tiles[i].masks.push(@mask_count)
    @tiles[i].words.push(word)
  }

  @mask_count += 1
}

// How many pixels each mask shares with `other`.
pub fn MaskIndex.overlaps(self, other: Mask) -> List<i32> {
  var counts = List.filled(@mask_count, i32(0))
  @adjust(edit counts, other, 1)
  counts
}

// Brings the result of `overlaps` up to date, after its mask has lost some pixels.
pub fn MaskIndex.deduct(self, edit counts: [i32], lost: Mask) { @adjust(edit counts, lost, -1) }

simd fn MaskIndex.adjust(self, edit counts: [i32], other: Mask, sign: i32) {
  for i, tile in @tiles {
    pixels = other.words[i]
    if pixels == 0 { continue }
    for at, word in tile.words {
      counts[tile.masks[at]] += sign * i32((word & pixels).count_ones())
    }
  }
}

// These compare the bit tricks with plain versions that go a pixel at a time.

// Up to three tiles each way, so that there's a middle one.
type TestSide = Int where 1 <= it <= 24

fn Mask.has(self, x: Size, y: Size) -> Bool {
  (@words[y / 8 * @tiles_across + x / 8] >> (y % 8 * 8 + x % 8)) & 1 == 1
}

fn speckle(width: TestSide, height: TestSide, seed: u32) -> Picture {
  var rng = random.new(seed)
  Picture {
    frame: Frame { width, height },
    pixels: List.filled_by(width * height, _ => u32(rng.below(2))),
  }
}

fn is_lit(picture: Picture, x: Size, y: Size) -> Bool {
  x < picture.frame.width and y < picture.frame.height and picture.row(y)[x] == 1
}

fn lit_mask(picture: Picture) -> Mask { Mask.of_colour(picture, 1) }

test "a shape's mask has just the pixels that it covers" (
  shape: Shape,
  width: TestSide,
  height: TestSide,
) {
  frame = Frame { width, height }
  mask = Mask.of_shape(shape, frame)
  var count = 0
  for y in 0..height {
    for x in 0..width {
      expect mask.has(x, y) == shape.covers(frame, x, y)
      count += Int(mask.has(x, y))
    }
  }

  expect mask.count() == count
}

test "seams join each pixel to the next, across tiles" (
  width: TestSide,
  height: TestSide,
  seed: u32,
) {
  picture = speckle(width, height, seed)
  mask = lit_mask(picture)
  (border, inner, touched) = (mask.border(), mask.inner_seams(), mask.touched_seams())
  for y in 0..height {
    for x in 0..width {
      here = is_lit(picture, x, y)
      right = (y, is_lit(picture, x + 1, y))
      below = (y + height.round_up(8), is_lit(picture, x, y + 1))
      for (row, there) in [right, below] {
        expect border.has(x, row) == (here != there)
        expect inner.has(x, row) == (here and there)
        expect touched.has(x, row) == (here or there)
      }
    }
  }
}

test "an index counts overlaps, and keeps up as pixels are lost" (
  width: TestSide,
  height: TestSide,
  seeds: [u32; 5],
) {
  [target, eraser, a, b, c] =
    seeds.map(seed => speckle(width, height, seed)) else panic("there are five seeds")
  var index = MaskIndex(), left = lit_mask(target)
  for picture in [a, b, c] { index.add(lit_mask(picture)) }
  var counts = index.overlaps(left)
  index.deduct(edit counts, left.remove(lit_mask(eraser)))

  for i, picture in [a, b, c] {
    var expected = 0
    for at, pixel in picture.pixels {
      if pixel == 1 and target.pixels[at] == 1 and eraser.pixels[at] == 0 { expected += 1 }
    }

    expect counts[i] == expected
    expect left.count_shared(lit_mask(picture)) == expected
  }
}
