// Sets of pixels as rows of bits, which can be read off as runs.
import masks
import ./colours { Colour }
import ./patterns { Pattern }
import ./pictures { Frame, Picture }
import ./shapes { Shape, Span }

// The leftmost pixel of a word is its lowest bit. There's a spare row of zeros at the bottom, so
// that every word of the picture has one after it and one below it.
pub type Mask { words_across: Size, pub readonly words: List<u64> }

// A seam lies between two neighbouring pixels. In a mask or a run, a pixel can stand for itself,
// for the seam on its right or for the seam below it.
pub type Part = pixel | seam_beside | seam_below

// The columns of row y from `start` up to, but not including, `end`.
pub data Run { y: u16, start: u16, end: u16 }

pub fn Mask.empty(frame: Frame) -> Mask {
  words_across = frame.width.ceil_div(64)
  Mask { words_across, words: List.filled(words_across * (frame.height + 1), u64(0)) }
}

pub fn Mask.of_shape(shape: Shape, frame: Frame) -> Mask {
  var mask = Mask.empty(frame)
  each_word(shape, frame, (at, bits) => { mask.words[at] = bits })
  mask
}

// Visits the words of a shape's mask that aren't zero.
pub inline fn each_word(shape: Shape, frame: Frame, visit: fn(Size, u64)) {
  words_across = frame.width.ceil_div(64)
  rows = shape.rows(frame)
  for y in rows.start..rows.end {
    [first, second] = shape.spans(frame, y)
    for word in 0..words_across {
      var bits = bits_of(first, 64 * word) | bits_of(second, 64 * word)
      if shape is :pattern(pattern) { bits &= pattern_word(pattern, word, y) }
      if bits != 0 { visit(y * words_across + word, bits) }
    }
  }
}

// The part of a span that's in the word whose first column is `left`.
inline fn bits_of(span: Span, left: Int) -> u64 {
  low_bits[(span.end - left).clamp(0, 64)] & ~low_bits[(span.start - left).clamp(0, 64)]
}

fn pattern_word(pattern: Pattern, word: Size, y: Size) -> u64 {
  var bits: u64 = 0
  for i in 0..64 { bits |= u64(pattern.covers(64 * word + i, y)) << i }
  bits
}

const low_bits: List<u64> = List.filled_by(65, count => u64((i128(1) << count) - 1))

pub simd fn Mask.of_colour(picture: Picture, colour: Colour) -> Mask {
  var mask = Mask.empty(picture.frame)
  wanted = [colour; 256]
  for y in 0..picture.frame.height { mask.add_equal(y, picture.row(y), wanted) }
  mask
}

// The pixels that have the same colour as one of their eight neighbours. The others are specks.
pub simd fn Mask.without_specks(picture: Picture) -> Mask {
  Frame { width, height } = picture.frame
  var beside = Mask.empty(picture.frame), below = Mask.empty(picture.frame)
  var falling = Mask.empty(picture.frame), rising = Mask.empty(picture.frame)
  for y in 0..height {
    row = picture.row(y)
    beside.add_equal(y, row[..width - 1], row[1..])
    if y + 1 == height { break }
    next = picture.row(y + 1)
    below.add_equal(y, row, next)
    falling.add_equal(y, row[..width - 1], next[1..])
    rising.add_equal(y, row[1..], next)
  }

  // Each pair is marked at the top left of its square. These will be moved right by a pixel.
  var kept = Mask.empty(picture.frame), carry: u64 = 0
  across = kept.words_across
  for at in 0..across * height {
    var here = beside.words[at] | below.words[at] | falling.words[at]
    var to_move = beside.words[at] | rising.words[at]
    if at >= across {
      here |= below.words[at - across] | rising.words[at - across]
      to_move |= falling.words[at - across]
    }

    kept.words[at] = here | (to_move <<% 1) | carry
    carry = to_move >> 63
  }

  kept
}

// Sets a bit of row y for each of `these` that's the same as its partner in `those`.
inline fn Mask.add_equal(edit self, y: Size, these: [Colour], those: [Colour]) {
  require those.size >= these.size

  edit row = @words.chunk(y, @words_across)
  if these.size < 16 {
    for x, colour in these { row[0] |= u64(colour == those[x]) << x }
    return
  }

  for x in 0..these.size by 16 {
    from = min(x, these.size - 16)  // The last block may overlap the one before it.
    (left, right) = (these[from..from + 16], those[from..from + 16])
    bits = u64(masks.bitmask_x16(k => left[k] == right[k]))
    row[x / 64] |= (bits >> (x - from)) << (x % 64)
  }
}

pub fn Mask.has(self, x: Size, y: Size) -> Bool {
  (@words[y * @words_across + x / 64] >> (x % 64)) & 1 == 1
}

pub simd fn Mask.count(self) -> Int { @words.sum(word => word.count_ones()) }

pub fn Mask.keep_shared(edit self, other: Mask) {
  for at, edit word in @words { word &= other.words[at] }
}

pub fn Mask.add(edit self, other: Mask) {
  for at, edit word in @words { word |= other.words[at] }
}

pub fn Mask.remove(edit self, other: Mask) {
  for at, edit word in @words { word &= ~other.words[at] }
}

// The seams that have both of their pixels in the mask.
pub fn Mask.inner_seams(self, part: Part) -> Mask {
  var seams = Mask { words_across: @words_across, words: List.filled(@words.size, u64(0)) }
  for at in 0..@words.size - @words_across { seams.words[at] = @words[at] & @neighbours(at, part) }
  if part is :seam_beside {
    for end in @words_across..=@words.size by @words_across { seams.words[end - 1] &= low_bits[63] }
  }

  seams
}

// For each bit of a word, the pixel on the other side of its seam. A row that fills its last word
// runs on into the next, though there's no seam between them.
inline fn Mask.neighbours(self, at: Size, part: Part) -> u64 {
  match part {
    :pixel => @words[at]
    :seam_beside => (@words[at] >> 1) | (@words[at + 1] <<% 63)
    :seam_below => @words[at + @words_across]
  }
}

// Replaces `runs` with the mask's, in reading order.
pub fn Mask.list_runs(self, edit runs: List<Run>) {
  runs.clear()
  for y in 0..@words.size / @words_across {
    for i, word in @words.chunk(y, @words_across) { push_runs(edit runs, y, 64 * i, word) }
  }
}

// Removes the pixels or seams that touch `cover`, which has no pixels outside `rows`. Replaces
// `runs` with what was removed, in reading order.
pub fn Mask.peel(edit self, part: Part, cover: Mask, rows: Span, edit runs: List<Run>) {
  runs.clear()
  for y in max(rows.start - 1, 0)..rows.end {
    for i in 0..@words_across {
      at = y * @words_across + i
      lost = @words[at] & (cover.words[at] | cover.neighbours(at, part))
      @words[at] ^= lost
      push_runs(edit runs, y, 64 * i, lost)
    }
  }
}

inline fn push_runs(edit runs: List<Run>, y: Size, left: Size, word: u64) {
  var starts = word & ~(word <<% 1), lasts = word & ~(word >> 1)
  while starts != 0 {
    (start, last) = (left + masks.first_set_bit(starts), left + masks.first_set_bit(lasts))
    runs.push(Run { y: u16(y), start: u16(start), end: u16(last + 1) })
    (starts, lasts) = (masks.clear_first_set_bit(starts), masks.clear_first_set_bit(lasts))
  }
}
