import random
import ./samples { Noise }

test "a plain PPM and a raw one give the same picture" {
  picture = Picture { frame: Frame { width: 2, height: 1 }, pixels: [0x0a_2023, 0x41_4243] }
  expect parse("P3\n# by hand\n2 1\n255\n10 32 35 # first\r\n65 66 67\n") == picture

  // The first pixel looks like spaces and the start of a comment.
  raw = "P6\n2 1\n255\n\n #ABC"
  expect parse(raw) == picture
  expect write(picture) == raw.bytes
}

test "a comment may end with CR, or follow a plain PPM's 255 at once" {
  expect parse(each("P3\r# by hand\r1 1\r255\r1 2 3\r", "P3 1 1 255# by hand\n1 2 3")).pixels
    == [0x01_0203]
}

const gaps: List<Text> = [" ", "\t", "\n", "\r", "\r\n", "# 7\n", "#7 # 8\r", "#\r\n"]

test "any spaces and comments may part the numbers" (noise: Noise, is_raw: Bool) {
  picture = noise.picture()
  body = picture.pixels.flat_map(colour => colours.channels(colour).list())
  var numbers: List<Int> = [noise.width, noise.height, 255]
  if not is_raw { numbers += body.map(sample => Int(sample)) }

  var rng = random.new(noise.seed), text: Text = if is_raw { "P6" } else { "P3" }
  for number in numbers {
    for _ in 0..rng.between(1, 3) { text.add(gaps[rng.below(gaps.size)]) }
    text.add_int(number)
  }

  expect parse(if is_raw { concat([text, "\r", body]) } else { text.into_bytes() }) == picture
}

test "reading undoes writing" (width: Side, is_tall: Bool, seed: u32) {
  frame = if is_tall { Frame { width: 2, height: width } } else { Frame { width, height: 2 } }
  var rng = random.new(seed)
  picture = Picture { frame, pixels: List.filled_by(frame.area(), _ => u32(rng.below(1 << 24))) }
  expect parse(write(picture)) == picture
}

test "a faulty PPM is refused" {
  expect parse(each("", "P5 1 1 255 a", "P6 1", "P6 -1 1 255 abc", "P6 1 1 255")) fails :bad_header
  expect parse("P6 99999999999999999999 1 255 abc") fails :bad_header
  expect parse(each("P6 0 1 255 ", "P6 1 257 255 ")) fails :bad_size
  expect parse("P3 1 1 15 1 2 3") fails :not_eight_bit
  expect parse(each("P3 1 1 255 1 2 256", "P3 1 1 255 1 2 x")) fails :bad_sample
  expect parse(each("P6 1 1 255 ab", "P6 1 1 255 abcd", "P3 1 1 255 1 2")) fails :wrong_length
}

test "no damage makes the reader panic" (position: u8, new_byte: u8?, is_raw: Bool) {
  var input = copy (if is_raw { "P6 #c\n1 1\n255\nabc" } else { "P3 #c\n1 1\n255\n1 2 3" }).bytes
  at = Int(position) % input.size
  if new_byte is some(byte) { input[at] = byte } else { input.truncate(at) }
  _ = parse(input) catch _ {}
}
