// Netpbm's PPM, which paint programs can read and write. It reads both the plain kind (P3) and the
// raw kind (P6), and writes the raw kind.
import ./colours { Colour }
import ./pictures { Frame, Picture, Side }

part proofs/ppm

pub type Unreadable = bad_header | bad_size | not_eight_bit | bad_sample | wrong_length

pub Unreadable is Shown {
  fn text(self) -> Text {
    match self {
      :bad_header => "expected a PPM header, such as P6 32 36 255"
      :bad_size => pictures.size_rule
      :not_eight_bit => "a PPM's largest value has to be 255"
      :bad_sample => "a plain PPM's values have to be numbers from 0 to 255"
      :wrong_length => "the PPM has more or fewer pixels than its header says"
    }
  }
}

const digits = ascii_set("0123456789")
const line_ends = ascii_set("\r\n")

// What a PPM means: its header has the picture's width and height and then 255. Then come each
// pixel's red, green and blue, and nothing else. A raw one has just one space before those.
pub spec fn depicts(file: [u8], picture: Picture) -> Bool {
  if not file.starts_with("P6") and not file.starts_with("P3") { return false }
  width_end = number_end(file, 2)
  height_end = number_end(file, width_end)
  end = number_end(file, height_end)
  is_raw = file.starts_with("P6")
  if is_raw and (end == file.size or not file[end].is_space()) { return false }
  number_after(file, 2) == picture.frame.width
    and number_after(file, width_end) == picture.frame.height
    and number_after(file, height_end) == 255
    and are_samples_of(
      if is_raw { raw_values(file[end + 1..]) } else { plain_values(file[end..]) },
      picture.pixels,
    )
}

spec fn are_samples_of(samples: [Int], pixels: [Colour]) -> Bool {
  samples.size == 3 * pixels.size
    and (every sample in samples { 0 <= sample <= 255 })
    and every at, colour in pixels {
      colour == 0x1_0000 * samples[3 * at] + 0x100 * samples[3 * at + 1] + samples[3 * at + 2]
    }
}

spec fn raw_values(body: [u8]) -> [Int] { body.map(byte => Int(byte)) }

spec fn plain_values(body: [u8]) -> [Int] { body.split_in(line_ends).flat_map(line_values) }

// A word that isn't a number counts as -1, which is no sample.
spec fn line_values(line: [u8]) -> [Int] {
  line[..line.find('#') else line.size].word_list().map(word => word.parse_digits(10) else -1)
}

spec fn number_after(file: [u8], at: Int) -> Int? {
  require 0 <= at <= file.size

  parsed_int(file[number_start(file, at)..number_end(file, at)])
}

spec fn number_end(file: [u8], at: Int) -> Int {
  require 0 <= at <= file.size

  file.skip(number_start(file, at), digits)
}

// Passes over spaces and comments.
spec fn number_start(file: [u8], at: Int) -> Int {
  require 0 <= at <= file.size
  decreases file.size - at

  claim at <= result <= file.size

  if at == file.size { return at }
  if file[at] == '#' {
    return number_start(file, at + (file[at..].find_in(line_ends) else (file.size - at)))
  }

  if file[at].is_space() { number_start(file, at + 1) } else { at }
}

pub fn parse(input: [u8]) -> Picture fails Unreadable {
  claim if succeeds { depicts(input, result) }
  claim every picture: Picture {
    if depicts(input, picture) { succeeds and result == picture }
  }

  claim never panics

  is_raw = input.starts_with("P6")
  if not is_raw and not input.starts_with("P3") { fail :bad_header }

  var at: Size = 2
  width = Side.of(header_number(input, edit at)) else fail :bad_size
  height = Side.of(header_number(input, edit at)) else fail :bad_size

  // Scaling from another depth would mean that the picture didn't come back exactly.
  if header_number(input, edit at) != 255 { fail :not_eight_bit }

  frame = Frame { width, height }
  if not is_raw { return picture_of(frame, plain_samples(input[at..])) }
  if at == input.size or not input[at].is_space() { fail :bad_header }
  picture_of(frame, input[at + 1..])
}

fn picture_of(frame: Frame, samples: [u8]) -> Picture fails Unreadable {
  claim if succeeds {
    result.frame == frame and are_samples_of(raw_values(samples), result.pixels)
  }

  claim every picture: Picture {
    if picture.frame == frame and are_samples_of(raw_values(samples), picture.pixels) {
      succeeds and result == picture
    }
  }

  if samples.size != 3 * frame.area() { fail :wrong_length }
  pixels = List.filled_by(frame.area(), at => {
    colours.from_channels(samples[3 * at], samples[3 * at + 1], samples[3 * at + 2])
  })

  Picture { frame, pixels }
}

// Reads the next number, after any spaces and comments.
fn header_number(input: [u8], edit at: Size) -> Int fails Unreadable {
  require at <= input.size

  claim if succeeds {
    number_after(input, old at) == result and at == number_end(input, old at)
  }

  claim if number_after(input, old at) is some(number) and 0 <= number <= Int.max_value() {
    succeeds
  }

  while input.get(at) is some(byte) and (byte.is_space() or byte == '#') {
    invariant at <= input.size and number_start(input, at) == number_start(input, old at)

    at += if byte == '#' { input[at..].find_in_or_end(line_ends) } else { 1 }
  }

  start = at
  at = input.skip(at, digits)
  input[start..at].to_int() else fail :bad_header
}

fn plain_samples(body: [u8]) -> List<u8> fails Unreadable {
  claim if succeeds { raw_values(result) == plain_values(body) }
  claim if every value in plain_values(body) { 0 <= value <= 255 } { succeeds }

  var samples = List<u8>()
  lines = body.split_in(line_ends)
  for i, line in lines {
    invariant raw_values(samples) + lines[i..].flat_map(line_values) == plain_values(body)

    add_samples(line, edit samples)
  }

  samples
}

inline fn add_samples(line: [u8], edit samples: List<u8>) fails Unreadable {
  claim if succeeds {
    raw_values(samples) == raw_values(old samples) + line_values(line)
  }

  claim if every value in line_values(line) { 0 <= value <= 255 } { succeeds }

  (before_comment, _) = line.cut('#')
  for word in before_comment.words() {
    invariant raw_values(samples) + _rest.remaining().map(later => later.parse_digits(10) else -1)
      == raw_values(old samples) + line_values(line)

    number = word.parse_digits(10) else fail :bad_sample
    samples.push(u8.of(number) else fail :bad_sample)
  }
}

pub fn write(picture: Picture) -> List<u8> {
  claim depicts(result, picture)
  claim never panics

  var output = "P6\n{picture.frame.width} {picture.frame.height}\n255\n".into_bytes()
  start = output.size
  output.grow_by(3 * picture.pixels.size, 0)
  write_samples(picture.pixels, edit output[start..])
  proof a_written_header_reads_back(output, picture, output[start..])
  output
}

inline fn write_samples(pixels: [Colour], edit samples: [u8]) {
  require samples.size == 3 * pixels.size

  claim are_samples_of(raw_values(samples), pixels)

  for at, colour in pixels {
    invariant every done in 0..at {
      pixels[done]
        == 0x1_0000 * Int(samples[3 * done])
          + 0x100 * Int(samples[3 * done + 1])
          + Int(samples[3 * done + 2])
    }

    samples.chunk(at, 3).copy_from(colours.channels(colour))
  }
}
