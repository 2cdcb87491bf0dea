// Netpbm's PPM, which paint programs can read and write. It reads both the plain kind (P3) and the
// raw kind (P6), and writes the raw kind.
import ./colours
import ./pictures { Frame, Picture, Side }

pub type Unreadable = bad_header | bad_size | not_eight_bit | bad_sample | wrong_length

pub Unreadable is Shown {
  fn text(self) -> Text {
    match self {
      :bad_header => "expected a PPM header, such as P6 32 36 255"
      :bad_size => pictures.size_rule
      :not_eight_bit => "a PPM's largest value has to be 255"
      :bad_sample => "a plain PPM's values have to be numbers from 0 to 255"
      :wrong_length => "the PPM has more or fewer pixels than its header says"
    }
  }
}

const digits = ascii_set("0123456789")

pub fn parse(input: [u8]) -> Picture fails Unreadable {
  is_raw = input.starts_with("P6")
  if not is_raw and not input.starts_with("P3") { fail :bad_header }

  var at: Size = 2
  width = Side.of(header_number(input, edit at)) else fail :bad_size
  height = Side.of(header_number(input, edit at)) else fail :bad_size

  // Scaling from another depth would mean that the picture didn't come back exactly.
  if header_number(input, edit at) != 255 { fail :not_eight_bit }
  if at == input.size or not input[at].is_space() { fail :bad_header }

  frame = Frame { width, height }
  body = input[at + 1..]
  if is_raw { picture_of(frame, body) } else { picture_of(frame, plain_samples(body)) }
}

fn picture_of(frame: Frame, samples: [u8]) -> Picture fails Unreadable {
  if samples.size != 3 * frame.area() { fail :wrong_length }
  pixels = List.filled_by(frame.area(), at => {
    colours.from_channels(samples[3 * at], samples[3 * at + 1], samples[3 * at + 2])
  })

  Picture { frame, pixels }
}

// Reads the next number, after any spaces and comments.
fn header_number(input: [u8], edit at: Size) -> Int fails Unreadable {
  while input.get(at) is some(byte) and (byte.is_space() or byte == '#') {
    at += if byte == '#' { input[at..].find_or_end('\n') } else { 1 }
  }

  start = at
  at = input.skip(at, digits)
  input[start..at].to_int() else fail :bad_header
}

fn plain_samples(body: [u8]) -> List<u8> fails Unreadable {
  var samples = List<u8>()
  for line in body.split('\n') {
    (before_comment, _) = line.cut('#')
    for word in before_comment.words() {
      number = word.parse_digits(10) else fail :bad_sample
      samples.push(u8.of(number) else fail :bad_sample)
    }
  }

  samples
}

pub fn write(picture: Picture) -> List<u8> {
  var output = "P6\n{picture.frame.width} {picture.frame.height}\n255\n".into_bytes()
  start = output.size
  output.grow_by(3 * picture.pixels.size, 0)
  edit samples = output[start..]
  for at, colour in picture.pixels { samples.chunk(at, 3).copy_from(colours.channels(colour)) }
  output
}
