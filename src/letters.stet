// Pictures that can be drawn in a text editor: a line for each row, and a tincture's letter for
// each pixel.
import ./colours { Colour, Tincture }
import ./pictures { Frame, Picture, Side }

part proofs/letters

pub type Unreadable = bad_size | ragged(line: Int) | unknown_letter(line: Int, column: Int)

pub Unreadable is Shown {
  fn text(self) -> Text {
    match self {
      :bad_size => pictures.size_rule
      :ragged(line) => "line {line} isn't the same length as line 1"
      :unknown_letter(line, column) => {
        known = Tincture.all.map(tincture => "{Char(tincture.letter)}").join(" ")
        "line {line}, column {column}: expected one of {known}"
      }
    }
  }
}

const no_colour = u32.max_value()
const colour_by_letter: [u32; 256] = colour_table()

fn colour_table() -> [u32; 256] {
  var by_letter = [no_colour; 256]
  for tincture in Tincture.all { by_letter[tincture.letter] = tincture.colour }
  by_letter
}

// What a file of letters means: it has a row for each of the picture's, and each pixel's letter.
pub spec fn depicts(file: [u8], picture: Picture) -> Bool {
  rows = rows_of(file)
  rows.size == picture.frame.height and every y, row in rows { spells(row, picture.row(y)) }
}

spec fn rows_of(file: [u8]) -> [[u8]] { file.trim_end().parts('\n').map(line => line.trim_end()) }

spec fn spells(row: [u8], pixels: [Colour]) -> Bool {
  row.size == pixels.size and every x, letter in row { colour_of(letter) == pixels[x] }
}

spec fn colour_of(letter: u8) -> Colour? {
  opaque

  claim if result is not none { letter is '.' | 'a'..='z' }

  Tincture.all.first_where(tincture => tincture.letter == letter)?.colour
}

pub fn parse(input: [u8]) -> Picture fails Unreadable {
  claim if succeeds { depicts(input, result) }
  claim every picture: Picture {
    if depicts(input, picture) { succeeds and result == picture }
  } by {
    if succeeds { a_file_depicts_one_picture(input, picture, result) }
  }

  claim never panics

  rows = input.trim_end().split('\n').map(line => line.trim_end())
  prove rows == rows_of(input)
  height = Side.of(rows.size) else fail :bad_size
  width = Side.of(rows[0].size) else fail :bad_size
  var pixels = List<Colour>.filled(width * height, 0)
  for y, row in rows {
    invariant every above in 0..y {
      spells(rows[above], pixels[above * width..(above + 1) * width])
    }

    parse_row(row, y + 1, edit pixels[y * width..(y + 1) * width])
  }

  Picture { frame: Frame { width, height }, pixels }
}

inline fn parse_row(row: [u8], line: Int, edit pixels: [Colour]) fails Unreadable {
  claim succeeds
    == (row.size == pixels.size and every letter in row { colour_of(letter) is not none })
  claim if succeeds { spells(row, pixels) }

  if row.size > pixels.size {
    x = row.find_where(letter => colour_by_letter[letter] == no_colour) else fail :ragged(line)
    fail :unknown_letter(line, x + 1)
  }

  for x, letter in row {
    pixels[x] = look_up(letter) else fail :unknown_letter(line, x + 1)
  }

  if row.size < pixels.size { fail :ragged(line) }
}

inline fn look_up(letter: u8) -> Colour? {
  claim result == colour_of(letter)

  Colour.of(colour_by_letter[letter])
}

// Returns none if the picture has a colour that isn't a tincture.
pub fn write(picture: Picture) -> List<u8>? {
  claim if result is none {
    any colour in picture.pixels { colours.tincture_of(colour) is none }
  }

  claim if result is some(file) { depicts(file, picture) and not file.starts_with("P") }
  claim never panics

  Frame { width, height } = picture.frame
  var output = List<u8>.filled((width + 1) * height, 0)
  spec var rows = List<List<u8>>()
  for y in 0..height {
    invariant rows.size == y and every above, row in rows { spells(row, picture.row(above)) }
    invariant output[..y * (width + 1)] == as_lines(rows)

    start = y * (width + 1)
    if not write_row(picture.row(y), edit output[start..start + width]) { return none }
    output[start + width] = '\n'
    spec rows = rows + [output[start..start + width]]
  }

  proof lines_split_into_their_rows(rows)
  output
}

inline fn write_row(pixels: [Colour], edit row: [u8]) -> Bool {
  require row.size == pixels.size

  claim if result {
    spells(row, pixels)
  } else {
    any colour in pixels { colours.tincture_of(colour) is none }
  }

  var tincture = Tincture.gold  // Most pixels are the same as the one before.
  for x, colour in pixels {
    if colour != tincture.colour { tincture = colours.tincture_of(colour) else return false }
    prove colour_of(tincture.letter) == tincture.colour
    row[x] = tincture.letter
  }

  true
}
