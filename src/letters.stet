// Pictures that can be drawn in a text editor: a line for each row, and a tincture's letter for
// each pixel.
import ./colours { Colour, Tincture }
import ./pictures { Frame, Picture, Side }

pub type Unreadable = bad_size | ragged(line: Int) | unknown_letter(line: Int, column: Int)

pub Unreadable is Shown {
  fn text(self) -> Text {
    match self {
      :bad_size => pictures.size_rule
      :ragged(line) => "line {line} isn't the same length as line 1"
      :unknown_letter(line, column) => {
        known = Tincture.all.map(tincture => "{Char(tincture.letter)}").join(" ")
        "line {line}, column {column}: expected one of {known}"
      }
    }
  }
}

const no_colour = u32.max_value()
const colour_by_letter: [u32; 256] = colour_table()

fn colour_table() -> [u32; 256] {
  var by_letter = [no_colour; 256]
  for tincture in Tincture.all { by_letter[tincture.letter] = tincture.colour }
  by_letter
}

pub fn parse(input: [u8]) -> Picture fails Unreadable {
  rows = input.trim_end().split('\n').map(line => line.trim_end())
  height = Side.of(rows.size) else fail :bad_size
  width = Side.of(rows[0].size) else fail :bad_size
  var pixels = List<Colour>.filled(width * height, 0)
  for y, row in rows {
    if row.size > width {
      x = row.find_where(letter => colour_by_letter[letter] == no_colour) else fail :ragged(y + 1)
      fail :unknown_letter(y + 1, x + 1)
    }

    for x, edit pixel in pixels[y * width..y * width + row.size] {
      pixel = Colour.of(colour_by_letter[row[x]]) else fail :unknown_letter(y + 1, x + 1)
    }

    if row.size < width { fail :ragged(y + 1) }
  }

  Picture { frame: Frame { width, height }, pixels }
}

// Returns none if the picture has a colour that isn't a tincture.
pub fn write(picture: Picture) -> List<u8>? {
  Frame { width, height } = picture.frame
  var output = List<u8>.filled((width + 1) * height, '\n')
  var tincture = Tincture.gold  // Most pixels are the same as the one before.
  for y in 0..height {
    edit line = output.chunk(y, width + 1)
    for x, colour in picture.row(y) {
      if colour != tincture.colour { tincture = try colours.tincture_of(colour) }
      line[x] = tincture.letter
    }
  }

  output
}
