// Pictures that can be drawn in a text editor: a line for each row, and a tincture's letter for
// each pixel.
import ./colours { Colour, Tincture }
import ./pictures { Frame, Picture, Side }

pub type Unreadable = bad_size | ragged(line: Int) | unknown_letter(line: Int, column: Int)

pub Unreadable is Shown {
  fn text(self) -> Text {
    match self {
      :bad_size => pictures.size_rule
      :ragged(line) => "line {line} isn't the same length as line 1"
      :unknown_letter(line, column) => {
        known = Tincture.all.map(tincture => "{Char(tincture.letter)}").join(" ")
        "line {line}, column {column}: expected one of {known}"
      }
    }
  }
}

pub fn parse(input: [u8]) -> Picture fails Unreadable {
  rows = input.trim_end().split('\n').map(line => line.trim_end())
  height = Side.of(rows.size) else fail :bad_size
  width = Side.of(rows[0].size) else fail :bad_size
  var pixels = List<Colour>()
  for y, row in rows {
    for x, letter in row {
      tincture = Tincture.all.first_where(known => known.letter == letter)
        else fail :unknown_letter(y + 1, x + 1)
      pixels.push(tincture.colour)
    }

    if row.size != width { fail :ragged(y + 1) }
  }

  Picture { frame: Frame { width, height }, pixels }
}

// Returns none if the picture has a colour that isn't a tincture.
pub fn write(picture: Picture) -> List<u8>? {
  var output = List<u8>()
  for y in 0..picture.frame.height {
    for colour in picture.row(y) {
      tincture = try colours.tincture_of(colour)
      output.push(tincture.letter)
    }

    output.push('\n')
  }

  output
}
