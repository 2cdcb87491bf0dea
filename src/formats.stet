// Chooses among the ways to read and write a picture.
import ./colours { Colour }
import ./letters
import ./pictures { Picture }
import ./ppm

pub type Format = letters | ppm | ansi

pub type NoLetterForColour {}

pub NoLetterForColour is Shown {
  fn text(self) -> Text {
    "this picture has colours that no letter stands for, so use --as ppm"
  }
}

const png_signature: [u8; 8] = [0x89, 'P', 'N', 'G', '\r', '\n', 0x1a, '\n']

pub type IsAPng {}

pub IsAPng is Shown {
  fn text(self) -> Text { "this is a PNG, and pictures must be PPM or letters" }
}

pub spec fn depicts(file: [u8], picture: Picture) -> Bool {
  opaque

  if file.starts_with("P") { ppm.depicts(file, picture) } else { letters.depicts(file, picture) }
}

// A capital P isn't a tincture's letter, so the first byte tells the formats apart.
pub fn parse(input: [u8]) -> Picture {
  claim if succeeds { depicts(input, result) }
  claim every picture: Picture {
    if depicts(input, picture) { succeeds and result == picture }
  }

  claim never panics

  if input.starts_with("P") { return ppm.parse(input) }
  letters.parse(input) catch e {
    if input.starts_with(png_signature) { fail IsAPng {} }
    fail e
  }
}

pub fn write(picture: Picture, format: Format) -> List<u8> {
  claim if succeeds and format is not :ansi {
    depicts(result, picture) and parse(result) == picture
  }

  claim if succeeds and format is :letters { letters.depicts(result, picture) }
  claim if succeeds and format is :ppm { ppm.depicts(result, picture) }
  claim if fails {
    format is :letters and any colour in picture.pixels { colours.tincture_of(colour) is none }
  }

  match format {
    :letters => letters.write(picture) else fail NoLetterForColour {}
    :ppm => ppm.write(picture)
    :ansi => ansi(picture).into_bytes()
  }
}

// Draws for a terminal. Each character is two pixels, one above the other, so that they're square.
fn ansi(picture: Picture) -> Text {
  var output = ""
  for y in 0..picture.frame.height by 2 {
    for x, upper in picture.row(y) {
      output.add("\u{1b}[38;2;{ansi_channels(upper)}")
      if y + 1 < picture.frame.height { output.add(";48;2;{ansi_channels(picture.row(y + 1)[x])}") }
      output.add("m▀")
    }

    output.add("\u{1b}[0m\n")
  }

  output
}

fn ansi_channels(colour: Colour) -> Text {
  [red, green, blue] = colours.channels(colour)
  "{red};{green};{blue}"
}

test "an odd last row leaves the terminal's own background" {
  expect ansi(parse("a\ns\ng")).replace("\u{1b}", "^")
    == "^[38;2;255;255;255;48;2;0;0;0m▀^[0m\n^[38;2;200;16;46m▀^[0m\n"
}
