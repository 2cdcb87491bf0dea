// Pictures for the other tests.
import random { Rng }
import ./colours { Colour, Tincture }
import ./cuts { Cut, Reach }
import ./patterns { Stripes }
import ./pictures { Frame, Picture }
import ./shape_codes { Code, Kind, kinds }
import ./shapes { Billet, Shape, Square }
import ./stacks { Layer, Stack }

// The field's colour is 0.
pub fn picture_of(frame: Frame, layers: [Layer]) -> Picture {
  Stack { frame, field: 0, layers, patches: [] }.paint()
}

pub type SmallSide = Int where 1 <= it <= 12
pub type ColourCount = Int where 1 <= it <= 12

// A picture in which each pixel is one of the first few tinctures, at random.
pub data Noise { width: SmallSide, height: SmallSide, colour_count: ColourCount, seed: u32 }

pub fn Noise.picture(self) -> Picture {
  frame = Frame { width: @width, height: @height }
  var rng = random.new(@seed)
  pixels = List.filled_by(frame.area(), _ => Tincture.all[rng.below(@colour_count)].colour)
  Picture { frame, pixels }
}

// A few shapes and some stray pixels, in a frame that may be long or tall but is never both.
pub data Blots { seed: u32 }

pub fn Blots.frame(self) -> Frame {
  var rng = random.stream(@seed, 0)
  sides = [rng.between(1, 40), rng.between(41, 90), rng.between(91, 256), 64 * rng.between(1, 4)]
  long = sides[rng.below(sides.size)]
  short = rng.between(1, min(1200 / long, 40))
  if rng.chance(0.5) {
    Frame { width: long, height: short }
  } else {
    Frame { width: short, height: long }
  }
}

pub fn Blots.picture(self) -> Picture {
  var rng = random.stream(@seed, 1)
  blotted(edit rng, @frame())
}

// A shape for the same frame, which isn't one of the picture's own.
pub fn Blots.shape(self) -> Shape {
  var rng = random.stream(@seed, 2)
  any_shape(edit rng, @frame())
}

// Pictures that push the search's counts as high as they go. Only blots can have specks, so in the
// others every pixel is counted.
pub type Extreme =
  | nearly_plain  // the most matches and splits
  | chequers      // the most edges
  | stripes
  | halves  // as many strays as matches
  | rimmed  // a charge that's as large as can be
  | blots

pub fn Extreme.picture(self, frame: Frame, edit rng: Rng) -> Picture {
  if self is :blots { return blotted(edit rng, frame) }
  roundel = Shape.roundel(Square { left: 0, top: 0, side: min(frame.width, frame.height) })
  pixels = List.filled_by(frame.area(), at => {
    (x, y) = (at % frame.width, at / frame.width)
    Colour(u32(match self {
      :nearly_plain => at < 2
      :chequers => (x + y) % 2 == 1
      :stripes => x % 2 == 1
      :halves => 2 * y >= frame.height
      else => roundel.covers(frame, x, y)
    }))
  })

  Picture { frame, pixels }
}

pub fn blotted(edit rng: Rng, frame: Frame) -> Picture {
  colour_count = [2, 3, 6, 20][rng.below(4)]
  var layers = List<Layer>()
  for _ in 0..rng.below(10) {
    shape = any_shape(edit rng, frame)
    layers.push(Layer { shape, colour: u32(rng.below(colour_count)) })
  }

  var picture = picture_of(frame, layers)
  for _ in 0..[0, 3, frame.area() / 10, frame.area()][rng.below(4)] {
    picture.pixels[rng.below(frame.area())] = u32(rng.below(colour_count))
  }

  picture
}

pub fn any_shape(edit rng: Rng, frame: Frame) -> Shape {
  kind = kinds[rng.below(kinds.size)]
  any_code(edit rng, kind, frame).shape()
}

// Most measures are about the size of the frame, but some are tiny and a few are far too large.
pub fn any_code(edit rng: Rng, kind: Kind, frame: Frame) -> Code {
  Frame { width, height } = frame
  limits = [3, width / 2, height / 2, width, height, width, height, 2 * width, 1023]
  var code = Code { kind, measures: [0, 0, 0] }
  for i in 0..kind.measure_count() {
    code.measures[i] = rng.between(0, limits[rng.below(limits.size)])
  }

  code
}

// One of each kind of bespoke shape, which needn't fit the frame.
pub fn bespoke_shapes(edit rng: Rng, frame: Frame) -> List<Shape> {
  Frame { width, height } = frame
  billet = Billet {
    left: rng.below(width),
    top: rng.below(height),
    breadth: rng.between(0, width),
    depth: rng.between(0, height),
  }

  limit = [1, width / 2, width - 1][rng.below(3)]
  reaches = List.filled_by(rng.between(0, height), _ => Reach {
    dexter: u8(rng.between(0, limit)),
    sinister: u8(rng.between(0, limit)),
  })

  cut = Cut { top: rng.below(height.ceil_div(4)), reaches }
  (columns, rows) = (any_stripes(edit rng, width), any_stripes(edit rng, height))
  [
    :billet(billet),
    :pattern(:barry(rows)),
    :pattern(:paly(columns)),
    :pattern(:chequy(columns, rows)),
    :cloth(cut),
  ]
}

// Most are narrow, but some are as broad as the frame.
pub fn any_stripes(edit rng: Rng, length: Int) -> Stripes {
  limit = [2, 8, length.ceil_div(3), length][rng.below(4)]
  breadth = rng.between(1, limit)
  Stripes { breadth, first: if rng.chance(0.3) { breadth } else { rng.between(1, breadth) } }
}
