import codec
import cursor/bits
import ./cuts { Cut, Reach }
import ./invent
import ./patterns { Stripes }
import ./samples { Noise }
import ./shapes { Band, Base, Billet, Outline, Square }

// Makes a file with a good seal from zeros and ones. Spaces are only for the reader.
fn file_of(digits: Str) -> List<u8> {
  var writer = bits.Writer.append_to("CoA1".bytes)
  for digit in digits.bytes {
    if digit != ' ' { writer.put(Int(digit - '0'), 1) }
  }

  seals.seal(writer.finish())
}

const four_by_three = "00000011 00000010"

test "the format, worked by hand" {
  stack = Stack {
    frame: Frame { width: 4, height: 3 },
    field: Tincture.gold.colour,
    layers: [
      Layer { shape: :pale(Band { start: 1, thickness: 2 }), colour: Tincture.gules.colour },
    ],
    patches: [Patch { at: 9, colour: 0x80_0001 }],
  }

  palette = "00100 0000 0010 1111 10000000 00000000 00000001"
  file = file_of("{four_by_three} {palette}  010 0010 00001 01 10 01  010 01 001 10")
  expect encode(stack) == file
  expect decode(file) == stack
}

// Checks the bits of a shape that's alone on a field of its own colour.
fn expect_saved_as(shape: Shape, digits: Str) {
  gold = Tincture.gold.colour
  layers: List<Layer> = [Layer { shape, colour: gold }]
  stack = Stack { frame: Frame { width: 4, height: 3 }, field: gold, layers, patches: [] }
  file = file_of("{four_by_three} 010 0000  010 0000 {digits}  1")
  expect encode(stack) == file
  expect decode(file) == stack
}

test "a billet's format, worked by hand" {
  billet = Billet { left: 1, top: 0, breadth: 3, depth: 2 }
  expect_saved_as(:billet(billet), "10111 00101 010 1 00100 011")
}

test "the patterns' formats, worked by hand" {
  (broad, thin) = (Stripes { breadth: 3, first: 2 }, Stripes { breadth: 1, first: 1 })
  expect_saved_as(:pattern(:barry(broad)), "11000 011 00100 011")
  expect_saved_as(:pattern(:paly(broad)), "11001 011 00100 011")
  expect_saved_as(:pattern(:chequy(broad, thin)), "11010 00101 00100 011 010 010")
}

test "a cloth's format, worked by hand" {
  cut = Cut {
    top: 1,
    reaches: [Reach { dexter: 1, sinister: 0 }, Reach { dexter: 0, sinister: 2 }],
  }

  expect_saved_as(:cloth(cut), "11011 00110 010  010 011  1 00100")
}

test "the longest and most ragged cloth reads back" {
  reaches =
    List.filled_by(256, y => Reach { dexter: u8(y % 2 * 255), sinister: u8(255 - y % 2 * 255) })
  layers: List<Layer> = [Layer { shape: :cloth(Cut { top: 0, reaches }), colour: 1 }]
  stack = Stack { frame: Frame { width: 256, height: 256 }, field: 0, layers, patches: [] }
  expect decode(encode(stack)) == stack
}

// Each side is that of one of the program's outlines, but with its own shoulder and a margin.
test "a smooth cut costs at most a byte a row" {
  set_time_limit(120s)
  frame = Frame { width: each(24, 33, 100, 256), height: each(24, 36, 101, 256) }
  (base, margin) = (each(Base.all), each(0, 1, 3))
  bare = Stack { frame, field: Tincture.gules.colour, layers: [], patches: [] }
  for shoulder in 0..=3 * frame.height / 4 {
    side = [shoulder, shoulder + shoulder % 3].map(
      row => Shape.bordure(Outline { base, shoulder: row }, margin)
    )
    reaches = List.filled_by(frame.height - 2 * margin, i => Reach {
      dexter: u8(side[0].spans(frame, margin + i)[0].end),
      sinister: u8(side[1].spans(frame, margin + i)[0].end),
    })

    cloth = Layer { shape: :cloth(Cut { top: margin, reaches }), colour: Tincture.parchment.colour }
    expect encode(Stack { ..bare, layers: [cloth] }).size - encode(bare).size <= frame.height
  }
}

test "decoding undoes encoding" (noise: Noise, field: Colour, layers: List<Layer>) {
  stack = stacks.mend(noise.picture(), field, layers)
  expect decode(encode(stack)) == stack
}

test "patches may be anywhere in the largest frame" (places: List<u16>, colour: Colour) {
  var sorted = (places + [0xffff]).sorted()
  sorted.dedup()
  patches = sorted.map(at => Patch { at, colour })
  stack = Stack { frame: Frame { width: 256, height: 256 }, field: 0, layers: [], patches }
  expect decode(encode(stack)) == stack
}

test "a file is refused if it's cut short, has more after it or has a bit flipped" {
  file = encode(invent.shield(each(0..10)))
  expect decode(file + [0]) fails :broken_seal
  for at in 0..file.size {
    reason: Refusal = if at < 4 { :not_a_stack } else { :broken_seal }
    expect refusal(file[..at]) == reason
    for bit in 0..8 {
      var damaged = copy file
      damaged[at] ^= u8(1) << bit
      expect refusal(damaged) == reason
    }
  }
}

fn refusal(file: [u8]) -> Refusal? {
  _ = decode(file) catch e { return e }
  none
}

test "nonsense is refused even under a good seal" {
  expect decode(file_of("{four_by_three} 010 0000  1 0000  1")).depth() == 1

  nonsense = each(
    "1  1 0000  1",                                  // no colours
    "010 1100  1 0000  1",                           // an unknown tincture
    "010 0000  1 1011  1",                           // measures that are too wide
    "010 0000  010 0000 11100  1",                   // an unknown shape
    "010 0000  010 0000 10111 00100 1 1 1  1",       // a billet with three numbers
    "010 0000  010 0000 11000 011 1 1  1",           // bars of no depth
    "010 0000  010 0000 11001 011 010 011  1",       // a first pallet that's broader than the rest
    "010 0000  010 0000 11011 011 1 1  1",           // a cloth with one side
    "010 0000  010 0000 11011 00100 1 011 1  1",     // a cloth that reaches outward
    "00100 0000 0001 0010  010 0000 00000 11  1",    // a colour that's past the palette
    "010 0000  1 0000  010 01 100",                  // a patch that's past the frame
    "010 0000  0000000000 1 1111111111 0000 00000",  // fewer layers than its count
    "000000000000000000000000000000000 1",           // an absurd count
    "010 0000  1 0000  1  1",                        // padding that isn't zero
    "010 0000  1 0000  1  000 00000000",             // a spare byte
  )

  expect decode(file_of("{four_by_three} {nonsense}")) fails :malformed
}

test "a count that's longer than any list is refused" {
  zeros = "0".repeat(each(48, 49, 64))
  expect decode(file_of("{four_by_three} {zeros} 1 {zeros} 0000")) fails :malformed
}

// A round trip wouldn't notice if kinds or tinctures were renumbered, but old files would.
test "a file from the first version means what it did" {
  digits = "436f413108081ac02468af1356183034216884d18da423514ad8cd01da7435096a54d52d"
    + "ab63505ad427346f6920d2c5a69341369e8e2ae6cea02fcb5984"
  stack = decode(codec.from_hex(digits) else panic("they're hex digits"))

  band = Band { start: 3, thickness: 2 }
  square = Square { left: 3, top: 2, side: 4 }
  heater = Outline { base: :heater, shoulder: 3 }
  round = Outline { ..heater, base: :round }
  pointed = Outline { ..heater, base: :pointed }
  expect stack.layers.map(layer => layer.shape) == [
    :fess(band),
    :pale(band),
    :bend(:dexter, band),
    :bend(:sinister, band),
    :cross(square),
    :saltire(3),
    :chevron(:shallow, band),
    :chevron(:square, band),
    :chevron(:steep, band),
    :chevron_reversed(:shallow, band),
    :chevron_reversed(:square, band),
    :chevron_reversed(:steep, band),
    :roundel(square),
    :lozenge(square),
    :canton(:dexter, 3, 2),
    :canton(:sinister, 3, 2),
    :quarters(3, 2),
    :bordure(heater, 2),
    :bordure(round, 2),
    :bordure(pointed, 2),
    :surround(heater),
    :surround(round),
    :surround(pointed),
  ]

  expect stack.layers.first_items(12).map(layer => layer.colour.hex(6)).join(" ")
    == "f2c230 ffffff c8102e 1447b8 12853f 7b2a8e 000000 cd6a1c 7a1238 8cc8f0 808080 e6d8b5"
}
