// Saves a stack in few bytes. A file is "CoA1", a stream of bits, and a seal (see seals.stet).
// The bits go highest first, and are padded with zeros to a whole byte:
//
//   frame    the width less one and the height less one, in 8 bits each
//   palette  a count, and then for each colour a tincture's row in 4 bits, or else 15 and 24 bits
//            of RGB. The first is the field's
//   layers   a count, and 4 bits that give the width of every measure. Then each layer has 5 bits
//            for its kind of shape, the shape's measures and a colour
//   patches  a count. Then each patch has the number of pixels skipped since the last, and a colour
//
// A count is the Elias gamma code of one more than it. A colour is a place in the palette, in just
// enough bits for the last. A skip is a Rice code that's tuned to the average gap, so that dense
// noise pays a bit or two for a patch's position.
import cursor
import cursor/bits { Reader, Writer }
import ./colours { Colour, Tincture }
import ./pictures { Frame }
import ./seals
import ./shapes { Band, Base, Hand, Measure, Outline, Pitch, Shape, Square }
import ./stacks { Layer, Patch, Stack }

const signature = "CoA1"
const kind_bits = 5
const max_measure_bits = 10
const not_a_tincture = 15

type MeasureBits = Int where 0 <= it <= max_measure_bits

// A file is malformed if its seal is good, but it's not one that this program wrote.
pub table Refusal | message: Str {
  not_a_stack     | "this isn't a saved stack"
  broken_seal     | "the file is damaged: its checksum is wrong"
  malformed       | "the file is damaged: its contents make no sense"
}

pub fn encode(stack: Stack) -> List<u8> {
  claim seals.is_intact(result)

  var writer = Writer.append_to(signature.bytes)
  writer.put(stack.frame.width - 1, 8)
  writer.put(stack.frame.height - 1, 8)

  palette = palette_of(stack)
  place_bits = bits_for(palette.size - 1)
  write_count(edit writer, palette.size)
  for colour, _ in palette { write_colour(edit writer, colour) }

  measures = stack.layers.flat_map(layer => kind_and_measures(layer.shape).1)
  measure_bits = bits_for(measures.max() else 0)
  write_count(edit writer, stack.layers.size)
  writer.put(measure_bits, 4)
  for layer in stack.layers {
    write_shape(edit writer, layer.shape, measure_bits)
    writer.put(place_in(palette, layer.colour), place_bits)
  }

  write_count(edit writer, stack.patches.size)
  var next = 0
  for patch in stack.patches {
    write_skip(edit writer, patch.at - next, skip_bits(stack.frame, stack.patches.size))
    writer.put(place_in(palette, patch.colour), place_bits)
    next = patch.at + 1
  }

  seals.seal(writer.finish())
}

pub fn decode(file: [u8]) -> Stack fails Refusal {
  claim if not seals.is_intact(file) { fails }
  claim never panics

  if not file.starts_with(signature) { fail :not_a_stack }
  contents = seals.open(file) else fail :broken_seal
  var reader = bits.reader(contents.strip_prefix(signature) else fail :malformed)
  read_stack(edit reader) catch cursor.Error(_) { fail :malformed }
}

// No list is sized by a count from the file. Each item takes at least a bit, so a false count just
// runs out of input.
fn read_stack(edit reader: Reader) -> Stack {
  frame = Frame { width: reader.unsigned(8) + 1, height: reader.unsigned(8) + 1 }
  var palette = List<Colour>()
  for _ in 0..read_count(edit reader) { palette.push(read_colour(edit reader)) }
  field = palette.first() else fail Refusal.malformed
  layers = read_layers(edit reader, palette)
  patches = read_patches(edit reader, palette, frame)

  padding = reader.remaining()
  if padding >= 8 or reader.unsigned(padding) != 0 { fail Refusal.malformed }
  Stack { frame, field, layers, patches }
}

fn read_layers(edit reader: Reader, palette: [Colour]) -> List<Layer> {
  count = read_count(edit reader)
  measure_bits = MeasureBits.of(reader.unsigned(4)) else fail Refusal.malformed
  var layers = List<Layer>()
  for _ in 0..count {
    shape = read_shape(edit reader, measure_bits)
    layers.push(Layer { shape, colour: read_place(edit reader, palette) })
  }

  layers
}

fn read_patches(edit reader: Reader, palette: [Colour], frame: Frame) -> List<Patch> {
  claim if succeeds {
    every patch in result { patch.at < frame.area() }
  }

  claim if succeeds {
    every i in 1..result.size { result[i - 1].at < result[i].at }
  }

  count = read_count(edit reader)
  var patches = List<Patch>(), next = 0
  for _ in 0..count {
    invariant 0 <= next <= frame.area()
    invariant every patch in patches { patch.at < next }
    invariant every i in 1..patches.size { patches[i - 1].at < patches[i].at }

    skip = read_skip(edit reader, skip_bits(frame, count))
    if skip >= frame.area() - next { fail Refusal.malformed }
    patches.push(Patch { at: next + skip, colour: read_place(edit reader, palette) })
    next += skip + 1
  }

  patches
}

// Gives each colour a place, in the order that they're first used.
fn palette_of(stack: Stack) -> Map<Colour, Size> {
  var palette = Map<Colour, Size>()
  palette[stack.field] = 0
  for colour in stack.layers.map(layer => layer.colour) + stack.patches.map(patch => patch.colour) {
    if not palette.has(colour) { palette[colour] = palette.size }
  }

  palette
}

fn place_in(palette: Map<Colour, Size>, colour: Colour) -> Size {
  palette.get(colour) else panic("the palette has every colour in the stack")
}

fn read_place(edit reader: Reader, palette: [Colour]) -> Colour {
  require not palette.is_empty()

  palette.get(reader.unsigned(bits_for(palette.size - 1))) else fail Refusal.malformed
}

fn write_colour(edit writer: Writer, colour: Colour) {
  if colours.tincture_of(colour) is some(tincture) {
    writer.put(Int(tincture), 4)
  } else {
    writer.put(not_a_tincture, 4)
    writer.put(colour, 24)
  }
}

fn read_colour(edit reader: Reader) -> Colour {
  row = reader.unsigned(4)
  if row == not_a_tincture { return reader.unsigned(24) }
  tincture = Tincture.all.get(row) else fail Refusal.malformed
  tincture.colour
}

fn write_shape(edit writer: Writer, shape: Shape, width: MeasureBits) {
  (kind, measures) = kind_and_measures(shape)
  writer.put(kind, kind_bits)
  for measure in measures { writer.put(measure, width) }
}

fn kind_and_measures(shape: Shape) -> (Int, List<Measure>) {
  match shape {
    :fess(band) => (0, [band.start, band.thickness])
    :pale(band) => (1, [band.start, band.thickness])
    :bend(hand, band) => (2 + Int(hand), [band.start, band.thickness])
    :cross(square) => (4, [square.left, square.top, square.side])
    :saltire(thickness) => (5, [thickness])
    :chevron(pitch, band) => (6 + Int(pitch), [band.start, band.thickness])
    :chevron_reversed(pitch, band) => (9 + Int(pitch), [band.start, band.thickness])
    :roundel(square) => (12, [square.left, square.top, square.side])
    :lozenge(square) => (13, [square.left, square.top, square.side])
    :canton(hand, width, height) => (14 + Int(hand), [width, height])
    :quarters(left, top) => (16, [left, top])
    :bordure(outline, thickness) => (17 + Int(outline.base), [outline.shoulder, thickness])
    :surround(outline) => (20 + Int(outline.base), [outline.shoulder])
  }
}

fn read_shape(edit reader: Reader, width: MeasureBits) -> Shape {
  kind = reader.unsigned(kind_bits)
  match kind {
    0 => :fess(read_band(edit reader, width))
    1 => :pale(read_band(edit reader, width))
    2..=3 => :bend(Hand.all[kind - 2], read_band(edit reader, width))
    4 => :cross(read_square(edit reader, width))
    5 => :saltire(read_measure(edit reader, width))
    6..=8 => :chevron(Pitch.all[kind - 6], read_band(edit reader, width))
    9..=11 => :chevron_reversed(Pitch.all[kind - 9], read_band(edit reader, width))
    12 => :roundel(read_square(edit reader, width))
    13 => :lozenge(read_square(edit reader, width))
    14..=15 => {
      hand = Hand.all[kind - 14]
      :canton(hand, read_measure(edit reader, width), read_measure(edit reader, width))
    }
    16 => :quarters(read_measure(edit reader, width), read_measure(edit reader, width))
    17..=19 => {
      outline = read_outline(edit reader, Base.all[kind - 17], width)
      :bordure(outline, read_measure(edit reader, width))
    }
    20..=22 => :surround(read_outline(edit reader, Base.all[kind - 20], width))
    else => fail Refusal.malformed
  }
}

fn read_band(edit reader: Reader, width: MeasureBits) -> Band {
  Band { start: read_measure(edit reader, width), thickness: read_measure(edit reader, width) }
}

fn read_square(edit reader: Reader, width: MeasureBits) -> Square {
  Square {
    left: read_measure(edit reader, width),
    top: read_measure(edit reader, width),
    side: read_measure(edit reader, width),
  }
}

fn read_outline(edit reader: Reader, base: Base, width: MeasureBits) -> Outline {
  Outline { base, shoulder: read_measure(edit reader, width) }
}

fn read_measure(edit reader: Reader, width: MeasureBits) -> Measure { reader.unsigned(width) }

fn write_count(edit writer: Writer, count: Size) {
  low_bits = bits_for(count + 1) - 1
  writer.unary(u32(low_bits))
  writer.put(count + 1, low_bits)
}

fn read_count(edit reader: Reader) -> Size {
  low_bits = reader.unary()
  if low_bits > 32 { fail Refusal.malformed }
  (1 << low_bits) + reader.unsigned(low_bits) - 1
}

type SkipBits = Int where 0 <= it <= 16

// How many of a skip's low bits are written out. The rest of it is in unary.
fn skip_bits(frame: Frame, patch_count: Size) -> SkipBits {
  require patch_count > 0

  bits_for(frame.area() / patch_count / 2)
}

fn write_skip(edit writer: Writer, skip: Size, low_bits: SkipBits) {
  writer.unary(u32(skip >> low_bits))
  writer.put(skip, low_bits)
}

fn read_skip(edit reader: Reader, low_bits: SkipBits) -> Size {
  high = u16.of(reader.unary()) else fail Refusal.malformed
  (Int(high) << low_bits) + reader.unsigned(low_bits)
}

fn bits_for(largest: Size) -> Int { u64(largest).bit_width() }
