// Saves a stack in few bytes. A file is "CoA1", a stream of bits, and a seal (see seals.stet).
// The bits go highest first, and are padded with zeros to a whole byte:
//
//   frame    the width less one and the height less one, in 8 bits each
//   palette  a count, and then for each colour a tincture's row in 4 bits, or else 15 and 24 bits
//            of RGB. The first is the field's
//   layers   a count, and 4 bits that give the width of every measure. Then each layer has 5 bits
//            for its kind of shape, the shape's measures (see shape_codes.stet) and a colour
//   patches  a count. Then each patch has the number of pixels skipped since the last, and a colour
//
// A count is the Elias gamma code of one more than it. A colour is a place in the palette, in just
// enough bits for the last. A skip is a Rice code that's tuned to the average gap, so that dense
// noise pays a bit or two for a patch's position.
import cursor
import cursor/bits { Reader, Writer }
import ./colours { Colour, Tincture }
import ./pictures { Frame }
import ./seals
import ./shape_codes { Code, Kind }
import ./shapes { Measure, Shape }
import ./stacks { Layer, Patch, Stack }

const signature = "CoA1"
const kind_bits = 5
const max_measure_bits = 10
const not_a_tincture = 15

type MeasureBits = Int where 0 <= it <= max_measure_bits

// A file is malformed if its seal is good, but it's not one that this program wrote.
pub table Refusal | message: Str {
  not_a_stack     | "this isn't a saved stack"
  broken_seal     | "the file is damaged: its checksum is wrong"
  malformed       | "the file is damaged: its contents make no sense"
}

pub fn encode(stack: Stack) -> List<u8> {
  claim seals.is_intact(result)

  var writer = Writer.append_to(signature.bytes)
  writer.put(stack.frame.width - 1, 8)
  writer.put(stack.frame.height - 1, 8)

  palette = palette_of(stack)
  place_bits = bits_for(palette.size - 1)
  write_count(edit writer, palette.size)
  for colour, _ in palette { write_colour(edit writer, colour) }

  largest_measures = stack.layers.filter_map(layer => Code.of(layer.shape).measures.max())
  measure_bits = bits_for(largest_measures.max() else 0)
  write_count(edit writer, stack.layers.size)
  writer.put(measure_bits, 4)
  for layer in stack.layers {
    write_shape(edit writer, layer.shape, measure_bits)
    writer.put(place_in(palette, layer.colour), place_bits)
  }

  write_count(edit writer, stack.patches.size)
  var next = 0
  for patch in stack.patches {
    write_skip(edit writer, Int(patch.at) - next, skip_bits(stack.frame, stack.patches.size))
    writer.put(place_in(palette, patch.colour), place_bits)
    next = Int(patch.at) + 1
  }

  seals.seal(writer.finish())
}

pub fn decode(file: [u8]) -> Stack fails Refusal {
  claim if not seals.is_intact(file) { fails }
  claim never panics

  if not file.starts_with(signature) { fail :not_a_stack }
  contents = seals.open(file) else fail :broken_seal
  var reader = bits.reader(contents.strip_prefix(signature) else fail :malformed)
  read_stack(edit reader) catch cursor.Error(_) { fail :malformed }
}

// No list is sized by a count from the file. Each item takes at least a bit, so a false count just
// runs out of input.
fn read_stack(edit reader: Reader) -> Stack {
  frame = Frame { width: reader.unsigned(8) + 1, height: reader.unsigned(8) + 1 }
  var palette = List<Colour>()
  for _ in 0..read_count(edit reader) { palette.push(read_colour(edit reader)) }
  field = palette.first() else fail Refusal.malformed
  layers = read_layers(edit reader, palette)
  patches = read_patches(edit reader, palette, frame)

  padding = reader.remaining()
  if padding >= 8 or reader.unsigned(padding) != 0 { fail Refusal.malformed }
  Stack { frame, field, layers, patches }
}

fn read_layers(edit reader: Reader, palette: [Colour]) -> List<Layer> {
  count = read_count(edit reader)
  measure_bits = MeasureBits.of(reader.unsigned(4)) else fail Refusal.malformed
  var layers = List<Layer>()
  for _ in 0..count {
    shape = read_shape(edit reader, measure_bits)
    layers.push(Layer { shape, colour: read_place(edit reader, palette) })
  }

  layers
}

fn read_patches(edit reader: Reader, palette: [Colour], frame: Frame) -> List<Patch> {
  claim if succeeds {
    every patch in result { patch.at < frame.area() }
  }

  claim if succeeds {
    every i in 1..result.size { result[i - 1].at < result[i].at }
  }

  count = read_count(edit reader)
  var patches = List<Patch>(), next = 0
  for _ in 0..count {
    invariant 0 <= next <= frame.area()
    invariant every patch in patches { patch.at < next }
    invariant every i in 1..patches.size { patches[i - 1].at < patches[i].at }

    skip = read_skip(edit reader, skip_bits(frame, count))
    if skip >= frame.area() - next { fail Refusal.malformed }
    patches.push(Patch { at: u16(next + skip), colour: read_place(edit reader, palette) })
    next += skip + 1
  }

  patches
}

// Gives each colour a place, in the order that they're first used.
fn palette_of(stack: Stack) -> Map<Colour, u32> {
  var palette = Map<Colour, u32>()
  palette[stack.field] = 0
  for layer in stack.layers { _ = palette.get_or_insert(layer.colour, u32(palette.size)) }
  for patch in stack.patches { _ = palette.get_or_insert(patch.colour, u32(palette.size)) }
  palette
}

fn place_in(palette: Map<Colour, u32>, colour: Colour) -> Size {
  palette.get(colour) else panic("the palette has every colour in the stack")
}

fn read_place(edit reader: Reader, palette: [Colour]) -> Colour {
  require not palette.is_empty()

  palette.get(reader.unsigned(bits_for(palette.size - 1))) else fail Refusal.malformed
}

fn write_colour(edit writer: Writer, colour: Colour) {
  if colours.tincture_of(colour) is some(tincture) {
    writer.put(Int(tincture), 4)
  } else {
    writer.put(not_a_tincture, 4)
    writer.put(colour, 24)
  }
}

fn read_colour(edit reader: Reader) -> Colour {
  row = reader.unsigned(4)
  if row == not_a_tincture { return u32(reader.unsigned(24)) }
  tincture = Tincture.all.get(row) else fail Refusal.malformed
  tincture.colour
}

fn write_shape(edit writer: Writer, shape: Shape, width: MeasureBits) {
  Code { kind, measures } = Code.of(shape)
  writer.put(kind, kind_bits)
  for i in 0..shape_codes.measure_count(kind) { writer.put(measures[i], width) }
}

fn read_shape(edit reader: Reader, width: MeasureBits) -> Shape {
  kind = Kind.of(reader.unsigned(kind_bits)) else fail Refusal.malformed
  var measures: [Measure; 3] = [0, 0, 0]
  for i in 0..shape_codes.measure_count(kind) { measures[i] = reader.unsigned(width) }
  Code { kind, measures }.shape()
}

fn write_count(edit writer: Writer, count: Size) {
  low_bits = bits_for(count + 1) - 1
  writer.unary(u32(low_bits))
  writer.put(count + 1, low_bits)
}

fn read_count(edit reader: Reader) -> Size {
  low_bits = reader.unary()
  if low_bits > 32 { fail Refusal.malformed }
  (1 << low_bits) + reader.unsigned(low_bits) - 1
}

type SkipBits = Int where 0 <= it <= 16

// How many of a skip's low bits are written out. The rest of it is in unary.
fn skip_bits(frame: Frame, patch_count: Size) -> SkipBits {
  require patch_count > 0

  bits_for(frame.area() / patch_count / 2)
}

fn write_skip(edit writer: Writer, skip: Size, low_bits: SkipBits) {
  writer.unary(u32(skip >> low_bits))
  writer.put(skip, low_bits)
}

fn read_skip(edit reader: Reader, low_bits: SkipBits) -> Size {
  high = u16.of(reader.unary()) else fail Refusal.malformed
  (Int(high) << low_bits) + reader.unsigned(low_bits)
}

fn bits_for(largest: Size) -> Int { u64(largest).bit_width() }
