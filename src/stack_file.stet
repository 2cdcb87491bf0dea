// Saves a stack in few bytes. A file is "CoA1", a stream of bits, and a seal (see seals.stet).
// The bits go highest first, and are padded with zeros to a whole byte:
//
//   frame    the width less one and the height less one, in 8 bits each
//   palette  a count, and then for each colour a tincture's row in 4 bits, or else 15 and 24 bits
//            of RGB. The first is the field's
//   layers   a count, and 4 bits that give the width of every measure. Then each layer has 5 bits
//            for its kind of shape, the shape's measures (see shape_codes.stet) and a colour. A
//            bespoke shape has a count of numbers in place of measures, and then each of them as a
//            count (see bespoke_codes.stet)
//   patches  a count. Then each patch has the number of pixels skipped since the last, and a colour
//
// A count is the Elias gamma code of one more than it. A colour is a place in the palette, in just
// enough bits for the last. A skip is a Rice code that's tuned to the average gap, so that dense
// noise pays a bit or two for a patch's position.
//
// Each part has a spec function that gives its bits. Its writer claims to add those. Its reader
// claims that if the input agrees with them, it returns the same value and moves past them, unless
// the input ends first.
import cursor
import ./bespoke_codes { BespokeKind, kind_of, numbers_in }
import ./bit_streams { Reader, Width, Writer, agree, binary, bits_in, is_padded, unary }
import ./colours { Colour, Tincture }
import ./palettes { Palette }
import ./pictures { Frame }
import ./seals
import ./shape_codes { Code, Kind, KindNumber, kinds }
import ./shapes { Measure, Shape }
import ./stacks { Layer, Patch, Stack }

const signature = "CoA1"
const kind_bits = 5
const max_measure_bits = 10
const not_a_tincture = 15

type MeasureBits = Int where 0 <= it <= max_measure_bits

// A file is malformed if its seal is good, but it's not one that this program wrote.
pub table Refusal | message: Str {
  not_a_stack     | "this isn't a saved stack"
  broken_seal     | "the file is damaged: its checksum is wrong"
  malformed       | "the file is damaged: its contents make no sense"
}

// Whether the file is that stack, in the format above.
pub spec fn holds(file: [u8], stack: Stack) -> Bool {
  opaque

  any plan: Plan {
    plan.stack == stack and plan.is_sound() and is_file_of(file, stack, plan.palette, plan.width)
  }
}

pub fn encode(stack: Stack) -> List<u8> {
  claim seals.is_intact(result)
  claim is_file_of(result, stack, Palette(stack).colours, measure_bits_for(stack.layers))
  claim holds(result, stack) by {
    prove Plan {
      stack,
      palette: Palette(stack).colours,
      width: measure_bits_for(stack.layers),
    }.is_sound()
  }

  claim never panics
  claim terminates

  var writer = Writer()
  write_stack(edit writer, stack, Palette(stack), measure_bits_for(stack.layers))
  seals.seal(signature.bytes + writer.finish())
}

pub fn decode(file: [u8]) -> Stack fails Refusal {
  claim if not seals.is_intact(file) { fails }
  claim if succeeds { file.size >= signature.size + seals.seal_size }
  claim every plan: Plan {
    if plan.is_sound() and agree(bits_in(body_of(file)), plan.bits()) {
      if succeeds {
        result == plan.stack and is_padded(bits_in(body_of(file)), plan.bits())
      } else {
        not is_file_of(file, plan.stack, plan.palette, plan.width)
      }
    }
  }

  claim every stack: Stack {
    if holds(file, stack) { succeeds and result == stack }
  }

  claim never panics
  claim terminates

  if not file.starts_with(signature) { fail :not_a_stack }
  contents = seals.open(file) else fail :broken_seal
  body = contents.strip_prefix(signature) else fail :malformed
  var reader = Reader(body)
  read_stack(edit reader) catch cursor.Error(_) { fail :malformed }
}

// Every stack can be saved, and reads back as itself.
pub proof fn a_saved_stack_reads_back(stack: Stack) { claim decode(encode(stack)) == stack }

// These two don't rest on the checksum, so they hold even if it happens to match.
pub proof fn a_file_cut_short_is_refused(stack: Stack, file: [u8]) {
  claim if file.size < encode(stack).size and file.is_prefix_of(encode(stack)) {
    decode(file) fails
  }

  plan = Plan { stack, palette: Palette(stack).colours, width: measure_bits_for(stack.layers) }
  whole = encode(stack)
  if signature.size + seals.seal_size <= file.size < whole.size and file.is_prefix_of(whole) {
    // The reader follows the same bits, and runs out of them.
    bit_streams.a_prefix_has_the_first_bits(body_of(file), body_of(whole))
    prove plan.is_sound() and agree(bits_in(body_of(file)), plan.bits())
  }
}

pub proof fn a_file_with_more_after_it_is_refused(stack: Stack, file: [u8]) {
  claim if file.size > encode(stack).size and encode(stack).is_prefix_of(file) {
    decode(file) fails
  }

  plan = Plan { stack, palette: Palette(stack).colours, width: measure_bits_for(stack.layers) }
  whole = encode(stack)
  if whole.size < file.size and whole.is_prefix_of(file) {
    // The reader follows the same bits, and has a byte or more left over.
    bit_streams.a_prefix_has_the_first_bits(body_of(whole), body_of(file))
    prove plan.is_sound() and agree(bits_in(body_of(file)), plan.bits())
  }
}

pub proof fn a_file_with_a_changed_byte_is_refused(stack: Stack, at: Size, byte: u8) {
  claim if at < encode(stack).size and byte != encode(stack)[at] {
    decode(encode(stack).with_item_at(at, byte)) fails
  }

  if at < encode(stack).size and byte != encode(stack)[at] {
    seals.any_changed_byte_breaks_the_seal(encode(stack), at, byte)
  }
}

// A stack, and what the writer chose for saving it.
data Plan { stack: Stack, palette: List<Colour>, width: MeasureBits }

spec fn Plan.is_sound(self) -> Bool {
  @palette.first() == @stack.field
    and layers_fit(@stack.layers, @palette, @width)
    and patches_fit(@stack.patches, @palette, @stack.frame)
}

spec fn Plan.bits(self) -> [Int] { stack_bits(@stack, @palette, @width) }

spec fn is_file_of(file: [u8], stack: Stack, palette: [Colour], width: MeasureBits) -> Bool {
  seals.is_intact(file)
    and file.starts_with(signature)
    and file.size >= signature.size + seals.seal_size
    and is_padded(bits_in(body_of(file)), stack_bits(stack, palette, width))
}

spec fn body_of(file: [u8]) -> [u8] {
  end = file.size - seals.seal_size
  if end < signature.size { [] } else { file[signature.size..end] }
}

// ## A stack

spec fn stack_bits(stack: Stack, palette: [Colour], width: MeasureBits) -> [Int] {
  frame_bits(stack.frame)
    + palette_bits(palette)
    + layers_bits(stack.layers, palette, width)
    + patches_bits(stack.patches, palette, stack.frame)
}

fn write_stack(edit writer: Writer, stack: Stack, palette: Palette, width: MeasureBits) {
  proved require layers_fit(stack.layers, palette.colours, width)
  proved require patches_fit(stack.patches, palette.colours, stack.frame)

  claim writer.written() == old writer.written() + stack_bits(stack, palette.colours, width)

  writer.put(stack.frame.width - 1, 8)
  writer.put(stack.frame.height - 1, 8)
  write_palette(edit writer, palette.colours)
  write_layers(edit writer, stack.layers, palette, width)
  write_patches(edit writer, stack.patches, palette, stack.frame)
}

// No list is sized by a count from the file. Each item takes at least a bit, so a false count just
// runs out of input.
fn read_stack(edit reader: Reader) -> Stack {
  claim every plan: Plan {
    if plan.is_sound() and agree(old reader.rest(), plan.bits()) {
      succeeds == is_padded(old reader.rest(), plan.bits()) and if succeeds { result == plan.stack }
    }
  }

  frame = read_frame(edit reader)
  palette = read_palette(edit reader)
  field = palette.first() else fail Refusal.malformed
  layers = read_layers(edit reader, palette)
  patches = read_patches(edit reader, palette, frame)

  padding = reader.remaining()
  if padding >= 8 or reader.next(padding) != 0 { fail Refusal.malformed }
  Stack { frame, field, layers, patches }
}

spec fn frame_bits(frame: Frame) -> [Int] {
  binary(frame.width - 1, 8) + binary(frame.height - 1, 8)
}

fn read_frame(edit reader: Reader) -> Frame {
  claim every frame: Frame {
    if agree(old reader.rest(), frame_bits(frame)) {
      if succeeds {
        result == frame and old reader.rest() == frame_bits(frame) + reader.rest()
      } else {
        old reader.rest().size < frame_bits(frame).size
      }
    }
  }

  Frame { width: reader.next(8) + 1, height: reader.next(8) + 1 }
}

// ## The palette

spec fn palette_bits(palette: [Colour]) -> [Int] {
  opaque

  count_bits(palette.size) + palette.flat_map(colour_bits)
}

fn write_palette(edit writer: Writer, palette: [Colour]) {
  claim writer.written() == old writer.written() + palette_bits(palette)

  write_count(edit writer, palette.size)
  for i, colour in palette {
    invariant writer.written()
      == old writer.written() + count_bits(palette.size) + palette[..i].flat_map(colour_bits)

    write_colour(edit writer, colour)
  }
}

fn read_palette(edit reader: Reader) -> List<Colour> {
  claim every palette: List<Colour> {
    if agree(old reader.rest(), palette_bits(palette)) {
      if succeeds {
        result == palette and old reader.rest() == palette_bits(palette) + reader.rest()
      } else {
        old reader.rest().size < palette_bits(palette).size
      }
    }
  }

  count = read_count(edit reader)
  var found = List<Colour>()
  for i in 0..count {
    invariant every palette: List<Colour> {
      if agree(old reader.rest(), palette_bits(palette)) {
        count == palette.size
          and found == palette[..i]
          and old reader.rest()
            == count_bits(count) + palette[..i].flat_map(colour_bits) + reader.rest()
      }
    }

    found.push(read_colour(edit reader))
  }

  found
}

spec fn colour_bits(colour: Colour) -> [Int] {
  opaque

  match colours.tincture_of(colour) {
    some(tincture) => binary(Int(tincture), 4)
    none => binary(not_a_tincture, 4) + binary(Int(colour), 24)
  }
}

fn write_colour(edit writer: Writer, colour: Colour) {
  claim writer.written() == old writer.written() + colour_bits(colour)

  if colours.tincture_of(colour) is some(tincture) {
    writer.put(Int(tincture), 4)
  } else {
    writer.put(not_a_tincture, 4)
    writer.put(colour, 24)
  }
}

fn read_colour(edit reader: Reader) -> Colour {
  claim every colour: Colour {
    if agree(old reader.rest(), colour_bits(colour)) {
      if succeeds {
        result == colour and old reader.rest() == colour_bits(colour) + reader.rest()
      } else {
        old reader.rest().size < colour_bits(colour).size
      }
    }
  }

  row = reader.next(4)
  if row == not_a_tincture { return u32(reader.next(24)) }
  tincture = Tincture.all.get(row) else fail Refusal.malformed
  tincture.colour
}

spec fn place_bits(colour: Colour, palette: [Colour]) -> [Int] {
  opaque

  binary(palette.find(colour) else 0, width_of(palette.size - 1))
}

fn write_place(edit writer: Writer, colour: Colour, palette: Palette) {
  proved require palette.colours.has(colour)

  claim writer.written() == old writer.written() + place_bits(colour, palette.colours)

  writer.put(palette.place_of(colour), bits_for(palette.colours.size - 1))
}

fn read_place(edit reader: Reader, palette: [Colour]) -> Colour {
  require not palette.is_empty()

  claim every colour: Colour {
    if palette.has(colour) and agree(old reader.rest(), place_bits(colour, palette)) {
      if succeeds {
        result == colour and old reader.rest() == place_bits(colour, palette) + reader.rest()
      } else {
        old reader.rest().size < place_bits(colour, palette).size
      }
    }
  }

  palette.get(reader.next(bits_for(palette.size - 1))) else fail Refusal.malformed
}

// ## Layers

spec fn layers_bits(layers: [Layer], palette: [Colour], width: MeasureBits) -> [Int] {
  opaque

  count_bits(layers.size) + binary(width, 4) + each_layer_bits(layers, palette, width)
}

spec fn each_layer_bits(layers: [Layer], palette: [Colour], width: MeasureBits) -> [Int] {
  layers.flat_map(layer => layer_bits(layer, palette, width))
}

spec fn layer_bits(layer: Layer, palette: [Colour], width: MeasureBits) -> [Int] {
  opaque

  shape_bits(layer.shape, width) + place_bits(layer.colour, palette)
}

spec fn layers_fit(layers: [Layer], palette: [Colour], width: MeasureBits) -> Bool {
  every layer in layers { layer_fits(layer, palette, width) }
}

spec fn layer_fits(layer: Layer, palette: [Colour], width: MeasureBits) -> Bool {
  opaque

  palette.has(layer.colour) and shape_fits(layer.shape, width)
}

fn measure_bits_for(layers: [Layer]) -> MeasureBits {
  claim every layer in layers { shape_fits(layer.shape, result) }

  var largest: Measure = 0
  for layer in layers {
    if layer.shape.is_bespoke() { continue }
    for measure in Code.of(layer.shape).measures { largest = max(largest, measure) }
  }

  bits_for(largest)
}

fn write_layers(edit writer: Writer, layers: [Layer], palette: Palette, width: MeasureBits) {
  proved require layers_fit(layers, palette.colours, width)

  claim writer.written() == old writer.written() + layers_bits(layers, palette.colours, width)

  write_count(edit writer, layers.size)
  writer.put(width, 4)
  spec start = writer.written()
  for i, layer in layers {
    invariant writer.written() == start + each_layer_bits(layers[..i], palette.colours, width)

    write_shape(edit writer, layer.shape, width)
    write_place(edit writer, layer.colour, palette)
  }
}

fn read_layers(edit reader: Reader, palette: [Colour]) -> List<Layer> {
  require not palette.is_empty()

  claim every width: MeasureBits {
    every layers: List<Layer> {
      if layers_fit(layers, palette, width)
          and agree(old reader.rest(), layers_bits(layers, palette, width)) {
        if succeeds {
          result == layers
            and old reader.rest() == layers_bits(layers, palette, width) + reader.rest()
        } else {
          old reader.rest().size < layers_bits(layers, palette, width).size
        }
      }
    }
  }

  count = read_count(edit reader)
  measure_bits = MeasureBits.of(reader.next(4)) else fail Refusal.malformed
  prove every width: MeasureBits {
    every layers: List<Layer> {
      if agree(old reader.rest(), layers_bits(layers, palette, width)) {
        count == layers.size and measure_bits == width
      }
    }
  }

  var found = List<Layer>()
  for i in 0..count {
    invariant every layers: List<Layer> {
      if layers_fit(layers, palette, measure_bits)
          and agree(old reader.rest(), layers_bits(layers, palette, measure_bits)) {
        found == layers[..i]
          and old reader.rest()
            == count_bits(count)
              + binary(measure_bits, 4)
              + each_layer_bits(layers[..i], palette, measure_bits)
              + reader.rest()
      }
    }

    prove every layers: List<Layer> {
      if layers_fit(layers, palette, measure_bits)
          and agree(old reader.rest(), layers_bits(layers, palette, measure_bits)) {
        agree(reader.rest(), layer_bits(layers[i], palette, measure_bits))
          and each_layer_bits(layers[..i + 1], palette, measure_bits)
            == each_layer_bits(layers[..i], palette, measure_bits)
              + layer_bits(layers[i], palette, measure_bits)
      }
    }

    found.push(read_layer(edit reader, palette, measure_bits))
  }

  found
}

fn read_layer(edit reader: Reader, palette: [Colour], width: MeasureBits) -> Layer {
  require not palette.is_empty()

  claim every layer: Layer {
    if layer_fits(layer, palette, width)
        and agree(old reader.rest(), layer_bits(layer, palette, width)) {
      if succeeds {
        result == layer and old reader.rest() == layer_bits(layer, palette, width) + reader.rest()
      } else {
        old reader.rest().size < layer_bits(layer, palette, width).size
      }
    }
  }

  shape = read_shape(edit reader, width)
  Layer { shape, colour: read_place(edit reader, palette) }
}

// ## Shapes

spec fn shape_bits(shape: Shape, width: MeasureBits) -> [Int] {
  opaque

  match kind_of(shape) {
    some(kind) => binary(kind, kind_bits) + numbers_bits(numbers_in(shape))
    none => binary(Code.of(shape).kind.number(), kind_bits) + measures_bits(Code.of(shape), width)
  }
}

spec fn shape_fits(shape: Shape, width: MeasureBits) -> Bool {
  shape.is_bespoke() or code_fits(Code.of(shape), width)
}

fn write_shape(edit writer: Writer, shape: Shape, width: MeasureBits) {
  proved require shape_fits(shape, width)

  claim writer.written() == old writer.written() + shape_bits(shape, width)

  if kind_of(shape) is some(kind) {
    writer.put(kind, kind_bits)
    write_numbers(edit writer, bespoke_codes.numbers_of(shape))
  } else {
    code = Code.of(shape)
    writer.put(code.kind.number(), kind_bits)
    write_measures(edit writer, code, width)
  }
}

fn read_shape(edit reader: Reader, width: MeasureBits) -> Shape {
  claim every shape: Shape {
    if shape_fits(shape, width) and agree(old reader.rest(), shape_bits(shape, width)) {
      if succeeds {
        result == shape and old reader.rest() == shape_bits(shape, width) + reader.rest()
      } else {
        old reader.rest().size < shape_bits(shape, width).size
      }
    }
  }

  number = reader.next(kind_bits)
  if KindNumber.of(number) is some(place) {
    return read_measures(edit reader, kinds[place], width).shape()
  }

  read_bespoke(edit reader, BespokeKind.of(number) else fail Refusal.malformed)
}

fn read_bespoke(edit reader: Reader, kind: BespokeKind) -> Shape {
  claim every shape: Shape {
    if kind_of(shape) == kind and agree(old reader.rest(), numbers_bits(numbers_in(shape))) {
      if succeeds {
        result == shape and old reader.rest() == numbers_bits(numbers_in(shape)) + reader.rest()
      } else {
        old reader.rest().size < numbers_bits(numbers_in(shape)).size
      }
    }
  }

  bespoke_codes.shape_of(kind, read_numbers(edit reader)) else fail Refusal.malformed
}

spec fn measures_bits(code: Code, width: MeasureBits) -> [Int] {
  opaque

  binary(code.measures[0], width)
    + binary(code.measures[1], measure_width(code.kind, 1, width))
    + binary(code.measures[2], measure_width(code.kind, 2, width))
}

spec fn code_fits(code: Code, width: MeasureBits) -> Bool {
  every i in 0..3 { code.measures[i] < 1 << measure_width(code.kind, i, width) }
}

// A measure that a kind doesn't have takes no bits.
fn measure_width(kind: Kind, i: Int, width: MeasureBits) -> MeasureBits {
  if i < kind.measure_count() { width } else { 0 }
}

fn write_measures(edit writer: Writer, code: Code, width: MeasureBits) {
  proved require code_fits(code, width)

  claim writer.written() == old writer.written() + measures_bits(code, width)

  for i in 0..3 {
    writer.put(code.measures[i], measure_width(code.kind, i, width))
  }
}

fn read_measures(edit reader: Reader, kind: Kind, width: MeasureBits) -> Code {
  claim every code: Code {
    if code.kind == kind
        and code_fits(code, width)
        and agree(old reader.rest(), measures_bits(code, width)) {
      if succeeds {
        result == code and old reader.rest() == measures_bits(code, width) + reader.rest()
      } else {
        old reader.rest().size < measures_bits(code, width).size
      }
    }
  }

  first = reader.next(width)
  second = reader.next(measure_width(kind, 1, width))
  third = reader.next(measure_width(kind, 2, width))
  Code { kind, measures: [first, second, third] }
}

spec fn numbers_bits(numbers: [Int]) -> [Int] {
  opaque

  count_bits(numbers.size) + counts_bits(numbers)
}

fn write_numbers(edit writer: Writer, numbers: [Measure]) {
  claim writer.written() == old writer.written() + numbers_bits(numbers)

  write_count(edit writer, numbers.size)
  for i, number in numbers {
    invariant writer.written()
      == old writer.written() + count_bits(numbers.size) + counts_bits(numbers[..i])

    write_count(edit writer, number)
  }
}

fn read_numbers(edit reader: Reader) -> List<Measure> {
  claim every shape: Shape {
    if agree(old reader.rest(), numbers_bits(numbers_in(shape))) {
      if succeeds {
        result == numbers_in(shape)
          and old reader.rest() == numbers_bits(numbers_in(shape)) + reader.rest()
      } else {
        old reader.rest().size < numbers_bits(numbers_in(shape)).size
      }
    }
  }

  count = read_count(edit reader)
  if count > bespoke_codes.max_numbers { fail Refusal.malformed }
  var found = List<Measure>()
  for i in 0..count {
    invariant every shape: Shape {
      if agree(old reader.rest(), numbers_bits(numbers_in(shape))) {
        count == numbers_in(shape).size
          and found == numbers_in(shape)[..i]
          and old reader.rest()
            == count_bits(count) + counts_bits(numbers_in(shape)[..i]) + reader.rest()
      }
    }

    prove every shape: Shape {
      if agree(old reader.rest(), numbers_bits(numbers_in(shape))) {
        agree(reader.rest(), number_bits(numbers_in(shape)[i]))
          and counts_bits(numbers_in(shape)[..i + 1])
            == counts_bits(numbers_in(shape)[..i]) + number_bits(numbers_in(shape)[i])
          and counts_bits(numbers_in(shape)[..i + 1]).size <= counts_bits(numbers_in(shape)).size
      }
    }

    found.push(read_number(edit reader))
  }

  found
}

spec fn counts_bits(numbers: [Int]) -> [Int] { numbers.flat_map(number_bits) }

spec fn number_bits(number: Int) -> [Int] {
  opaque

  count_bits(number)
}

fn read_number(edit reader: Reader) -> Measure {
  claim every number: Measure {
    if agree(old reader.rest(), number_bits(number)) {
      if succeeds {
        result == number and old reader.rest() == number_bits(number) + reader.rest()
      } else {
        old reader.rest().size < number_bits(number).size
      }
    }
  }

  Measure.of(read_count(edit reader)) else fail Refusal.malformed
}

// ## Patches

spec fn patches_bits(patches: [Patch], palette: [Colour], frame: Frame) -> [Int] {
  opaque

  count_bits(patches.size) + first_patches_bits(patches, patches.size, palette, frame)
}

spec fn first_patches_bits(patches: [Patch], count: Int, palette: [Colour], frame: Frame) -> [Int] {
  require 0 <= count <= patches.size

  if count == 0 { return [] }
  low_bits = width_of(frame.area() / patches.size / 2)
  first_patches_bits(patches, count - 1, palette, frame)
    + patch_bits(patches[count - 1], pixel_after(patches, count - 1), low_bits, palette)
}

// Where the skip to patch i is counted from.
spec fn pixel_after(patches: [Patch], i: Int) -> Int {
  if 0 < i <= patches.size { Int(patches[i - 1].at) + 1 } else { 0 }
}

spec fn patches_fit(patches: [Patch], palette: [Colour], frame: Frame) -> Bool {
  every i, patch in patches {
    pixel_after(patches, i) <= patch.at < frame.area() and palette.has(patch.colour)
  }
}

fn write_patches(edit writer: Writer, patches: [Patch], palette: Palette, frame: Frame) {
  proved require patches_fit(patches, palette.colours, frame)

  claim writer.written() == old writer.written() + patches_bits(patches, palette.colours, frame)

  write_count(edit writer, patches.size)
  spec start = writer.written()
  var next = 0
  for i, patch in patches {
    invariant next == pixel_after(patches, i)
    invariant writer.written() == start + first_patches_bits(patches, i, palette.colours, frame)

    write_skip(edit writer, u16(Int(patch.at) - next), low_skip_bits(frame, patches.size))
    write_place(edit writer, patch.colour, palette)
    next = Int(patch.at) + 1
  }
}

fn read_patches(edit reader: Reader, palette: [Colour], frame: Frame) -> List<Patch> {
  require not palette.is_empty()

  claim if succeeds {
    every patch in result { patch.at < frame.area() }
  }

  claim if succeeds {
    every i in 1..result.size { result[i - 1].at < result[i].at }
  }

  claim every patches: List<Patch> {
    if patches_fit(patches, palette, frame)
        and agree(old reader.rest(), patches_bits(patches, palette, frame)) {
      if succeeds {
        result == patches
          and old reader.rest() == patches_bits(patches, palette, frame) + reader.rest()
      } else {
        old reader.rest().size < patches_bits(patches, palette, frame).size
      }
    }
  }

  count = read_count(edit reader)
  var found = List<Patch>(), next = 0
  for i in 0..count {
    invariant 0 <= next <= frame.area()
    invariant every patch in found { patch.at < next }
    invariant every j in 1..found.size { found[j - 1].at < found[j].at }
    invariant every patches: List<Patch> {
      if patches_fit(patches, palette, frame)
          and agree(old reader.rest(), patches_bits(patches, palette, frame)) {
        count == patches.size
          and found == patches[..i]
          and next == pixel_after(patches, i)
          and old reader.rest()
            == count_bits(count) + first_patches_bits(patches, i, palette, frame) + reader.rest()
      }
    }

    prove every patches: List<Patch> {
      if patches.size == count {
        first_patches_bits(patches, i + 1, palette, frame)
          .is_prefix_of(first_patches_bits(patches, count, palette, frame))
      }
    } by {
      earlier_patches_come_first(patches, i + 1, count, palette, frame)
    }

    patch = read_patch(edit reader, next, low_skip_bits(frame, count), palette, frame)
    found.push(patch)
    next = Int(patch.at) + 1
  }

  found
}

proof fn earlier_patches_come_first(
  patches: [Patch],
  few: Int,
  more: Int,
  palette: [Colour],
  frame: Frame,
) {
  require 0 <= few <= more <= patches.size
  decreases more

  claim first_patches_bits(patches, few, palette, frame)
    .is_prefix_of(first_patches_bits(patches, more, palette, frame))

  if few < more {
    earlier_patches_come_first(patches, few, more - 1, palette, frame)
  }
}

spec fn patch_bits(patch: Patch, next: Int, low_bits: Width, palette: [Colour]) -> [Int] {
  opaque

  skip_bits(Int(patch.at) - next, low_bits) + place_bits(patch.colour, palette)
}

inline fn read_patch(
  edit reader: Reader,
  next: Size,
  low_bits: SkipBits,
  palette: [Colour],
  frame: Frame,
) -> Patch {
  require not palette.is_empty()

  claim if succeeds { next <= result.at < frame.area() }
  claim every patch: Patch {
    if next <= patch.at < frame.area()
        and palette.has(patch.colour)
        and agree(old reader.rest(), patch_bits(patch, next, low_bits, palette)) {
      if succeeds {
        result == patch
          and old reader.rest() == patch_bits(patch, next, low_bits, palette) + reader.rest()
      } else {
        old reader.rest().size < patch_bits(patch, next, low_bits, palette).size
      }
    }
  }

  skip = read_skip(edit reader, low_bits)
  if skip >= frame.area() - next { fail Refusal.malformed }
  Patch { at: u16(next + skip), colour: read_place(edit reader, palette) }
}

type SkipBits = Int where 0 <= it <= 16

// How many of a skip's low bits are written out. The rest of it is in unary.
fn low_skip_bits(frame: Frame, patch_count: Size) -> SkipBits {
  require patch_count > 0

  bits_for(frame.area() / patch_count / 2)
}

// ## Numbers

spec fn skip_bits(skip: Int, low_bits: Width) -> [Int] {
  opaque

  unary(skip >> low_bits) + binary(skip - ((skip >> low_bits) << low_bits), low_bits)
}

fn write_skip(edit writer: Writer, skip: u16, low_bits: SkipBits) {
  claim writer.written() == old writer.written() + skip_bits(Int(skip), low_bits)

  high = Int(skip) >> low_bits
  writer.put_unary(high)
  writer.put(Int(skip) - (high << low_bits), low_bits)
}

fn read_skip(edit reader: Reader, low_bits: SkipBits) -> Size {
  claim every skip: Size {
    if skip <= 0xffff and agree(old reader.rest(), skip_bits(skip, low_bits)) {
      if succeeds {
        result == skip and old reader.rest() == skip_bits(skip, low_bits) + reader.rest()
      } else {
        old reader.rest().size < skip_bits(skip, low_bits).size
      }
    }
  }

  high = u16.of(reader.next_unary()) else fail Refusal.malformed
  (Int(high) << low_bits) + reader.next(low_bits)
}

spec fn count_bits(count: Int) -> [Int] {
  opaque

  low_bits = max(width_of(count + 1) - 1, 0)
  unary(low_bits) + binary(count + 1 - (1 << low_bits), low_bits)
}

// No list is longer than this.
const max_count_bits = 48

type Count = Int where 0 <= it <= 1 << max_count_bits

fn write_count(edit writer: Writer, count: Count) {
  claim writer.written() == old writer.written() + count_bits(count)

  low_bits = bits_for(count + 1) - 1
  writer.put_unary(low_bits)
  writer.put(count + 1 - (1 << low_bits), low_bits)
}

fn read_count(edit reader: Reader) -> Size {
  claim every count: Count {
    if agree(old reader.rest(), count_bits(count)) {
      if succeeds {
        result == count and old reader.rest() == count_bits(count) + reader.rest()
      } else {
        old reader.rest().size < count_bits(count).size
      }
    }
  }

  low_bits = reader.next_unary()
  if low_bits > max_count_bits { fail Refusal.malformed }
  (1 << low_bits) + reader.next(low_bits) - 1
}

spec fn width_of(largest: Int) -> Width {
  if 0 <= largest < 1 << bit_streams.max_width { bits_for(largest) } else { 0 }
}

fn bits_for(largest: Size) -> Width {
  require largest < 1 << bit_streams.max_width

  claim largest < 1 << result
  claim if largest == 0 { result == 0 } else { result > 0 and 1 << (result - 1) <= largest }

  u64(largest).bit_width()
}
