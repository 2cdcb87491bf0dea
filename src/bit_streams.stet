// Writes and reads numbers that are a few bits wide, highest bit first. cursor/bits does the same,
// but doesn't claim what it writes, so nothing could be proved to read back.
import cursor
import cursor/bits { bit_at, number_at }

part proofs/bit_streams

pub const max_width = 56

pub type Width = Int where 0 <= it <= max_width

// The lowest `width` bits of a number, as zeros and ones.
pub spec fn binary(number: Int, width: Int) -> [Int] {
  claim result.size == max(width, 0)

  if width <= 0 { [] } else { binary(number / 2, width - 1) + [number % 2] }
}

// That many zeros, and then a one.
pub spec fn unary(number: Int) -> [Int] {
  claim result.size == max(number, 0) + 1
  claim every i, bit in result { bit == Int(i == result.size - 1) }

  if number <= 0 { [1] } else { [0] + unary(number - 1) }
}

pub spec fn bits_in(bytes: [u8]) -> [Int] {
  opaque

  claim result.size == 8 * bytes.size
  claim every i, bit in result { bit == bit_at(bytes, i) }

  range_list(0, 8 * bytes.size).map(i => bit_at(bytes, i))
}

pub proof fn a_prefix_has_the_first_bits(prefix: [u8], bytes: [u8]) {
  require prefix.is_prefix_of(bytes)

  claim bits_in(prefix).is_prefix_of(bits_in(bytes))
}

// Whether these are the same for as far as both go. Each reader claims what it does if its input
// agrees with a value's bits, which covers input that's cut short and input that goes on.
pub spec fn agree(input: [Int], expected: [Int]) -> Bool {
  every i in 0..min(input.size, expected.size) { input[i] == expected[i] }
}

pub type Writer { bytes: List<u8> = [], pending: Int = 0, pending_width: Int = 0 }
  where 0 <= pending_width < 8, 0 <= pending < 1 << pending_width

pub fn Writer.new() -> Writer {
  claim result.written().is_empty()

  Writer {}
}

pub spec fn Writer.written(self) -> [Int] {
  opaque

  bits_in(@bytes) + binary(@pending, @pending_width)
}

pub fn Writer.put(edit self, number: Int, width: Width) {
  require 0 <= number < 1 << width

  claim @written() == (old self).written() + binary(number, width)
  claim never panics

  var word = (@pending << width) + number, left = @pending_width + width
  proof binary_joins(@pending, @pending_width, number, width)
  while left >= 8 {
    invariant bits_in(@bytes) + binary(word, left) == (old self).written() + binary(number, width)

    left -= 8
    byte = u8(word >> left)
    word -= Int(byte) << left
    proof binary_joins(Int(byte), 8, word, left)
    proof a_byte_adds_its_bits(@bytes, byte)
    @bytes.push(byte)
  }

  (@pending, @pending_width) = (word, left)
}

pub fn Writer.put_unary(edit self, number: Size) {
  claim @written() == (old self).written() + unary(number)
  claim never panics

  for done in 0..number {
    invariant @written() + unary(number - done) == (old self).written() + unary(number)

    @put(0, 1)
  }

  @put(1, 1)
}

// Pads the last byte with zeros.
pub fn Writer.finish(take self) -> List<u8> {
  claim is_padded(bits_in(result), (old self).written())
  claim never panics

  padding = (8 - @pending_width) % 8
  @put(0, padding)
  take @bytes
}

pub spec fn is_padded(padded: [Int], written: [Int]) -> Bool {
  padding = padded.size - written.size
  0 <= padding < 8 and padded == written + binary(0, padding)
}

pub type Reader { bytes: [u8], position: Int = 0 } where 0 <= position <= 8 * bytes.size

pub fn Reader.new(bytes: [u8]) -> Reader {
  claim result.rest() == bits_in(bytes)

  Reader { bytes }
}

pub spec fn Reader.rest(self) -> [Int] {
  opaque

  bits_in(@bytes)[@position..]
}

pub fn Reader.remaining(self) -> Int {
  claim result == @rest().size

  8 * @bytes.size - @position
}

pub inline fn Reader.next(edit self, width: Width) -> Int fails cursor.Error {
  claim succeeds == (width <= (old self).rest().size)
  claim if succeeds { 0 <= result < 1 << width }
  claim if succeeds { (old self).rest() == binary(result, width) + @rest() }
  claim every number: Int {
    if succeeds and 0 <= number < 1 << width and agree((old self).rest(), binary(number, width)) {
      result == number
    }
  } by {
    if succeeds { binary_tells_apart(result, number, width) }
  }

  claim never panics

  var reader = bits.reader(@bytes)
  reader.skip(@position)
  found = reader.unsigned(width)
  proof number_has_its_bits(@bytes, @position, width)
  @position += width
  found
}

pub fn Reader.next_unary(edit self) -> Int fails cursor.Error {
  claim if succeeds { result >= 0 }
  claim every number: Size {
    if agree((old self).rest(), unary(number)) {
      if succeeds {
        result == number and (old self).rest() == unary(number) + @rest()
      } else {
        (old self).rest().size < unary(number).size
      }
    }
  }

  claim never panics

  var zeros = 0
  loop {
    invariant 0 <= zeros <= (old self).rest().size and @rest() == (old self).rest()[zeros..]
    decreases @remaining()

    if @next(1) == 1 { return zeros }
    zeros += 1
  }
}
