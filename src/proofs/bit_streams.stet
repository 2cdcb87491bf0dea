part of bit_streams

proof fn binary_joins(high: Int, high_width: Int, low: Int, width: Int) {
  require high >= 0, high_width >= 0, 0 <= width < 64, 0 <= low < 1 << width
  decreases width

  claim binary((high << width) + low, high_width + width)
    == binary(high, high_width) + binary(low, width)

  if width > 0 { binary_joins(high, high_width, low / 2, width - 1) }
}

proof fn binary_tells_apart(a: Int, b: Int, width: Int) {
  require 0 <= width < 64
  decreases width

  claim if 0 <= a < 1 << width and 0 <= b < 1 << width and binary(a, width) == binary(b, width) {
    a == b
  }

  if width > 0 { binary_tells_apart(a / 2, b / 2, width - 1) }
}

proof fn number_has_its_bits(bytes: [u8], at: Int, width: Int) {
  require at >= 0, width >= 0, at + width <= 8 * bytes.size
  decreases width

  claim binary(number_at(bytes, at, width), width) == bits_in(bytes)[at..at + width]

  if width > 0 { number_has_its_bits(bytes, at, width - 1) }
}

proof fn a_byte_adds_its_bits(bytes: [u8], byte: u8) {
  claim bits_in(bytes + [byte]) == bits_in(bytes) + binary(Int(byte), 8)

  prove every i in 0..8 { binary(Int(byte), 8)[i] == Int(byte >> (7 - i)) % 2 }
}
