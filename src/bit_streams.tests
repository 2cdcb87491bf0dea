type Field = number(value: u32, width: NarrowWidth) | zeros(u8)
type NarrowWidth = Int where 0 <= it <= 32

// Files were first written by cursor/bits.
test "the bytes are those that cursor/bits writes, and they read back" (fields: List<Field>) {
  var writer = Writer(), model = bits.Writer()
  for field in fields {
    match field {
      :number(value, width) => {
        writer.put(Int(value) % (1 << width), width)
        model.put(value, width)
      }
      :zeros(count) => {
        writer.put_unary(count)
        model.unary(count)
      }
    }
  }

  bytes = writer.finish()
  expect bytes == model.finish()

  var reader = Reader(bytes)
  for field in fields {
    match field {
      :number(value, width) => { expect reader.next(width) == Int(value) % (1 << width) }
      :zeros(count) => { expect reader.next_unary() == count }
    }
  }

  expect reader.next(8) fails cursor.Error { kind: :truncated, .. }
}
