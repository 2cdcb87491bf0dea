// A seal is a CRC-32 at the end of a file, which shows whether the rest has been damaged.
import crc

must not panic

pub const seal_size = 4

pub fn seal(take contents: List<u8>) -> List<u8> {
  claim is_intact(result)
  claim result[..result.size - seal_size] == old contents

  sum = crc.crc32(0, contents)
  contents.put_le32(sum)
  contents
}

// Returns what was sealed, or none if the seal doesn't match it.
pub fn open(file: [u8]) -> [u8]? {
  claim (result is not none) == is_intact(file)
  claim if result is some(contents) { contents == file[..file.size - seal_size] }

  if file.size < seal_size { return none }
  end = file.size - seal_size
  if file.load_le32(end) == crc.crc32(0, file[..end]) { file[..end] } else { none }
}

pub spec fn is_intact(file: [u8]) -> Bool {
  end = file.size - seal_size
  end >= 0
    and crc.crc32_of(0, file[..end])
      == Int(file[end])
        + Int(file[end + 1]) * 0x100
        + Int(file[end + 2]) * 0x1_0000
        + Int(file[end + 3]) * 0x100_0000
}

pub proof fn any_changed_byte_breaks_the_seal(file: [u8], at: Size, byte: u8) {
  require is_intact(file), at < file.size, byte != file[at]

  claim not is_intact(file.with_item_at(at, byte))

  end = file.size - seal_size
  if at < end { crc.crc32_shows_change(0, file[..end], at, byte) }
}

test "the seal is the standard CRC-32" {
  expect seal("123456789".bytes).last_items(4) == [0x26, 0x39, 0xf4, 0xcb]
}

test "opening undoes sealing" (contents: List<u8>) { expect open(seal(contents)) == contents[..] }
