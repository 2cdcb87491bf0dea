test "each letter is a pixel" {
  picture = parse("sas\nag.\n")
  expect picture.frame == Frame { width: 3, height: 2 }
  expect picture.pixels == [0, 0xff_ffff, 0, 0xff_ffff, 0xc8_102e, 0xe6_d8b5]
}

test "every tincture is written as it was read" {
  expect write(parse("oagbvp\nstmce.\n"))?.utf8() == "oagbvp\nstmce.\n"
}

test "the ends of lines may be an editor's own" {
  expect parse(each("og\r\ngo\r\n", "og\ngo", "og \ngo\n\n")) == parse("og\ngo\n")
}

test "a mistake is refused, with its place" {
  expect parse("oo\noz\n") fails :unknown_letter(2, 2)
  expect parse("oo\n\noo\n") fails :ragged(2)
  expect parse("oo\noo\nooo\n") fails :ragged(3)
  expect parse("oo\nooz\n") fails :unknown_letter(2, 3)
  expect parse("oo\nz\n") fails :unknown_letter(2, 1)
}

test "a side has from 1 to 256 pixels" {
  expect parse("o".repeat(256)).frame == Frame { width: 256, height: 1 }
  expect parse("o\n".repeat(256)).frame == Frame { width: 1, height: 256 }
  expect parse("") fails :bad_size
  expect parse("o".repeat(257)) fails :bad_size
  expect parse("o\n".repeat(257)) fails :bad_size
}

test "a colour that's only close to a tincture has no letter" {
  expect write(Picture { frame: Frame { width: 1, height: 1 }, pixels: [1] }) is none
}
