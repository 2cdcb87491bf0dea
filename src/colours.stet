// Colours, and the tinctures that a herald has names for.

// Red, green and blue, as 0xRRGGBB.
pub type Colour = u32 where it <= 0xff_ffff

// A saved stack names a tincture by its row, so a new order or a new colour changes old pictures.
pub table Tincture | letter: u8 | colour: Colour | word: Str {
  gold             | 'o'        | 0xf2_c230      | "Or"
  argent           | 'a'        | 0xff_ffff      | "Argent"
  gules            | 'g'        | 0xc8_102e      | "Gules"
  azure            | 'b'        | 0x14_47b8      | "Azure"
  vert             | 'v'        | 0x12_853f      | "Vert"
  purpure          | 'p'        | 0x7b_2a8e      | "Purpure"
  sable            | 's'        | 0x00_0000      | "Sable"
  tenne            | 't'        | 0xcd_6a1c      | "Tenné"
  murrey           | 'm'        | 0x7a_1238      | "Murrey"
  celeste          | 'c'        | 0x8c_c8f0      | "Bleu Celeste"
  cendree          | 'e'        | 0x80_8080      | "Cendrée"
  parchment        | '.'        | 0xe6_d8b5      | "Parchment"
}

pub fn tincture_of(colour: Colour) -> Tincture? {
  Tincture.all.first_where(tincture => tincture.colour == colour)
}

pub fn nearest_tincture(colour: Colour) -> Tincture {
  if tincture_of(colour) is some(exact) { return exact }
  Tincture.all.min_by(tincture => squared_distance(tincture.colour, colour))
    else panic("there are tinctures")
}

fn squared_distance(a: Colour, b: Colour) -> Int {
  [0, 1, 2].sum(i => (Int(channels(a)[i]) - channels(b)[i]).pow(2))
}

pub fn channels(colour: Colour) -> [u8; 3] {
  [u8(colour >> 16), u8.wrap(colour >> 8), u8.wrap(colour)]
}

pub fn from_channels(red: u8, green: u8, blue: u8) -> Colour {
  (u32(red) << 16) + (u32(green) << 8) + blue
}

expect nearest_tincture(0xff_0000) == :gules and nearest_tincture(0x00_00ff) == :azure

test "each tincture has a colour of its own" {
  tincture = each(Tincture.all)
  expect tincture_of(tincture.colour) == tincture
}
