// A picture is a small grid of colours.
import ./colours { Colour }

// A saved stack has one byte for each side.
pub const max_side = 256

pub const size_rule: Text = "a picture has to be from 1 to {max_side} pixels on each side"

pub type Side = Int where 1 <= it <= max_side

// The number of a row or a column.
pub type Line = Int where 0 <= it < max_side

pub data Frame { width: Side, height: Side }

pub fn Frame.area(self) -> Size { @width * @height }

// The columns from `left` up to `right`, in the rows from `top` up to `bottom`.
pub data Rect { left: Size, top: Size, right: Size, bottom: Size }

// The pixels are in reading order: row by row, from the top left.
pub data Picture { frame: Frame, pixels: List<Colour> } where pixels.size == frame.area()

pub fn Picture.row(self, y: Int) -> [Colour] {
  require 0 <= y < @frame.height

  @pixels[y * @frame.width..(y + 1) * @frame.width]
}

pub fn Picture.pixel(self, x: Int, y: Int) -> Colour {
  require 0 <= x < @frame.width, 0 <= y < @frame.height

  @pixels[y * @frame.width + x]
}

// How far something goes on from 0, such as one colour along a row or down a column.
pub inline fn run_length(limit: Size, goes_on: fn(Size) -> Bool) -> Size {
  claim result <= limit and every i in 0..result { goes_on(i) }
  claim result == limit or not goes_on(result)

  for i in 0..limit {
    invariant every earlier in 0..i { goes_on(earlier) }

    if not goes_on(i) { return i }
  }

  limit
}
