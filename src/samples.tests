// Pictures for the other tests.
import random
import ./colours { Tincture }
import ./pictures { Frame, Picture }

pub type SmallSide = Int where 1 <= it <= 12
pub type ColourCount = Int where 1 <= it <= 12

// A picture in which each pixel is one of the first few tinctures, at random.
pub data Noise { width: SmallSide, height: SmallSide, colour_count: ColourCount, seed: u32 }

pub fn Noise.picture(self) -> Picture {
  frame = Frame { width: @width, height: @height }
  var rng = random.new(@seed)
  pixels = List.filled_by(frame.area(), _ => Tincture.all[rng.below(@colour_count)].colour)
  Picture { frame, pixels }
}
