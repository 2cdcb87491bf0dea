// A rim runs round the edge of a shield. It's a bordure, or else an outline's surround.
import ./pictures { Frame }
import ./shapes { Base, Measure, Outline, Shape }

// A rim of no thickness is a surround.
pub fn shape_of(outline: Outline, thickness: Measure) -> Shape {
  if thickness == 0 { :surround(outline) } else { :bordure(outline, thickness) }
}

// Those whose shoulder is in the middle half of the height, from the highest down.
pub fn middle_outlines(frame: Frame) -> List<Outline> {
  claim every outline: Outline {
    if is_in_middle_half(outline.shoulder, frame.height) { result.has(outline) }
  }

  var found = List<Outline>()
  for shoulder in frame.height / 4..(3 * frame.height).ceil_div(4) + 1 {
    invariant every outline: Outline {
      if frame.height / 4 <= outline.shoulder < shoulder { found.has(outline) }
    }

    found.extend(Base.all.map(base => Outline { base, shoulder }))
  }

  found
}

// A quarter that isn't whole is rounded outward.
pub spec fn is_in_middle_half(row: Int, height: Int) -> Bool {
  height - 4 < 4 * row < 3 * height + 4
}

pub proof fn a_surround_covers_the_foot(outline: Outline, frame: Frame) {
  require is_in_middle_half(outline.shoulder, frame.height), frame.width >= 24, frame.height >= 24

  claim Shape.surround(outline).covers(frame, 0, frame.height - 1)

  the_last_row_is_narrow(frame.width, 2 * (frame.height - outline.shoulder))
}

// These are the widths that each base leaves open, where `depth` is in half pixels.
proof fn the_last_row_is_narrow(width: Int, depth: Int) {
  require 24 <= width <= 256, 8 <= depth <= 512

  claim width * (2 * depth - 1) / (depth * depth) <= width - 2
  claim (width * width * (2 * depth - 1)).isqrt() / depth <= width - 2
  claim width / depth <= width - 2
}
