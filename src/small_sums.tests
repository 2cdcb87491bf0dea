import random
import ./pictures { Frame }
import ./scatters { Scatter }
import ./shapes { Shape, Square }

type SmallSide = Int where 1 <= it <= 40

test "the quick counts are the same as a count by pixels" (
  width: SmallSide,
  height: SmallSide,
  seed: u32,
) {
  frame = Frame { width, height }
  var rng = random.new(seed), sums = CornerSums(frame, 1, 1)
  scatter = Scatter(edit rng, frame, change => sums.apply(change))
  var charges = SmallSums(sums, min(width, height))
  charges.refresh(sums)
  for side in [rng.between(1, min(width, height)), min(width, height)] {
    (left, top) = (rng.between(0, width - side), rng.between(0, height - side))
    lane = min(width - side - left, lane_count - 1)
    square = Square { left: left + lane, top, side }
    var stencil = List<Corners>()
    _ = sums.add_stencil(side, true, edit stencil)
    (roundel, lozenge) = (scatter.counts(:roundel(square)), scatter.counts(:lozenge(square)))
    (origin, slanted) = (sums.point(left, top), charges.lozenge(side))
    expect charges.seams().count_charges(stencil, origin)[lane]
      == roundel.splits + 256 * roundel.edges
    expect charges.lozenge_seams().count_charges(slanted, origin)[lane]
      == lozenge.splits + 256 * lozenge.edges
    expect charges.lozenge_pixels().count_charges(slanted, origin)[lane] == lozenge.pixels
  }
}
