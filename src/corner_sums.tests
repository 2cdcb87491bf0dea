import random
import ./samples { Blots }
import ./scatters { Scatter }
import ./shape_codes { kinds }

test "a shape's corners give the same counts as its pixels" (blots: Blots) {
  frame = blots.frame()
  var rng = random.new(blots.seed)
  var sums = CornerSums(frame, rng.between(1, 7), 1)
  scatter = Scatter(edit rng, frame, change => sums.apply(change))
  for kind in kinds.filter(kind => not kind.is_band() and kind is not :saltire) {
    shape = samples.any_code(edit rng, kind, frame).shape()
    expect sums.count(shape, 0) == scatter.counts(shape)
  }
}

test "each lane is a step further right" {
  (frame, step, channel) = (Frame { width: 23, height: 11 }, each(1, 3), each(0..4))
  var rng = random.new(step), sums = CornerSums(frame, step, 1)
  scatter = Scatter(edit rng, frame, change => sums.apply(change))
  var roundel = List<Corners>(), lozenge = List<Corners>()
  expect sums.add_stencil(7, true, edit roundel) == 37
  expect sums.add_stencil(7, false, edit lozenge) == 25
  pair = sums.pair(channel)
  for k in 0..=13 / step {
    square = Square { left: 3 + k * step, top: 2, side: 7 }
    for (lanes, shape) in [
      (pair.count_charges(roundel, sums.point(3, 2)), Shape.roundel(square)),
      (pair.count_charges(lozenge, sums.point(3, 2)), Shape.lozenge(square)),
      (pair.count_crosses(sums.locate_cross(3, 2, 7)), Shape.cross(square)),
      (
        pair.count_parts(sums.locate_parts(:canton(:dexter), 3, 5)),
        Shape.canton(:dexter, square.left, 5),
      ),
      (
        pair.count_parts(sums.locate_parts(:canton(:sinister), 20, 5)),
        Shape.canton(:sinister, 23 - square.left, 5),
      ),
      (pair.count_parts(sums.locate_parts(:quarters, 3, 5)), Shape.quarters(square.left, 5)),
    ] {
      expect lanes[k] == scatter.count(shape, channel)
    }
  }
}
