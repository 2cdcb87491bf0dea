import random
import ./corner_sums { Corners }
import ./scatters { Scatter }
import ./shapes { Square }

test "a lozenge's strips and its middle add up to its count by pixels" {
  (frame, step) = (Frame { width: 37, height: 36 }, each(2..=7))
  var rng = random.new(step), sums = CornerSums(frame, step, 1)
  var strips = LozengeStrips(frame, step, 1)
  scatter = Scatter(edit rng, frame, change => {
    sums.apply(change)
    rows = Span { start: change.runs[0].y, end: change.runs[change.runs.size - 1].y + 2 }
    strips.refresh(sums, change.channel, rows)
  })

  for steps in 1..=36 / step {
    side = steps * step
    (left, top) = (rng.between(0, (37 - side) / step), rng.between(0, (36 - side) / step))
    lane = min((37 - side) / step - left, lane_count - 1)
    var middle = List<Corners>()
    sums.add_middle_stencil(side, steps / 2 * step, edit middle)
    for channel in 0..4 {
      count = strips.count(channel, left, top, steps)[lane]
        +% sums.pair(channel).count_charges(middle, sums.point(left * step, top * step))[lane]
      square = Square { left: (left + lane) * step, top: top * step, side }
      expect count == scatter.count(:lozenge(square), channel)
    }
  }
}
