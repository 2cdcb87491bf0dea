import random
import ./samples { Blots }
import ./scatters { Scatter }
import ./shapes { Base, Shape }

test "the running counts are the same as a count by pixels" (blots: Blots) {
  frame = blots.frame()
  var rng = random.new(blots.seed)
  rims = Base.all.map(base => {
    [shoulder, thickness, _] = samples.any_code(edit rng, :bordure(:heater), frame).measures
    Rim { outline: Outline { base, shoulder }, thickness }
  })

  mirrors = Mirrors(frame, rims, full_saltire(frame))
  var counts = MirrorCounts(mirrors, 1)
  scatter = Scatter(edit rng, frame, change => {
    var folded = List<Run>()
    change.fold(frame, edit folded)
    counts.apply(mirrors, change, folded)
  })

  var expected = List.filled_by(3, i => (i, Shape.bordure(rims[i].outline, rims[i].thickness)))
  for thickness in [1, 2, rng.between(1, frame.width)] {
    expected.push((mirrors.saltire_slot(thickness), :saltire(thickness)))
  }

  expected.push((mirrors.saltire_slot(full_saltire(frame)), :saltire(1023)))
  for (slot, shape) in expected {
    expect channels.Counts.of(0, channel => counts.count(channel, slot)) == scatter.counts(shape)
  }
}
