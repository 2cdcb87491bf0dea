// Checks a way of finding winners against weighing every shape, as a picture is peeled.
import random { Rng }
import ./catalogues { Catalogue }
import ./fits { Choice, Fit }
import ./pictures { Picture }
import ./remains { Remains }
import ./samples
import ./scenes { Peel, Scene }
import ./shapes { Span }
import ./tallies { Tallies }

// Weighs every shape in a range of blocks and paints.
pub fn plain_winner(scene: Scene, blocks: Span, paints: Span) -> Choice? {
  var best: Choice? = none
  for block in scene.catalogue.blocks[blocks.start..blocks.end] {
    for batch in block.batches[..block.size] {
      for paint in paints.start..paints.end {
        for lane in 0..batch.size {
          code = scene.catalogue.code(block.kind, batch, lane)
          fit = Fit.of(scene.tallies.count(scene.catalogue, code, paint), paint == scene.field)
          choice = Choice { code, paint, fit }
          if fit.saves_coats(scene.catalogue.slack()) and choice.beats(best) { best = choice }
        }
      }
    }
  }

  best
}

// Shows `judge` the picture, and then what's left after each of a few peels. Each takes the shape
// that it returned, or else a random one.
pub fn peel_a_few(
  picture: Picture,
  catalogue: Catalogue,
  edit rng: Rng,
  judge: fn(Scene) -> Choice?,
) {
  var remains = Remains(picture), last_peel: Peel? = none
  var counter = Tallies(remains, catalogue)
  if counter.paint_count == 0 { return }
  for _ in 0..4 {
    field = remains.field()
    choice = judge(Scene { catalogue, remains, tallies: counter, field, last_peel })
    other = samples.any_shape(edit rng, picture.frame)
    shape = if rng.chance(0.7) { choice?.code.shape() else other } else { other }
    loss = remains.peel(shape)
    last_peel = Peel { loss, old_field: field }
    counter.catch_up(remains, loss, catalogue)
  }
}
