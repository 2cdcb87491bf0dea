import random
import ./samples { Blots }

// Weighs every shape in a range of blocks and paints, with no bounds.
fn plain_winner(scene: Scene, blocks: Span, paints: Span) -> Choice? {
  var best: Choice? = none
  for block in scene.catalogue.blocks[blocks.start..blocks.end] {
    for batch in block.batches[..block.size] {
      for paint in paints.start..paints.end {
        for lane in 0..batch.size {
          code = scene.catalogue.code(block.kind, batch, lane)
          fit = Fit.of(scene.tallies.count(scene.catalogue, code, paint), paint == scene.field)
          choice = Choice { code, paint, fit }
          if fit.saves_coats() and beats(choice, best) { best = choice }
        }
      }
    }
  }

  best
}

test "after any peels, each winner is the one that weighing every shape gives" (blots: Blots) {
  picture = blots.picture()
  catalogue = Catalogue(picture.frame)
  var rng = random.new(blots.seed), remains = Remains(picture)
  var counter = Tallies(remains, catalogue)
  if counter.paint_count < 2 { return }

  start = rng.below(catalogue.blocks.size)
  blocks = Span { start, end: min(start + 2, catalogue.blocks.size) }
  ranges = [Span { start: 0, end: 1 }, Span { start: 1, end: min(counter.paint_count, 3) }]
  var bracket = Bracket(catalogue, blocks, ranges)
  for _ in 0..4 {
    field = remains.field()
    scene = Scene { catalogue, remains, tallies: counter, field }
    bracket.decide(scene)
    for number, paints in ranges {
      expect bracket.winner(number) == plain_winner(scene, blocks, paints)
    }

    winner = bracket.winner(rng.below(2))?.code.shape()
    loss = remains.peel(winner else samples.any_shape(edit rng, picture.frame))
    counter.catch_up(remains, catalogue)
    bracket.take_loss(
      Scene { catalogue, remains, tallies: counter, field: remains.field() },
      loss,
      field,
    )
  }
}
