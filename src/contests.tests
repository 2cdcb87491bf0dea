import random
import ./catalogues { Catalogue }
import ./judging
import ./samples { Blots }
import ./shape_codes { Kind }

test "after any peels, each winner is the one that weighing every charge gives" (blots: Blots) {
  catalogue = Catalogue(blots.frame())
  var rng = random.new(blots.seed), kept: Bracket? = none
  blocks = catalogue.blocks_of([Kind.roundel, Kind.lozenge][rng.below(2)])
  (start, end) = (blocks.start, min(blocks.start + 3, blocks.end))
  judging.peel_a_few(blots.picture(), catalogue, edit rng, scene => {
    var bracket = kept.take() else Bracket(Span { start, end }, scene)
    bracket.decide(scene)
    for paint in 0..min(scene.tallies.paint_count, 3) {
      paints = Span { start: paint, end: paint + 1 }
      expect bracket.winner(paint) == judging.plain_winner(scene, bracket.blocks, paints)
    }

    winner = bracket.winner(0)
    kept = bracket
    winner
  })
}
