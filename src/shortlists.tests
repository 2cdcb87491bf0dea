import random
import ./catalogues { Catalogue }
import ./judging
import ./samples { Blots }

test "after any peels, each winner is the one that weighing every shape gives" (blots: Blots) {
  catalogue = Catalogue(blots.frame())
  var rng = random.new(blots.seed), kept: Shortlists? = none
  start = rng.below(catalogue.blocks.size)
  is_small = catalogue.step == 1
  if catalogue.blocks[start].kind.is_charge() and not is_small { return }
  end = if is_small { min(start + 2, catalogue.blocks.size) } else { start + 1 }
  judging.peel_a_few(blots.picture(), catalogue, edit rng, scene => {
    var lists = kept.take() else Shortlists(Span { start, end }, scene)
    lists.decide(scene)
    for list in 0..min(lists.lists.size, 3) {
      paints = Span {
        start: list,
        end: if is_small { scene.tallies.paint_count } else { list + 1 },
      }

      expect lists.winner(list) == judging.plain_winner(scene, lists.blocks, paints)
    }

    winner = lists.winner(0)
    kept = lists
    winner
  })
}
