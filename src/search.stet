// Finds a short stack for a picture, by peeling layers off it from the top down.
//
// Taking the largest shape of one colour works badly, as it carves up the background around each
// charge. A shape that was really painted shows at its border, where the colour changes. So shapes
// are weighed mostly by the seams along their borders (see bit_rows.stet).
import ./catalogues { Catalogue }
import ./channels { Paint }
import ./contests { Bracket, Scene }
import ./fits { Choice }
import ./nudges { Refiner }
import ./pictures { Picture, Rect }
import ./remains { Loss, Remains }
import ./shape_codes { kind_count }
import ./shapes { Span }
import ./stacks { Layer, Stack }
import ./tallies { Tallies }
import ./tidy

pub fn find_stack(picture: Picture, catalogue: Catalogue) -> Stack {
  require catalogue.frame == picture.frame

  tested claim result.paint() == picture

  var remains = Remains(picture)
  layers = peel_layers(edit remains, catalogue).reversed()
  (field, commonest) = (remains.colours[remains.field()], remains.colours[0])
  peeled = stacks.mend(picture, field, tidy.without_idle_layers(picture, field, layers))

  // In noise, the peeling can end on a field that does worse than the commonest colour alone.
  bare_depth = 1 + picture.pixels.count(pixel => pixel != commonest)
  if peeled.depth() < bare_depth { peeled } else { stacks.mend(picture, commonest, []) }
}

// Returns the layers from the top down.
fn peel_layers(edit remains: Remains, catalogue: Catalogue) -> List<Layer> {
  var layers = List<Layer>()
  if remains.is_finished() { return layers }

  var tallies = Tallies(remains, catalogue), heats = heats_for(catalogue, tallies.paint_count)
  var last_peel: Peel? = none
  loop {
    scene = Scene { catalogue, remains, tallies, field: remains.field() }
    for edit heat in heats { heat.run(scene, last_peel) }

    var best: Choice? = none
    for heat in heats { keep_better(edit best, heat.best) }
    choice = best else return layers
    layers.push(Layer { shape: choice.code.shape(), colour: remains.colours[choice.paint] })
    old_field = scene.field
    last_peel = Peel { loss: remains.peel(choice.code.shape()), old_field }
    if remains.is_finished() { return layers }
    tallies.catch_up(remains, catalogue)
  }
}

data Peel { loss: Loss, old_field: Paint }

// A part of the catalogue, and the best that it has to offer.
type Heat {
  bracket: Bracket,
  refiners: List<Refiner>,  // one for each contest, if the catalogue is on a grid
  best: Choice? = none,
}

// A small frame needs just the best shape of all. On a grid, the best of each kind in each paint is
// nudged into place before they're compared, so each of those takes a contest.
fn heats_for(catalogue: Catalogue, paint_count: Size) -> List<Heat> {
  blocks = catalogue.blocks
  if catalogue.step == 1 {
    all_paints = Span { start: 0, end: paint_count }
    bracket = Bracket(catalogue, Span { start: 0, end: blocks.size }, [all_paints])
    return [Heat { bracket, refiners: [] }]
  }

  paints = List.filled_by(paint_count, paint => Span { start: paint, end: paint + 1 })
  List.filled_by(kind_count, kind => {
    start = blocks.partition_point(block => block.kind < kind)
    end = blocks.partition_point(block => block.kind <= kind)
    Heat {
      bracket: Bracket(catalogue, Span { start, end }, paints),
      refiners: List.filled_by(paint_count, _ => Refiner()),
    }
  })
}

fn Heat.run(edit self, scene: Scene, last_peel: Peel?) {
  if last_peel is some(peel) { @bracket.take_loss(scene, peel.loss, peel.old_field) }
  @bracket.decide(scene)
  @best = if @refiners.is_empty() { @bracket.winner(0) } else { none }
  changed = last_peel?.loss.rect else Rect { left: 0, top: 0, right: 1, bottom: 1 }
  for contest, edit refiner in @refiners {
    keep_better(edit @best, refiner.refine(@bracket.winner(contest), scene, changed))
  }
}

fn keep_better(edit best: Choice?, other: Choice?) {
  if other is some(choice) and contests.beats(choice, best) { best = choice }
}
