// Finds a short stack for a picture, by peeling layers off it from the top down.
//
// Taking the largest shape of one colour works badly, as it carves up the background around each
// charge. A shape that was really painted shows at its border, where the colour changes. So shapes
// are weighed mostly by the seams along their borders (see bit_rows.stet).
import ./billets
import ./catalogues { Catalogue }
import ./channels { Paint }
import ./colours { Colour }
import ./contests { Bracket }
import ./fits { Choice }
import ./nudges { Refiner }
import ./pictures { Picture }
import ./remains { Remains }
import ./scenes { Peel, Scene }
import ./shape_codes { Kind, kind_count }
import ./shapes { Shape, Span }
import ./shortlists { Shortlists }
import ./stacks { Layer, Stack }
import ./tallies { Tallies }
import ./tidy

pub fn find_stack(picture: Picture, catalogue: Catalogue) -> Stack {
  require catalogue.frame == picture.frame

  claim result.paint() == picture and result.needs_its_patches()
  claim every colour: Colour { result.depth() <= stacks.bare_depth(picture, colour) }

  var remains = Remains(picture)
  commonest = remains.colours[0]
  layers = peel_layers(edit remains, catalogue, Terms {}).reversed()
  peeled = tidy.stack_from(picture, remains.colours[remains.field()], layers)

  // In noise, the peeling can end on a field that does worse than the commonest colour alone.
  stacks.or_bare(peeled, picture, commonest)
}

pub data Terms {
  max_peels: Size? = none,
  billet_peels: Size = 0,  // how many of the first peels may be billets
}

// Returns the layers from the top down.
pub fn peel_layers(edit remains: Remains, catalogue: Catalogue, terms: Terms) -> List<Layer> {
  var layers = List<Layer>()
  if remains.is_finished() { return layers }

  var counter = Tallies(remains, catalogue), heats = List<Heat>(), last_peel: Peel? = none
  for _ in 0..catalogue.frame.area() {
    scene = Scene { catalogue, remains, tallies: counter, field: remains.field(), last_peel }
    if last_peel is none { heats = heats_for(scene) }
    heats.parallel_chunks(1, (_, edit one) => one[0].run(scene))

    var best: Choice? = none
    for heat in heats { keep_better(edit best, heat.best) }
    (shape, paint) = next_peel(best, scene, layers.size < terms.billet_peels) else return layers
    layers.push(Layer { shape, colour: remains.colours[paint] })
    old_field = scene.field
    loss = remains.peel(shape)
    last_peel = Peel { loss, old_field }
    if remains.is_finished() or layers.size == terms.max_peels { return layers }
    counter.catch_up(remains, loss, catalogue)
  }

  panic("each peel takes at least two pixels")
}

// The catalogue's best shape, unless a billet is allowed and outscores it.
fn next_peel(best: Choice?, scene: Scene, allows_billet: Bool) -> (Shape, Paint)? {
  if allows_billet
      and billets.best_offer(scene) is some(offer)
      and (best is not some(rival) or offer.fit.outscores(rival.fit)) {
    return (:billet(offer.billet), offer.paint)
  }

  choice = try best
  (choice.code.shape(), choice.paint)
}

// A part of the catalogue, and the best that it has to offer.
type Heat {
  judge: Judge,
  refiners: List<Refiner>,  // one for each paint, if the catalogue is on a grid
  best: Choice? = none,
}

type Judge = quick(Shortlists) | slow(Bracket)

// The heats share the cores, which finish soonest if the long ones start first.
const slowest_first: [Kind; kind_count] = [
  :roundel,
  :lozenge,
  :cross,
  :bordure(:heater),
  :bordure(:round),
  :bordure(:pointed),
  :bend(:dexter),
  :bend(:sinister),
  :surround(:heater),
  :surround(:round),
  :surround(:pointed),
  :quarters,
  :canton(:dexter),
  :canton(:sinister),
  :fess,
  :pale,
  :saltire,
  :chevron(:shallow),
  :chevron(:square),
  :chevron(:steep),
  :chevron_reversed(:shallow),
  :chevron_reversed(:square),
  :chevron_reversed(:steep),
]

expect Set.of(slowest_first).size == kind_count

// A small frame needs just the best shape of all. On a grid, the best of each kind in each paint is
// nudged into place before they're compared.
fn heats_for(scene: Scene) -> List<Heat> {
  if scene.catalogue.step == 1 {
    all = Span { start: 0, end: scene.catalogue.blocks.size }
    return [Heat { judge: :quick(Shortlists(all, scene)), refiners: [] }]
  }

  slowest_first.map(kind => {
    span = scene.catalogue.blocks_of(kind)
    Heat {
      judge: if kind.is_charge() {
        :slow(Bracket(span, scene))
      } else {
        :quick(Shortlists(span, scene))
      },
      refiners: List.filled_by(scene.tallies.paint_count, _ => Refiner()),
    }
  })
}

fn Heat.run(edit self, scene: Scene) {
  claim terminates

  match edit @judge {
    :quick(lists) => lists.decide(scene)
    :slow(bracket) => bracket.decide(scene)
  }

  @best = if @refiners.is_empty() { @judge.winner(0) } else { none }
  for paint, edit refiner in @refiners {
    keep_better(edit @best, refiner.refine(@judge.winner(paint), scene))
  }
}

fn Judge.winner(self, paint: Size) -> Choice? {
  match self {
    :quick(lists) => lists.winner(paint)
    :slow(bracket) => bracket.winner(paint)
  }
}

fn keep_better(edit best: Choice?, other: Choice?) {
  if other is some(choice) and choice.beats(best) { best = choice }
}
