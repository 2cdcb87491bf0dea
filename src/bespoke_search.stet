// Searches for a short stack with bespoke coats, for a picture that isn't a tailored shield.
//
// Cloths are traced first, and the usual search peels what they leave bare. It ends on a plain
// field or on a pattern. Nothing says which cloths or ending are best, and billets can mislead a
// greedy search. So a few plans each get a short trial, and the best of them is then carried on.
import ./bit_rows { Mask }
import ./catalogues { Catalogue }
import ./colours { Colour }
import ./drapes { Drape, Opening }
import ./pictures { Picture }
import ./remains { Remains }
import ./search { Terms }
import ./stacks { Layer, Stack }
import ./stand_ins
import ./tidy
import ./underlays { Underlay }

// These keep the busiest pictures to a few seconds.
const trial_peels = 24
const final_peels = 1000
const billet_peels = 100
const max_linings = 3

// `plain` is the picture's stack without bespoke coats.
pub fn find_stack(picture: Picture, catalogue: Catalogue, plain: Stack) -> Stack {
  require catalogue.frame == picture.frame

  claim result.paint() == picture

  var plans = List<Plan>()
  for drape in likely_drapes(picture) {
    likeliest = underlays.likeliest(picture, drape.opening)
    for has_billets in [false, true] {
      plans.push(Plan { drape, underlay: none, has_billets })
      if likeliest is not none { plans.push(Plan { drape, underlay: likeliest, has_billets }) }
    }
  }

  trials = plans.map(plan => plan.follow(picture, catalogue, trial_peels))
  leader =
    trials.find_min_by(trial => trial.stack.depth()) else panic("there's a plan with no cloths")
  if trials[leader].is_finished { return stand_ins.with_stand_ins(trials[leader].stack) }

  // If that's cut short too, the plain stack's layers may do the rest.
  longer = plans[leader].follow(picture, catalogue, final_peels).stack
  backed = mended(picture, plain.field, plain.layers + longer.layers)
  stand_ins.with_stand_ins(if backed.depth() < longer.depth() { backed } else { longer })
}

data Plan { drape: Drape, underlay: Underlay?, has_billets: Bool }

data Outcome { stack: Stack, is_finished: Bool }

fn Plan.follow(self, picture: Picture, catalogue: Catalogue, max_peels: Size) -> Outcome {
  require catalogue.frame == picture.frame

  claim result.stack.paint() == picture

  var remains = if @underlay is some(underlay) {
    remains_over(underlay, picture)
  } else {
    Remains(picture)
  }

  if @drape.cloths.first() is some(lowest) { _ = remains.peel(lowest.shape) }
  terms = Terms { max_peels, billet_peels: if @has_billets { billet_peels } else { 0 } }
  peeled = search.peel_layers(edit remains, catalogue, terms)
  layers = peeled.reversed() + @drape.cloths
  stack = match @underlay {
    some(underlay) => mended(picture, underlay.field, [underlay.layer()] + layers)
    none => mended(picture, remains.colours[remains.field()], layers)
  }

  Outcome { stack, is_finished: peeled.size < max_peels }
}

fn remains_over(underlay: Underlay, picture: Picture) -> Remains {
  used = Set.of(picture.pixels)
  var unused: Colour = 0
  while used.has(unused) { unused += 1 }

  var remains = Remains(underlay.flattened(picture, unused))
  remains.pin_field(unused)
  remains
}

fn mended(picture: Picture, field: Colour, layers: [Layer]) -> Stack {
  claim result.paint() == picture

  stacks.mend(picture, field, tidy.without_idle_layers(picture, field, layers))
}

// No cloth, the backdrop alone, and the backdrop with each of the commonest colours just inside it.
fn likely_drapes(picture: Picture) -> List<Drape> {
  solid = Mask.without_specks(picture)
  undraped = Drape.undraped(picture.frame)
  backdrop = picture.pixel(0, picture.frame.height - 1)
  upper = with_cloth(undraped, picture, solid, backdrop) else return [undraped]
  linings = underlays.commonest(colours_at_edge(picture, upper.opening), max_linings)
  lined = linings.filter_map(colour => with_cloth(upper, picture, solid, colour))
  [undraped, upper] + lined
}

// A speck that's between two of the cloth's pixels doesn't stop it, as it needs its patch anyway.
fn with_cloth(drape: Drape, picture: Picture, solid: Mask, colour: Colour) -> Drape? {
  inner = drape.opening.narrowed((x, y) => {
    row = picture.row(y)
    row[x] == colour
      or (not solid.has(x, y) and [x - 1, x + 1].all(side => (row.get(side) else colour) == colour))
  })

  drape.over(inner.bridged(drape.opening), colour)
}

fn colours_at_edge(picture: Picture, opening: Opening) -> Map<Colour, Int> {
  var counts = Map<Colour, Int>()
  for y, row in opening.rows {
    if row.start == row.end { continue }
    counts.increment(picture.pixel(row.start, y))
    counts.increment(picture.pixel(row.end - 1, y))
  }

  counts
}
