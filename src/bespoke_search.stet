// Searches for a short stack with bespoke coats, for a picture that isn't a tailored shield.
//
// Cloths are traced first, and the usual search peels what they leave bare. It ends on a plain
// field or on a pattern. Nothing says which cloths or ending are best, and billets can mislead a
// greedy search. So a few plans each get a short trial, and the best of them is then carried on.
import ./bit_rows { Mask }
import ./catalogues { Catalogue }
import ./colours { Colour }
import ./drapes { Drape, Opening }
import ./pictures { Picture }
import ./remains { Remains }
import ./search { Terms }
import ./stacks { Layer, Stack }
import ./stand_ins
import ./tidy
import ./underlays { Underlay }

// These keep the busiest pictures to a few seconds.
const max_linings = 3
const max_billet_trials = 6
const trial_peels = 16
const final_peels = 1000
const billet_peels = 48

// `plain` is the picture's stack without bespoke coats.
pub fn find_stack(picture: Picture, catalogue: Catalogue, plain: Stack) -> Stack {
  require catalogue.frame == picture.frame

  claim result.paint() == picture

  trial = best_trial(picture, catalogue)
  goes_on = not trial.is_finished and plain.layers.size < final_peels
  leader = if goes_on { trial.plan.follow(picture, catalogue, final_peels) } else { trial }

  if leader.is_finished { return stand_ins.with_stand_ins(leader.stack) }

  // The picture is too busy to search twice, so the plain stack's layers may do the rest.
  backed = mended(picture, plain.field, plain.layers + leader.stack.layers)
  stand_ins.with_stand_ins(
    if backed.depth() < leader.stack.depth() { backed } else { leader.stack }
  )
}

fn best_trial(picture: Picture, catalogue: Catalogue) -> Outcome {
  require catalogue.frame == picture.frame

  var trials = plans_for(picture).map(plan => plan.follow(picture, catalogue, trial_peels))
  trials.sort_by(trial => trial.stack.depth())
  trials += trials.first_items(max_billet_trials).map(trial => {
    Plan { ..trial.plan, has_billets: true }.follow(picture, catalogue, trial_peels)
  })

  trials.min_by(trial => trial.stack.depth()) else panic("there's a plan with no cloths")
}

data Plan { drape: Drape, underlay: Underlay?, has_billets: Bool = false }

fn plans_for(picture: Picture) -> List<Plan> {
  var plans = List<Plan>()
  for drape in likely_drapes(picture) {
    plans.push(Plan { drape, underlay: none })
    for underlay in underlays.likeliest(picture, drape.opening) {
      plans.push(Plan { drape, underlay })
    }
  }

  plans
}

data Outcome { plan: Plan, stack: Stack, is_finished: Bool }

fn Plan.follow(self, picture: Picture, catalogue: Catalogue, max_peels: Size) -> Outcome {
  require catalogue.frame == picture.frame

  claim result.stack.paint() == picture

  var remains = if @underlay is some(underlay) {
    remains_over(underlay, picture)
  } else {
    Remains(picture)
  }

  if @drape.cloths.first() is some(lowest) { _ = remains.peel(lowest.shape) }
  terms = Terms { max_peels, billet_peels: if @has_billets { billet_peels } else { 0 } }
  peeled = search.peel_layers(edit remains, catalogue, terms)
  layers = peeled.reversed() + @drape.cloths
  stack = match @underlay {
    some(underlay) => mended(picture, underlay.field, [underlay.layer()] + layers)
    none => mended(picture, remains.colours[remains.field()], layers)
  }

  Outcome { plan: self, stack, is_finished: peeled.size < max_peels }
}

fn remains_over(underlay: Underlay, picture: Picture) -> Remains {
  used = Set.of(picture.pixels)
  var unused: Colour = 0
  while used.has(unused) { unused += 1 }

  var remains = Remains(underlay.flattened(picture, unused))
  remains.pin_field(unused)
  remains
}

fn mended(picture: Picture, field: Colour, layers: [Layer]) -> Stack {
  claim result.paint() == picture

  stacks.mend(picture, field, tidy.without_idle_layers(picture, field, layers))
}

// No cloth, the backdrop alone, and the backdrop with each of the commonest colours just inside it.
fn likely_drapes(picture: Picture) -> List<Drape> {
  solid = Mask.without_specks(picture)
  undraped = Drape.undraped(picture.frame)
  backdrop = picture.pixel(0, picture.frame.height - 1)
  upper = with_cloth(undraped, picture, solid, backdrop) else return [undraped]
  linings = underlays.commonest(colours_at_edge(picture, upper.opening), max_linings)
  lined = linings.filter_map(colour => with_cloth(upper, picture, solid, colour))
  [undraped, upper] + lined
}

// A speck that's between two of the cloth's pixels doesn't stop it, as it needs its patch anyway.
fn with_cloth(drape: Drape, picture: Picture, solid: Mask, colour: Colour) -> Drape? {
  inner = drape.opening.narrowed((x, y) => {
    row = picture.row(y)
    row[x] == colour
      or (not solid.has(x, y) and [x - 1, x + 1].all(side => (row.get(side) else colour) == colour))
  })

  drape.over(inner.bridged(drape.opening), colour)
}

fn colours_at_edge(picture: Picture, opening: Opening) -> Map<Colour, Int> {
  var counts = Map<Colour, Int>()
  for y, row in opening.rows {
    if row.start == row.end { continue }
    counts.increment(picture.pixel(row.start, y))
    counts.increment(picture.pixel(row.end - 1, y))
  }

  counts
}
