// Searches for a short stack with bespoke coats, for a picture that isn't a tailored shield.
//
// Cloths are traced first, and search.stet peels what they leave bare. It ends on a plain
// field or on a pattern. Nothing says which cloths or ending are best, and billets can mislead a
// greedy search. So a few plans each get a short trial, and the best of them is then carried on.
import ./catalogues { Catalogue }
import ./colours { Colour }
import ./drapes { Drape }
import ./pictures { Picture }
import ./remains { Remains }
import ./search { Terms }
import ./stacks { Layer, Stack }
import ./stand_ins
import ./tidy
import ./tracings { Tracer, Tracing }
import ./underlays { Underlay }
import ./whole_charges

// These keep the busiest pictures to a few seconds.
const max_linings = 3
const max_billet_trials = 6
const trial_peels = 16
const final_peels = 1000
const billet_peels = 48

// `plain` is the picture's stack without bespoke coats.
pub fn find_stack(picture: Picture, catalogue: Catalogue, plain: Stack) -> Stack {
  require catalogue.frame == picture.frame

  claim result.paint() == picture and result.needs_its_patches()

  trial = best_trial(picture, catalogue)
  goes_on = not trial.is_finished and plain.layers.size < final_peels
  leader = if goes_on { trial.plan.follow(picture, catalogue, final_peels) } else { trial }

  best = if leader.is_finished { leader.stack } else { backed(leader.stack, plain, picture) }
  named = whole_charges.with_charges_named(best, picture)

  // A stand-in may paint a pixel that had a patch, so the patches are chosen again.
  stacks.mend(picture, named.field, stand_ins.with_stand_ins(named).layers)
}

// If a picture is too busy to search twice, the plain stack's layers may do the rest.
fn backed(stack: Stack, plain: Stack, picture: Picture) -> Stack {
  both = tidy.stack_from(picture, plain.field, plain.layers + stack.layers)
  if both.depth() < stack.depth() { both } else { stack }
}

fn best_trial(picture: Picture, catalogue: Catalogue) -> Outcome {
  require catalogue.frame == picture.frame

  var trials = plans_for(picture).map(plan => plan.follow(picture, catalogue, trial_peels))
  trials.sort_by(trial => trial.stack.depth())
  trials += trials.first_items(max_billet_trials).map(trial => {
    Plan { ..trial.plan, has_billets: true }.follow(picture, catalogue, trial_peels)
  })

  trials.min_by(trial => trial.stack.depth()) else panic("there's a plan with no cloths")
}

data Plan { drape: Drape, ending: Ending, has_billets: Bool = false }

// What a plan expects to find under the layers that it peels.
type Ending =
  | plain
  | patterned(Underlay)
  | cloth_coloured(Tracing)  // a field that can't be told from one more cloth

// No cloth, the backdrop alone, and the backdrop with each of the commonest colours just inside it.
fn plans_for(picture: Picture) -> List<Plan> {
  (tracer, undraped) = (Tracer(picture), Drape.undraped(picture.frame))
  var plans = plans_under(undraped, picture)
  for backdrop in tracer.backdrops() {
    outer = tracer.trace(undraped.opening, backdrop)
    upper = add_cloth_plans(edit plans, undraped, outer, picture) else continue
    for lining in tracer.linings(upper.opening, max_linings) {
      _ = add_cloth_plans(edit plans, upper, tracer.trace(upper.opening, lining), picture)
    }
  }

  plans
}

fn plans_under(drape: Drape, picture: Picture) -> List<Plan> {
  patterned =
    underlays.likeliest(picture, drape.opening).map(underlay => Ending.patterned(underlay))
  ([Ending.plain] + patterned).map(ending => Plan { drape, ending })
}

// Returns the drape with that cloth under it, if the cloth may be cut as it's traced.
fn add_cloth_plans(
  edit plans: List<Plan>,
  drape: Drape,
  tracing: Tracing,
  picture: Picture,
) -> Drape? {
  deeper = tracing.hung_under(drape)
  match deeper {
    some(found) => plans += plans_under(found, picture)
    none => plans.push(Plan { drape, ending: :cloth_coloured(tracing) })
  }

  deeper
}

data Outcome { plan: Plan, stack: Stack, is_finished: Bool }

fn Plan.follow(self, picture: Picture, catalogue: Catalogue, max_peels: Size) -> Outcome {
  require catalogue.frame == picture.frame

  var remains = @ending.remains(picture, catalogue)
  if @drape.cloths.first() is some(lowest) { _ = remains.peel(lowest.shape) }
  terms = Terms { max_peels, billet_peels: if @has_billets { billet_peels } else { 0 } }
  peeled = search.peel_layers(edit remains, catalogue, terms).reversed()
  stack = match @ending {
    :plain => tidy.stack_from(picture, remains.colours[remains.field()], peeled + @drape.cloths)
    :patterned(underlay) =>
      tidy.stack_from(picture, underlay.field, [underlay.layer()] + peeled + @drape.cloths)
    :cloth_coloured(tracing) =>
      tidy.stack_from(picture, tracing.colour, peeled + tracing.cloths_over(peeled, @drape))
  }

  Outcome { plan: self, stack, is_finished: peeled.size < max_peels }
}

fn Ending.remains(self, picture: Picture, catalogue: Catalogue) -> Remains {
  match self {
    :plain => Remains(picture)
    :patterned(underlay) => {
      unused = unused_colour(picture)
      var remains = Remains(underlay.flattened(picture, unused))
      remains.pin_field(unused)
      remains
    }
    // The cloth may hide any of its colour, but a margin is kept to show the shapes' edges.
    :cloth_coloured(tracing) => {
      var remains = Remains(picture)
      _ = remains.peel(:cloth(tracing.opening.grown(max(catalogue.step / 2, 1)).outside()))
      remains.pin_field(tracing.colour)
      remains
    }
  }
}

fn unused_colour(picture: Picture) -> Colour {
  used = Set.of(picture.pixels)
  var colour: Colour = 0
  while used.has(colour) { colour += 1 }
  colour
}
