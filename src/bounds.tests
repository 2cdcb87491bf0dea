import random { Rng }
import ./estimates { bar_for }
import ./fits { Fit }

const slack = 2

fn any_count(edit rng: Rng) -> u16 { u16(rng.below([4, 30, 1000, 65_536][rng.below(4)])) }

fn any_fits(edit rng: Rng) -> List<Fit> {
  is_field = rng.chance(0.5)
  List.filled_by(rng.between(1, lane_count), _ => {
    (matches, strays) = (any_count(edit rng), any_count(edit rng))
    (edges, splits) = (any_count(edit rng) / 16, any_count(edit rng) / 16)
    Fit { matches, strays, edges, splits, is_field }
  })
}

fn estimate_of(batch: [Fit]) -> Estimate {
  Estimate {
    edges: lanes_of(k => batch.get(k)?.edges else 9),
    splits: lanes_of(k => batch.get(k)?.splits else 0),
    strays: lanes_of(k => batch.get(k)?.strays else 0),
    matches: lanes_of(k => batch.get(k)?.matches else 0),
    is_field: batch[0].is_field,
    slack,
  }
}

test "a fresh batch contends just if one of its shapes does" (seed: u32) {
  var rng = random.new(seed), bounds = Bounds(5)
  batch = any_fits(edit rng)
  bounds.record(3, estimate_of(batch))
  best = batch.filter(fit => fit.saves_coats(slack)).map(fit => fit.score()).max() else 0.0
  if best > 0.0 {
    expect bounds.fresh_contenders(bar_for(best)) == 0b1000
    expect estimate_of(batch).contenders(bar_for(best)) != 0
  }

  too_high = F32(best * 1.001 + 0.0001)
  expect bounds.fresh_contenders(too_high) == 0 and estimate_of(batch).contenders(too_high) == 0
  expect bounds.stale_contenders(too_high) == 0b1_0111
}

test "whatever the peels take, no shape that could win is passed over" (seed: u32) {
  var rng = random.new(seed), bounds = Bounds(1), batch = any_fits(edit rng)
  bounds.record(0, estimate_of(batch))
  for _ in 0..4 {
    (splits, strays) = (any_count(edit rng), any_count(edit rng))
    bounds.loosen(1, splits, strays)
    stops_being_field = batch[0].is_field and rng.chance(0.3)
    if stops_being_field { bounds.reweigh() }
    for edit fit in batch {
      fit.splits = fit.splits.saturating_sub(splits)
      fit.strays = fit.strays.saturating_sub(strays)
      if stops_being_field { fit.is_field = false }
      if fit.saves_coats(slack) { expect bounds.stale_contenders(bar_for(fit.score())) == 1 }
    }
  }
}

test "no shape that could win is passed over when its paint stops being the field's" (seed: u32) {
  var rng = random.new(seed), bounds = Bounds(1)
  batch = any_fits(edit rng).map(fit => Fit { ..fit, is_field: false })
  bounds.record(0, Estimate { ..estimate_of(batch), is_field: true })
  bounds.reweigh()
  for fit in batch.filter(fit => fit.saves_coats(slack)) {
    bar = bar_for(fit.score())
    expect (bounds.stale_contenders(bar) | bounds.fresh_contenders(bar)) == 1
  }
}
