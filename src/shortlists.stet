// Finds the best shape among those that are quick to count, and finds it again after each peel.
//
// A shortlist has the best shape of every batch that reaches its bar. After a peel, only the
// batches that were touched are counted again. If that leaves the list empty, the bar is lowered
// and they all are.
import ./band_sums { Marks }
import ./catalogues { Block }
import ./channels { Channel, Paint, max_paints }
import ./estimates { Estimate, only_in }
import ./fits { Choice, lowest_score }
import ./scenes { Scene }
import ./shape_codes { Kind }
import ./shapes { Span }
import ./sieves
import ./small_sums
import ./vectors { LaneBits, Lanes, bits_where, lane_count, lanes_of }

// The shortlists for a range of the catalogue's blocks. On a grid there's one for each paint, and
// otherwise one serves them all.
pub type Shortlists {
  blocks: Span,
  lists: List<Shortlist>,
  touched: List<LaneBits>,  // for each block, a bit for each batch
  marks: Marks,             // scratch space
}

type Shortlist { bar: F32, entries: List<Entry> = [], winner: Choice? = none }

data Entry { block: u16, lane: u16, score: F64, choice: Choice }

// A bit for each paint.
type Paints = u32

// These only affect the speed. A bar that's too low lets in many shapes, and one that's too high
// soon has to be lowered.
const first_small_bar: F32 = 200.0
const small_share_of_best: F32 = 0.75
const large_share_of_best: F32 = 0.8
const share_after_a_miss: F32 = 0.5
const bar_too_low_to_help: F32 = 45.0

// Each miss lowers a bar by a share, which takes even the highest F32 to the bottom in this many.
const max_rounds = 256

expect F64(F32.max_value()) * F64(share_after_a_miss).powi(max_rounds - 2)
  < F64(bar_too_low_to_help)

pub fn Shortlists.new(blocks: Span, scene: Scene) -> Shortlists {
  lists = if scene.catalogue.step == 1 {
    [Shortlist { bar: first_small_bar }].list()
  } else {
    List.filled(scene.tallies.paint_count, Shortlist { bar: lowest_score })
  }

  touched = List.filled(blocks.end - blocks.start, u32(0))
  Shortlists { blocks, lists, touched, marks: Marks() }
}

// The best shape on a list, or none if no shape saves coats. It's only right after `decide`.
pub fn Shortlists.winner(self, list: Size) -> Choice? { @lists[list].winner }

inline fn list_for(paint: Paint, scene: Scene) -> Size {
  if scene.catalogue.step == 1 { 0 } else { paint }
}

// This has to be called at first, and then after each peel.
pub fn Shortlists.decide(edit self, scene: Scene) {
  blocks = scene.catalogue.blocks[@blocks.start..@blocks.end]
  var live: Paints = 0, restarted: Paints = 0
  for paint in 0..scene.tallies.paint_count {
    if scene.remains.is_worth_a_layer(paint) { live |= u32(1) << paint }
    if scene.last_peel is none or scene.has_reweighed(paint) {
      restarted |= @paints_of(list_for(paint, scene), scene)
    }
  }

  scene.find_touched(blocks, edit @touched)
  for edit list in @lists {
    bar = F64(list.bar)
    list.entries.retain(entry => {
      (@touched[entry.block] >> entry.lane) & 1 == 0
        and (restarted >> entry.choice.paint) & 1 == 0
        and entry.score >= bar
    })
  }

  if live & ~restarted != 0 { @skim(scene, blocks, live & ~restarted) }
  for _ in 0..max_rounds {
    if live & restarted != 0 {
      for at, block in blocks { @touched[at] = vectors.first_lanes(block.size) }
      @skim(scene, blocks, live & restarted)
    }

    restarted = 0
    for number in 0..@lists.size {
      if not @lists[number].settle() { restarted |= @paints_of(number, scene) }
    }

    if restarted == 0 { return }
  }

  panic("a list settles once its bar is at the bottom")
}

fn Shortlists.paints_of(self, list: Size, scene: Scene) -> Paints {
  if scene.catalogue.step == 1 { (u32(1) << max_paints) - 1 } else { u32(1) << list }
}

// Picks the winner. If a shape that's not on the list might beat it, this lowers the bar, empties
// the list and returns false.
fn Shortlist.settle(edit self) -> Bool {
  var best = 0.0
  @winner = none
  for entry in @entries {
    if entry.score >= best and entry.choice.beats(@winner) {
      (@winner, best) = (entry.choice, entry.score)
    }
  }

  if estimates.bar_for(best) >= @bar or @bar == lowest_score { return true }
  @bar = if @bar < bar_too_low_to_help { lowest_score } else { @bar * share_after_a_miss }
  @entries.clear()
  false
}

// The batches of one block that are to be weighed, and the paints to weigh them in.
data Round { scene: read Scene, block: read Block, at: Size, batches: LaneBits, paints: Paints }

// Counts the touched batches, and enters the best of each in each of these paints.
fn Shortlists.skim(edit self, scene: Scene, blocks: [Block], paints: Paints) {
  var marked_kind: Kind? = none
  for at, block in blocks {
    var batches = @touched[at]
    if batches == 0 { continue }
    is_band = block.kind.is_band()
    if is_band and block.kind != marked_kind {
      scene.tallies.bands.mark(block.kind, scene.catalogue.step, paints, edit @marks)
      marked_kind = block.kind
    }

    if scene.catalogue.step == 1 {
      batches = sieves.sift(scene.tallies, @marks, block, batches, @lists[0].bar)
      if batches == 0 { continue }
    }

    round = Round { scene, block, at, batches, paints }
    match block.kind {
      :cross => weigh_crosses(edit @lists, round)
      :roundel | :lozenge => weigh_small_charges(edit @lists, round)
      :canton(_) | :quarters => weigh_corners(edit @lists, round)
      _ if is_band => weigh_bands(edit @lists, round, @marks)
      else => weigh_any(edit @lists, round)
    }
  }
}

simd fn weigh_bands(edit lists: [Shortlist], round: Round, marks: Marks) {
  Scene { catalogue, tallies: counter, .. } = round.scene
  thinnest = max(counter.bands.thinnest_marked(round.block.kind), catalogue.step)
  var too_thin: LaneBits = 0
  round.block.each(round.batches, (lane, batch) => {
    if batch.measures[1] < thinnest {
      too_thin |= u32(1) << lane
    } else {
      weigh(
        edit lists,
        round,
        lane,
        channel => marks.count(channel, batch.marks[0], batch.marks[1]),
      )
    }
  })

  if too_thin != 0 { weigh_any(edit lists, Round { ..round, batches: too_thin }) }
}

simd fn weigh_crosses(edit lists: [Shortlist], round: Round) {
  counter = round.scene.tallies
  round.block.each(round.batches, (lane, batch) => {
    cross = counter.cross_at(batch)
    weigh(edit lists, round, lane, channel => counter.corners.pair(channel).count_crosses(cross))
  })
}

simd fn weigh_corners(edit lists: [Shortlist], round: Round) {
  counter = round.scene.tallies
  round.block.each(round.batches, (lane, batch) => {
    parts = counter.parts_at(round.block.kind, batch)
    weigh(edit lists, round, lane, channel => counter.corners.pair(channel).count_parts(parts))
  })
}

simd fn weigh_small_charges(edit lists: [Shortlist], round: Round) {
  counter = round.scene.tallies
  round.block.each(round.batches, (lane, batch) => {
    (seams, pixels, stencil) = counter.small_charge_tables(round.block.kind, batch)
    origin = counter.corners.point(batch.measures[0], batch.measures[1])
    packed = seams.count_charges(stencil, origin)
    weigh(edit lists, round, lane, channel => match channel {
      channels.splits => small_sums.splits_in(packed)
      channels.edges => small_sums.edges_in(packed)
      channels.pixels => pixels.count_charges(stencil, origin)
      else => counter.count_charges(round.block.kind, batch, channel)
    })
  })
}

simd fn weigh_any(edit lists: [Shortlist], round: Round) {
  Scene { catalogue, tallies: counter, .. } = round.scene
  round.block.each(round.batches, (lane, batch) => {
    weigh(
      edit lists,
      round,
      lane,
      channel => counter.count_batch(catalogue, round.block.kind, batch, channel),
    )
  })
}

inline fn weigh(edit lists: [Shortlist], round: Round, lane: Size, count: fn(Channel) -> Lanes) {
  batch = round.block.batches[lane]
  (splits, edges, pixels) = (count(channels.splits), count(channels.edges), count(channels.pixels))
  var unseen = round.paints, claimed = [u16(0); lane_count]
  while unseen != 0 {
    paint = unseen.trailing_zeros()
    unseen &= unseen - 1
    matches = only_in(batch, count(channels.of_paint(paint)))
    strays = lanes_of(k => pixels[k] -% matches[k])
    estimate = Estimate {
      matches,
      strays,
      edges,
      splits,
      is_field: paint == round.scene.field,
      slack: round.scene.catalogue.slack(),
    }

    if estimate.savers() != 0 {
      edit list = lists[list_for(paint, round.scene)]
      contenders = estimate.contenders(list.bar)
      if contenders != 0 { list.enter(round, lane, paint, copy estimate, contenders) }
    }

    // A shape only saves coats in a paint that has most of its pixels.
    claimed = lanes_of(k => claimed[k] +% matches[k])
    open = bits_where(k => (pixels[k] -% claimed[k]).saturating_sub(claimed[k]) > 1)
    if open.trailing_zeros() >= batch.size { return }
  }
}

fn Shortlist.enter(
  edit self,
  round: Round,
  lane: Size,
  paint: Paint,
  estimate: Estimate,
  contenders: LaneBits,
) {
  Round { scene, block, at, .. } = round
  (k, fit) = estimate.best(contenders, catalogues.ranks_backward(block.kind))
  choice = Choice { code: scene.catalogue.code(block.kind, block.batches[lane], k), paint, fit }
  score = fit.score()
  @entries.push(Entry { block: u16(at), lane: u16(lane), score, choice })
  wanted = if scene.catalogue.step > 1 {
    F32(score) * large_share_of_best
  } else {
    F32(score) * small_share_of_best
  }

  if wanted > @bar and (scene.catalogue.step > 1 or wanted < first_small_bar) { @bar = wanted }
}
