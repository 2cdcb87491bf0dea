// Finds the best shape among those that are quick to count, and finds it again after each peel.
//
// A shortlist has the best shape of every batch that reaches its bar. After a peel, only the
// batches that were touched are counted again. If that leaves the list empty, the bar is lowered
// and they all are.
import hint
import masks
import ./band_sums { Marks }
import ./catalogues { Batch, Block }
import ./channels { Channel, Paint, max_paints }
import ./estimates { Estimate, only_in }
import ./fits { Choice, area_weight, edge_weight, least_burden, lowest_score }
import ./scenes { Scene }
import ./shapes { Span }
import ./tallies
import ./vectors { Lanes, lane_count, lanes_of }

// The shortlists for a range of the catalogue's blocks. On a grid there's one for each paint, and
// otherwise one serves them all.
pub type Shortlists {
  blocks: Span,
  lists: List<Shortlist>,
  touched: List<u16>,  // for each block, a bit for each batch
  marks: Marks,        // scratch space
}

type Shortlist { bar: F32, entries: List<Entry> = [], winner: Choice? = none }

data Entry { block: u16, lane: u16, score: F64, choice: Choice }

// A bit for each paint.
type Paints = u32

// These only affect the speed. A bar that's too low lets in many shapes, and one that's too high
// soon has to be lowered.
const first_small_bar: F32 = 200.0
const small_share_of_best: F32 = 0.5
const large_share_of_best: F32 = 0.8
const share_after_a_miss: F32 = 0.6

pub fn Shortlists.new(blocks: Span, scene: Scene) -> Shortlists {
  lists = if scene.catalogue.step == 1 {
    [Shortlist { bar: first_small_bar }].list()
  } else {
    List.filled(scene.tallies.paint_count, Shortlist { bar: lowest_score })
  }

  touched = List.filled(blocks.end - blocks.start, u16(0))
  Shortlists { blocks, lists, touched, marks: Marks() }
}

// The best shape on a list, or none if no shape saves coats. It's only right after `decide`.
pub fn Shortlists.winner(self, list: Size) -> Choice? { @lists[list].winner }

inline fn list_for(paint: Paint, scene: Scene) -> Size {
  if scene.catalogue.step == 1 { 0 } else { paint }
}

// This has to be called at first, and then after each peel.
pub fn Shortlists.decide(edit self, scene: Scene) {
  blocks = scene.catalogue.blocks[@blocks.start..@blocks.end]
  var live: Paints = 0, restarted: Paints = 0
  for paint in 0..scene.tallies.paint_count {
    if scene.remains.is_worth_a_layer(paint) { live |= u32(1) << paint }
    if scene.last_peel is none or scene.has_reweighed(paint) {
      restarted |= @paints_of(list_for(paint, scene), scene)
    }
  }

  scene.find_touched(blocks, edit @touched)
  for edit list in @lists {
    bar = F64(list.bar)
    list.entries.retain(entry => {
      (@touched[entry.block] >> entry.lane) & 1 == 0
        and (restarted >> entry.choice.paint) & 1 == 0
        and entry.score >= bar
    })
  }

  if live & ~restarted != 0 { @skim(scene, blocks, live & ~restarted) }
  loop {
    if live & restarted != 0 {
      for at, block in blocks { @touched[at] = u16((1 << block.size) - 1) }
      @skim(scene, blocks, live & restarted)
    }

    restarted = 0
    for number in 0..@lists.size {
      if not @lists[number].settle() { restarted |= @paints_of(number, scene) }
    }

    if restarted == 0 { return }
  }
}

fn Shortlists.paints_of(self, list: Size, scene: Scene) -> Paints {
  if scene.catalogue.step == 1 { (u32(1) << max_paints) - 1 } else { u32(1) << list }
}

// Picks the winner. If a shape that's not on the list might beat it, this lowers the bar, empties
// the list and returns false.
fn Shortlist.settle(edit self) -> Bool {
  var best = 0.0
  @winner = none
  for entry in @entries {
    if entry.score >= best and entry.choice.beats(@winner) {
      (@winner, best) = (entry.choice, entry.score)
    }
  }

  if estimates.bar_for(best) >= @bar or @bar == lowest_score { return true }
  @bar = if @bar < 2.0 { lowest_score } else { @bar * share_after_a_miss }
  @entries.clear()
  false
}

// Counts the touched batches, and enters the best of each in each of these paints.
fn Shortlists.skim(edit self, scene: Scene, blocks: [Block], paints: Paints) {
  var marked_kind = -1
  for at, block in blocks {
    if @touched[at] == 0 { continue }
    match block.kind {
      4 => @skim_crosses(scene, block, at, paints)
      12 | 13 => @skim_small_charges(scene, block, at, paints)
      14..=16 => @skim_corners(scene, block, at, paints)
      5 | 17..=22 => @skim_mirrors(scene, block, at, paints)
      else => {
        if block.kind != marked_kind {
          scene.tallies.bands.mark(block.kind, scene.catalogue.step, paints, edit @marks)
          marked_kind = block.kind
        }

        @skim_bands(scene, block, at, paints)
      }
    }
  }
}

simd fn Shortlists.skim_bands(edit self, scene: Scene, block: Block, at: Size, paints: Paints) {
  thinnest = scene.tallies.bands.thinnest_marked(block.kind)
  marks = @marks
  each_batch(block, @touched[at], (lane, batch) => {
    if batch.measures[1] < thinnest {
      weigh_slowly(edit @lists, scene, block, at, lane, paints)
    } else {
      (start, end) = (band_sums.Mark(batch.first_mark), band_sums.Mark(batch.slot))
      weigh(
        edit @lists,
        scene,
        block,
        at,
        lane,
        paints,
        channel => marks.count(channel, start, end),
      )
    }
  })
}

simd fn Shortlists.skim_crosses(edit self, scene: Scene, block: Block, at: Size, paints: Paints) {
  sums = scene.tallies.corners
  each_batch(block, @touched[at], (lane, batch) => {
    cross = sums.locate_cross(tallies.square_of(batch))
    weigh(
      edit @lists,
      scene,
      block,
      at,
      lane,
      paints,
      channel => sums.count_crosses(channel, cross),
    )
  })
}

simd fn Shortlists.skim_corners(edit self, scene: Scene, block: Block, at: Size, paints: Paints) {
  sums = scene.tallies.corners
  each_batch(block, @touched[at], (lane, batch) => {
    parts = sums.locate_parts(block.kind, batch.measures[0], batch.measures[1])
    weigh(edit @lists, scene, block, at, lane, paints, channel => sums.count_parts(channel, parts))
  })
}

simd fn Shortlists.skim_mirrors(edit self, scene: Scene, block: Block, at: Size, paints: Paints) {
  counts = scene.tallies.mirrors
  each_batch(block, @touched[at], (lane, batch) => {
    weigh(
      edit @lists,
      scene,
      block,
      at,
      lane,
      paints,
      channel => counts.count_lanes(channel, batch.slot),
    )
  })
}

// Most charges are ruled out by their seams, and most of the rest by how few pixels they have left.
simd fn Shortlists.skim_small_charges(
  edit self,
  scene: Scene,
  block: Block,
  at: Size,
  paints: Paints,
) {
  counter = scene.tallies
  bar = whole_bar(@lists[0].bar)
  each_batch(block, @touched[at], (lane, batch) => {
    seams = counter.count_small_seams(block.kind, batch)
    (cuts, edges) = (lanes_of(k => seams[k] & 0xff), lanes_of(k => seams[k] >> 8))
    area = [counter.charge_area(block.kind, batch); lane_count]
    if may_reach(bar, batch, area, edges, cuts)
        and may_reach(bar, batch, counter.count_small_pixels(block.kind, batch), edges, cuts) {
      weigh_slowly(edit @lists, scene, block, at, lane, paints)
    }
  })
}

inline fn each_batch(block: Block, wanted: u16, visit: fn(Size, Batch)) {
  var unseen = wanted
  while unseen != 0 {
    lane = unseen.trailing_zeros()
    unseen &= unseen - 1
    visit(lane, block.batches[lane])
  }
}

// A small frame's bar, rounded down.
inline fn whole_bar(bar: F32) -> u16 { u16(bar.to_int_clamped(0, 255)) }

// Whether a shape of the batch might reach the bar, if it had no strays. The counts have to be
// those of a small frame, where a merit fits in 16 bits.
inline fn may_reach(bar: u16, batch: Batch, pixels: Lanes, edges: Lanes, cuts: Lanes) -> Bool {
  reaching = masks.bitmask_x16(k => {
    merit = edge_weight *% edges[k] +% area_weight *% pixels[k]
    merit > (bar *% (least_burden +% min(cuts[k], 250))).saturating_sub(1)
  })

  u32(reaching) & ((u32(1) << batch.size) - 1) != 0
}

simd fn weigh_slowly(
  edit lists: [Shortlist],
  scene: Scene,
  block: Block,
  at: Size,
  lane: Size,
  paints: Paints,
) {
  weigh(edit lists, scene, block, at, lane, paints, channel => {
    scene.tallies.count_batch(scene.catalogue, block.kind, block.batches[lane], channel)
  })
}

inline fn weigh(
  edit lists: [Shortlist],
  scene: Scene,
  block: Block,
  at: Size,
  lane: Size,
  paints: Paints,
  count: fn(Channel) -> Lanes,
) {
  batch = block.batches[lane]
  (cuts, edges, pixels) = (count(channels.cuts), count(channels.edges), count(channels.pixels))
  is_small = scene.catalogue.step == 1
  if is_small and not may_reach(whole_bar(lists[0].bar), batch, pixels, edges, cuts) { return }

  var unseen = paints
  while unseen != 0 {
    paint = unseen.trailing_zeros()
    unseen &= unseen - 1
    matches = only_in(batch, count(channels.of_paint(paint)))
    strays = lanes_of(k => pixels[k] -% matches[k])
    estimate = Estimate { matches, strays, edges, cuts, is_field: paint == scene.field }
    if estimate.savers() == 0 { continue }
    edit list = lists[list_for(paint, scene)]
    contenders = estimate.contenders(list.bar)
    if contenders != 0 {
      list.enter(scene, block, at, lane, paint, estimate, contenders)
    }
  }
}

fn Shortlist.enter(
  edit self,
  scene: Scene,
  block: Block,
  at: Size,
  lane: Size,
  paint: Paint,
  estimate: Estimate,
  contenders: u16,
) {
  hint.no_inline()
  (k, fit) = estimate.best(contenders, catalogues.ranks_backward(block.kind))
  choice = Choice { code: scene.catalogue.code(block.kind, block.batches[lane], k), paint, fit }
  score = fit.score()
  @entries.push(Entry { block: u16(at), lane: u16(lane), score, choice })
  wanted = if scene.catalogue.step > 1 {
    F32(score) * large_share_of_best
  } else {
    F32(score) * small_share_of_best
  }

  if wanted > @bar and (scene.catalogue.step > 1 or wanted < first_small_bar) { @bar = wanted }
}
