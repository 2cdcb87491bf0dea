// Finds the catalogue's best shape, and finds it again after each peel. Every shape takes part, but
// a batch is only counted while its bounds leave it a chance of beating the leader.
import masks
import ./band_sums
import ./bounds { Bounds, Estimate }
import ./catalogues { Batch, Block, Catalogue }
import ./channels { Paint }
import ./fits { Choice, Fit, lowest_score }
import ./pictures { Rect }
import ./remains { Loss, Remains }
import ./shape_codes { Kind }
import ./shapes { Span }
import ./tallies { Tallies }
import ./vectors { Lanes, lane_count, lanes_of }

// All that the contests read.
pub data Scene {
  catalogue: read Catalogue,
  remains: read Remains,
  tallies: read Tallies,
  field: Paint,
}

// Some contests among the same range of the catalogue's blocks. They're held together because they
// share the counts of seams.
pub type Bracket {
  blocks: Span,
  contests: List<Contest>,
  touched: List<u16>,  // for each block, a bit for each batch that the last peel may have changed
}

// Seeks the best shape in a range of paints.
type Contest {
  paints: Span,
  bounds: List<Bounds>,  // for each block
  leader: Choice? = none,
  leader_place: Place = Place { block: 0, lane: 0 },
  is_open: Bool = true,  // whether shapes that lost before might win now
  is_running: Bool = true,
  hope: F32,  // a score that the winner is expected to reach
  bar: F32,   // the hope or the leader's score, whichever is higher
}

// A batch in the bracket.
data Place { block: Size, lane: Size }

// An open contest first seeks only high scores, since those rule out the most. It lowers its hope
// until a shape meets it. These only affect the speed.
const first_hope: F32 = 256.0
const hope_after_a_fall: F32 = 0.8
const hope_after_a_miss: F32 = 0.6

pub fn Bracket.new(catalogue: Catalogue, blocks: Span, paint_ranges: [Span]) -> Bracket {
  contests = paint_ranges.map(paints => {
    hope = if catalogue.step == 1 { first_hope } else { lowest_score }
    bounds = catalogue.blocks[blocks.start..blocks.end].map(block => Bounds(block.size))
    Contest { paints, bounds, hope, bar: hope }
  })

  Bracket { blocks, contests, touched: List.filled(blocks.end - blocks.start, 0) }
}

// The winner of a contest, or none if no shape saves coats. It's only right after `decide`.
pub fn Bracket.winner(self, contest: Size) -> Choice? { @contests[contest].leader }

// A tie goes to the earlier paint, then to the earlier kind, and then to the lower rank.
pub fn beats(choice: Choice, rival: Choice?) -> Bool {
  other = rival else return true
  (score, other_score) = (choice.fit.score(), other.fit.score())
  if score != other_score { return score > other_score }
  (choice.paint, choice.code.kind, catalogues.rank(choice.code))
    < (other.paint, other.code.kind, catalogues.rank(other.code))
}

// Allows for a peel. `old_field` is the field from before it.
pub simd fn Bracket.take_loss(edit self, scene: Scene, loss: Loss, old_field: Paint) {
  blocks = scene.catalogue.blocks[@blocks.start..@blocks.end]
  var kind = -1, extent = loss.rect
  for at, block in blocks {
    if block.kind != kind {
      kind = block.kind
      extent = extent_for(block.kind, loss.rect, scene.tallies)
    }

    @touched[at] = batches_meeting(block, extent)
  }

  // A border crosses each row and each column at most four times, and a charge's only twice.
  girth = (loss.rect.right - loss.rect.left) + (loss.rect.bottom - loss.rect.top)
  for edit contest in @contests {
    is_single = contest.paints.end == contest.paints.start + 1
    strays = loss.pixels - (if is_single { loss.of_paint[contest.paints.start] } else { 0 })
    for at, touched in @touched {
      if touched == 0 { continue }
      cuts = min(loss.cuts, (if tallies.is_charge(blocks[at].kind) { 2 } else { 4 }) * girth)
      contest.bounds[at].loosen(touched, u16(cuts), u16(min(strays, 0xffff)))
    }

    contest.is_open = false
    if scene.field != old_field {
      if contest.has(old_field) {
        for edit bounds in contest.bounds { bounds.reweigh() }
      }

      if contest.has(old_field) or contest.has(scene.field) { contest.is_open = true }
    }
  }

  for number in 0..@contests.size { @review_leader(scene, number) }
}

fn Contest.has(self, paint: Paint) -> Bool { @paints.start <= paint < @paints.end }

// Gives a rectangle in the terms that a block of this kind uses.
fn extent_for(kind: Kind, rect: Rect, tallies: Tallies) -> Rect {
  if not band_sums.is_band(kind) { return rect }
  levels = tallies.bands.levels(kind, rect)
  Rect { ..rect, left: max(levels.start, 0), right: max(levels.end, 0) }
}

inline fn batches_meeting(block: Block, rect: Rect) -> u16 {
  (left, top, right, bottom) = (u16(rect.left), u16(rect.top), u16(rect.right), u16(rect.bottom))
  masks.bitmask_x16(k => {
    (max(block.lefts[k], left) < min(block.rights[k], right))
      & (max(block.tops[k], top) < min(block.bottoms[k], bottom))
  })
}

// If the leader's batch still has a shape that's as good, only the batches that the peel touched
// can have a better one. Otherwise the contest is open to all.
fn Bracket.review_leader(edit self, scene: Scene, number: Size) {
  edit contest = @contests[number]
  contest.is_running = scene.remains.has_layers_for(contest.paints)
  old_leader = contest.leader else return
  place = contest.leader_place
  if not contest.is_open and (@touched[place.block] >> place.lane) & 1 == 0 { return }

  (contest.leader, contest.bar) = (none, lowest_score)
  @weigh(scene, place, u32(1) << number)
  edit reviewed = @contests[number]
  if beats(old_leader, reviewed.leader) { reviewed.is_open = true }
  if reviewed.is_open {
    reviewed.hope = min(F32(old_leader.fit.score()) * hope_after_a_fall, first_hope)
    reviewed.bar = max(reviewed.bar, reviewed.hope)
  }
}

// Brings every contest to its end.
pub simd fn Bracket.decide(edit self, scene: Scene) {
  while @contests.any(contest => contest.is_running) {
    for block in 0..@touched.size { @weigh_contenders(scene, block) }
    for edit contest in @contests {
      if contest.is_running { contest.finish_round() }
    }
  }
}

inline fn Bracket.weigh_contenders(edit self, scene: Scene, block: Size) {
  var wanted: Lanes = [0; lane_count], any: u16 = 0
  for number, contest in @contests {
    if not contest.is_running or (not contest.is_open and @touched[block] == 0) { continue }
    var batches = contest.bounds[block].stale_contenders(contest.bar)
    if contest.is_open {
      batches |= contest.bounds[block].fresh_contenders(contest.bar)
    }

    wanted[number] = batches
    any |= batches
  }

  while any != 0 {
    lane = masks.first_set_bit(any)
    any &= any - 1
    bit = u16(1) << lane
    @weigh(scene, Place { block, lane }, masks.bitmask_x16(number => wanted[number] & bit != 0))
  }
}

fn Contest.finish_round(edit self) {
  reached = @leader.map(leader => bounds.bar_for(leader.fit.score())) else lowest_score
  if not @is_open or reached >= @hope {
    @is_running = false
  } else {
    @hope = max(@hope * hope_after_a_miss, reached)
    @bar = @hope
  }
}

const lane_numbers: Lanes = lanes_of(k => u16(k))

// Weighs a batch for the contests that have a bit in `entered`. Counting a charge is slow, so that
// goes a channel at a time, and stops once the rest couldn't take any shape to the bar.
simd fn Bracket.weigh(edit self, scene: Scene, place: Place, entered: u32) {
  Scene { catalogue, tallies: counter, .. } = scene
  kind = catalogue.blocks[@blocks.start + place.block].kind
  batch = catalogue.blocks[@blocks.start + place.block].batches[place.lane]
  var left = entered
  cuts = counter.count_batch(catalogue, kind, batch, channels.cuts)
  var estimate = Estimate {
    cuts,
    edges: cuts,
    strays: [0; lane_count],
    matches: cuts,
    figure_matches: cuts,
  }

  if tallies.is_charge(kind) {
    (area, perimeter) = (counter.charge_area(catalogue, kind, batch), 4 * batch.measures[2])
    estimate.edges = lanes_of(k => perimeter.saturating_sub(cuts[k]))
    estimate.matches = only_in(batch, [area; lane_count])
    estimate.figure_matches = estimate.matches
    left = @sift(place, left, estimate)
    if left == 0 { return }
  }

  estimate.edges = counter.count_batch(catalogue, kind, batch, channels.edges)
  if tallies.is_charge(kind) {
    left = @sift(place, left, estimate)
    if left == 0 { return }
  }

  pixels = only_in(batch, counter.count_batch(catalogue, kind, batch, channels.pixels))
  if catalogue.step == 1 or tallies.is_charge(kind) {
    (estimate.matches, estimate.figure_matches) = (pixels, pixels)
    left = @sift(place, left, estimate)
  }

  var unclaimed = pixels
  while left != 0 {
    edit contest = @contests[masks.first_set_bit(left)]
    left &= left - 1
    var summary = Estimate { ..estimate, matches: [0; lane_count], figure_matches: [0; lane_count] }
    for paint in contest.paints.start..contest.paints.end {
      if not scene.remains.is_worth_a_layer(paint) { continue }
      is_field = paint == scene.field
      channel = channels.of_paint(paint)
      var matches = unclaimed, is_needed = true
      if tallies.is_charge(kind) {
        nearby = counter.corners.count_squares(channel, tallies.square_of(batch))
        matches = lanes_of(k => min(nearby[k], unclaimed[k]))
        is_needed = in_paint(estimate, pixels, matches, is_field).contenders(contest.bar) != 0
      }

      if is_needed {
        matches = only_in(batch, counter.count_batch(catalogue, kind, batch, channel))
        unclaimed = lanes_of(k => unclaimed[k] -% matches[k])
        exact = in_paint(estimate, pixels, matches, is_field)
        contenders = exact.contenders(contest.bar)
        if contenders != 0 {
          contest.offer(scene, @blocks.start, place, paint, exact, contenders)
        }
      }

      summary.matches = lanes_of(k => max(summary.matches[k], matches[k]))
      if not is_field {
        summary.figure_matches = lanes_of(k => max(summary.figure_matches[k], matches[k]))
      }
    }

    summary.strays = lanes_of(k => pixels[k] -% summary.matches[k])
    contest.bounds[place.block].record(place.lane, summary)
  }
}

inline fn only_in(batch: Batch, counts: Lanes) -> Lanes {
  lanes_of(k => if lane_numbers[k] < batch.size { counts[k] } else { 0 })
}

inline fn in_paint(seams: Estimate, pixels: Lanes, matches: Lanes, is_field: Bool) -> Estimate {
  Estimate {
    ..seams,
    strays: lanes_of(k => pixels[k] -% matches[k]),
    matches,
    figure_matches: if is_field { [0; lane_count] } else { matches },
  }
}

// Returns the contests in which the batch still has a chance. The others keep the estimate.
inline fn Bracket.sift(edit self, place: Place, entered: u32, estimate: Estimate) -> u32 {
  var left = entered, unseen = entered
  while unseen != 0 {
    number = masks.first_set_bit(unseen)
    unseen &= unseen - 1
    edit contest = @contests[number]
    if estimate.contenders(contest.bar) != 0 { continue }
    contest.bounds[place.block].record(place.lane, estimate)
    left ^= u32(1) << number
  }

  left
}

fn Contest.offer(
  edit self,
  scene: Scene,
  first_block: Size,
  place: Place,
  paint: Paint,
  exact: Estimate,
  contenders: u16,
) {
  block = scene.catalogue.blocks[first_block + place.block]
  var unseen = contenders
  while unseen != 0 {
    k = masks.first_set_bit(unseen)
    unseen &= unseen - 1
    fit = Fit {
      matches: exact.matches[k],
      strays: exact.strays[k],
      edges: exact.edges[k],
      cuts: exact.cuts[k],
      is_field: paint == scene.field,
    }

    choice = Choice {
      code: scene.catalogue.code(block.kind, block.batches[place.lane], k),
      paint,
      fit,
    }

    if beats(choice, @leader) {
      (@leader, @leader_place) = (choice, place)
      @bar = max(@bar, bounds.bar_for(fit.score()))
    }
  }
}
