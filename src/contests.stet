// Finds the best roundel or lozenge in each paint of a large frame, and finds it again after each
// peel. Those are slow to count, so a batch is only counted while its bounds leave it a chance of
// beating the leader.
import ./bounds { Bounds }
import ./catalogues { Block }
import ./channels { Channel, Paint, max_paints }
import ./estimates { Estimate, only_in }
import ./fits { Choice, lowest_score }
import ./scenes { Peel, Scene }
import ./shapes { Span }
import ./vectors { LaneBits, Lanes, lane_count, lanes_of }

// A contest for each paint, among a range of the catalogue's blocks.
pub type Bracket {
  blocks: Span,
  contests: List<Contest>,
  touched: List<LaneBits>,  // for each block, a bit for each batch
}

type Contest {
  bounds: List<Bounds>,  // for each block
  leader: Choice? = none,
  leader_place: Place = Place { block: 0, lane: 0 },
  is_open: Bool = true,  // whether shapes that lost before might win now
  is_running: Bool = true,
  hope: F32 = lowest_score,  // a score that the winner is expected to reach
  bar: F32 = lowest_score,   // the hope or the leader's score, whichever is higher
}

// For each paint, the batches of a block that have to be weighed.
type Wanted = [LaneBits; max_paints]

// A batch in the bracket.
data Place { block: Size, lane: Size }

// When its leader falls, a contest first seeks only high scores, since those rule out the most. It
// lowers its hope until a shape meets it. These only affect the speed.
const highest_hope: F32 = 256.0
const hope_after_a_fall: F32 = 0.8
const hope_after_a_miss: F32 = 0.6

// This many misses take the highest hope to the bottom.
const max_rounds = 256

expect F64(highest_hope) * F64(hope_after_a_miss).powi(max_rounds - 2) < F64(lowest_score)

pub fn Bracket.new(blocks: Span, scene: Scene) -> Bracket {
  contests = List.filled_by(scene.tallies.paint_count, _ => Contest {
    bounds: scene.catalogue.blocks[blocks.start..blocks.end].map(block => Bounds(block.size)),
  })

  Bracket { blocks, contests, touched: List.filled(blocks.end - blocks.start, 0) }
}

// The best shape in a paint, or none if no shape saves coats. It's only right after `decide`.
pub fn Bracket.winner(self, paint: Paint) -> Choice? { @contests[paint].leader }

// This has to be called at first, and then after each peel.
pub simd fn Bracket.decide(edit self, scene: Scene) {
  blocks = scene.catalogue.blocks[@blocks.start..@blocks.end]
  scene.find_touched(blocks, edit @touched)
  for paint, edit contest in @contests {
    contest.is_running = scene.remains.is_worth_a_layer(paint)
    if not contest.is_running { contest.leader = none }
    if contest.is_running and scene.last_peel is some(peel) {
      contest.loosen(paint, peel, scene, @touched)
    }
  }

  for paint in 0..@contests.size { @review_leader(scene, blocks, paint) }
  for _ in 0..max_rounds {
    if not @contests.any(contest => contest.is_running) { return }
    for at, block in blocks {
      var wanted: Wanted = [0; max_paints], any: LaneBits = 0
      for paint, contest in @contests {
        if not contest.is_running or (not contest.is_open and @touched[at] == 0) { continue }
        wanted[paint] = contest.bounds[at].stale_contenders(contest.bar)
        if contest.is_open {
          wanted[paint] |= contest.bounds[at].fresh_contenders(contest.bar)
        }

        any |= wanted[paint]
      }

      if any != 0 { @weigh(scene, block, at, wanted) }
    }

    for edit contest in @contests {
      if contest.is_running { contest.finish_round() }
    }
  }

  panic("a contest ends once its hope is at the bottom")
}

inline fn Contest.loosen(edit self, paint: Paint, peel: Peel, scene: Scene, touched: [LaneBits]) {
  // A charge's border crosses each row and each column at most twice.
  rect = peel.loss.rect
  splits = u16(min(peel.loss.splits, 2 * (rect.right - rect.left + rect.bottom - rect.top)))
  strays = u16(min(peel.loss.pixels - peel.loss.of_paint[paint], 0xffff))
  for at, batches in touched {
    if batches != 0 { @bounds[at].loosen(batches, splits, strays) }
  }

  @is_open = scene.has_reweighed(paint)
  if @is_open and paint == peel.old_field {
    for edit bounds in @bounds { bounds.reweigh() }
  }
}

// If the leader's batch still has a shape that's as good, only the batches that the peel touched
// can have a better one. Otherwise the contest is open to all.
fn Bracket.review_leader(edit self, scene: Scene, blocks: [Block], paint: Paint) {
  old_leader = @contests[paint].leader else return
  Place { block, lane } = @contests[paint].leader_place
  if not @contests[paint].is_open and (@touched[block] >> lane) & 1 == 0 { return }

  (@contests[paint].leader, @contests[paint].bar) = (none, lowest_score)
  var wanted: Wanted = [0; max_paints]
  wanted[paint] = u32(1) << lane
  @weigh(scene, blocks[block], block, wanted)
  edit contest = @contests[paint]
  if old_leader.beats(contest.leader) { contest.is_open = true }
  if contest.is_open {
    contest.hope = min(F32(old_leader.fit.score()) * hope_after_a_fall, highest_hope)
    contest.bar = max(contest.bar, contest.hope)
  }
}

fn Contest.finish_round(edit self) {
  reached = @leader.map(leader => estimates.bar_for(leader.fit.score())) else lowest_score
  if not @is_open or reached >= @hope {
    @is_running = false
  } else {
    @hope = max(@hope * hope_after_a_miss, reached)
    @bar = @hope
  }
}

// Weighs the batches of a block that each paint wants. It counts one channel at a time for all of
// them, as neighbouring batches read the same parts of a table.
simd fn Bracket.weigh(edit self, scene: Scene, block: Block, at: Size, wanted: Wanted) {
  var any: LaneBits = 0
  for batches in wanted { any |= batches }
  var splits = [[u16(0); lane_count]; lane_count], edges = copy splits, pixels = copy splits
  count_all(scene, block, any, channels.splits, edit splits)
  count_all(scene, block, any, channels.edges, edit edges)
  count_all(scene, block, any, channels.pixels, edit pixels)

  var unclaimed = copy pixels
  for paint, edit contest in @contests {
    channel = channels.of_paint(paint)
    var unseen = wanted[paint]
    while unseen != 0 {
      lane = unseen.trailing_zeros()
      unseen &= unseen - 1
      batch = block.batches[lane]

      // What the paint has in a charge's square often rules the charge out.
      nearby = scene.tallies.corners.pair(channel).count_squares(scene.tallies.cross_at(batch))
      most = only_in(batch, lanes_of(k => min(nearby[k], unclaimed[lane][k])))
      var estimate = Estimate {
        matches: most,
        strays: lanes_of(k => pixels[lane][k] -% most[k]),
        edges: edges[lane],
        splits: splits[lane],
        is_field: paint == scene.field,
        slack: scene.catalogue.slack(),
      }

      if estimate.contenders(contest.bar) != 0 {
        estimate.matches = only_in(batch, scene.tallies.count_charges(block.kind, batch, channel))
        estimate.strays = lanes_of(k => pixels[lane][k] -% estimate.matches[k])
        unclaimed[lane] = lanes_of(k => unclaimed[lane][k] -% estimate.matches[k])
        contenders = estimate.contenders(contest.bar)
        if contenders != 0 {
          contest.offer(scene, block, Place { block: at, lane }, paint, estimate, contenders)
        }
      }

      contest.bounds[at].record(lane, estimate)
    }
  }
}

inline fn count_all(
  scene: Scene,
  block: Block,
  wanted: LaneBits,
  channel: Channel,
  edit counts: [Lanes; lane_count],
) {
  var unseen = wanted
  while unseen != 0 {
    lane = unseen.trailing_zeros()
    unseen &= unseen - 1
    counts[lane] = scene.tallies.count_charges(block.kind, block.batches[lane], channel)
  }
}

fn Contest.offer(
  edit self,
  scene: Scene,
  block: Block,
  place: Place,
  paint: Paint,
  exact: Estimate,
  contenders: LaneBits,
) {
  (k, fit) = exact.best(contenders, false)
  choice = Choice {
    code: scene.catalogue.code(block.kind, block.batches[place.lane], k),
    paint,
    fit,
  }

  if choice.beats(@leader) {
    (@leader, @leader_place) = (choice, place)
    @bar = max(@bar, estimates.bar_for(fit.score()))
  }
}
