import random
import ./samples { Blots }
import ./scatters { Scatter }
import ./shape_codes { Code }
import ./shapes { Shape }

const band_kinds: List<Kind> = kinds.filter(kind => kind.is_band())

expect band_kinds.size == 10

fn band(kind: Kind, start: Size, end: Size) -> Shape {
  Code { kind, measures: [start, end - start, 0] }.shape()
}

fn scatter_into(edit sums: BandSums, edit rng: random.Rng) -> Scatter {
  frame = sums.frame
  Scatter(edit rng, frame, change => {
    var folded = List<Run>()
    change.fold(frame, edit folded)
    sums.apply(change, folded)
  })
}

test "a band's levels give the same counts as its pixels" (blots: Blots) {
  var rng = random.new(blots.seed), sums = BandSums(blots.frame(), 1)
  scatter = scatter_into(edit sums, edit rng)
  for kind in band_kinds {
    [start, thickness, _] = samples.any_code(edit rng, kind, sums.frame).measures
    counts = channels.Counts.of(0, channel => sums.count(kind, channel, start, start + thickness))
    expect counts == scatter.counts(band(kind, start, start + thickness))
  }
}

test "each lane starts a step later, even where a seam can leap a whole band" {
  (frame, step) = (Frame { width: each(4, 17), height: each(5, 8) }, each(1, 3))
  var rng = random.new(step), sums = BandSums(frame, 1), marks = Marks()
  scatter = scatter_into(edit sums, edit rng)
  for kind in band_kinds {
    sums.mark(kind, step, 1, edit marks)
    last = length(kind, frame).ceil_div(step)
    for steps in 1..=last {
      (channel, thickness) = (rng.below(4), steps * step)
      lanes = sums.count_lanes(kind, channel, 0, thickness, step)
      for k in 0..min(last - steps + 1, lane_count) {
        expect lanes[k] == scatter.count(band(kind, k * step, k * step + thickness), channel)
        if thickness >= sums.thinnest_marked(kind) {
          expect marks.count(channel, 0, u8(steps))[k] == lanes[k]
        }
      }
    }
  }
}

test "a rectangle's levels are those of the bands that meet it" (blots: Blots) {
  frame = blots.frame()
  var rng = random.new(blots.seed)
  (left, top) = (rng.below(frame.width), rng.below(frame.height))
  (right, bottom) = (rng.between(left + 1, frame.width), rng.between(top + 1, frame.height))
  kind = band_kinds[rng.below(band_kinds.size)]
  levels = BandSums(frame, 0).levels(kind, Rect { left, top, right, bottom })
  for level in 0..length(kind, frame) {
    for y in top..bottom {
      spans = band(kind, level, level + 1).spans(frame, y)
      meets = spans.any(span => max(span.start, left) < min(span.end, right))
      expect not meets or levels.start <= level < levels.end
    }
  }
}

test "a band is counted exactly where the sums of seams wrap" {
  frame = Frame { width: 256, height: 256 }
  var sums = BandSums(frame, 0)
  for part in [Part.seam_beside, Part.seam_below] {
    (width, height) = if part is :seam_beside { (255, 256) } else { (256, 255) }
    runs = List.filled_by(height, y => Run { y: u16(y), start: 0, end: u16(width) })
    sums.apply(Change { channel: channels.splits, part, runs, sign: channels.gain }, [])
  }

  // Each side of this bend is a staircase, of 199 steps and of 212.
  expect sums.count(:bend(:dexter), channels.splits, 200, 300) == 2 * 199 + 2 * 212
  var marks = Marks()
  sums.mark(:bend(:dexter), 10, 0, edit marks)
  expect marks.count(channels.splits, 20, 10)[0] == 2 * 199 + 2 * 212
}
