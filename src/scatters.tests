// Random pixels and seams for testing the ways of counting them, and a plain way to compare with.
import random { Rng }
import ./bit_rows { Part, Run }
import ./channels { Change, Channel, Counts }
import ./pictures { Frame }
import ./shapes { Shape }

data Strand { channel: Channel, part: Part, run: Run }

// It has one paint.
pub type Scatter { frame: Frame, strands: List<Strand> }

// Reports all that it gains to `apply`, and then the loss of some of it.
pub fn Scatter.new(edit rng: Rng, frame: Frame, apply: fn(Change)) -> Scatter {
  var strands = List<Strand>()
  for channel in 0..=channels.of_paint(0) {
    for part in Part.all {
      if channels.is_of_seams(channel) == (part is :pixel) { continue }
      runs = any_runs(edit rng, frame, part)
      if runs.is_empty() { continue }
      apply(Change { channel, part, runs, sign: channels.gain })
      start = rng.below(runs.size)
      end = min(start + rng.between(1, 5), runs.size)
      apply(Change { channel, part, runs: runs[start..end], sign: channels.loss })
      for run in runs[..start] + runs[end..] { strands.push(Strand { channel, part, run }) }
    }
  }

  Scatter { frame, strands }
}

fn any_runs(edit rng: Rng, frame: Frame, part: Part) -> List<Run> {
  width = frame.width - Int(part is :seam_beside)
  var runs = List<Run>()
  for y in 0..frame.height - Int(part is :seam_below) {
    var start = rng.below(3)
    while start < width {
      end = rng.between(start + 1, width)
      runs.push(Run { y: u16(y), start: u16(start), end: u16(end) })
      start = end + rng.below(4)
    }
  }

  runs
}

// Counts a pixel at a time.
pub fn Scatter.count(self, shape: Shape, channel: Channel) -> u16 {
  rows = List.filled_by(@frame.height, y => shape.spans(@frame, y))
  var count: u16 = 0
  for Strand { channel: its_channel, part, run } in @strands {
    if its_channel != channel { continue }
    for x in run.start..run.end {
      is_in = rows[run.y].any(span => span.start <= x < span.end)
      count += u16(match part {
        :pixel => is_in
        :seam_beside => is_in != rows[run.y].any(span => span.start <= x + 1 < span.end)
        :seam_below => is_in != rows[run.y + 1].any(span => span.start <= x < span.end)
      })
    }
  }

  count
}

pub fn Scatter.counts(self, shape: Shape) -> Counts {
  Counts.of(0, channel => @count(shape, channel))
}
