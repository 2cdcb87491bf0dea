import random
import ./samples

test "a pattern is found, however much of it is hidden" (seed: u32) {
  var rng = random.new(seed)
  frame = Frame { width: rng.between(1, 30), height: rng.between(1, 30) }
  rows = samples.any_stripes(edit rng, frame.height)
  pattern = Pattern.chequy(samples.any_stripes(edit rng, frame.width), rows)

  // Each row shows one stretch, which may be nowhere near the last.
  starts = List.filled_by(frame.height, _ => rng.below(frame.width))
  length = rng.between(1, frame.width)
  needs = Needs.of(frame, (x, y) => {
    if not (starts[y] <= x < starts[y] + length) { return :either }
    if pattern.covers(x, y) { :covered } else { :bare }
  })

  (columns, found_rows) = needs.checks() else panic("there's a pattern")
  found = Pattern.chequy(columns, found_rows)
  for y in 0..frame.height {
    for x in 0..frame.width {
      expect needs.rows[y][x] == :either or found.covers(x, y) == pattern.covers(x, y)
    }
  }
}

test "every way to divide a length is listed once" {
  length = each(1..=12)
  var ways = Set<List<Bool>>()
  for breadth in 1..=20 {
    for first in 1..=breadth {
      _ = ways.add(List.filled_by(length, at => Stripes { breadth, first }.is_odd(at)))
    }
  }

  listed = all_stripes(length).map(stripes => List.filled_by(length, at => stripes.is_odd(at)))
  expect Set.of(listed) == ways and listed.size == ways.size
}
