test "folding keeps each pixel's distance from the middle" {
  (width, part) = (each(1..=7), each(Part.all))
  frame = Frame { width, height: 1 }
  distance = List.filled_by(width, x => max(x, width - 1 - x) - width / 2)
  is_beside = part is :seam_beside
  for end in 1..=width - Int(is_beside) {
    for start in 0..end {
      var expected = List<Int>(), folded = List<Run>()
      for x in start..end {
        if not is_beside { expected.push(distance[x]) }
        if is_beside and distance[x] != distance[x + 1] {
          expected.push(min(distance[x], distance[x + 1]))
        }
      }

      runs = [Run { y: 0, start: u16(start), end: u16(end) }]
      Change { channel: 0, part, runs, sign: gain }.fold(frame, edit folded)
      found = folded.flat_map(run => List.filled_by(run.end - run.start, i => run.start + i))
      expect found.sorted() == expected.sorted()
    }
  }
}
