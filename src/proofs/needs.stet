part of needs

spec fn Needs.suit_band(self, band: Band) -> Bool {
  every y in 0..@frame.height {
    every x in 0..@frame.width {
      @rows[y][x].allows(band.start <= y < band.start + band.thickness)
    }
  }
}

spec fn Needs.suit(self, columns: Stripes, rows: Stripes) -> Bool {
  every y in 0..@frame.height {
    every x in 0..@frame.width { @rows[y][x].allows(columns.is_odd(x) != rows.is_odd(y)) }
  }
}

const unchanging = Stripes { breadth: 256, first: 256 }

spec fn columns_of(pattern: Pattern) -> Stripes {
  match pattern {
    :barry(_) => unchanging
    :paly(columns) | :chequy(columns, _) => columns
  }
}

spec fn rows_of(pattern: Pattern) -> Stripes {
  match pattern {
    :paly(_) => unchanging
    :barry(rows) | :chequy(_, rows) => rows
  }
}

proof fn any_pattern_is_chequy(needs: Needs, pattern: Pattern) {
  require needs.are_met_by(:pattern(pattern))

  claim needs.suit(columns_of(pattern), rows_of(pattern))
}

// Stripes

spec fn is_listed(stripes: Stripes, length: Side) -> Bool {
  Stripes { breadth, first } = stripes
  breadth <= length and (first == breadth or first + breadth <= length)
}

// The listed stripes that divide a length in the same way.
spec fn listed_like(stripes: Stripes, length: Side) -> Stripes {
  opaque

  claim is_listed(result, length)
  claim every at in 0..length { result.is_odd(at) == stripes.is_odd(at) }

  Stripes { breadth, first } = stripes
  if first >= length { return Stripes { breadth: length, first: length } }
  if first + breadth <= length { return stripes }
  Stripes { breadth: max(first, length - first), first }
}

spec fn Needs.has_seam(self, seam: Seam) -> Bool {
  seam.above < @frame.height and seam.below < @frame.height and any x in 0..@frame.width {
    is_pair(@rows[seam.above][x], @rows[seam.below][x], seam.changes)
  }
}

// In each column, the needs that matter differ just where the stripes do.
spec fn Needs.change_with(self, rows: Stripes) -> Bool {
  every seam: Seam {
    if @has_seam(seam) {
      (rows.is_odd(seam.above) != rows.is_odd(seam.below)) == seam.changes
    }
  }
}

proof fn checks_change_with_their_stripes(
  needs: Needs,
  transposed: Needs,
  columns: Stripes,
  rows: Stripes,
) {
  require needs.suit(columns, rows)
  require transposed.frame == Frame { width: needs.frame.height, height: needs.frame.width }
  require every y in 0..needs.frame.height {
    every x in 0..needs.frame.width { transposed.rows[x][y] == needs.rows[y][x] }
  }

  claim needs.change_with(rows) and transposed.change_with(columns)
}

// Samples

spec fn Needs.has_sample(self, sample: Sample) -> Bool {
  sample.x < @frame.width
    and sample.y < @frame.height
    and @rows[sample.y][sample.x] != :either
    and sample.is_covered == (@rows[sample.y][sample.x] == :covered)
}

spec fn Needs.is_row_sampled(self, y: Line, samples: [Sample]) -> Bool {
  require y < @frame.height

  (any sample in samples { sample.y == y }) or every need in @rows[y] { need == :either }
}

spec fn Needs.are_sampled_by(self, samples: [Sample]) -> Bool {
  (every sample in samples { @has_sample(sample) })
    and every y in 0..@frame.height { @is_row_sampled(y, samples) }
}

proof fn samples_settle_the_rows(
  needs: Needs,
  samples: [Sample],
  columns: Stripes,
  rows: Stripes,
  others: Stripes,
) {
  require needs.are_sampled_by(samples), needs.suit(columns, rows)
  require every sample in samples { others.is_odd(sample.y) == rows.is_odd(sample.y) }

  claim needs.suit(columns, others)
}
