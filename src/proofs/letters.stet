part of letters

spec fn as_lines(rows: [List<u8>]) -> [u8] {
  last = rows.last() else return []
  as_lines(rows[..rows.size - 1]) + last + ['\n']
}

spec fn is_letters(row: [u8]) -> Bool {
  row.size > 0 and every letter in row { letter is '.' | 'a'..='z' }
}

proof fn lines_split_into_their_rows(rows: [List<u8>]) {
  require rows.size > 0, every row in rows { is_letters(row) }
  require as_lines(rows).size <= Size.max_items()

  claim rows_of(as_lines(rows)).size == rows.size
  claim every y, row in rows { rows_of(as_lines(rows))[y] == row }
  claim not as_lines(rows).starts_with("P")

  unended = as_lines(rows[..rows.size - 1]) + rows[rows.size - 1]
  unended_lines_split(rows)
  prove as_lines(rows).trim_end() == unended
  prove every row in rows { row.trim_end() == row }
}

proof fn unended_lines_split(rows: [List<u8>]) {
  require rows.size > 0, every row in rows { is_letters(row) }
  decreases rows.size

  spec unended = as_lines(rows[..rows.size - 1]) + rows[rows.size - 1]
  claim unended.parts('\n').size == rows.size
  claim every y, row in rows { unended.parts('\n')[y] == row }
  claim unended[0] == rows[0][0]

  earlier = rows[..rows.size - 1]
  if earlier.size > 0 { unended_lines_split(earlier) }
}

proof fn a_file_depicts_one_picture(file: [u8], a: Picture, b: Picture) {
  claim if depicts(file, a) and depicts(file, b) { a == b }

  if depicts(file, a) and depicts(file, b) {
    prove every at in 0..a.pixels.size { a.pixels[at] == b.pixels[at] } by {
      (x, y) = (at % a.frame.width, at / a.frame.width)
      prove spells(rows_of(file)[y], a.row(y)) and spells(rows_of(file)[y], b.row(y))
    }
  }
}
