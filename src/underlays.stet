// Guesses at a pattern that shows in only part of a picture, as in a chequy fess. A pattern fills
// the frame, so it goes straight on the field, and the search has to cover it everywhere else.
import ./colours { Colour }
import ./drapes { Opening }
import ./patterns { Pattern, Stripes }
import ./pictures { Frame, Line, Picture, Side }
import ./stacks { Layer }

pub data Underlay { field: Colour, pattern: Pattern, colour: Colour }

pub fn Underlay.layer(self) -> Layer { Layer { shape: :pattern(@pattern), colour: @colour } }

// How many of the likeliest pairs of colours are tried, and how many stripes each way for a pair.
const max_guesses = 3

// A seam between two colours, by the pixel on its right or below it.
data Change { x: Line, y: Line, is_beside: Bool, is_into_second: Bool }

// The two patterns that account for the most changes of colour in the opening. A fine pattern can
// account for a coarse one's changes and more, so the best isn't always right.
pub fn likeliest(picture: Picture, opening: Opening) -> List<Underlay> {
  Frame { width, height } = picture.frame
  var counts = Map<Underlay, Int>()
  for (first, second), changes in commonest_changes(picture, opening) {
    across = changes.filter(change => change.is_beside).map(change => (change.y, change.x))
    down = changes.filter(change => not change.is_beside).map(change => (change.x, change.y))
    all_rows = likely_stripes(down, height)
    for columns in likely_stripes(across, width) {
      for rows in all_rows {
        pattern = Pattern.chequy(columns, rows)
        for (field, colour) in [(first, second), (second, first)] {
          count = changes.count(change => change.suits(pattern, colour == second))
          if count > 0 { counts[Underlay { field, pattern, colour }] = count }
        }
      }
    }
  }

  commonest(counts, 2)
}

fn Change.suits(self, pattern: Pattern, is_second_painted: Bool) -> Bool {
  is_covered = pattern.covers(@x, @y)
  is_covered == (@is_into_second == is_second_painted)
    and is_covered != pattern.covers(@x - Int(@is_beside), @y - Int(not @is_beside))
}

// The changes between each of the pairs of colours that meet most often.
fn commonest_changes(picture: Picture, opening: Opening) -> Map<(Colour, Colour), List<Change>> {
  var by_pair = Map<(Colour, Colour), List<Change>>()
  for y, row in opening.rows {
    for x in row.start..row.end {
      for (from_x, from_y) in [(x - 1, y), (x, y - 1)] {
        if not opening.has(from_x, from_y) { continue }
        (from, to) = (picture.pixel(from_x, from_y), picture.pixel(x, y))
        if from == to { continue }
        change = Change { x, y, is_beside: from_y == y, is_into_second: from < to }
        by_pair.get_or_insert((min(from, to), max(from, to)), []).push(change)
      }
    }
  }

  ranked = by_pair.entry_list().sorted_by(entry => -entry.value.size)
  Map.of(ranked.first_items(max_guesses), entry => (entry.key, entry.value))
}

// Takes the row and column of each change along the rows, or the reverse. Each gap between two
// changes votes for the stripes that have it. No change at all, and just the commonest, are tried
// too.
fn likely_stripes(changes: [(Line, Line)], length: Side) -> List<Stripes> {
  var votes = Map<Stripes, Int>(), places = Map<Line, Int>()
  sorted = changes.sorted()
  for i, (line, at) in sorted {
    places.increment(at)
    if sorted.get(i - 1) is some((last_line, last)) and last_line == line {
      votes.increment(Stripes { breadth: at - last, first: (last - 1) % (at - last) + 1 })
    }
  }

  var found: List<Stripes> = [Stripes { breadth: length, first: length }]
  for at in commonest(places, 1) {
    found.push(Stripes { breadth: max(at, length - at), first: at })
  }

  found + commonest(votes, max_guesses)
}

pub fn commonest<T: Key + Copy>(counts: Map<T, Int>, limit: Size) -> List<T> {
  counts.entry_list().sorted_by(entry => -entry.value).first_items(limit).map(entry => entry.key)
}

// Gives all that shows of the underlay one colour, so that the search can take it for a field.
pub fn Underlay.flattened(self, picture: Picture, flat: Colour) -> Picture {
  Frame { width, height } = picture.frame
  beside = List.filled_by(width, x => neighbours(x, width, at => @pattern.is_odd_column(at)))
  above = List.filled_by(height, y => neighbours(y, height, at => @pattern.is_odd_row(at)))
  pixels = List.filled_by(picture.pixels.size, at => {
    (x, y) = (at % width, at / width)
    (own, other) = if @pattern.covers(x, y) { (@colour, @field) } else { (@field, @colour) }
    if picture.pixels[at] != own { return picture.pixels[at] }

    // A plain shape in one of the two colours agrees with half of the pieces. The next pieces tell.
    near =
      beside[x].map(column => picture.pixel(column, y)) + above[y].map(row => picture.pixel(x, row))
    alike = near.count(colour => colour == own)
    if alike == 0 or alike < near.count(colour => colour == other) { flat } else { own }
  })

  Picture { frame: picture.frame, pixels }
}

// The nearest row or column in the stripe on each side of this one's.
fn neighbours(at: Line, length: Side, is_odd: fn(Line) -> Bool) -> List<Line> {
  others = List.filled_by(length, line => is_odd(line) != is_odd(at))
  var found = List<Line>()
  if others[..at].find_last_where(is_other => is_other) is some(before) { found.push(before) }
  if others[at..].find(true) is some(distance) { found.push(at + distance) }
  found
}
