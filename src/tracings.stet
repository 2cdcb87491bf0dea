// Traces the cloths that a picture may have, for the bespoke search to try.
//
// A speck is a pixel with no neighbour of its colour. It needs its patch anyway, so it doesn't stop
// a cloth that plainly runs under it.
import ./bit_rows { Mask }
import ./colours { Colour }
import ./drapes { Drape, Opening }
import ./pictures { Frame, Line, Picture }
import ./stacks { Layer, Stack }
import ./underlays

// A cloth that goes in as far as its colour does.
pub data Tracing { colour: Colour, opening: Opening }

pub type Tracer { picture: read Picture, solid: Mask }

pub fn Tracer.new(picture: Picture) -> Tracer {
  Tracer { picture, solid: Mask.without_specks(picture) }
}

// The colours to try for the upper cloth, which covers both bottom corners. Each adds plans to the
// search, so only the two likeliest are taken.
pub fn Tracer.backdrops(self) -> List<Colour> {
  var colours = copy @corner_colours(0).first_items(2)
  colours.dedup()
  colours
}

// The colours to try for the lower cloth: the commonest of those just inside the upper one.
pub fn Tracer.linings(self, upper: Opening, limit: Size) -> List<Colour> {
  var counts = Map<Colour, Int>()
  for y, row in upper.rows {
    if row.start == row.end { continue }
    counts.increment(@picture.pixel(row.start, y))
    counts.increment(@picture.pixel(row.end - 1, y))
  }

  underlays.commonest(counts, limit)
}

pub fn Tracer.trace(self, outer: Opening, colour: Colour) -> Tracing {
  Tracing { colour, opening: outer.narrowed((x, y) => @can_cover(colour, x, y)) }
}

fn Tracer.can_cover(self, colour: Colour, x: Line, y: Line) -> Bool {
  if is_bottom_corner(@picture.frame, x, y) { return @corner_colours(x).has(colour) }
  row = @picture.row(y)
  row[x] == colour
    or (not @solid.has(x, y) and [x - 1, x + 1].all(side => (row.get(side) else colour) == colour))
}

// The colours that a cloth may have in the bottom corner of column x, the likeliest first. Under a
// speck, it may have the other corner's if that's no speck, or the next pixel's.
fn Tracer.corner_colours(self, x: Line) -> List<Colour> {
  (right, foot) = (@picture.frame.width - 1, @picture.frame.height - 1)
  row = @picture.row(foot)
  var colours: List<Colour> = [row[x]]
  if @solid.has(x, foot) { return colours }
  if @solid.has(right - x, foot) { colours.push(row[right - x]) }
  if row.get(if x == 0 { 1 } else { x - 1 }) is some(next) { colours.push(next) }
  colours
}

fn is_bottom_corner(frame: Frame, x: Line, y: Line) -> Bool {
  y == frame.height - 1 and (x == 0 or x == frame.width - 1)
}

// Returns the drape with this cloth under it, if the cloth may be cut as it's traced.
pub fn Tracing.hung_under(self, drape: Drape) -> Drape? {
  drape.over(@opening.bridged(drape.opening), @colour)
}

// For a cloth that left too little bare as it was traced. It's let out wherever the layers leave
// the field showing, and goes under the drape's cloths if that's enough.
pub fn Tracing.cloths_over(self, layers: [Layer], drape: Drape) -> List<Layer> {
  frame = @opening.frame
  under = Stack { frame, field: @colour, layers, patches: [] }.paint()
  opening = @opening.let_out((x, y) => {
    under.pixel(x, y) == @colour and drape.opening.has(x, y) and not is_bottom_corner(frame, x, y)
  })

  Tracing { ..self, opening }.hung_under(drape)?.cloths else drape.cloths
}
