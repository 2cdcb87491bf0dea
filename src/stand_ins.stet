// Puts a stock shape in a bespoke one's place wherever it would do, and barry or paly in chequy's.
// A stock shape is one that needs no `--bespoke`. Those tried are fesses, pales, cantons, quarters
// and rims.
import ./needs { Need, Needs }
import ./pictures { Frame, Picture }
import ./rims
import ./shapes { Band, Base, Outline, Shape, Span }
import ./stacks { Layer, Stack }

// A stand-in changes what the other layers have to do, so this goes on until there are no more.
pub fn with_stand_ins(stack: Stack) -> Stack {
  claim result.paint() == stack.paint() and result.depth() <= stack.depth()
  claim result.patches == stack.patches

  picture = stack.paint()
  var best = copy stack
  loop {
    var has_changed = false
    for i in reverse 0..best.layers.size {
      best = with_stand_in(best, i, picture) else continue
      has_changed = true
    }

    if not has_changed { return best }
  }
}

// Returns none if layer i has to stay as it is. A bespoke one that does nothing is left out.
fn with_stand_in(stack: Stack, i: Size, picture: Picture) -> Stack? {
  require stack.frame == picture.frame, i < stack.layers.size

  claim if result is some(found) { found.paint() == picture and found.depth() <= stack.depth() }
  claim if result is some(found) { found.patches == stack.patches }

  if not stack.layers[i].shape.is_bespoke() { return none }
  var without = copy stack
  _ = without.layers.remove(i)
  if without.paint() == picture { return without }

  everywhere = Shape.fess(Band { start: 0, thickness: picture.frame.height })
  needs = needs_of(picture, without.paint(), with_shape(stack, i, everywhere).paint())
  for shape in proposals(needs, stack.layers[i].shape) {
    trial = with_shape(stack, i, shape)
    if trial.paint() == picture { return trial }
  }

  none
}

fn with_shape(stack: Stack, i: Size, shape: Shape) -> Stack {
  require i < stack.layers.size

  var changed = copy stack
  changed.layers[i] = Layer { shape, colour: stack.layers[i].colour }
  changed
}

// The other two pictures are what's painted if the layer covers nothing, and if it covers all.
fn needs_of(picture: Picture, without: Picture, flooded: Picture) -> Needs {
  Needs.of(picture.frame, (x, y) => {
    if without.pixel(x, y) != picture.pixel(x, y) { return :covered }
    if flooded.pixel(x, y) != picture.pixel(x, y) { :bare } else { :either }
  })
}

// If any shape of a kind meets the needs, then the one that's proposed for that kind does.
fn proposals(needs: Needs, bespoke: Shape) -> List<Shape> {
  transposed = needs.transposed()
  (covered, bare) = (extents(needs, :covered), extents(needs, :bare))
  var shapes = List<Shape>()
  if needs.band() is some(band) { shapes.push(:fess(band)) }
  if transposed.band() is some(band) { shapes.push(:pale(band)) }
  shapes.extend(cantons(covered, needs.frame.width))
  if quarters(covered, bare, needs.frame.width) is some(shape) { shapes.push(shape) }
  if rim(needs) is some(shape) { shapes.push(shape) }
  if bespoke is :pattern(:chequy(_, _)) {
    if needs.bars() is some(rows) { shapes.push(:pattern(:barry(rows))) }
    if transposed.bars() is some(columns) { shapes.push(:pattern(:paly(columns))) }
  }

  shapes
}

// For each row, the span from its first pixel with that need to its last. If there's none, the span
// starts at the row's end, and ends at its start.
fn extents(needs: Needs, need: Need) -> List<Span> {
  List.filled_by(needs.frame.height, y => Span {
    start: needs.rows[y].find(need) else needs.frame.width,
    end: needs.rows[y].find_last_where(other => other == need).map(x => x + 1) else 0,
  })
}

// The smallest canton on each side that covers enough.
fn cantons(covered: [Span], width: Size) -> List<Shape> {
  var start = width, end = 0, depth = 0
  for y, row in covered {
    if row.start < row.end {
      (start, end, depth) = (min(start, row.start), max(end, row.end), y + 1)
    }
  }

  [:canton(:dexter, end, depth), :canton(:sinister, width - start, depth)]
}

// Quarters are bare and then covered above their parting, and the other way round below it.
fn quarters(covered: [Span], bare: [Span], width: Size) -> Shape? {
  for top in 0..=covered.size {
    var earliest = 0, latest = width
    for y in 0..covered.size {
      (before, after) = if y < top { (bare[y], covered[y]) } else { (covered[y], bare[y]) }
      (earliest, latest) = (max(earliest, before.end), min(latest, after.start))
    }

    if earliest <= latest { return :quarters(earliest, top) }
  }

  none
}

// An outline's surround, or else the thinnest bordure. Either reaches in as far from each side.
fn rim(needs: Needs) -> Shape? {
  frame = needs.frame
  var least = List.filled(frame.height, 0), most = List.filled(frame.height, Int(frame.width))
  var thickest = min(frame.width, frame.height) / 2
  for y in 0..frame.height {
    for x, need in needs.rows[y] {
      margin = min(x, frame.width - 1 - x)
      if need == :covered { least[y] = max(least[y], margin + 1) }
      if need == :bare {
        most[y] = min(most[y], margin)
        thickest = min(thickest, min(margin, min(y, frame.height - 1 - y)))
      }
    }

    if least[y] > most[y] { return none }
  }

  for thickness in 0..=thickest {
    for shoulder in reverse 0..=frame.height {
      for base in Base.all {
        shape = rims.shape_of(Outline { base, shoulder }, thickness)
        if reaches_between(shape, frame, least, most) { return shape }
      }
    }
  }

  none
}

// Outlines differ most at the foot, so this starts there.
fn reaches_between(rim_shape: Shape, frame: Frame, least: [Int], most: [Int]) -> Bool {
  for y in reverse 0..frame.height {
    if not (least[y] <= rim_shape.spans(frame, y)[0].end <= most[y]) { return false }
  }

  true
}
