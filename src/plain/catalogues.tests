// The shapes that the search chooses from. They depend only on the frame, so one catalogue serves
// any number of pictures. A saved stack doesn't refer to it, so it's free to change.
import ./bitmasks { Mask, MaskIndex }
import ../pictures { Frame }
import ../shape_codes { Code, Kind }
import ../shapes { Band, Base, Hand, Outline, Pitch, Shape, Square }

// The kinds and the indexes number the shapes as their list does.
pub type Catalogue {
  pub readonly frame: Frame,
  pub readonly shapes: List<Shape>,
  pub readonly kinds: List<Kind>,
  pub readonly areas: MaskIndex,
  pub readonly borders: MaskIndex,
}

pub fn Catalogue.new(frame: Frame) -> Catalogue {
  shapes = shapes_for(frame)
  var areas = MaskIndex(), borders = MaskIndex()
  for shape in shapes {
    mask = Mask.of_shape(shape, frame)
    areas.add(mask)
    borders.add(mask.border())
  }

  kinds = shapes.map(shape => Code.of(shape).kind)
  Catalogue { frame, shapes, kinds, areas, borders }
}

// How many pixels apart the catalogue's measures are. Every place and size is tried in a small
// frame, but in a large one that would be millions of shapes.
pub fn grid_step(frame: Frame) -> Int { max(frame.width, frame.height).ceil_div(40) }

// The search settles a tie in favour of the earlier shape, so the plainer ones come first.
pub fn shapes_for(frame: Frame) -> List<Shape> {
  Frame { width, height } = frame
  step = grid_step(frame)
  shorter_side = min(width, height)
  var all = List<Shape>()

  for band in bands(height, step) { all.push(:fess(band)) }
  for band in bands(width, step) { all.push(:pale(band)) }
  for outline in outlines(height, step) { all.push(:surround(outline)) }
  for outline in outlines(height, step) {
    for thickness in step..=shorter_side / 5 by step { all.push(:bordure(outline, thickness)) }
  }

  for hand in Hand.all {
    for band in bands(2 * width, step) { all.push(:bend(hand, band)) }
  }

  places = squares(frame, step)
  for square in places {
    if suits_a_cross(square, frame) { all.push(:cross(square)) }
  }

  for thickness in 1..=width / 2 { all.push(:saltire(thickness)) }
  for pitch in Pitch.all {
    for band in bands(height, step) {
      all.push(:chevron(pitch, band))
      all.push(:chevron_reversed(pitch, band))
    }
  }

  for x in step..width by step {
    for y in step..height by step {
      all.push(:quarters(x, y))
      for hand in Hand.all { all.push(:canton(hand, x, y)) }
    }
  }

  // Any smaller, and a roundel would be a patch, and a lozenge would be a roundel.
  for square in places {
    if square.side >= 2 { all.push(:roundel(square)) }
    if square.side >= 3 { all.push(:lozenge(square)) }
  }

  all
}

// The grid's marks along a length, with both of its ends.
fn marks(length: Int, step: Int) -> List<Int> {
  List.filled_by(length.ceil_div(step), i => i * step) + [length]
}

fn bands(length: Int, step: Int) -> List<Band> {
  ends = marks(length, step)
  var all = List<Band>()
  for i, start in ends {
    for end in ends[i + 1..] { all.push(Band { start, thickness: end - start }) }
  }

  // These could lie between two marks.
  for thickness in 1..step {
    for start in 0..=length - thickness { all.push(Band { start, thickness }) }
  }

  all.sorted_by(band => (band.start, band.thickness))
}

fn outlines(height: Int, step: Int) -> List<Outline> {
  Base.all.flat_map(base => marks(height, step).map(shoulder => Outline { base, shoulder }))
}

fn squares(frame: Frame, step: Int) -> List<Square> {
  var all = List<Square>()
  for side in step..=min(frame.width, frame.height) by step {
    for top in 0..=frame.height - side by step {
      for left in 0..=frame.width - side by step { all.push(Square { left, top, side }) }
    }
  }

  all
}

// A cross's arms meet in the middle half of the frame, and are at most half as thick as the frame.
fn suits_a_cross(square: Square, frame: Frame) -> Bool {
  [(square.left, frame.width), (square.top, frame.height)].all(((start, length)) => {
    2 * square.side <= length and length <= 4 * start + 2 * square.side <= 3 * length
  })
}

test "a small frame has each shape once, at every place and size" {
  all = shapes_for(Frame { width: 32, height: 36 })
  expect Set.of(all).size == all.size
  expect all.count(shape => shape is :fess(_)) == 36 * 37 / 2
  expect all.count(shape => shape is :roundel(square) and square.side == 5) == 28 * 32
  expect all.has(:cross(Square { left: 9, top: 16, side: 4 }))
}

test "a larger frame has thousands of shapes, and not millions" {
  side = each(32, 40, 41, 100, 256)
  expect 5000 < shapes_for(Frame { width: side, height: side }).size < 100_000
}

test "the indexes number the shapes as the list does" {
  frame = Frame { width: 9, height: 5 }
  catalogue = Catalogue(frame)
  everything = Mask.of_shape(:fess(Band { start: 0, thickness: 5 }), frame)
  areas = catalogue.areas.overlaps(everything)
  for i, shape in catalogue.shapes { expect areas[i] == Mask.of_shape(shape, frame).count() }
}
