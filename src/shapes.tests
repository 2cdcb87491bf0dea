import ./cuts { Reach }
import ./patterns { Stripes }
import ./shape_codes { Code, Kind }

// Draws the shapes side by side.
fn sketch(width: pictures.Side, height: pictures.Side, shapes: [Shape]) -> Text {
  frame = Frame { width, height }
  List.filled_by(height, y => shapes.map(shape => sketch_row(shape, frame, y)).join(" ")).join("\n")
}

fn sketch_row(shape: Shape, frame: Frame, y: Int) -> Text {
  List.filled_by(frame.width, x => if shape.covers(frame, x, y) { "#" } else { "." }).join("")
}

test "bands and corners look as they should" {
  band = Band { start: 1, thickness: 2 }
  on_diagonal = Band { start: 4, thickness: 2 }
  shapes: List<Shape> = [
    :fess(band),
    :pale(band),
    :bend(:dexter, on_diagonal),
    :bend(:sinister, on_diagonal),
    :canton(:dexter, 1, 2),
    :canton(:sinister, 3, 1),
    :quarters(1, 2),
  ]

  expect sketch(4, 4, shapes) == """
    .... .##. ##.. ..## #... .### .###
    #### .##. .##. .##. #... .... .###
    #### .##. ..## ##.. .... .... #...
    .... .##. ...# #... .... .... #...
    """
}

test "crosses and chevrons look as they should" {
  band = Band { start: 1, thickness: 2 }
  shapes: List<Shape> = [
    :cross(Square { left: 1, top: 2, side: 1 }),
    :saltire(1),
    :chevron(:shallow, band),
    :chevron(:square, band),
    :chevron(:steep, band),
    :chevron_reversed(:square, band),
  ]

  expect sketch(5, 5, shapes) == """
    .#... #...# ..... ..... ..... #...#
    .#... .#.#. .###. ..#.. ..#.. ##.##
    ##### ..#.. ##### .###. ..#.. .###.
    .#... .#.#. #...# ##.## .#.#. ..#..
    .#... #...# ..... #...# .#.#. .....
    """
}

test "charges look as they should, and the frame may cut them off" {
  shapes: List<Shape> = [
    :roundel(Square { left: 0, top: 0, side: 7 }),
    :roundel(Square { left: 1, top: 2, side: 4 }),
    :lozenge(Square { left: 0, top: 0, side: 7 }),
    :lozenge(Square { left: 3, top: 3, side: 6 }),
  ]

  expect sketch(7, 7, shapes) == """
    ..###.. ....... ...#... .......
    .#####. ....... ..###.. .......
    ####### ..##... .#####. .......
    ####### .####.. ####### .....##
    ####### .####.. .#####. ....###
    .#####. ..##... ..###.. ...####
    ..###.. ....... ...#... ...####
    """
}

test "the edges of shields look as they should" {
  shapes: List<Shape> = [
    :surround(Outline { base: :heater, shoulder: 2 }),
    :surround(Outline { base: :round, shoulder: 2 }),
    :surround(Outline { base: :pointed, shoulder: 2 }),
    :bordure(Outline { base: :pointed, shoulder: 2 }, 1),
    :bordure(Outline { base: :heater, shoulder: 6 }, 2),
  ]

  expect sketch(8, 6, shapes) == """
    ........ ........ ........ ######## ########
    ........ ........ ........ #......# ########
    ........ ........ ........ #......# ##....##
    #......# ........ #......# ##....## ##....##
    ##....## #......# ##....## ###..### ########
    ###..### ##....## ###..### ######## ########
    """
}

test "billets look as they should" {
  shapes: List<Shape> = [
    :billet(Billet { left: 1, top: 1, breadth: 2, depth: 1 }),
    :billet(Billet { left: 3, top: 1, breadth: 5, depth: 5 }),
  ]

  expect sketch(4, 3, shapes) == """
    .... ....
    .##. ...#
    .... ...#
    """
}

test "a pattern's pieces alternate, and the first and last may be cut short" {
  (whole, short) = (Stripes { breadth: 2, first: 2 }, Stripes { breadth: 3, first: 1 })
  thin = Stripes { breadth: 1, first: 1 }
  shapes: List<Shape> = [
    :pattern(:barry(whole)),
    :pattern(:paly(short)),
    :pattern(:chequy(whole, short)),
    :pattern(:chequy(thin, thin)),
  ]

  expect sketch(8, 5, shapes) == """
    ........ .###...# ..##..## .#.#.#.#
    ........ .###...# ##..##.. #.#.#.#.
    ######## .###...# ##..##.. .#.#.#.#
    ######## .###...# ##..##.. #.#.#.#.
    ........ .###...# ..##..## .#.#.#.#
    """
}

test "a cloth goes right across the rows that have no reach, and those where its sides meet" {
  reaches = [(0, 0), (2, 1), (3, 4), (0, 4)].map(((dexter, sinister)) => Reach {
    dexter: u8(dexter),
    sinister: u8(sinister),
  })

  expect sketch(5, 6, [:cloth(Cut { top: 1, reaches })]) == """
    #####
    .....
    ##..#
    #####
    .####
    #####
    """
}

test "any measures make a shape inside the frame" (shape: Shape, frame: Frame) {
  for y in 0..frame.height {
    expect shape.spans(frame, y).all(span => 0 <= span.start <= span.end <= frame.width)
  }
}

test "a shape covers nothing outside its rows" (kind: Kind, measures: [u8; 3], frame: Frame) {
  shape = Code { kind, measures: [measures[0], measures[1], measures[2]] }.shape()
  rows = shape.rows(frame)
  for y in 0..frame.height {
    if rows.start <= y < rows.end { continue }
    expect shape.spans(frame, y).all(span => span.start == span.end)
  }
}
