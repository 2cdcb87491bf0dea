import ./plain/catalogues { Catalogue }
import ./shapes { Billet, Shape }

const shield_frame = Frame { width: 32, height: 36 }

fn says(shape: Shape, words: Str) -> Bool {
  layer_clause(Layer { shape, colour: Tincture.vert.colour }, shield_frame).contains(words)
}

test "each shape is named with its colour and its measures" {
  band = Band { start: 3, thickness: 7 }
  square = Square { left: 1, top: 2, side: 3 }
  outline = Outline { base: :heater, shoulder: 20 }
  point = "one pace from the dexter edge and two paces from the top"
  expect says(:fess(Band { start: 0, thickness: 9 }), "chief Vert, nine paces deep")
  expect says(:fess(Band { start: 27, thickness: 9 }), "base Vert, nine paces deep")
  expect says(:pale(band), "pale Vert, seven paces broad, three paces from the dexter edge")
  expect says(
    :bend(:dexter, band),
    "bend Vert, seven paces broad, its lower edge abased by twenty-nine",
  )
  expect says(:bend(:sinister, band), "bend sinister Vert")
  expect says(:cross(square), "cross Vert, its arms three paces broad, meeting {point}")
  expect says(:saltire(4), "saltire Vert, its arms four paces broad")
  expect says(:chevron(:steep, band), "haughty chevron Vert, seven paces deep, its point three")
  expect says(:chevron_reversed(:square, band), "its point three paces from the base")
  expect says(:lozenge(square), "lozenge Vert of great price, three paces broad, {point}")
  expect says(:canton(:sinister, 4, 5), "four paces broad and five paces deep")
  expect says(:quarters(1, 2), "quarters Vert, got by marriage, parted {point}")
  expect says(:bordure(outline, 2), "bordure Vert, two paces broad, within a heater shield")
  expect says(:surround(outline), "Vert, draped about a heater shield whose shoulder stands twenty")
}

test "a billet against the frame is hard by it" {
  expect says(
    :billet(Billet { left: 0, top: 0, breadth: 1, depth: 2 }),
    "a billet Vert, long overdue, one pace broad and two paces deep, hard by the dexter edge and hard by the top.",
  )
}

test "a cloth's rows are recited from the top, in groups" {
  reaches = [(0, 0), (0, 0), (0, 1), (2, 2), (16, 16)].map(((dexter, sinister)) => Reach {
    dexter: u8(dexter),
    sinister: u8(sinister),
  })

  expect says(
    :cloth(Cut { top: 1, reaches }),
    "Vert, cut to measure from the top down: right across for one row, then no paces a side for two rows, then no paces dexter and one pace sinister for one row, then two paces a side for one row, then right across for thirty-one rows.",
  )
}

test "layers that sound the same look the same" {
  frame = Frame { width: 10, height: 11 }
  var heard = Map<Text, List<Colour>>()
  for shape in Catalogue(frame).shapes {
    layer = Layer { shape, colour: 1 }
    pixels = Stack { frame, field: 0, layers: [layer], patches: [] }.paint().pixels
    expect heard.get_or_insert(layer_clause(layer, frame), pixels) == pixels
  }
}

test "no two colours sound alike" (a: Colour, b: Colour) {
  expect (colour_name(a) == colour_name(b)) == (a == b)
}

test "any layer gets one line" (layer: Layer, frame: Frame) {
  expect layer_clause(layer, frame).lines().size == 1
}
