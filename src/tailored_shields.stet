// Measures a tailored shield straight off its picture (see rule 10 of NOTES.md).
//
// It has few colours, and each belongs to one kind of coat. Once it's known which are the cloths',
// the field's and the ordinary's, every coat is in plain view. So each way to share them out is
// tried. Here an ordinary is a fess, a pale or a pattern.
import ./colours { Colour }
import ./drapes { Drape, Opening }
import ./needs { Need, Needs }
import ./pictures { Frame, Line, Picture }
import ./remains
import ./shapes { Billet, Shape }
import ./simple_shields
import ./stacks { Layer, Stack }
import ./stand_ins

const max_charges = 3
const max_coats = 7

// Returns none if the picture has to be left to the search.
pub fn find_stack(picture: Picture) -> Stack? {
  claim if result is some(stack) { stack.paint() == picture }

  found = readings(picture)
  fewest = try found.map(stack => stack.depth()).min()
  found
    .filter(stack => stack.depth() == fewest)
    .map(stack => stand_ins.with_stand_ins(stack))
    .min_by(stack => (stack.depth(), novelty(stack)))
}

// A picture may be read in several ways, such as a fess on one colour or barry on the other. The
// way with the fewest bespoke coats is taken, and chequy counts twice.
fn novelty(stack: Stack) -> Int {
  stack.layers.count(layer => layer.shape.is_bespoke())
    + stack.layers.count(layer => layer.shape is :pattern(:chequy(_, _)))
}

// Those with fewer cloths come first, and then those with a commoner field.
fn readings(picture: Picture) -> List<Stack> {
  claim every stack in result { stack.paint() == picture }

  colours = remains.commonest_colours(picture)
  var found = List<Stack>()
  if colours.size > max_coats { return found }
  for drape in drapes_of(picture, colours) {
    for field in colours {
      for figure in colours {
        if reading(picture, drape, field, figure) is some(stack) { found.push(stack) }
      }
    }
  }

  found
}

fn drapes_of(picture: Picture, colours: [Colour]) -> List<Drape> {
  undraped = Drape.undraped(picture.frame)
  backdrop = picture.pixel(0, picture.frame.height - 1)  // A cloth covers the bottom corners.
  upper = undraped.over_all_of(backdrop, picture) else return [undraped]
  [undraped, upper] + colours.filter_map(colour => upper.over_all_of(colour, picture))
}

// The stack that has those cloths and that field, and an ordinary in the figure's colour if the two
// differ. All else that's bare has to be a charge.
fn reading(picture: Picture, drape: Drape, field: Colour, figure: Colour) -> Stack? {
  claim if result is some(stack) { stack.paint() == picture }

  charges = try charges_in(picture, drape.opening, field, figure)
  var layers = List<Layer>()
  if figure != field {
    needs = Needs.of(picture.frame, (x, y) => {
      if not drape.opening.has(x, y) { return :either }
      colour = picture.pixel(x, y)
      if colour == figure { :covered } else if colour == field { :bare } else { :either }
    })

    layers.push(Layer { shape: try needs.ordinary(), colour: figure })
  }

  layers += charges + drape.cloths
  stack = Stack { frame: picture.frame, field, layers, patches: [] }
  if stack.paint() == picture { stack } else { none }
}

data Charge { layer: Layer, box: Billet }

// Returns them in the reading order of their boxes.
fn charges_in(picture: Picture, opening: Opening, field: Colour, figure: Colour) -> List<Layer>? {
  var found = List<Charge>()
  for y, row in opening.rows {
    for x in row.start..row.end {
      colour = picture.pixel(x, y)
      if colour == field or colour == figure { continue }
      if found.any(charge => charge.layer.shape.covers(picture.frame, x, y)) { continue }
      if found.size == max_charges { return none }
      found.push(try charge_from(picture, opening, x, y))
    }
  }

  found.sorted_by(charge => (charge.box.top, charge.box.left)).map(charge => charge.layer)
}

// The charge whose first pixel in reading order is this one.
fn charge_from(picture: Picture, opening: Opening, x: Line, y: Line) -> Charge? {
  Frame { width, height } = picture.frame
  colour = picture.pixel(x, y)
  breadth = simple_shields.run_length(width - x, i => picture.pixel(x + i, y) == colour)
  depth = simple_shields.run_length(height - y, i => picture.pixel(x, y + i) == colour)
  box = Billet { left: x, top: y, breadth, depth }
  billet = Charge { layer: Layer { shape: :billet(box), colour }, box }
  if billet.stands_out(picture, opening) { return billet }

  layer = try simple_shields.charge_from(picture, x, y)
  (:roundel(square) | :lozenge(square)) = layer.shape else return none
  other = Charge {
    layer,
    box: Billet { left: square.left, top: square.top, breadth: square.side, depth: square.side },
  }

  if other.stands_out(picture, opening) { other } else { none }
}

// Whether its box is bare for a pixel all round, and has its colour just where it covers.
fn Charge.stands_out(self, picture: Picture, opening: Opening) -> Bool {
  for y in @box.top - 1..=@box.top + @box.depth {
    for x in @box.left - 1..=@box.left + @box.breadth {
      if not opening.has(x, y) { return false }
      if (picture.pixel(x, y) == @layer.colour) != @layer.shape.covers(picture.frame, x, y) {
        return false
      }
    }
  }

  true
}
