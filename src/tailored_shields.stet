// Measures a tailored shield straight off its picture (see rule 10 of NOTES.md).
//
// It has few colours, and each belongs to one kind of coat. Once it's known which are the cloths',
// the field's and the ordinary's, every coat is in plain view. So each way to share them out is
// tried. Here an ordinary is a fess, a pale or a pattern.
import ./charges { Ground }
import ./colours { Colour }
import ./drapes { Drape, Opening }
import ./needs { Need, Needs }
import ./pictures { Frame, Line, Picture }
import ./remains
import ./shapes { Billet, Shape }
import ./simple_shields
import ./stacks { Layer, Stack }
import ./stand_ins

const max_coats = 7

// Returns none if the picture has to be left to the search.
pub fn find_stack(picture: Picture) -> Stack? {
  claim if result is some(stack) { stack.paint() == picture }

  found = readings(picture)
  fewest = try found.map(stack => stack.depth()).min()
  found
    .filter(stack => stack.depth() == fewest)
    .map(stack => stand_ins.with_stand_ins(stack))
    .min_by(stack => (stack.depth(), novelty(stack)))
}

// A picture may be read in several ways, such as a fess on one colour or barry on the other. The
// way with the fewest bespoke coats is taken, and chequy counts twice.
fn novelty(stack: Stack) -> Int {
  stack.layers.count(layer => layer.shape.is_bespoke())
    + stack.layers.count(layer => layer.shape is :pattern(:chequy(_, _)))
}

// Those with fewer cloths come first, and then those with a commoner field.
fn readings(picture: Picture) -> List<Stack> {
  claim every stack in result { stack.paint() == picture }

  colours = remains.commonest_colours(picture)
  var found = List<Stack>()
  if colours.size > max_coats { return found }
  for drape in drapes_of(picture, colours) {
    for field in colours {
      for figure in colours {
        if reading(picture, drape, field, figure) is some(stack) { found.push(stack) }
      }
    }
  }

  found
}

fn drapes_of(picture: Picture, colours: [Colour]) -> List<Drape> {
  undraped = Drape.undraped(picture.frame)
  backdrop = picture.pixel(0, picture.frame.height - 1)  // A cloth covers the bottom corners.
  upper = undraped.over_all_of(backdrop, picture) else return [undraped]
  [undraped, upper] + colours.filter_map(colour => upper.over_all_of(colour, picture))
}

// The stack that has those cloths and that field, and an ordinary in the figure's colour if the two
// differ. All else that's bare has to be a charge.
fn reading(picture: Picture, drape: Drape, field: Colour, figure: Colour) -> Stack? {
  claim if result is some(stack) { stack.paint() == picture }

  found = try Ground { picture, opening: drape.opening, field, figure }.charges()
  var layers = List<Layer>()
  if figure != field {
    needs = Needs.of(picture.frame, (x, y) => {
      if not drape.opening.has(x, y) { return :either }
      colour = picture.pixel(x, y)
      if colour == figure { :covered } else if colour == field { :bare } else { :either }
    })

    layers.push(Layer { shape: try needs.ordinary(), colour: figure })
  }

  layers += found + drape.cloths
  stack = Stack { frame: picture.frame, field, layers, patches: [] }
  if stack.paint() == picture { stack } else { none }
}
