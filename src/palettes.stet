// The colours of a stack, in the order that they're first used.
import ./colours { Colour }
import ./stacks { Stack }

pub type Palette { pub readonly colours: List<Colour>, places: Map<Colour, u32> }
  claim @places.size == @colours.size
  claim every colour in @colours { @places.has(colour) }
  claim every colour, place in @places { @colours.find(colour) == Int(place) }

pub fn Palette.new(stack: Stack) -> Palette {
  claim result.colours.first() == stack.field
  claim every layer in stack.layers { result.colours.has(layer.colour) }
  claim every patch in stack.patches { result.colours.has(patch.colour) }

  var palette = Palette { colours: [], places: Map() }
  palette.add(stack.field)
  for i, layer in stack.layers {
    invariant every j in 0..i { palette.colours.has(stack.layers[j].colour) }

    palette.add(layer.colour)
  }

  for patch in stack.patches {
    invariant palette.colours.first() == stack.field

    palette.add(patch.colour)
  }

  palette
}

fn Palette.add(edit self, colour: Colour) {
  claim @colours == if (old @colours).has(colour) { old @colours } else { old @colours + [colour] }

  if @places.has(colour) { return }
  @places[colour] = u32(@colours.size)
  @colours.push(colour)
}

pub fn Palette.place_of(self, colour: Colour) -> Size {
  proved require @colours.has(colour)

  claim @colours.find(colour) == result
  claim never panics

  @places.get(colour) else panic("the palette has every colour in the stack")
}
