// Looks for a stand-in by trying every shape in every bespoke one's place.
import ../patterns { Stripes }
import ../pictures { Frame }
import ../shapes { Band, Base, Outline, Shape }
import ../stacks { Layer, Stack }

pub fn missed_stand_in(stack: Stack) -> Shape? {
  (frame, picture) = (stack.frame, stack.paint())
  for i, layer in stack.layers {
    if not layer.shape.is_bespoke() { continue }
    var shapes = stock_shapes(frame), trial = copy stack
    if layer.shape is :pattern(:chequy(_, _)) { shapes.extend(striped_shapes(frame)) }
    for shape in shapes {
      trial.layers[i] = Layer { shape, colour: layer.colour }
      if trial.paint() == picture { return shape }
    }
  }

  none
}

fn stock_shapes(frame: Frame) -> List<Shape> {
  longest = max(frame.width, frame.height)
  var shapes = List<Shape>()
  for a in 0..=longest {
    for base in Base.all { shapes.push(:surround(Outline { base, shoulder: a })) }
    for b in 0..=longest {
      band = Band { start: a, thickness: b }
      shapes.extend([:fess(band), :pale(band), :quarters(a, b)])
      shapes.extend([:canton(:dexter, a, b), :canton(:sinister, a, b)])
      for base in Base.all { shapes.push(:bordure(Outline { base, shoulder: a }, b)) }
    }
  }

  shapes
}

fn striped_shapes(frame: Frame) -> List<Shape> {
  var shapes = List<Shape>()
  for breadth in 1..=max(frame.width, frame.height) {
    for first in 1..=breadth {
      stripes = Stripes { breadth, first }
      shapes.extend([:pattern(:barry(stripes)), :pattern(:paly(stripes))])
    }
  }

  shapes
}
