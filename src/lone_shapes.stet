// A lone shape is a bordure, perhaps inside an outline, or a charge, with nothing else on its field.
import ./pictures { Frame }
import ./simple_shields { is_in_middle_half, square_of }
import ./stacks { Layer, Stack }

// Rule 14 of NOTES.md.
pub spec fn is_lone(shield: Stack) -> Bool {
  Stack { frame, layers, patches, .. } = shield
  min(frame.width, frame.height) >= 24
    and patches.is_empty()
    and (is_a_bordure(layers, frame) or is_a_charge(layers, frame))
}

// It may be inside an outline of the same base and shoulder.
spec fn is_a_bordure(layers: [Layer], frame: Frame) -> Bool {
  layers.first() is some(first)
    and first.shape is :bordure(outline, thickness)
    and thickness >= 1
    and is_in_middle_half(outline.shoulder, frame.height)
    and (layers.size == 1 or (layers.size == 2 and layers[1].shape == :surround(outline)))
}

// If half of a charge shows, then so does half of its breadth, and half of its depth.
spec fn is_a_charge(layers: [Layer], frame: Frame) -> Bool {
  layers.size == 1
    and square_of(layers[0].shape) is some(square)
    and 6 <= square.side <= min(frame.width, frame.height)
    and 2 * (frame.width - square.left) >= square.side
    and 2 * (frame.height - square.top) >= square.side
}
