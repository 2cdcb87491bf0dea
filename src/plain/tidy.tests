// A layer can look worthwhile when it's peeled, and turn out to repeat what lies under it.
import ./bitmasks { Mask }
import ../colours { Colour }
import ../pictures { Frame, Picture }
import ../stacks { Layer }

// Leaves out layers until each that's left saves at least two patches.
pub fn without_idle_layers(
  picture: Picture,
  field: Colour,
  take layers: List<Layer>,
) -> List<Layer> {
  loop {
    kept = sweep(picture, field, layers)
    if kept.size == layers.size { return kept }
    layers = kept
  }
}

// Judges each layer from the bottom up, against those that have been kept below it.
fn sweep(picture: Picture, field: Colour, layers: [Layer]) -> List<Layer> {
  var by_colour = Map<Colour, Mask>(), kept = List<Layer>()
  var correct = Mask.of_colour(picture, field)
  for i, visible in visible_parts(picture.frame, layers) {
    layer = layers[i]
    wanted = by_colour.get_or_insert_by(layer.colour, () => Mask.of_colour(picture, layer.colour))
    patches_saved = visible.count_shared(wanted) - visible.count_shared(correct)
    if patches_saved < 2 { continue }

    kept.push(layer)
    painted = Mask.of_shape(layer.shape, picture.frame)
    correct.remove(painted)
    correct.add(painted.shared_with(wanted))
  }

  kept
}

// The pixels of each layer that no later one hides.
fn visible_parts(frame: Frame, layers: [Layer]) -> List<Mask> {
  var parts = layers.map(layer => Mask.of_shape(layer.shape, frame)), hidden = Mask.empty(frame)
  for i in reverse 0..parts.size {
    parts[i].remove(hidden)
    hidden.add(parts[i])
  }

  parts
}
