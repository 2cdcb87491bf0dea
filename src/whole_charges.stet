// Names the roundels and lozenges that a search has left to patches.
//
// A long shape can outscore a small charge that lies on it, and is then peeled first, with the
// charge as its strays. But a charge that shows whole can be measured straight off the picture,
// and nothing has to be painted over it.
import ./charge_measures
import ./pictures { Frame, Line, Picture }
import ./remains
import ./shapes { Shape }
import ./stacks { Layer, Stack }
import ./tidy

// Rule 8 of NOTES.md leaves any narrower charge to patches.
const narrowest_named = 4

// Gives a layer to each charge that shows whole and has a patch in it, unless patches are shorter.
pub fn with_charges_named(take stack: Stack, picture: Picture) -> Stack {
  require stack.frame == picture.frame

  claim if (old stack).paint() == picture { result.paint() == picture }
  claim if (old stack).needs_its_patches() { result.needs_its_patches() }
  claim result.depth() <= (old stack).depth()

  if stack.patches.is_empty() { return stack }
  charges = charges_in(picture)
  if charges.is_empty() { return stack }
  layers = with_missing(charges, stack)
  if layers.size == stack.layers.size { return stack }

  // A layer that stood for part of a charge is now idle. But tidying also gives up a charge that
  // only saves one patch, so that's put back.
  tidied = Stack { ..stack, layers: tidy.without_idle_layers(picture, stack.field, layers) }
  named = stacks.mend(picture, stack.field, with_missing(charges, tidied))
  if named.depth() <= stack.depth() { named } else { stack }
}

// The stack's layers, and then each charge that they get wrong. Any cut cloths stay on top.
fn with_missing(charges: [Layer], stack: Stack) -> List<Layer> {
  unpatched = Stack { ..stack, patches: [] }.paint()
  missing = charges.filter(charge => {
    not all_pixels(charge.shape, stack.frame, (x, y) => unpatched.pixel(x, y) == charge.colour)
  })

  at = stack.layers.find_where(layer => layer.shape is :cloth(_)) else stack.layers.size
  stack.layers[..at] + missing + stack.layers[at..]
}

// The charges that show whole, in a colour that may have layers, from the top down.
fn charges_in(picture: Picture) -> List<Layer> {
  var found = List<Layer>()
  for y in 0..picture.frame.height {
    row = picture.row(y)
    for x, colour in row {
      if (x > 0 and row[x - 1] == colour) or (y > 0 and picture.pixel(x, y - 1) == colour) {
        continue
      }

      charge = charge_measures.charge_from(picture, x, y) else continue
      if not charge_measures.is_at_least(charge, narrowest_named) { continue }
      if shows_whole(charge, picture) { found.push(charge) }
    }
  }

  if found.is_empty() { return found }
  paints = remains.commonest_colours(picture)
  found.filter(charge => paints.has(charge.colour))
}

// All of its pixels have its colour, and none of those that share a side with them does.
fn shows_whole(charge: Layer, picture: Picture) -> Bool {
  frame = picture.frame
  all_pixels(charge.shape, frame, (x, y) => {
    picture.pixel(x, y) == charge.colour
      and [(x - 1, y), (x + 1, y), (x, y - 1), (x, y + 1)].all(((near_x, near_y)) => {
        not (0 <= near_x < frame.width and 0 <= near_y < frame.height)
          or picture.pixel(near_x, near_y) != charge.colour
          or charge.shape.covers(frame, near_x, near_y)
      })
  })
}

inline fn all_pixels(charge: Shape, frame: Frame, holds: fn(Line, Line) -> Bool) -> Bool {
  rows = charge.rows(frame)
  for y in rows.start..rows.end {
    chord = charge.spans(frame, y)[0]
    for x in chord.start..chord.end {
      if not holds(x, y) { return false }
    }
  }

  true
}
