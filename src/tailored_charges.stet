// Measures a tailored shield's charges: the billets, roundels and lozenges that lie clear of all
// else on a ground of two colours.
import ./charge_measures { narrowest_promised, square_of }
import ./colours { Colour }
import ./drapes { Opening }
import ./pictures { Frame, Line, Picture, run_length }
import ./shapes { Billet, Measure, Shape, Square, are_apart }
import ./stacks { Layer }

part proofs/tailored_charges

const max_charges = 3

// The part of a picture that's bare, and the colours that its charges lie on.
pub data Ground { picture: read Picture, opening: read Opening, field: Colour, figure: Colour }
  where opening.frame == picture.frame

// Returns them in the reading order of their boxes, or none if anything else is in the opening.
pub fn Ground.charges(self) -> List<Layer>? {
  claim every charges: List<Layer> {
    if @has_just(charges) {
      result is some(found)
        and found.size <= charges.size
        and (every layer in found { charges.has(layer) })
        and @is_explained_until(found, 0, @picture.frame.height)
    }
  }

  var found = List<Layer>()
  while @first_unexplained(found) is some((x, y)) {
    invariant every charges: List<Layer> {
      if @has_just(charges) {
        found.all_distinct(layer => layer)
          and found.size <= charges.size
          and every layer in found { charges.has(layer) }
      }
    }

    charge = @charge_from(x, y)
    prove every charges: List<Layer> {
      if @has_just(charges) {
        charge is some(layer)
          and charges.has(layer)
          and not found.has(layer)
          and found.size < charges.size
      }
    } by {
      if charges.first_where(layer => layer.shape.covers(@picture.frame, x, y)) is some(layer) {
        another_charge_starts_there(self, charges, found, layer, x, y)
      }
    }

    layer = try charge
    if found.size == max_charges { return none }
    found.push(layer)
  }

  found.sorted_by(layer => layer.shape.box().map(box => (box.top, box.left)) else (0, 0))
}

// The first pixel in the opening that has neither of the ground's colours, and isn't in a charge.
fn Ground.first_unexplained(self, charges: [Layer]) -> (Line, Line)? {
  claim match result {
    some((x, y)) => x < @picture.frame.width
      and y < @picture.frame.height
      and not @is_explained(charges, x, y)
      and @is_explained_until(charges, x, y)
    none => @is_explained_until(charges, 0, @picture.frame.height)
  }

  for y, row in @opening.rows {
    for x in row.start..row.end {
      colour = @picture.pixel(x, y)
      if colour == @field or colour == @figure { continue }
      if not charges.any(charge => charge.shape.covers(@picture.frame, x, y)) { return (x, y) }
    }
  }

  none
}

// The charge whose first pixel in reading order is this one.
fn Ground.charge_from(self, x: Line, y: Line) -> Layer? {
  require x < @picture.frame.width, y < @picture.frame.height

  claim every charge: Layer {
    if @sets_off(charge) and is_first_pixel(charge.shape, @picture.frame, x, y) { result == charge }
  }

  Frame { width, height } = @picture.frame
  colour = @picture.pixel(x, y)
  breadth = run_length(width - x, i => @picture.pixel(x + i, y) == colour)
  depth = run_length(height - y, i => @picture.pixel(x, y + i) == colour)
  billet = Layer { shape: :billet(Billet { left: x, top: y, breadth, depth }), colour }
  other = charge_measures.charge_from(@picture, x, y)
  prove every charge: Layer {
    if @sets_off(charge) and is_first_pixel(charge.shape, @picture.frame, x, y) {
      if charge.shape is :billet(_) {
        billet == charge
      } else {
        other == charge and not @shows_alone(billet)
      }
    }
  } by {
    if charge.shape is :billet(box) { a_billet_has_its_runs(self, charge, box, x, y) }
    if square_of(charge.shape) is some(square) {
      a_roundel_or_lozenge_stands_out(self, charge, square, x, y)
      charge_measures.its_runs_give_its_measures(charge, square, @picture, x, y)
      a_roundel_or_lozenge_is_no_billet(self, charge, square, x, y, breadth, depth)
    }
  }

  if @stands_out(billet) { return billet }
  layer = try other
  if not charge_measures.is_at_least(layer, narrowest_promised) { return none }
  if @stands_out(layer) { layer } else { none }
}

fn Ground.stands_out(self, charge: Layer) -> Bool {
  claim if result { @shows_alone(charge) }
  claim if @sets_off(charge) { result }

  box = charge.shape.box() else return false
  for y in box.top - 1..box.top + box.depth + 1 {
    invariant every above in box.top - 1..y {
      every x in box.left - 1..box.left + box.breadth + 1 { @shows_at(charge, x, above) }
    }

    for x in box.left - 1..box.left + box.breadth + 1 {
      invariant every before in box.left - 1..x { @shows_at(charge, before, y) }

      if not @opening.has(x, y) { return false }
      if (@picture.pixel(x, y) == charge.colour) != charge.shape.covers(@picture.frame, x, y) {
        return false
      }
    }
  }

  true
}
