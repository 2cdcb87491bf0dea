// Finds the runs of like charges that the herald can count in one breath. Charges that have another
// coat between them stay apart, since he has to keep to painting order.
import ./shapes { Billet, Shape, Square }
import ./stacks { Layer }

// Whether there's a layer there, which carries on a run.
pub fn follows_its_like(layers: [Layer], at: Int) -> Bool {
  0 < at < layers.size and are_alike(layers[at - 1], layers[at])
}

// A layer that isn't a charge is a run by itself.
pub fn first_run_size(layers: [Layer]) -> Size {
  require not layers.is_empty()

  claim result == like_count(layers)

  1 + (layers[1..].find_where(layer => not are_alike(layers[0], layer)) else layers.size - 1)
}

fn are_alike(a: Layer, b: Layer) -> Bool {
  claim result == differ_only_in_place(a, b)

  a.colour == b.colour and match (a.shape, b.shape) {
    (:roundel(one), :roundel(other)) | (:lozenge(one), :lozenge(other)) => one.side == other.side
    (:billet(one), :billet(other)) => one.breadth == other.breadth and one.depth == other.depth
    else => false
  }
}

// The first layer counts, and so does each that's like it, until one isn't.
pub spec fn like_count(layers: [Layer]) -> Int {
  require layers.size > 0

  claim 1 <= result <= layers.size
  claim every i in 1..result { differ_only_in_place(layers[0], layers[i]) }
  claim result == layers.size or not differ_only_in_place(layers[0], layers[result])

  last = layers.size - 1
  if last == 0 { return 1 }
  count = like_count(layers[..last])
  if count == last and differ_only_in_place(layers[0], layers[last]) { count + 1 } else { count }
}

pub spec fn differ_only_in_place(a: Layer, b: Layer) -> Bool {
  a.colour == b.colour and in_the_corner(a.shape) is some(moved) and in_the_corner(b.shape) == moved
}

// Returns none if the shape isn't a charge.
spec fn in_the_corner(shape: Shape) -> Shape? {
  match shape {
    :roundel(square) => :roundel(Square { ..square, left: 0, top: 0 })
    :lozenge(square) => :lozenge(Square { ..square, left: 0, top: 0 })
    :billet(billet) => :billet(Billet { ..billet, left: 0, top: 0 })
    else => none
  }
}
