import ./colours { Colour, Tincture }
import ./shapes { Band }

const gules = Tincture.gules.colour

fn roundel(left: Int, side: Int = 6, colour: Colour = gules) -> Layer {
  Layer { shape: :roundel(Square { left, top: 2 * left, side }), colour }
}

fn lozenge(left: Int, side: Int = 6) -> Layer {
  Layer { shape: :lozenge(Square { left, top: 2 * left, side }), colour: gules }
}

fn billet(left: Int, breadth: Int = 6, depth: Int = 6) -> Layer {
  Layer { shape: :billet(Billet { left, top: 2 * left, breadth, depth }), colour: gules }
}

const fess = Layer { shape: :fess(Band { start: 1, thickness: 6 }), colour: gules }
const cross = Layer { shape: :cross(Square { left: 1, top: 2, side: 6 }), colour: gules }

fn run_sizes(layers: [Layer]) -> List<Int> {
  var sizes = List<Int>()
  for at in 0..layers.size {
    if not follows_its_like(layers, at) { sizes.push(first_run_size(layers[at..])) }
  }

  sizes
}

expect run_sizes([]).is_empty()

test "charges of one kind, colour and size make a run, wherever they lie" {
  expect run_sizes([roundel(9), roundel(0), roundel(0)]) == [3]
  expect run_sizes([lozenge(0), lozenge(9), billet(0), billet(9), roundel(0)]) == [2, 2, 1]
}

test "any difference in kind, colour or size keeps them apart" {
  expect run_sizes([roundel(0), lozenge(0), billet(0), roundel(0)]) == [1, 1, 1, 1]
  expect run_sizes([roundel(0), roundel(9, colour: gules + 1)]) == [1, 1]
  expect run_sizes([roundel(0), roundel(9, 7), lozenge(0), lozenge(9, 7)]) == [1, 1, 1, 1]
  expect run_sizes([billet(0, 4, 6), billet(9, 6, 4), billet(0, 6, 5), billet(9, 5, 5)])
    == [1, 1, 1, 1]
}

test "no other coats make a run" { expect run_sizes([fess, fess, cross, cross]) == [1, 1, 1, 1] }

test "a coat between like charges ends their run" {
  between = each(fess, lozenge(0), lozenge(99), roundel(99, 7))
  expect run_sizes([roundel(0), between, roundel(9)]) == [1, 1, 1]
  expect run_sizes([roundel(0), roundel(9), between, roundel(18), roundel(27)]) == [2, 1, 2]
}
