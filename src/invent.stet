// Makes up shields, to try the compressor on.
import random { Rng }
import ./colours { Colour, Tincture }
import ./pictures { Frame }
import ./shapes { Band, Base, Hand, Outline, Pitch, Shape, Square }
import ./stacks { Layer, Patch, Stack }

// The measures in this file are chosen to look right in this frame.
pub const frame = Frame { width: 32, height: 36 }

const metals: List<Tincture> = [:gold, :argent]
const paints: List<Tincture> = [:gules, :azure, :vert, :purpure, :sable]

// The main shapes of a shield, and the places that they leave for charges.
data Design { ordinaries: List<Shape>, places: List<Square> }

// The same seed always gives the same shield.
pub fn shield(seed: Int) -> Stack {
  var rng = random.new(seed)

  // By the rule of tincture, metal lies on colour or colour on metal.
  (grounds, figures) = if rng.chance(0.5) { (metals, paints) } else { (paints, metals) }
  [field, other_ground] = rng.sample(grounds, 2) else panic("there are two of each kind")
  var layers = List<Layer>()
  if rng.chance(0.4) {
    layers.push(Layer { shape: division(edit rng), colour: other_ground.colour })
  }

  chosen = design(edit rng)
  ordinary_colour = pick(edit rng, figures).colour
  for shape in chosen.ordinaries { layers.push(Layer { shape, colour: ordinary_colour }) }

  charge_colour = pick(edit rng, figures).colour
  is_round = rng.chance(0.6)
  for place in chosen.places {
    shape: Shape = if is_round { :roundel(place) } else { :lozenge(place) }
    layers.push(Layer { shape, colour: charge_colour })
  }

  outline = Outline { base: pick(edit rng, Base.all), shoulder: rng.between(18, 22) }
  if rng.chance(0.3) {
    layers.push(Layer { shape: :bordure(outline, 2), colour: pick(edit rng, figures).colour })
  }

  layers.push(Layer { shape: :surround(outline), colour: Tincture.parchment.colour })
  Stack { frame, field: field.colour, layers, patches: battle_scars(edit rng) }
}

fn division(edit rng: Rng) -> Shape {
  match rng.below(5) {
    0 => :pale(Band { start: 16, thickness: 16 })
    1 => :fess(Band { start: 0, thickness: rng.between(14, 18) })
    2 => :bend(pick(edit rng, Hand.all), Band { start: 32, thickness: 32 })
    3 => :chevron(:square, Band { start: rng.between(10, 14), thickness: 36 })
    else => :quarters(16, rng.between(14, 18))
  }
}

fn design(edit rng: Rng) -> Design {
  half = rng.between(2, 4)
  thickness = 2 * half
  side = rng.between(5, 7)
  top = rng.between(3, 4)
  match rng.below(9) {
    0 => Design {
      ordinaries: [:fess(Band { start: 16 - half, thickness })],
      places: pair(5, top, side) + [centred(23, 6)],
    }
    1 => Design {
      ordinaries: [:pale(Band { start: 16 - half, thickness })],
      places: pair(4, top, side) + pair(4, top + 10, side),
    }
    2 => Design {
      ordinaries: [:bend(:dexter, Band { start: 31 - half, thickness: thickness + 3 })],
      places: [Square { left: 21, top, side }, Square { left: 5, top: 18, side }],
    }
    3 => Design { ordinaries: [:cross(centred(15 - half, thickness))], places: pair(4, top, 6) }
    4 => Design {
      ordinaries: [:saltire(thickness - 1)],
      places: [centred(2, 6), centred(25, 6)] + pair(2, 13, 6),
    }
    5 => Design {
      ordinaries: [:chevron(pick(edit rng, Pitch.all), Band { start: 10, thickness })],
      places: pair(3, top, side) + [centred(25, 6)],
    }
    6 => Design {
      ordinaries: [:chevron_reversed(:square, Band { start: 9, thickness })],
      places: [centred(top, 10)],
    }
    7 => Design {
      ordinaries: [:fess(Band { start: 0, thickness: thickness + 3 })],
      places: [centred(14, 2 * side)],
    }
    else => Design {
      ordinaries: List.filled_by(3, i => Shape.fess(Band {
        start: 5 + 9 * i,
        thickness: half + 1,
      })),
      places: [],
    }
  }
}

fn centred(top: Int, side: Int) -> Square { Square { left: (frame.width - side) / 2, top, side } }

// A place and its mirror image.
fn pair(left: Int, top: Int, side: Int) -> List<Square> {
  [Square { left, top, side }, Square { left: frame.width - left - side, top, side }]
}

// Half of all shields have a few stray pixels, which no shape will fit.
fn battle_scars(edit rng: Rng) -> List<Patch> {
  count = if rng.chance(0.5) { rng.between(1, 3) } else { 0 }
  top_half = List.filled_by(frame.area() / 2, at => at)
  rng.sample(top_half, count)
    .sorted()
    .map(at => Patch { at: u16(at), colour: Tincture.cendree.colour })
}

fn pick<T: Copy>(edit rng: Rng, choices: [T]) -> T {
  require not choices.is_empty()

  choices[rng.below(choices.size)]
}

test "a seed always gives the same shield" (seed: Int) { expect shield(seed) == shield(seed) }

test "a hundred seeds give a hundred pictures" {
  expect Set.of(List.filled_by(100, seed => shield(seed).paint().pixels)).size == 100
}
