// Draws tailored shields, as rule 5 of NOTES.md describes them.
import random { Rng }
import ./cuts { Cut, Reach }
import ./pictures { Frame }
import ./rooms { Room }
import ./samples
import ./shapes { Band, Base, Billet, Outline, Shape, Square }
import ./stacks { Layer, Stack }

pub fn shield(edit rng: Rng, frame: Frame) -> Stack {
  cloths = any_cloths(edit rng, frame, rng.below(3))
  var layers = List<Layer>(), room = Room { frame, borders: cloths }
  if rng.chance(0.8) {
    layers.push(Layer { shape: any_ordinary(edit rng, frame), colour: 1 })
  }

  for _ in 0..rng.below(4) {
    (shape, box) = any_charge(edit rng, room) else continue
    room.taken.push(box)
    layers.push(Layer { shape, colour: u32(rng.between(2, 4)) })
  }

  for i, shape in cloths { layers.push(Layer { shape, colour: u32(5 + i) }) }
  Stack { frame, field: 0, layers, patches: [] }
}

fn any_ordinary(edit rng: Rng, frame: Frame) -> Shape {
  columns = samples.any_stripes(edit rng, frame.width)
  rows = samples.any_stripes(edit rng, frame.height)
  match rng.below(6) {
    0 => :fess(Band { start: rng.below(frame.height), thickness: rows.breadth })
    1 => :pale(Band { start: rng.below(frame.width), thickness: columns.breadth })
    2 => :pattern(:barry(rows))
    3 => :pattern(:paly(columns))
    else => :pattern(:chequy(columns, rows))
  }
}

fn any_charge(edit rng: Rng, room: Room) -> (Shape, Billet)? {
  frame = room.frame
  for _ in 0..50 {
    kind = rng.below(3)
    limit = [6, 12, min(frame.width, frame.height) - 2][rng.below(3)]
    breadth = rng.between(if kind == 0 { 1 } else { 6 }, limit)
    depth = if kind == 0 { rng.between(1, limit) } else { breadth }
    left = rng.between(1, frame.width - breadth - 1)
    top = rng.between(1, frame.height - depth - 1)
    box = room.place(edit rng, Billet { left, top, breadth, depth }) else continue
    square = Square { left: box.left, top: box.top, side: breadth }
    return ([Shape.billet(box), Shape.roundel(square), Shape.lozenge(square)][kind], box)
  }

  none
}

// Returns them in painting order. The lower may be hidden in places, or altogether.
pub fn any_cloths(edit rng: Rng, frame: Frame, count: Int) -> List<Shape> {
  if count == 0 { return [] }
  loop {
    upper = any_cut(edit rng, frame)
    lower = deepened(edit rng, upper, frame)
    cuts = if count == 1 { [upper][..] } else { [lower, upper][..] }
    if cuts.all(cut => is_well_cut(cut, frame)) { return cuts.map(cut => Shape.cloth(cut)) }
  }
}

// One of the program's outlines, perhaps with a margin and notches, or else rags.
fn any_cut(edit rng: Rng, frame: Frame) -> Cut {
  Frame { width, height } = frame
  (top, bottom) =
    (rng.below(3) * rng.below(height / 6), height - rng.below(2) * rng.below(height / 3))
  (style, margin) = (rng.below(5), rng.below(3))
  outline =
    Shape.bordure(Outline { base: Base.all[rng.below(3)], shoulder: rng.below(height) }, margin)
  if style < 2 {
    reaches = List.filled_by(height - 2 * margin, i => {
      edge = outline.spans(frame, margin + i)[0].end
      Reach {
        dexter: u8(edge),
        sinister: u8(edge + if style == 1 and rng.chance(0.1) { 2 } else { 0 }),
      }
    })

    return Cut { top: margin, reaches }
  }

  bare = rng.between(width / 3, width)
  var left = rng.between(0, width - bare)
  reaches = List.filled_by(bottom - top, _ => {
    if style == 2 {
      return Reach { dexter: u8(rng.below(width / 2)), sinister: u8(rng.below(width / 2)) }
    }

    if style == 3 and rng.chance(0.1) { left = rng.between(0, width - bare) }
    Reach { dexter: u8(left), sinister: u8(width - bare - left) }
  })

  Cut { top, reaches }
}

fn deepened(edit rng: Rng, cut: Cut, frame: Frame) -> Cut {
  (limit, is_even, skipped) = (rng.below(4), rng.chance(0.5), rng.below(3))
  further = cut.reaches[skipped..].map(reach => {
    sides = [reach.dexter, reach.sinister].map(side => {
      u8(min(side + if is_even { limit } else { rng.between(0, limit) }, frame.width - 1))
    })

    Reach { dexter: sides[0], sinister: sides[1] }
  })

  Cut { top: cut.top + skipped, reaches: further }
}

// Any cut cloths are among the last two layers, and the lower covers all that the upper does.
pub fn expect_well_cut(stack: Stack) {
  Stack { frame, layers, .. } = stack
  for i, layer in layers {
    if layer.shape is :cloth(cut) { expect i >= layers.size - 2 and is_well_cut(cut, frame) }
  }

  [.., lower, upper] = layers else return
  if lower.shape is not :cloth(_) or upper.shape is not :cloth(_) { return }
  for y in 0..frame.height {
    for x in 0..frame.width {
      expect lower.shape.covers(frame, x, y) or not upper.shape.covers(frame, x, y)
    }
  }
}

fn is_well_cut(cut: Cut, frame: Frame) -> Bool {
  (cloth, foot) = (Shape.cloth(cut), frame.height - 1)
  bare = List.filled_by(frame.height, y => {
    frame.width - cloth.spans(frame, y).sum(span => span.end - span.start)
  })

  cloth.covers(frame, 0, foot)
    and cloth.covers(frame, frame.width - 1, foot)
    and 3 * bare.sum() >= frame.area()
    and bare.split_where(count => count == 0).count(rows => not rows.is_empty()) == 1
}
