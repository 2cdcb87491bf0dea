// What the herald says, in full and with `--brief`.
import random
import server/scenarios { CommandResult, run_command }
import ../colours { Colour, Tincture }
import ../drawings
import ../listener
import ../main { expect_recited, speech_of, with_files }
import ../pictures { Frame }
import ../samples
import ../shape_codes { kinds }
import ../shapes { Band, Billet, Shape, Square }
import ../stacks { Layer, Patch, Stack }

test "the coats are named in painting order" with scenarios {
  stack = Stack {
    frame: Frame { width: 32, height: 36 },
    field: Tincture.azure.colour,
    layers: [
      Layer { shape: :fess(Band { start: 12, thickness: 8 }), colour: Tincture.gold.colour },
      Layer { shape: :roundel(Square { left: 21, top: 1, side: 6 }), colour: 0xff_0000 },
    ],
    patches: [Patch { at: 64, colour: Tincture.sable.colour }],
  }

  expect speech_of(stack) == """
    Oyez! Oyez! Oyez! Behold these arms, thirty-two paces broad and thirty-six paces tall, lawfully borne in four coats of paint!
      Imprimis, a field Azure, in token of loyalty to whoever is winning.
      Item, a most honourable fess Or, eight paces deep, twelve paces from the top.
      Item, a roundel Gules of the dye #ff0000, which the learned call a torteau, six paces broad, twenty-one paces from the dexter edge and one pace from the top.
      Item, a goutte Sable, entirely deliberate, hard by the dexter edge and two paces from the top.
    So it is blazoned, and let none bear the like on pain of ridicule. God save the King!

    """
}

fn any_colour(edit rng: random.Rng) -> Colour {
  if rng.chance(0.5) { u32(rng.below(1 << 24)) } else { Tincture.all[rng.below(12)].colour }
}

test "a listener can repaint a long stack from its proclamation" (frame: Frame, seed: u32)
    with scenarios {
  var rng = random.new(seed), layers = List<Layer>(), patches = List<Patch>()
  for i in 0..2 * kinds.size {
    shape = samples.any_code(edit rng, kinds[i % kinds.size], frame).shape()
    layers.push(Layer { shape, colour: any_colour(edit rng) })
  }

  for shape in samples.bespoke_shapes(edit rng, frame) {
    layers.push(Layer { shape, colour: any_colour(edit rng) })
  }

  rng.shuffle(edit layers)
  for at in 0..frame.area() by frame.area() / 100 + 1 {
    patches.push(Patch { at: u16(at), colour: any_colour(edit rng) })
  }

  stack = Stack { frame, field: any_colour(edit rng), layers, patches }
  heard = listener.stack_in(speech_of(stack))
  expect heard == listener.audible(stack)
  expect heard.paint() == stack.paint()
}

test "like charges are counted in one line" with scenarios {
  expect_recited(each(drawings.courtenay, drawings.billets, drawings.lozenges))
}

test "like charges aren't counted without --brief" with scenarios {
  with_files([("arms.txt", drawings.courtenay.picture)], () => {
    expect run_command("compress arms.txt -o arms.coa") == CommandResult {}
    expect run_command("proclaim arms.coa").stdout == """
      Oyez! Oyez! Oyez! Behold these arms, thirty-two paces broad and thirty-six paces tall, lawfully borne in five coats of paint!
        Imprimis, a field Or, in token of wealth beyond counting.
        Item, a cloth of honour Parchment, draped about a heater shield whose shoulder stands eighteen paces from the top.
        Item, a roundel Gules, which the learned call a torteau, eight paces broad, four paces from the dexter edge and four paces from the top.
        Item, a roundel Gules, which the learned call a torteau, eight paces broad, twenty paces from the dexter edge and four paces from the top.
        Item, a roundel Gules, which the learned call a torteau, eight paces broad, twelve paces from the dexter edge and nineteen paces from the top.
      So it is blazoned, and let none bear the like on pain of ridicule. God save the King!

      """
  })
}

test "a brief line has its dye and its distances of none, and gouttes aren't gathered"
    with scenarios {
  billet = Billet { left: 0, top: 3, breadth: 1, depth: 2 }
  stack = Stack {
    frame: Frame { width: 9, height: 9 },
    field: Tincture.azure.colour,
    layers: [billet, Billet { ..billet, left: 1, top: 0 }].map(placed => Layer {
      shape: :billet(placed),
      colour: 0xff_0000,
    }),
    patches: [7, 8].map(at => Patch { at: u16(at), colour: Tincture.sable.colour }),
  }

  expect speech_of(stack, "proclaim --brief").lines()[2..5] == [
    "  Item, two billets Gules of the dye #ff0000, each one pace broad and two paces deep: the first hard by the dexter edge and three paces from the top; the next one pace from the dexter edge and hard by the top.",
    "  Item, a goutte Sable, entirely deliberate, seven paces from the dexter edge and hard by the top.",
    "  Item, a goutte Sable, entirely deliberate, eight paces from the dexter edge and hard by the top.",
  ]
}

// If the roundels were gathered, the second would seem to lie under the fess.
test "no charge is gathered out of painting order" with scenarios {
  under = Layer { shape: :roundel(Square { left: 1, top: 1, side: 6 }), colour: 1 }
  fess = Layer { shape: :fess(Band { start: 3, thickness: 2 }), colour: 2 }
  over = Layer { ..under, shape: :roundel(Square { left: 9, top: 1, side: 6 }) }
  frame = Frame { width: 16, height: 8 }
  stack = Stack { frame, field: 0, layers: [under, fess, over], patches: [] }
  expect speech_of(stack, "proclaim --brief") == speech_of(stack)
}

test "a listener can repaint a stack from its brief proclamation" (frame: Frame, seed: u32)
    with scenarios {
  var rng = random.new(seed), layers = List<Layer>(), line_count = 0
  var previous: (Int, Colour, Int)? = none
  dyes = [any_colour(edit rng), Tincture.gules.colour, Tincture.gules.colour + 1]
  for _ in 0..rng.below(40) {
    // There are few choices, so that many neighbours are alike or nearly so.
    (kind, colour, breadth) = (rng.below(5), dyes[rng.below(dyes.size)], rng.below(2))
    for _ in 0..[1, 1, 2, 25][rng.below(4)] {
      square = Square { left: rng.below(frame.width), top: rng.below(frame.height), side: breadth }
      shape: Shape = match kind {
        0 => :cross(square)
        1 => :roundel(square)
        2 => :lozenge(square)
        else => :billet(Billet { left: square.left, top: square.top, breadth, depth: kind })
      }

      layers.push(Layer { shape, colour })
      if kind == 0 or previous != (kind, colour, breadth) { line_count += 1 }
      previous = (kind, colour, breadth)
    }
  }

  stack = Stack { frame, field: dyes[0], layers, patches: [Patch { at: 0, colour: dyes[1] }] }
  (brief, full) = (speech_of(stack, "proclaim --brief"), speech_of(stack))
  expect listener.stack_in_brief(brief) == stack
  expect brief.lines().size == line_count + 4
  expect brief.lines().all(line => line.contains(": the first ") or full.lines().has(line))
}
