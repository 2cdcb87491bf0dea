import ./colours { Tincture }
import ./pictures { Frame }
import ./shapes { Outline, Square }
import ./stacks { Layer }

fn stack_of(picture: Picture) -> Stack { compress(picture, Catalogue(picture.frame)).stack }

test "two roundels in a bordure come back as four coats" {
  gold = Tincture.gold.colour
  layers: List<Layer> = [
    Layer { shape: :roundel(Square { left: 107, top: 69, side: 65 }), colour: gold },
    Layer { shape: :roundel(Square { left: 180, top: 114, side: 6 }), colour: gold },
    Layer {
      shape: :bordure(Outline { base: :heater, shoulder: 77 }, 26),
      colour: Tincture.gules.colour,
    },
  ]

  frame = Frame { width: 224, height: 252 }
  shield = Stack { frame, field: Tincture.azure.colour, layers, patches: [] }
  expect stack_of(shield.paint()).depth() == 4
}
