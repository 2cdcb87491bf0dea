import ./colours { Tincture }
import ./letters
import ./plain/tidy as plain_tidy
import ./samples { Noise }
import ./shapes { Band, Square }

fn fess(start: Int, thickness: Int, tincture: Tincture) -> Layer {
  Layer { shape: :fess(Band { start, thickness }), colour: tincture.colour }
}

test "a layer goes if it's hidden, or repeats what's under it" {
  layers = [fess(1, 1, :vert), fess(0, 1, :gold), fess(1, 2, :gules), fess(2, 1, :gules)]
  kept = without_idle_layers(letters.parse("ooo\nggg\nggg"), Tincture.gold.colour, layers)
  expect kept == [fess(1, 2, :gules)]
}

type Small = Int where 0 <= it < 8
data Spot { left: Small, top: Small, side: Small, is_gold: Bool }

fn Spot.layer(self) -> Layer {
  tincture: Tincture = if @is_gold { :gold } else { :argent }
  Layer { shape: :roundel(Square { left: @left, top: @top, side: @side }), colour: tincture.colour }
}

fn depth_with(picture: Picture, layers: [Layer]) -> Int {
  stacks.mend(picture, Tincture.gules.colour, layers).depth()
}

test "the stack gets no longer, and would without any layer that's kept" (
  noise: Noise,
  spots: List<Spot>,
) {
  picture = noise.picture()
  layers = spots.map(spot => spot.layer())
  kept = without_idle_layers(picture, Tincture.gules.colour, layers)
  expect kept == plain_tidy.without_idle_layers(picture, Tincture.gules.colour, layers)
  expect depth_with(picture, kept) <= depth_with(picture, layers)
  for i in 0..kept.size {
    expect depth_with(picture, kept[..i] + kept[i + 1..]) > depth_with(picture, kept)
  }
}
