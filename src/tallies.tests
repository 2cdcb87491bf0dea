import random
import ./colours { Colour }
import ./pictures { Line, Picture }
import ./samples { Blots }
import ./plain/search
import ./shapes { Shape }

// Works out a shape's counts a pixel at a time, with no masks.
fn plain_counts(
  picture: Picture,
  is_wild: [Bool],
  shape: Shape,
  paints: [Colour],
  paint: Paint,
) -> Counts {
  frame = picture.frame
  var counts = Counts {}
  for at, pixel in picture.pixels {
    (x, y) = (at % frame.width, at / frame.width)
    if is_wild[at] { continue }
    is_inside = shape.covers(frame, x, y)
    counts.pixels += u16(is_inside)
    counts.matches += u16(is_inside and pixel == paints[paint])
    for (next_x, next_y) in [(x + 1, y), (x, y + 1)] {
      if next_x == frame.width or next_y == frame.height { continue }
      if is_wild[next_y * frame.width + next_x] { continue }
      if shape.covers(frame, next_x, next_y) == is_inside { continue }
      is_cut = picture.row(next_y)[next_x] == pixel and paints.has(pixel)
      if is_cut { counts.cuts += 1 } else { counts.edges += 1 }
    }
  }

  counts
}

test "after any peels, the tallies match a count by pixels" (blots: Blots) {
  picture = blots.picture()
  frame = picture.frame
  catalogue = Catalogue(frame)
  var rng = random.new(blots.seed), remains = Remains(picture)
  var tallies = Tallies(remains, catalogue)
  if tallies.paint_count == 0 { return }
  peeled = List.filled_by(rng.below(3), _ => samples.any_shape(edit rng, frame))
  for shape in peeled {
    loss = remains.peel(shape)
    tallies.catch_up(remains, loss, catalogue)
  }

  is_wild = List.filled_by(frame.area(), at => {
    (x, y) = (at % frame.width, at / frame.width)
    search.is_speck(picture, x, y) or peeled.any(shape => shape.covers(frame, x, y))
  })

  for _ in 0..4 {
    block = catalogue.blocks[rng.below(catalogue.blocks.size)]
    (kind, batch) = (block.kind, block.batches[rng.below(block.size)])
    (lane, paint) = (rng.below(batch.size), rng.below(tallies.paint_count))
    code = catalogue.code(kind, batch, lane)
    counts = plain_counts(picture, is_wild, code.shape(), remains.colours, paint)
    expect tallies.count(catalogue, code, paint) == counts
    expect Counts.of(paint, channel => tallies.count_batch(catalogue, kind, batch, channel)[lane])
      == counts
  }
}
