import random
import ./colours { Colour }
import ./fits { Fit }
import ./pictures { Frame, Line, Picture }
import ./samples { Blots, Extreme }
import ./plain/search
import ./shapes { Shape }

// Works out a shape's counts a pixel at a time, with no masks.
fn plain_counts(
  picture: Picture,
  is_wild: [Bool],
  shape: Shape,
  paints: [Colour],
  paint: Paint,
) -> Counts {
  frame = picture.frame
  var counts = Counts {}
  for at, pixel in picture.pixels {
    (x, y) = (at % frame.width, at / frame.width)
    if is_wild[at] { continue }
    is_inside = shape.covers(frame, x, y)
    counts.pixels += u16(is_inside)
    counts.matches += u16(is_inside and pixel == paints[paint])
    for (next_x, next_y) in [(x + 1, y), (x, y + 1)] {
      if next_x == frame.width or next_y == frame.height { continue }
      if is_wild[next_y * frame.width + next_x] { continue }
      if shape.covers(frame, next_x, next_y) == is_inside { continue }
      is_split = picture.row(next_y)[next_x] == pixel and paints.has(pixel)
      if is_split { counts.splits += 1 } else { counts.edges += 1 }
    }
  }

  counts
}

test "after any peels, the tallies match a count by pixels" (blots: Blots) {
  picture = blots.picture()
  frame = picture.frame
  catalogue = Catalogue(frame)
  var rng = random.new(blots.seed), remains = Remains(picture)
  var tallies = Tallies(remains, catalogue)
  if tallies.paint_count == 0 { return }
  peeled = List.filled_by(rng.below(3), _ => samples.any_shape(edit rng, frame))
  for shape in peeled {
    loss = remains.peel(shape)
    tallies.catch_up(remains, loss, catalogue)
  }

  is_wild = List.filled_by(frame.area(), at => {
    (x, y) = (at % frame.width, at / frame.width)
    search.is_speck(picture, x, y) or peeled.any(shape => shape.covers(frame, x, y))
  })

  for _ in 0..4 {
    block = catalogue.blocks[rng.below(catalogue.blocks.size)]
    (kind, batch) = (block.kind, block.batches[rng.below(block.size)])
    (lane, paint) = (rng.below(batch.size), rng.below(tallies.paint_count))
    code = catalogue.code(kind, batch, lane)
    counts = plain_counts(picture, is_wild, code.shape(), remains.colours, paint)
    expect tallies.count(catalogue, code, paint) == counts
    expect Counts.of(paint, channel => tallies.count_batch(catalogue, kind, batch, channel)[lane])
      == counts
  }
}

// A fit in numbers that can't wrap.
fn widened(counts: Counts) -> search.Fit {
  Fit { matches, strays, edges, splits, is_field } = Fit.of(counts, false)
  search.Fit { matches, strays, edges, splits, is_field }
}

// Checks the largest shape of every kind and some others, before a peel and after it.
fn check_fits(picture: Picture, edit rng: random.Rng) {
  catalogue = Catalogue(picture.frame)
  var remains = Remains(picture)
  if remains.is_finished() { return }
  var tallies = Tallies(remains, catalogue), peeled = List<Shape>()
  for paint in [0, rng.below(tallies.paint_count)] {
    scales = search.Scales(picture, peeled, remains.colours[paint])
    for at, block in catalogue.blocks {
      kind = block.kind
      is_last = catalogue.blocks.get(at + 1)?.kind != kind
      batch = block.batches[if is_last { block.size - 1 } else { rng.below(block.size) }]
      for lane in [rng.below(batch.size), Int(batch.size) - 1] {
        fit = scales.weigh(catalogue.code(kind, batch, lane).shape())
        counts =
          Counts.of(paint, channel => tallies.count_batch(catalogue, kind, batch, channel)[lane])
        expect widened(counts) == fit
        expect widened(tallies.count(catalogue, catalogue.code(kind, batch, lane), paint)) == fit
      }

      if catalogue.step > 1 {
        nudged = samples.any_code(edit rng, kind, picture.frame)
        expect widened(tallies.count(catalogue, nudged, paint)) == scales.weigh(nudged.shape())
      }
    }

    shape = samples.any_shape(edit rng, picture.frame)
    peeled.push(shape)
    loss = remains.peel(shape)
    tallies.catch_up(remains, loss, catalogue)
  }
}

test "no fit wraps in the largest frame, or in the largest that has no grid" {
  set_time_limit(120s)
  side = each(40, 256)
  var rng = random.new(side)
  picture = each(Extreme.all).picture(Frame { width: side, height: side }, edit rng)
  check_fits(picture, edit rng)
}

test "no fit wraps in a frame of any size" (extreme: Extreme, seed: u32) {
  set_time_limit(120s)
  var rng = random.new(seed)
  frame = Frame { width: rng.between(2, 256), height: rng.between(2, 256) }
  picture = extreme.picture(frame, edit rng)
  check_fits(picture, edit rng)
}

test "a shape that covers all 65,536 pixels has its true matches and strays" {
  var rng = random.new(0)
  picture = Extreme.nearly_plain.picture(Frame { width: 256, height: 256 }, edit rng)
  catalogue = Catalogue(picture.frame)
  whole = Code { kind: :fess, measures: [0, 256, 0] }
  fit = widened(Tallies(Remains(picture), catalogue).count(catalogue, whole, 0))
  expect fit.matches == 65_534 and fit.strays == 2
}

// small_sums.stet packs two counts of seams into a lane, and sieves.stet multiplies them there.
test "without a grid, no shape that's sifted has over 250 seams on its border" {
  set_time_limit(120s)
  frame = Frame { width: each(39, 40), height: each(39, 40) }
  var rng = random.new(0)
  catalogue = Catalogue(frame)
  expect catalogue.step == 1 and catalogues.grid_step(Frame { width: 41, height: 1 }) > 1
  tallies = Tallies(Remains(Extreme.chequers.picture(frame, edit rng)), catalogue)
  for block in catalogue.blocks {
    if block.kind is :saltire | :bordure(_) | :surround(_) { continue }
    for batch in block.batches[..block.size] {
      seams = tallies.count_batch(catalogue, block.kind, batch, channels.edges)
      expect seams[..batch.size].all(count => count <= 250)
    }
  }
}
