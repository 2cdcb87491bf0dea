// What's left of a picture as layers come off it. A pixel that has been peeled is a wildcard, so
// neither it nor its seams are in any of the masks.
import ./bit_rows { Mask, Part, Run }
import ./channels { Change, Channel, Paint, max_paints }
import ./colours { Colour }
import ./pictures { Frame, Picture, Rect }
import ./shapes { Shape }

pub type Remains {
  frame: Frame,
  pub readonly colours: List<Colour>,  // each paint's
  pub readonly amounts: List<Int>,     // how many pixels each paint has left
  sheets: List<Sheet>,
  pinned_field: Paint? = none,
}

// One part of a channel, and the runs that it lost in the last peel.
type Sheet { channel: Channel, part: Part, mask: Mask, lost: List<Run> = [] }

// How much a peel took. It can only have changed the counts of shapes that have a pixel in `rect`.
pub data Loss { rect: Rect, splits: Int, pixels: Int, of_paint: [Int; max_paints] }

// Specks come off first, or shapes would bend to avoid them, and they'd still need their patches.
pub fn Remains.new(picture: Picture) -> Remains {
  claim starts_with_the_commonest(result.colours, picture)

  colours = commonest_colours(picture)
  everything = Mask.without_specks(picture)
  var sheets = List<Sheet>()
  for paint, colour in colours {
    var mask = Mask.of_colour(picture, colour)
    mask.keep_shared(everything)
    sheets.push(Sheet { channel: channels.of_paint(paint), part: :pixel, mask })
  }

  amounts = sheets.map(sheet => sheet.mask.count())
  for part in [Part.seam_beside, Part.seam_below] {
    var splits = Mask.empty(picture.frame), edges = everything.inner_seams(part)
    for sheet in sheets[..colours.size] { splits.add(sheet.mask.inner_seams(part)) }
    edges.remove(splits)
    sheets.push(Sheet { channel: channels.splits, part, mask: splits })
    sheets.push(Sheet { channel: channels.edges, part, mask: edges })
  }

  sheets.push(Sheet { channel: channels.pixels, part: :pixel, mask: everything })
  Remains { frame: picture.frame, colours, amounts, sheets }
}

pub spec fn starts_with_the_commonest(colours: [Colour], picture: Picture) -> Bool {
  colours.first() is some(first) and every other: Colour {
    picture.pixels.count_of(other) <= picture.pixels.count_of(first)
  }
}

// Of two colours that are as common, the one that appears first is put first.
pub fn commonest_colours(picture: Picture) -> List<Colour> {
  claim starts_with_the_commonest(result, picture)

  counts = count_colours(picture)
  var ranked = List<(Colour, u32)>()
  for colour, count in counts {
    invariant every entry in ranked { entry.1 <= ranked[0].1 }
    invariant ranked.is_empty() or ranked[0].1 == picture.pixels.count_of(ranked[0].0)
    invariant every other, its_count in counts {
      _rest.has(other) or (ranked.size > 0 and its_count <= ranked[0].1)
    }

    if ranked.size == max_paints and ranked[max_paints - 1].1 >= count { continue }
    place = ranked.find_where(((_, other)) => other < count) else ranked.size
    ranked.insert(place, (colour, count))
    ranked.truncate(max_paints)
  }

  prove counts.has(picture.pixels[0])
  ranked.map(((colour, _)) => colour)
}

fn count_colours(picture: Picture) -> Map<Colour, u32> {
  claim every colour: Colour {
    (result.get(colour) else 0) == picture.pixels.count_of(colour)
  }

  var counts = Map<Colour, u32>(), current = picture.pixels[0], start = 0
  for at, colour in picture.pixels {
    invariant 0 <= start <= at
    invariant every other: Colour {
      Int(counts.get(other) else 0) + (if other == current { at - start } else { 0 })
        == picture.pixels[..at].count_of(other)
    }

    if colour == current { continue }
    counts.get_or_insert(current, 0) += u32(at - start)
    (current, start) = (colour, at)
  }

  counts.get_or_insert(current, 0) += u32(picture.pixels.size - start)
  counts
}

// The paint that the field would have if the peeling stopped now.
pub fn Remains.field(self) -> Paint {
  if @pinned_field is some(paint) { return paint }
  @amounts.find_max_by(amount => amount) else panic("a picture has at least one pixel")
}

// Makes a colour the field's however little it has, and keeps any layer from having it.
pub fn Remains.pin_field(edit self, colour: Colour) {
  paint = @colours.find(colour) else return
  @pinned_field = paint
  @sheets[paint].mask = Mask.empty(@frame)
  @amounts[paint] = 0
}

// A layer is one coat, so it has to save two patches.
pub fn Remains.is_worth_a_layer(self, paint: Paint) -> Bool { @amounts[paint] >= 2 }

// The pixels that would be strays in a shape of that paint.
pub fn Remains.strays_for(self, paint: Paint) -> Mask {
  var strays = copy @sheets[@sheets.size - 1].mask
  strays.remove(@sheets[paint].mask)
  strays
}

// Whether the field and patches should do the rest.
pub fn Remains.is_finished(self) -> Bool {
  field = @field()
  for paint in 0..@amounts.size {
    if paint != field and @is_worth_a_layer(paint) { return false }
  }

  true
}

// Turns the shape's pixels into wildcards, strays and all. `stacks.mend` finds the strays again.
pub simd fn Remains.peel(edit self, shape: Shape) -> Loss {
  claim terminates

  (cover, rows) = (Mask.of_shape(shape, @frame), shape.rows(@frame))
  var splits = 0, of_paint = [0; max_paints]
  for place, edit sheet in @sheets {
    sheet.mask.peel(sheet.part, cover, rows, edit sheet.lost)
    if sheet.channel == channels.splits { splits += length_of(sheet.lost) }
    if place < @amounts.size {
      of_paint[place] = length_of(sheet.lost)
      @amounts[place] -= of_paint[place]
    }
  }

  pixels = @sheets[@sheets.size - 1].lost
  Loss { rect: @around(pixels), splits, pixels: length_of(pixels), of_paint }
}

inline fn length_of(runs: [Run]) -> Int { runs.sum(run => Int(run.end) - run.start) }

// The runs' pixels and their neighbours all lie in this rectangle.
fn Remains.around(self, runs: [Run]) -> Rect {
  if runs.is_empty() { return Rect { left: 0, top: 0, right: 1, bottom: 1 } }
  var left = @frame.width, right = 0
  for run in runs { (left, right) = (min(left, run.start), max(right, run.end)) }
  Rect {
    left: max(left - 1, 0),
    top: max(Int(runs[0].y) - 1, 0),
    right: min(right + 1, @frame.width),
    bottom: min(runs[runs.size - 1].y + 2, @frame.height),
  }
}

// Reports all that's left, as gains.
pub fn Remains.each_gain(self, apply: fn(Change)) {
  var runs = List<Run>()
  for Sheet { channel, part, mask, .. } in @sheets {
    mask.list_runs(edit runs)
    if not runs.is_empty() { apply(Change { channel, part, runs, sign: channels.gain }) }
  }
}

// Reports what the last peel took.
pub fn Remains.each_loss(self, apply: fn(Change)) {
  for Sheet { channel, part, lost, .. } in @sheets {
    if not lost.is_empty() {
      apply(Change { channel, part, runs: lost, sign: channels.loss })
    }
  }
}

test "colours are ranked by their pixels, and then by where they first appear" {
  pixels: List<Colour> = List.filled_by(40, at => u32(at % 20))
  ranked = commonest_colours(Picture { frame: Frame { width: 8, height: 5 }, pixels })
  expect ranked == List<Colour>.filled_by(16, place => u32(place))

  few = Picture { frame: Frame { width: 6, height: 1 }, pixels: [5, 7, 6, 6, 7, 9] }
  expect commonest_colours(few) == [7, 6, 5, 9]
}
