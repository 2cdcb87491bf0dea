// What the herald has to say, for the claims in proclamation.stet. Each colour, measure and kind of
// shape is put into words here without that code. Only the flourishes come from there.
import ./colours { Colour }
import ./cuts { Cut, Reach }
import ./like_charges { differ_only_in_place, like_count }
import ./numerals { counted }
import ./pictures { Frame, Line }
import ./proclamation { farewell, fess_name, pale_name, roundel_name, virtue }
import ./shapes { Band, Hand, Outline, Pitch }
import ./stacks { Layer, Patch, Stack }

// The whole proclamation has every coat, and no others, in painting order.
pub spec fn of_stack(stack: Stack, is_brief: Bool) -> [u8] {
  opaque

  line(of_greeting(stack))
    + line(of_field(stack.field))
    + of_layers(stack.layers, stack.frame, is_brief)
    + of_patches(stack.patches, stack.frame)
    + line(farewell(stack.depth()).bytes)
}

pub spec fn of_layers(layers: [Layer], frame: Frame, is_brief: Bool) -> [u8] {
  opaque

  if is_brief { return of_brief_layers(layers, frame) }
  layers.flat_map(layer => line(of_layer(layer, frame)))
}

// Each layer still has its turn, in painting order.
pub spec fn of_brief_layers(layers: [Layer], frame: Frame) -> [u8] {
  range_list(0, layers.size).flat_map(at => of_brief_part(layers, at, frame))
}

pub spec fn of_patches(patches: [Patch], frame: Frame) -> [u8] {
  patches.flat_map(patch => line(of_patch(patch, frame)))
}

spec fn line(words: [u8]) -> [u8] { words + "\n" }

pub spec fn of_greeting(stack: Stack) -> [u8] {
  opaque

  coats = counted(1 + stack.layers.size + stack.patches.size, "coat")
  size = broad(stack.frame.width) + " and " + paces(stack.frame.height) + " tall"
  "Oyez! Oyez! Oyez! Behold these arms, " + size + ", lawfully borne in " + coats + " of paint!"
}

pub spec fn of_field(colour: Colour) -> [u8] {
  opaque

  meaning = virtue(colours.nearest_tincture(colour))
  "  Imprimis, a field " + of_colour(colour) + ", in token of " + meaning + "."
}

pub spec fn of_layer(layer: Layer, frame: Frame) -> [u8] {
  opaque

  colour = of_colour(layer.colour)
  description = match layer.shape {
    :fess(band) => phrases(
      fess_name(band, frame).bytes + " " + colour,
      deep(band.thickness),
      from_top(band.start),
    )
    :pale(band) => phrases(
      pale_name(band, frame).bytes + " " + colour,
      broad(band.thickness),
      from_dexter(band.start),
    )
    :bend(hand, band) =>
      phrases(of_bend(hand) + " " + colour, broad(band.thickness), of_bend_edge(band, frame))
    :cross(square) => phrases(
      "a most solemn cross " + colour,
      "its arms " + broad(square.side),
      "meeting " + of_point(square.left, square.top),
    )
    :saltire(thickness) => "a defiant saltire " + colour + ", its arms " + broad(thickness)
    :chevron(pitch, band) => phrases(
      of_chevron(pitch) + " " + colour,
      deep(band.thickness),
      "its point " + from_top(band.start),
    )
    :chevron_reversed(pitch, band) => phrases(
      of_chevron(pitch) + " reversed " + colour,
      deep(band.thickness),
      "its point " + of_distance(band.start, "the base"),
    )
    :roundel(square) => {
      nickname = roundel_name(colours.nearest_tincture(layer.colour))
      name = "a roundel " + colour + ", which the learned call " + nickname
      phrases(name, broad(square.side), of_point(square.left, square.top))
    }
    :lozenge(square) => phrases(
      "a lozenge " + colour + " of great price",
      broad(square.side),
      of_point(square.left, square.top),
    )
    :canton(hand, width, height) => {
      name = if hand is :dexter { "a canton dexter " } else { "a canton sinister " }
      phrases(name.bytes + colour, "granted by royal favour", broad(width) + " and " + deep(height))
    }
    :quarters(left, top) => phrases(
      "the second and third quarters " + colour,
      "got by marriage",
      "parted " + of_point(left, top),
    )
    :bordure(outline, thickness) => phrases(
      "an impregnable bordure " + colour,
      broad(thickness),
      "within " + of_outline(outline, frame),
    )
    :surround(outline) =>
      "a cloth of honour " + colour + ", draped about " + of_outline(outline, frame)
    :billet(billet) => phrases(
      "a billet " + colour + ", long overdue",
      broad(billet.breadth) + " and " + deep(billet.depth),
      of_point(billet.left, billet.top),
    )
    :pattern(:barry(rows)) => phrases(
      "barry " + colour,
      "in bars " + deep(rows.breadth),
      "first changing " + from_top(rows.first),
    )
    :pattern(:paly(columns)) => phrases(
      "paly " + colour,
      "in pallets " + broad(columns.breadth),
      "first changing " + from_dexter(columns.first),
    )
    :pattern(:chequy(columns, rows)) => phrases(
      "chequy " + colour,
      "in checks " + broad(columns.breadth) + " and " + deep(rows.breadth),
      "first changing " + of_point(columns.first, rows.first),
    )
    :cloth(cut) => {
      rows = of_rows(cut, frame, frame.height)
      "a cloth of honour " + colour + ", cut to measure from the top down: " + rows
    }
  }

  "  Item, " + description + "."
}

// A layer that's alone has its usual line. A run of like charges shares one.
pub spec fn of_brief_part(layers: [Layer], at: Int, frame: Frame) -> [u8] {
  opaque

  layer = layers.get(at) else return []
  is_first = at == 0 or not differ_only_in_place(layers[at - 1], layer)
  remaining = like_count(layers[at..])
  if is_first and remaining == 1 { return line(of_layer(layer, frame)) }
  if is_first {
    return "  Item, " + of_like(layer, remaining) + ": the first " + of_place(layer)
  }

  next = "; the next " + of_place(layer)
  if remaining > 1 { next } else { line(next + ".") }
}

// What that many charges like this one have in common.
pub spec fn of_like(charge: Layer, count: Int) -> [u8] {
  opaque

  each_is = " " + of_colour(charge.colour) + ", each "
  match charge.shape {
    :roundel(square) => counted(count, "roundel") + each_is + broad(square.side)
    :lozenge(square) => counted(count, "lozenge") + each_is + broad(square.side)
    :billet(billet) =>
      counted(count, "billet") + each_is + broad(billet.breadth) + " and " + deep(billet.depth)
    else => []
  }
}

pub spec fn of_place(charge: Layer) -> [u8] {
  opaque

  match charge.shape {
    :roundel(square) | :lozenge(square) => of_point(square.left, square.top)
    :billet(billet) => of_point(billet.left, billet.top)
    else => []
  }
}

pub spec fn of_patch(patch: Patch, frame: Frame) -> [u8] {
  opaque

  point = of_point(Int(patch.at) % frame.width, Int(patch.at) / frame.width)
  "  Item, a goutte " + of_colour(patch.colour) + ", entirely deliberate, " + point + "."
}

pub spec fn of_colour(colour: Colour) -> [u8] {
  opaque

  if colours.tincture_of(colour) is some(tincture) { return tincture.word.bytes }
  colours.nearest_tincture(colour).word.bytes + " of the dye #" + colour.hex(6).bytes
}

pub spec fn of_point(x: Int, y: Int) -> [u8] {
  opaque

  from_dexter(x) + " and " + from_top(y)
}

pub spec fn of_distance(length: Int, edge: [u8]) -> [u8] {
  opaque

  if length == 0 { "hard by " + edge } else { paces(length) + " from " + edge }
}

pub spec fn of_bend_edge(band: Band, frame: Frame) -> [u8] {
  opaque

  if band.start > frame.width {
    return "its lower edge enhanced by " + paces(band.start - frame.width)
  }

  if band.start < frame.width {
    return "its lower edge abased by " + paces(frame.width - band.start)
  }

  "its lower edge upon the diagonal"
}

pub spec fn of_outline(outline: Outline, frame: Frame) -> [u8] {
  opaque

  if outline.shoulder >= frame.height { return "a square banner" }
  shoulder = " shield whose shoulder stands " + from_top(outline.shoulder)
  match outline.base {
    :heater => "a heater" + shoulder
    :round => "a round-footed" + shoulder
    :pointed => "a pointed" + shoulder
  }
}

// The groups of a cloth's rows that end above row `end`.
pub spec fn of_rows(cut: Cut, frame: Frame, end: Int) -> [u8] {
  require 0 <= end <= frame.height

  if end == 0 { return [] }
  (earlier, reach) = (of_rows(cut, frame, end - 1), cut.reach(frame, end - 1))
  if end < frame.height and cut.reach(frame, end) == reach { return earlier }
  start = first_like(cut, frame, end - 1)
  group = of_reach(reach) + " for " + counted(end - start, "row")
  if start == 0 { earlier + group } else { earlier + ", then " + group }
}

// The first row of the group that has row y.
pub spec fn first_like(cut: Cut, frame: Frame, y: Line) -> Int {
  claim 0 <= result <= y

  if y > 0 and cut.reach(frame, y - 1) == cut.reach(frame, y) {
    first_like(cut, frame, y - 1)
  } else {
    y
  }
}

pub spec fn of_reach(reach: Reach?) -> [u8] {
  opaque

  match reach {
    none => "right across"
    some(both) if both.dexter == both.sinister => paces(both.dexter) + " a side"
    some(each_side) =>
      paces(each_side.dexter) + " dexter and " + paces(each_side.sinister) + " sinister"
  }
}

spec fn of_bend(hand: Hand) -> [u8] {
  if hand is :dexter { "a gallant bend" } else { "a much-whispered-of bend sinister" }
}

spec fn of_chevron(pitch: Pitch) -> [u8] {
  match pitch {
    :shallow => "a humble chevron"
    :square => "a stalwart chevron"
    :steep => "a haughty chevron"
  }
}

spec fn phrases(first: [u8], second: [u8], third: [u8]) -> [u8] {
  first + ", " + second + ", " + third
}

spec fn from_dexter(x: Int) -> [u8] { of_distance(x, "the dexter edge") }

spec fn from_top(y: Int) -> [u8] { of_distance(y, "the top") }

spec fn broad(length: Int) -> [u8] { paces(length) + " broad" }

spec fn deep(length: Int) -> [u8] { paces(length) + " deep" }

spec fn paces(length: Int) -> [u8] { counted(length, "pace") }
