// Recites a stack as a herald would, with a clause for each coat of paint. A pace is a pixel.
import ./colours { Colour, Tincture }
import ./cuts { Cut, Reach }
import ./like_charges
import ./numerals
import ./pictures { Frame }
import ./shapes { Band, Base, Hand, Outline, Pitch, Square }
import ./stacks { Layer, Patch, Stack }
import ./wording

// The lines that come before the layers.
pub fn opening(stack: Stack) -> [Text; 2] { [greeting(stack), field_clause(stack.field)] }

fn greeting(stack: Stack) -> Text {
  claim result.bytes == wording.of_greeting(stack)

  size = "{paces(stack.frame.width)} broad and {paces(stack.frame.height)} tall"
  coats = numerals.count(stack.depth(), "coat")
  "Oyez! Oyez! Oyez! Behold these arms, {size}, lawfully borne in {coats} of paint!"
}

pub table farewell(depth: Int) -> Str {
  1       => "And nothing more, for true nobility needs no ornament. God save the King!"
  2..=12  => "So it is blazoned, and let none bear the like on pain of ridicule. God save the King!"
  13..=99 => "So it is blazoned, for a house of more means than restraint. God save the King!"
  else    => "So it is blazoned. God save the King, and somebody fetch the herald a drink."
}

fn field_clause(colour: Colour) -> Text {
  claim result.bytes == wording.of_field(colour)

  "  Imprimis, a field {colour_name(colour)}, in token of {virtue(colours.nearest_tincture(colour))}."
}

pub fn layer_clause(layer: Layer, frame: Frame) -> Text {
  claim result.bytes == wording.of_layer(layer, frame)

  colour = colour_name(layer.colour)
  description = match layer.shape {
    :fess(band) =>
      "{fess_name(band, frame)} {colour}, {paces(band.thickness)} deep, {from_top(band.start)}"
    :pale(band) =>
      "{pale_name(band, frame)} {colour}, {broad(band.thickness)}, {from_dexter(band.start)}"
    :bend(hand, band) =>
      "{bend_name(hand)} {colour}, {broad(band.thickness)}, {bend_place(band, frame)}"
    :cross(square) =>
      "a most solemn cross {colour}, its arms {broad(square.side)}, meeting {place(square)}"
    :saltire(thickness) => "a defiant saltire {colour}, its arms {broad(thickness)}"
    :chevron(pitch, band) => {
      "{chevron_name(pitch)} {colour}, {paces(band.thickness)} deep, its point {from_top(band.start)}"
    }
    :chevron_reversed(pitch, band) => {
      point = distance(band.start, "the base")
      "{chevron_name(pitch)} reversed {colour}, {paces(band.thickness)} deep, its point {point}"
    }
    :roundel(square) => {
      nickname = roundel_name(colours.nearest_tincture(layer.colour))
      "a roundel {colour}, which the learned call {nickname}, {broad(square.side)}, {place(square)}"
    }
    :lozenge(square) => "a lozenge {colour} of great price, {broad(square.side)}, {place(square)}"
    :canton(hand, width, height) => {
      "a canton {hand.name} {colour}, granted by royal favour, {broad(width)} and {paces(height)} deep"
    }
    :quarters(left, top) => {
      "the second and third quarters {colour}, got by marriage, parted {point_name(left, top)}"
    }
    :bordure(outline, thickness) => {
      "an impregnable bordure {colour}, {broad(thickness)}, within {outline_name(outline, frame)}"
    }
    :surround(outline) => "a cloth of honour {colour}, draped about {outline_name(outline, frame)}"
    :billet(billet) => {
      size = "{broad(billet.breadth)} and {paces(billet.depth)} deep"
      "a billet {colour}, long overdue, {size}, {point_name(billet.left, billet.top)}"
    }
    :pattern(:barry(rows)) =>
      "barry {colour}, in bars {paces(rows.breadth)} deep, first changing {from_top(rows.first)}"
    :pattern(:paly(columns)) => {
      "paly {colour}, in pallets {broad(columns.breadth)}, first changing {from_dexter(columns.first)}"
    }
    :pattern(:chequy(columns, rows)) => {
      size = "{broad(columns.breadth)} and {paces(rows.breadth)} deep"
      "chequy {colour}, in checks {size}, first changing {point_name(columns.first, rows.first)}"
    }
    :cloth(cut) =>
      "a cloth of honour {colour}, cut to measure from the top down: {cut_name(cut, frame)}"
  }

  "  Item, {description}."
}

// What's said of one layer with `--brief`. Like charges share a line, which the last of them ends.
pub fn brief_part(layers: [Layer], at: Int, frame: Frame) -> Text {
  require 0 <= at < layers.size

  claim result.bytes == wording.of_brief_part(layers, at, frame)

  layer = layers[at]
  if like_charges.follows_its_like(layers, at) {
    end = if like_charges.follows_its_like(layers, at + 1) { "" } else { ".\n" }
    return "; the next {charge_place(layer)}{end}"
  }

  count = like_charges.first_run_size(layers[at..])
  if count == 1 { return "{layer_clause(layer, frame)}\n" }
  "  Item, {like_name(layer, count)}: the first {charge_place(layer)}"
}

fn charge_place(charge: Layer) -> Text {
  claim result.bytes == wording.of_place(charge)

  box = charge.shape.box() else panic("only charges are alike")
  point_name(box.left, box.top)
}

fn like_name(charge: Layer, count: Size) -> Text {
  claim result.bytes == wording.of_like(charge, count)

  (kind, size) = match charge.shape {
    :roundel(square) => ("roundel", broad(square.side))
    :lozenge(square) => ("lozenge", broad(square.side))
    :billet(billet) => ("billet", "{broad(billet.breadth)} and {paces(billet.depth)} deep")
    else => panic("only charges are alike")
  }

  "{numerals.count(count, kind)} {colour_name(charge.colour)}, each {size}"
}

pub fn patch_clause(patch: Patch, frame: Frame) -> Text {
  claim result.bytes == wording.of_patch(patch, frame)

  var clause = ""
  clause.reserve(192)
  clause.add("  Item, a goutte ")
  add_colour_name(edit clause, patch.colour)
  clause.add(", entirely deliberate, ")
  add_point_name(edit clause, Int(patch.at) % frame.width, Int(patch.at) / frame.width)
  clause.push('.')
  clause
}

// Most lines are for patches, so their parts are added in place. This makes one by itself.
inline fn written(add: fn(edit Text)) -> Text {
  var text = ""
  add(edit text)
  text
}

fn colour_name(colour: Colour) -> Text {
  written((edit text) => add_colour_name(edit text, colour))
}

// A colour that isn't a tincture has its number too, so that no two colours sound alike.
fn add_colour_name(edit text: Text, colour: Colour) {
  claim text.bytes == old text.bytes + wording.of_colour(colour)

  nearest = colours.nearest_tincture(colour)
  text.add(nearest.word)
  if nearest.colour != colour { text.add(" of the dye #{colour.hex(6)}") }
}

pub table virtue(tincture: Tincture) -> Str {
  :gold      => "wealth beyond counting"
  :argent    => "a conscience as yet unused"
  :gules     => "valour, and a short temper"
  :azure     => "loyalty to whoever is winning"
  :vert      => "hope, and extensive lawns"
  :purpure   => "a distant claim to the throne"
  :sable     => "grief for a rich uncle"
  :tenne     => "worthy ambition"
  :murrey    => "patience, and a deep cellar"
  :celeste   => "lofty thoughts"
  :cendree   => "a castle that was not insured"
  :parchment => "much litigation"
}

pub table roundel_name(tincture: Tincture) -> Str {
  :gold              => "a bezant"
  :argent            => "a plate"
  :gules             => "a torteau"
  :azure or :celeste => "a hurt"
  :vert              => "a pomme"
  :purpure           => "a golpe"
  :sable             => "an ogress"
  :tenne             => "an orange"
  :murrey            => "a guze"
  :cendree           => "a gunstone"
  :parchment         => "a biscuit"
}

pub fn fess_name(band: Band, frame: Frame) -> Str {
  if band.start == 0 { return "a commanding chief" }
  if band.start + band.thickness >= frame.height { return "an unshakeable base" }
  if 6 * band.thickness < frame.height { "a trusty bar" } else { "a most honourable fess" }
}

pub fn pale_name(band: Band, frame: Frame) -> Str {
  if band.start == 0 or band.start + band.thickness >= frame.width { return "a well-guarded flank" }
  if 6 * band.thickness < frame.width { "a slender pallet" } else { "an upright pale" }
}

table bend_name(hand: Hand) -> Str {
  :dexter   => "a gallant bend"
  :sinister => "a much-whispered-of bend sinister"
}

fn bend_place(band: Band, frame: Frame) -> Text {
  claim result.bytes == wording.of_bend_edge(band, frame)

  shift = band.start - frame.width
  if shift == 0 { return "its lower edge upon the diagonal" }
  "its lower edge {if shift > 0 { "enhanced" } else { "abased" }} by {paces(shift.abs())}"
}

table chevron_name(pitch: Pitch) -> Str {
  :shallow => "a humble chevron"
  :square  => "a stalwart chevron"
  :steep   => "a haughty chevron"
}

fn outline_name(outline: Outline, frame: Frame) -> Text {
  claim result.bytes == wording.of_outline(outline, frame)

  if outline.shoulder >= frame.height { return "a square banner" }
  "{base_name(outline.base)} whose shoulder stands {from_top(outline.shoulder)}"
}

table base_name(base: Base) -> Str {
  :heater  => "a heater shield"
  :round   => "a round-footed shield"
  :pointed => "a pointed shield"
}

// Neighbouring rows with the same reach go together.
fn cut_name(cut: Cut, frame: Frame) -> Text {
  claim result.bytes == wording.of_rows(cut, frame, frame.height)

  var name = "", start = 0
  for y in 0..frame.height {
    // The name has the groups that have ended, and `start` is where the next one began.
    invariant name.bytes == wording.of_rows(cut, frame, y)
    invariant y == frame.height or start == wording.first_like(cut, frame, y)

    reach = cut.reach(frame, y)
    if y + 1 < frame.height and cut.reach(frame, y + 1) == reach { continue }
    if start > 0 { name.add(", then ") }
    name.add("{reach_name(reach)} for {numerals.count(y + 1 - start, "row")}")
    start = y + 1
  }

  name
}

fn reach_name(reach: Reach?) -> Text {
  claim result.bytes == wording.of_reach(reach)

  Reach { dexter, sinister } = reach else return "right across"
  if dexter == sinister { return "{paces(dexter)} a side" }
  "{paces(dexter)} dexter and {paces(sinister)} sinister"
}

fn place(square: Square) -> Text { point_name(square.left, square.top) }

fn point_name(x: Size, y: Size) -> Text { written((edit text) => add_point_name(edit text, x, y)) }

const dexter_edge = "the dexter edge"
const top_edge = "the top"

fn add_point_name(edit text: Text, x: Size, y: Size) {
  claim text.bytes == old text.bytes + wording.of_point(x, y)

  add_distance(edit text, x, dexter_edge)
  text.add(" and ")
  add_distance(edit text, y, top_edge)
}

fn from_dexter(x: Size) -> Text { distance(x, dexter_edge) }

fn from_top(y: Size) -> Text { distance(y, top_edge) }

fn distance(length: Size, edge: Str) -> Text {
  written((edit text) => add_distance(edit text, length, edge))
}

fn add_distance(edit text: Text, length: Size, edge: Str) {
  claim text.bytes == old text.bytes + wording.of_distance(length, edge)

  if length == 0 {
    text.add("hard by {edge}")
  } else {
    numerals.add_count(edit text, length, "pace")
    text.add(" from {edge}")
  }
}

fn broad(length: Size) -> Text { "{paces(length)} broad" }

fn paces(length: Size) -> Text { numerals.count(length, "pace") }
