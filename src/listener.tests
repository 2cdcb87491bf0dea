// Takes down a stack from the herald's words alone. The claims show that the herald keeps to
// wording.stet, and this shows that those words are enough to paint from.
import ./colours { Colour, Tincture }
import ./cuts { Cut, Reach }
import ./patterns { Stripes }
import ./pictures { Frame }
import ./shapes { Band, Base, Billet, Hand, Outline, Pitch, Shape, Square }
import ./stacks { Layer, Patch, Stack }

pub fn stack_in(speech: Str) -> Stack {
  lines = speech.lines()
  [width, height, coats] = numbers_in(lines[0]) else panic("the greeting has three numbers")
  expect lines.size == coats + 2 and lines[coats + 1].contains("God save the King")

  frame = Frame { width, height }
  var layers = List<Layer>(), patches = List<Patch>()
  for clause in lines[2..coats + 1] {
    colour = colour_in(clause)
    if clause.contains("goutte") {
      [x, y] = numbers_in(clause) else panic("a goutte has two numbers")
      patches.push(Patch { at: u16(y * width + x), colour })
    } else {
      expect patches.is_empty()
      layers.push(Layer { shape: shape_in(clause, frame), colour })
    }
  }

  Stack { frame, field: colour_in(lines[1]), layers, patches }
}

pub fn stack_in_brief(speech: Str) -> Stack {
  stack_in(speech.lines().flat_map(clauses_in).join("\n"))
}

// A gathered line has a clause for each place, and has to have counted them rightly.
fn clauses_in(line: Str) -> List<Text> {
  (head, some(rest)) = line.cut_text(": the first ") else return [line]
  places = rest.split_text("; the next ").list()
  kind = ["roundel", "lozenge", "billet"].first_where(name => head.contains(" {name}s "))
    else panic("only charges are gathered")
  (count, some(likeness)) = head.cut_text(" {kind}s ") else panic("it was just found")
  expect numbers_in("{count} coats") == [places.size]
  places.map(place => "{kind} {likeness}, {place}")
}

const punctuation = ascii_set(" ,.!-")

fn words_in(clause: Str) -> List<Str> { clause.split_in(punctuation).list() }

const small_numbers: List<Text> = [
  "no", "one", "two", "three", "four", "five", "six", "seven", "eight", "nine", "ten", "eleven",
  "twelve", "thirteen", "fourteen", "fifteen", "sixteen", "seventeen", "eighteen", "nineteen",
]

const tens: List<Text> = [
  "twenty", "thirty", "forty", "fifty", "sixty", "seventy", "eighty", "ninety",
]

// Each number of paces, rows or coats, in the order that they're said.
pub fn numbers_in(clause: Str) -> List<Int> {
  var numbers = List<Int>(), thousands = 0, rest = 0
  for word in words_in(clause) {
    if small_numbers.find_where(name => name == word) is some(number) { rest += number }
    if tens.find_where(name => name == word) is some(place) { rest += 20 + 10 * place }
    match word {
      "hundred" => rest *= 100
      "thousand" => (thousands, rest) = (rest, 0)
      "hard" => numbers.push(0)
      "pace" | "paces" | "row" | "rows" | "coat" | "coats" => {
        numbers.push(1000 * thousands + rest)
        (thousands, rest) = (0, 0)
      }
      else => {}
    }
  }

  numbers
}

fn colour_in(clause: Str) -> Colour {
  if clause.cut('#') is (_, some(dye)) {
    return u32(dye[..6].parse_digits(16) else panic("a dye has six hex digits"))
  }

  [tincture] = words_in(clause).filter_map(tincture_called) else panic("a clause has one tincture")
  tincture.colour
}

table tincture_called(word: Str) -> Tincture? {
  "Or"        => :gold
  "Argent"    => :argent
  "Gules"     => :gules
  "Azure"     => :azure
  "Vert"      => :vert
  "Purpure"   => :purpure
  "Sable"     => :sable
  "Tenné"     => :tenne
  "Murrey"    => :murrey
  "Celeste"   => :celeste
  "Cendrée"   => :cendree
  "Parchment" => :parchment
  else        => none
}

fn shape_in(clause: Str, frame: Frame) -> Shape {
  if clause.cut(':') is (_, some(rows)) { return :cloth(cut_in(rows, frame)) }
  words = words_in(clause)
  hand: Hand = if words.has("sinister") { :sinister } else { :dexter }
  [first, second, third, fourth, ..] =
    (numbers_in(clause) + [0, 0, 0, 0]) else panic("it was padded")
  band = Band { thickness: first, start: second }
  square = Square { side: first, left: second, top: third }
  for word in words {
    return match word {
      "chief" | "base" | "bar" | "fess" => :fess(band)
      "flank" | "pallet" | "pale" => :pale(band)
      "bend" => {
        shift = if words.has("abased") { -second } else { second }
        :bend(hand, Band { ..band, start: frame.width + shift })
      }
      "cross" => :cross(square)
      "saltire" => :saltire(first)
      "chevron" if words.has("reversed") => :chevron_reversed(pitch_in(words), band)
      "chevron" => :chevron(pitch_in(words), band)
      "roundel" => :roundel(square)
      "lozenge" => :lozenge(square)
      "canton" => :canton(hand, first, second)
      "quarters" => :quarters(first, second)
      "bordure" => :bordure(outline_in(words, second, frame), first)
      "cloth" => :surround(outline_in(words, first, frame))
      "billet" => :billet(Billet { breadth: first, depth: second, left: third, top: fourth })
      "barry" => :pattern(:barry(Stripes { breadth: first, first: second }))
      "paly" => :pattern(:paly(Stripes { breadth: first, first: second }))
      "chequy" => :pattern(
        :chequy(
          Stripes { breadth: first, first: third },
          Stripes { breadth: second, first: fourth },
        )
      )
      else => continue
    }
  }

  panic("the clause names no shape")
}

fn cut_in(rows: Str, frame: Frame) -> Cut {
  var reaches = List<Reach>()
  for group in rows.split(',') {
    (reach, count) = match numbers_in(group) {
      [count] if group.contains("right across") => (right_across, count)
      [both, count] if group.contains("a side") =>
        (Reach { dexter: u8(both), sinister: u8(both) }, count)
      [dexter, sinister, count] if dexter != sinister =>
        (Reach { dexter: u8(dexter), sinister: u8(sinister) }, count)
      else => panic("the rows have no reach")
    }

    expect count > 0 and reaches.last() != reach
    reaches.grow_by(count, reach)
  }

  expect reaches.size == frame.height
  Cut { top: 0, reaches }
}

const right_across = Reach { dexter: 255, sinister: 255 }

fn pitch_in(words: [Str]) -> Pitch {
  if words.has("humble") { :shallow } else if words.has("haughty") { :steep } else { :square }
}

fn outline_in(words: [Str], shoulder: Int, frame: Frame) -> Outline {
  if words.has("banner") { return banner(frame) }
  base: Base = if words.has("heater") {
    :heater
  } else if words.has("round") {
    :round
  } else {
    :pointed
  }

  Outline { base, shoulder }
}

fn banner(frame: Frame) -> Outline { Outline { base: :heater, shoulder: frame.height } }

// All that can be heard of a stack. Outlines whose shoulders are below the frame sound alike, and
// so do all the ways for a cloth to go right across.
pub fn audible(take stack: Stack) -> Stack {
  frame = stack.frame
  for edit layer in stack.layers {
    layer.shape = match layer.shape {
      :bordure(outline, thickness) if outline.shoulder >= frame.height =>
        :bordure(banner(frame), thickness)
      :surround(outline) if outline.shoulder >= frame.height => :surround(banner(frame))
      :cloth(cut) => {
        reaches = List.filled_by(frame.height, y => cut.reach(frame, y) else right_across)
        :cloth(Cut { top: 0, reaches })
      }
      else => layer.shape
    }
  }

  stack
}
