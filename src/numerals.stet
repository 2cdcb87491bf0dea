// Numbers as they're spoken.

const below_twenty: List<Text> = [
  "no", "one", "two", "three", "four", "five", "six", "seven", "eight", "nine", "ten", "eleven",
  "twelve", "thirteen", "fourteen", "fifteen", "sixteen", "seventeen", "eighteen", "nineteen",
]

const tens: List<Text> = [
  "twenty", "thirty", "forty", "fifty", "sixty", "seventy", "eighty", "ninety",
]

pub spec fn counted(number: Int, noun: [u8]) -> [u8] {
  opaque

  spoken(number) + " " + noun + (if number == 1 { "" } else { "s" })
}

spec fn spoken(number: Int) -> [u8] {
  decreases max(number, 0)

  if number < 20 { return below_twenty[max(number, 0)].bytes }
  if number < 100 {
    ten = tens[number / 10 - 2].bytes
    return if number % 10 == 0 { ten } else { ten + "-" + spoken(number % 10) }
  }

  rest = if number < 1000 { number % 100 } else { number % 1000 }
  head = if number < 1000 {
    spoken(number / 100) + " hundred"
  } else {
    spoken(number / 1000) + " thousand"
  }

  if rest == 0 { return head }
  head + (if rest < 100 { " and " } else { " " }) + spoken(rest)
}

// Says how many of something there are, as in "no paces", "one pace" or "forty-two paces".
pub fn count(number: Size, noun: Str) -> Text {
  claim result.bytes == counted(number, noun)

  var text = ""
  add_count(edit text, number, noun)
  text
}

pub fn add_count(edit text: Text, number: Size, noun: Str) {
  claim text.bytes == old text.bytes + counted(number, noun)

  add_words(edit text, number)
  text.add(" {noun}")
  if number != 1 { text.push('s') }
}

fn add_words(edit text: Text, number: Size) {
  claim text.bytes == old text.bytes + spoken(number)

  if number < 20 { return text.add(below_twenty[number]) }
  if number < 100 {
    text.add(tens[number / 10 - 2])
    if number % 10 > 0 { text.add("-{below_twenty[number % 10]}") }
    return
  }

  (head, unit, rest) = if number < 1000 {
    (number / 100, " hundred", number % 100)
  } else {
    (number / 1000, " thousand", number % 1000)
  }

  add_words(edit text, head)
  text.add(unit)
  if rest == 0 { return }
  text.add(if rest < 100 { " and " } else { " " })
  add_words(edit text, rest)
}
