// Numbers as they're spoken.

const below_twenty: List<Text> = [
  "no", "one", "two", "three", "four", "five", "six", "seven", "eight", "nine", "ten", "eleven",
  "twelve", "thirteen", "fourteen", "fifteen", "sixteen", "seventeen", "eighteen", "nineteen",
]

const tens: List<Text> = [
  "twenty", "thirty", "forty", "fifty", "sixty", "seventy", "eighty", "ninety",
]

// Says how many of something there are, as in "no paces", "one pace" or "forty-two paces".
pub fn count(number: Size, noun: Str) -> Text {
  if number == 1 { "one {noun}" } else { "{words(number)} {noun}s" }
}

fn words(number: Size) -> Text {
  if number < 20 { return below_twenty[number] }
  (head, rest) = match number {
    20..=99 => (tens[number / 10 - 2], number % 10)
    100..=999 => ("{words(number / 100)} hundred", number % 100)
    else => ("{words(number / 1000)} thousand", number % 1000)
  }

  if rest == 0 { return head }
  link = if number < 100 { "-" } else if rest < 100 { " and " } else { " " }
  "{head}{link}{words(rest)}"
}

expect count(0, "pace") == "no paces" and count(1, "pace") == "one pace"
expect words(19) == "nineteen" and words(20) == "twenty" and words(42) == "forty-two"
expect words(100) == "one hundred" and words(256) == "two hundred and fifty-six"
expect words(1001) == "one thousand and one"
expect words(65_537) == "sixty-five thousand five hundred and thirty-seven"
