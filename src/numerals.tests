import ./listener

fn words(number: Size) -> Text {
  var text = ""
  add_words(edit text, number)
  text
}

expect count(0, "pace") == "no paces" and count(1, "pace") == "one pace"
expect words(19) == "nineteen" and words(20) == "twenty" and words(42) == "forty-two"
expect words(100) == "one hundred" and words(256) == "two hundred and fifty-six"
expect words(1001) == "one thousand and one"
expect words(65_537) == "sixty-five thousand five hundred and thirty-seven"

test "every number up to the deepest stack's is heard as itself" {
  set_time_limit(120s)
  for number in 0..=65_536 {
    expect listener.numbers_in(count(number, "coat")) == [number]
  }
}
