fn written(number: Size) -> Text {
  var out = ""
  write(edit out, number)
  out
}

fn read_from(text: Str) -> Size? {
  var input = scan.new(text)
  read(edit input)
}

test "numerals, worked by hand" {
  expect [0, 25, 26, 675, 676].map(number => written(number)) == ["a", "z", "Ba", "Zz", "BAa"]
}

test "a numeral reads back, whatever follows it" (number: Size, after: Text) {
  text = written(number) + after
  var input = scan.new(text)
  expect read(edit input) == number
  expect input.remaining() == after.size
}

test "a numeral's size is known before it's written" (number: Size) {
  expect size(number) == written(number).size
}

test "a numeral that's missing, cut short or too large is refused" {
  expect read_from(each("", "7", "B", "B_a", "é", "ZZZZZZZZZZZZZZZZZZZZz")) is none
}
