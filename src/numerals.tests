fn written(number: Size, form: Form) -> Text {
  var out = ""
  write(edit out, number, form)
  out
}

fn read_from(text: Str, form: Form) -> Size? {
  var input = scan.new(text)
  read(edit input, form)
}

test "numerals, worked by hand" {
  expect [0, 25, 26, 675, 676].map(number => written(number, :cased))
    == ["a", "z", "Ba", "Zz", "BAa"]
  expect [0, 25, 26, 259, 260].map(number => written(number, :caseless))
    == ["a", "z", "1a", "9z", "10a"]
}

test "a numeral reads back, whatever follows it" (number: Size, form: Form, after: Text) {
  text = written(number, form) + after
  var input = scan.new(text)
  expect read(edit input, form) == number
  expect input.remaining() == after.size
}

test "a numeral's size is known before it's written" (number: Size, form: Form) {
  expect size(number, form) == written(number, form).size
}

test "a numeral that's missing, cut short or too large is refused" {
  text = each("", "7", "B", "B_a", "7_a", "é", "ZZZZZZZZZZZZZZZZZZZZz", "99999999999999999999z")
  expect read_from(text, each(Form.all)) is none
}

test "a numeral of the other form is refused" {
  expect read_from("1a", :cased) is none and read_from("Ba", :caseless) is none
}
