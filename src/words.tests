fn written(word: Str) -> Text {
  var out = ""
  write(edit out, word)
  out
}

fn read_from(text: Str) -> Text? {
  var input = scan.new(text)
  read(edit input)
}

test "a plain word only gains its length" {
  expect written("Map") == "3Map"
  expect written("_order_line2") == "12_order_line2"
}

test "foreign characters are escaped" {
  expect written("café") == "U4caf_Iz"
  expect written("名") == "U1_BFVp"
  expect written("🦀") == "U1_HJLg"
  expect written("a b_c") == "U5a_Bgb_Drc"
}

test "a leading digit and a double underscore are escaped" {
  expect written("3d2") == "U3_Bzd2"
  expect written("a__b") == "U4a_Dr_Drb"
}

test "a word reads back, whatever follows it" (first: Char, rest: Text, after: Text) {
  word = "{first}{rest}"
  text = written(word) + after
  var input = scan.new(text)
  expect read(edit input) == word
  expect input.remaining() == after.size
}

test "a word that's cut short or has an impossible length is refused" {
  expect read_from(each("", "Map", "4Map", "U", "U1_B", "9000000000000a", "99999999999999999999a"))
    is none
}

test "an escape has to be a character" {
  var text = "U1_"
  numerals.write(edit text, each(0xd800, 0xdfff, 0x11_0000, 1 << 32), :cased)
  expect read_from(text) is none
}
