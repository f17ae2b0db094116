fn written(word: Str, form: Form = :cased) -> Text {
  var out = ""
  write(edit out, word, form)
  out
}

fn read_from(text: Str, form: Form = :cased) -> Text? {
  var input = scan.new(text)
  read(edit input, form)
}

test "a word that needs no escapes only gains its length" {
  expect written("Map") == "3Map"
  expect written("_order_line2") == "12_order_line2"
}

test "foreign characters are escaped" {
  expect written("café") == "U4caf_Iz"
  expect written("名") == "U1_BFVp"
  expect written("🦀") == "U1_HJLg"
  expect written("a b_c") == "U5a_Bgb_Drc"
}

test "a leading digit and a double underscore are escaped" {
  expect written("3d2") == "U3_Bzd2"
  expect written("a__b") == "U4a_Dr_Drb"
}

test "in the caseless form, a capital or an underscore takes one more character" {
  expect written("item2", :caseless) == "5item2"
  expect written("OrderLine", :caseless) == "9_order_line"
  expect written("order_line", :caseless) == "10order_0line"
  expect written("A__Z_", :caseless) == "5_a_0_0_z_0"
}

test "and any other escape is of the code point plus 26" {
  expect written("café", :caseless) == "4caf_9z"
  expect written("名", :caseless) == "1_828p"
  expect written("3d2", :caseless) == "3_2zd2"
  expect written("\u{0}\u{19}", :caseless) == "2_1a_1z"
}

test "a word reads back, whatever follows it" (first: Char, rest: Text, form: Form, after: Text) {
  word = "{first}{rest}"
  text = written(word, form) + after
  var input = scan.new(text)
  expect read(edit input, form) == word
  expect input.remaining() == after.size
}

test "a word that's cut short or has an impossible length is refused" {
  expect read_from(each("", "Map", "4Map", "U", "U1_B", "9000000000000a", "99999999999999999999a"))
    is none
}

test "an escape has to be a character" {
  var text = "U1_"
  numerals.write(edit text, each(0xd800, 0xdfff, 0x11_0000, 1 << 32), :cased)
  expect read_from(text) is none
}

test "a caseless word has no U, and its escapes have to be whole characters" {
  var too_large = "1_"
  numerals.write(edit too_large, each(0xd800, 0xdfff, 0x11_0000, 1 << 32) + 26, :caseless)
  expect read_from(each("U1a", "u1a", "1_", "1_9", "2_0", too_large), :caseless) is none
}
