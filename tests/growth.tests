// The exact rule that keeps a name within 100 times its identifier's size. Any change to it would
// stop some identifiers that are already in use from decoding.

import mangler { demangle, mangle }
import ./slow_model

test "a reference may bring the name to exactly 100 times the identifier, and no further" {
  word = "w".repeat(450)
  spelled = "450{word}"

  // The 300th copy ends at byte 135,300 of the name, and a reference to it at byte 1,353.
  at_limit = "{word}, {word}" + ",{word}".repeat(298)
  within = "Mg_{spelled}CRa" + "KRa".repeat(298)
  expect at_limit.size == 135_300 and within.size == 1353
  expect mangle(at_limit) == within + "E" and demangle(within + "E") == at_limit

  // The space after a second comma makes the name one byte longer, and not the identifier.
  past_limit = "{word}, {word}, {word}" + ",{word}".repeat(297)
  start = "Mg_{spelled}CRaCRa" + "KRa".repeat(296)
  expect mangle(past_limit) == "{start}K{spelled}E"
  expect demangle("{start}K{spelled}E") == past_limit

  // The other choice isn't valid in either case, even if padding makes room for it.
  padding = each("", "XXXX")
  expect demangle("{start}KRa{padding}E") is none
  expect demangle("{within.trim_suffix("Ra")}{spelled}{padding}E") is none
}

test "a caseless identifier has the same bound, in its own characters" {
  word = "w".repeat(450)
  spelled = "450{word}"

  // The 300th copy ends at byte 135,400 of the name, and a reference to it at byte 1,354.
  at_limit = word + ", {word}".repeat(101) + ",{word}".repeat(198)
  within = "mgq_{spelled}" + "cra".repeat(101) + "kra".repeat(198)
  expect at_limit.size == 135_400 and within.size == 1354
  expect mangle(at_limit, form: :caseless) == within + "e" and demangle(within + "E") == at_limit

  past_limit = word + ", {word}".repeat(102) + ",{word}".repeat(197)
  start = "mgq_{spelled}" + "cra".repeat(102) + "kra".repeat(196)
  expect mangle(past_limit, form: :caseless) == "{start}k{spelled}e"
  expect demangle("{start}k{spelled}e") == past_limit

  padding = each("", "xxxx")
  expect demangle("{start}kra{padding}e") is none
  expect demangle("{within.trim_suffix("ra")}{spelled}{padding}e") is none
}

test "the limit counts a name's bytes, and not its characters" {
  word = "名".repeat(400)
  spelled = "U400" + "_BFVp".repeat(400)

  // A reference for the 223rd copy would end at byte 2,673, and stand for 267,822 bytes.
  name = "{word},".repeat(1000)
  identifier = mangle(name)
  expect identifier.starts_with("Mg_{spelled}{"KRa".repeat(221)}K{spelled}KRa")
  expect identifier == slow_model.identifier(name) and demangle(identifier) == name
}

test "each mark and each kind of piece counts as it does in the slow model" {
  word = each("w".repeat(700), "é".repeat(350))
  piece = each("W", "W.b", "a.W", "W<b>", "a<W, W>").replace("W", word)
  mark = each(",", ", ", ".", "<", ">")
  name = (piece + mark).repeat(500)
  identifier = mangle(name)
  expect identifier == slow_model.identifier(name)
  expect name.size <= 100 * identifier.size and demangle(identifier) == name

  caseless = mangle(name, form: :caseless)
  expect caseless == slow_model.caseless_identifier(name)
  expect name.size <= 100 * caseless.size and demangle(caseless) == name
}

test "a piece that's spelled out again still uses references for its parts" {
  var name = "Int"
  for _ in 0..13 {
    name = "Pair<{name},{name}>"
    expect mangle(name) == slow_model.identifier(name)
    expect mangle(name, form: :caseless) == slow_model.caseless_identifier(name)
  }
}
