// Compares the package with a slow, plain version of its format, which shares none of its code.

import mangler { demangle, demangle_log, mangle }
import random

// Few words, so that they repeat. Their spellings are on both sides of a reference's length.
table Word | source: Str | spelling: Str {
  tiny     | "T"         | "1T"
  short    | "io"        | "2io"
  long     | "Text"      | "4Text"
  snake    | "to_E"      | "4to_E"
  foreign  | "é"         | "U1_Iz"
}

type Name = word(Word) | member(Name, Word) | applied(Name, List<Name>)

fn source(name: Name) -> Text {
  match name {
    :word(word) => word.source
    :member(owner, word) => "{source(owner)}.{word.source}"
    :applied(base, arguments) => "{source(base)}<{arguments.map(each => source(each)).join(", ")}>"
  }
}

fn reference(number: Int) -> Text {
  digits = number.to_radix(26, 1).bytes.map(digit => digit.to_digit(26) else panic("it's a digit"))
  var text = "R"
  for at, digit in digits {
    text.push(u8(Int(digit) + if at == digits.size - 1 { 'a' } else { 'A' }))
  }

  text
}

// `pieces` has the text of each piece that has been spelled out, in order.
fn spell(name: Name, edit pieces: List<Text>) -> Text {
  count_before = pieces.size
  earlier = pieces.find(source(name))
  spelling: Text = match name {
    :word(word) => word.spelling
    :member(owner, word) => spell(owner, edit pieces) + "D" + spell(:word(word), edit pieces)
    :applied(base, arguments) => {
      start = spell(base, edit pieces)
      "{start}L{arguments.map(each => spell(each, edit pieces)).join("C")}G"
    }
  }

  if earlier is some(number) and reference(number).size < spelling.size {
    pieces.truncate(count_before)
    return reference(number)
  }

  pieces.push(source(name))
  spelling
}

// The size of the name's codes if it had no references at all.
fn full_size(name: Name) -> Int {
  match name {
    :word(word) => word.spelling.size
    :member(owner, word) => full_size(owner) + 1 + word.spelling.size
    :applied(base, arguments) => {
      full_size(base) + arguments.sum(each => full_size(each)) + max(arguments.size, 1) + 1
    }
  }
}

fn expect_agreement(name: Name) {
  var pieces = List<Text>()
  identifier = mangle(source(name))
  expect identifier == "Mg_{spell(name, edit pieces)}E"
  expect identifier.size <= "Mg_E".size + full_size(name)
  expect demangle(identifier) == source(name)
}

test "mangle agrees with the plain version" (name: Name) { expect_agreement(name) }

fn random_name(edit rng: random.Rng, depth: Int) -> Name {
  word = Word.all[rng.below(Word.all.size)]
  if depth == 0 { return :word(word) }
  base = random_name(edit rng, rng.below(depth))
  if rng.below(3) == 0 { return :member(base, word) }
  :applied(base, List.filled_by(rng.below(5), _ => random_name(edit rng, depth - 1)))
}

test "they agree on names with hundreds of pieces" {
  var rng = random.new(1), has_long_reference = false
  for _ in 0..100 {
    name = random_name(edit rng, 7)
    expect_agreement(name)
    if mangle(source(name)).contains("RC") { has_long_reference = true }
  }

  expect has_long_reference
}

// Text that's as likely to be a broken name as a proper one.
table Token | source: Str {
  word      | "ab"
  digit     | "1"
  low_line  | "_"
  space     | " "
  foreign   | "名"
  dot       | "."
  open      | "<"
  close     | ">"
  comma     | ","
}

test "any mix of words and marks gets a legal identifier that decodes to it" (tokens: List<Token>) {
  // The second copy gives the references something to do.
  name = tokens.map(token => token.source).join("").repeat(2)
  identifier = mangle(name)
  expect identifier[0].is_letter() and not identifier.contains("__")
  expect identifier.bytes.all(byte => byte.is_letter() or byte.is_digit() or byte == '_')
  expect demangle(identifier) == name
}

test "a damaged identifier is refused, unless it's now another name's" {
  original = mangle("io.Map<é, io.Map<T,Text>, Text>")
  for at in 0..original.size {
    for code in [
      "", "0", "1", "2", "_", "a", "c", "B", "C", "D", "E", "G", "K", "L", "R", "U", "X",
    ] {
      for damaged in [
        original[..at] + code + original[at..],
        original[..at] + code + original[at + 1..],
      ] {
        if demangle(damaged) is some(name) {
          expect damaged == mangle(name) or damaged == mangle(name, [mangle(name)])
        } else {
          expect demangle_log(damaged) == damaged
        }
      }
    }
  }
}

type Entry = whole(Name) | cut_short(Name, u8) | glued(Name) | other(Token)

test "a log changes just where it has a whole identifier" (entries: List<Entry>) {
  var log = "", expected = ""
  for entry in entries {
    text: Text = match entry {
      :whole(name) => mangle(source(name))
      :cut_short(name, size) => {
        identifier = mangle(source(name))
        copy identifier[..Int(size) % identifier.size]
      }
      :glued(name) => "x" + mangle(source(name))
      :other(token) => token.source
    }

    log.add("{text}:")
    expected.add(if entry is :whole(name) { "{source(name)}:" } else { "{text}:" })
  }

  expect demangle_log(log) == expected
}
