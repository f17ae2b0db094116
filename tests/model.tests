// Compares the package with the model of its two forms in slow_model.tests.

import mangler { demangle, demangle_log, mangle }
import random
import ./helpers { text_runs }
import ./slow_model

// Few words, so that they repeat. Their spellings are on both sides of a reference's length.
table Word | source: Str | spelling: Str {
  tiny     | "T"         | "1T"
  short    | "io"        | "2io"
  long     | "Text"      | "4Text"
  snake    | "to_E"      | "4to_E"
  foreign  | "é"         | "U1_Iz"
}

type Name = word(Word) | member(Name, Word) | applied(Name, List<Name>)

fn source(name: Name) -> Text {
  match name {
    :word(word) => word.source
    :member(owner, word) => "{source(owner)}.{word.source}"
    :applied(base, arguments) => "{source(base)}<{arguments.map(each => source(each)).join(", ")}>"
  }
}

// The size of the name's codes if it had no references at all.
fn full_size(name: Name) -> Int {
  match name {
    :word(word) => word.spelling.size
    :member(owner, word) => full_size(owner) + 1 + word.spelling.size
    :applied(base, arguments) => {
      full_size(base) + arguments.sum(each => full_size(each)) + max(arguments.size, 1) + 1
    }
  }
}

fn expect_model_identifiers(name: Str) {
  identifier = mangle(name)
  expect identifier == slow_model.identifier(name)
  expect demangle(identifier) == name

  caseless = mangle(name, form: :caseless)
  expect caseless == slow_model.caseless_identifier(name)
  expect demangle(caseless) == name and demangle(caseless.upper_ascii()) == name
}

fn expect_agreement(name: Name) {
  expect_model_identifiers(source(name))
  expect mangle(source(name)).size <= "Mg_E".size + full_size(name)
}

test "mangle agrees with the slow model" (name: Name) { expect_agreement(name) }

fn random_name(edit rng: random.Rng, depth: Int) -> Name {
  word = Word.all[rng.below(Word.all.size)]
  if depth == 0 { return :word(word) }
  base = random_name(edit rng, rng.below(depth))
  if rng.below(3) == 0 { return :member(base, word) }
  :applied(base, List.filled_by(rng.below(5), _ => random_name(edit rng, depth - 1)))
}

test "they agree on names with hundreds of pieces" {
  var rng = random.new(1), has_long_reference = false
  for _ in 0..100 {
    name = random_name(edit rng, 7)
    expect_agreement(name)
    if mangle(source(name)).contains("RC") { has_long_reference = true }
  }

  expect has_long_reference
}

// Text that's as likely to be a broken name as a proper one.
table Token | source: Str {
  word      | "ab"
  digit     | "1"
  low_line  | "_"
  space     | " "
  foreign   | "名"
  dot       | "."
  open      | "<"
  close     | ">"
  comma     | ","
}

test "any mix of words and marks gets a legal identifier that decodes to it" (tokens: List<Token>) {
  // The second copy gives the references something to do.
  name = tokens.map(token => token.source).join("").repeat(2)
  identifier = mangle(name)
  expect identifier[0].is_letter() and not identifier.contains("__")
  expect identifier.bytes.all(byte => byte.is_letter() or byte.is_digit() or byte == '_')
  expect_model_identifiers(name)
}

test "they agree on any text" (name: Text) { expect_model_identifiers("{name}<{name},{name}") }

test "they agree on every short name, however its commas and brackets fall" {
  for name in text_runs(["ab", ".", "<", ">", ",", ", "], 5) {
    // The copies repeat its pieces, both outside brackets and inside them.
    expect_model_identifiers("{name},{name}<{name}, {name}>{name}")
  }
}

test "they agree on long runs of words and marks" {
  var rng = random.new(2)
  for _ in 0..300 {
    phrases = List.filled_by(4, _ => {
      List.filled_by(1 + rng.below(8), _ => Token.all[rng.below(Token.all.size)].source).join("")
    })

    expect_model_identifiers(List.filled_by(40, _ => phrases[rng.below(phrases.size)]).join(""))
  }
}

// Each way to damage one place in an identifier. One of the characters goes in front of what's
// there or replaces it, or what's there is dropped. This has the original too.
fn damaged_copies(original: Str, chars: Str) -> List<Text> {
  patches = [""] + chars.char_list().map(char => "{char}")
  var copies = List<Text>()
  for at in 0..original.size {
    for patch in patches {
      copies.push(original[..at] + patch + original[at..])
      copies.push(original[..at] + patch + original[at + 1..])
    }
  }

  copies
}

test "a damaged identifier is refused, unless it's now another name's" {
  original = mangle("io.Map<é, io.Map<T,Text>, Text>")
  for damaged in damaged_copies(original, "012_acBCDEGKLRUX") {
    if demangle(damaged) is some(name) {
      expect damaged == mangle(name) or damaged == mangle(name, [mangle(name)])
    } else if damaged == "_" + original {
      expect demangle_log(damaged) == "_io.Map<é, io.Map<T,Text>, Text>"
    } else {
      expect demangle_log(damaged) == damaged
    }
  }
}

test "so is a damaged caseless identifier, in either case" {
  original = mangle("io.Map<é, io.Map<T,to_E>, to_E>", form: :caseless)
  for damaged in damaged_copies(original, "0123456789_abcdefghijklmnopqrstuvwxyz") {
    capitals = damaged.upper_ascii()
    expect demangle(capitals) == demangle(damaged)
    if demangle(damaged) is some(name) {
      unpadded = slow_model.caseless_identifier(name)
      expect damaged == unpadded or damaged == unpadded[..unpadded.size - 1] + "xe"
    } else if damaged != "_" + original {
      expect demangle_log(damaged) == damaged and demangle_log(capitals) == capitals
    }
  }
}

type Entry = whole(Name) | cut_short(Name, u8) | glued(Name) | other(Token)

// What's right in front of an entry, and whether a whole identifier is still read behind it.
table Lead          | source: Str | is_read: Bool {
  nothing           | ""          | true
  underscore        | "_"         | true
  two_underscores   | "__"        | false
  letter_underscore | "x_"        | false
  digit_underscore  | "9_"        | false
}

// How a target reports an identifier.
type Style = cased | small | capitals

fn reported(name: Name, style: Style) -> Text {
  match style {
    :cased => mangle(source(name))
    :small => mangle(source(name), form: :caseless)
    :capitals => mangle(source(name), form: :caseless).upper_ascii()
  }
}

test "a log changes just where it has a whole identifier" (entries: List<(Lead, Entry, Style)>) {
  var log = "", expected = ""
  for (lead, entry, style) in entries {
    text: Text = match entry {
      :whole(name) => reported(name, style)
      :cut_short(name, size) => {
        identifier = reported(name, style)
        copy identifier[..Int(size) % identifier.size]
      }
      :glued(name) => "x" + reported(name, style)
      :other(token) => token.source
    }

    shown = if lead.is_read and entry is :whole(name) { source(name) } else { text }
    log.add("{lead.source}{text}:")
    expected.add("{lead.source}{shown}:")
  }

  expect demangle_log(log) == expected
}
