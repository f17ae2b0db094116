// Runs very large and hostile inputs through the package, and prints how long each takes. A step
// that was quadratic or recursive would hang or crash here.

import mangler { Form, demangle, demangle_log, mangle, mangle_within }
import /src/format
import /src/numerals
import /src/words

data WrongAnswer { case: Text }

fn check(case: Str, is_right: fn() -> Bool) {
  start = Clock.monotonic()
  if not is_right() { fail WrongAnswer { case } }
  Console.print("{case}: {Clock.monotonic() - start}")
}

fn reads_back(name: Str, form: Form) -> Bool { demangle(mangle(name, form: form)) == name }

// These write the parts of a forged identifier.
fn word(text: Str, form: Form) -> Text {
  var out = ""
  words.write(edit out, text, form)
  out
}

fn reference(piece: Size, form: Form) -> Text {
  var out = Text.of([format.reference_code(form)])
  numerals.write(edit out, piece, form)
  out
}

fn mark(kind: format.Mark, form: Form) -> Text { Text.of([format.mark_code(kind, form)]) }

fn forged(codes: Str, form: Form) -> Text {
  "{format.prefix(form)}{codes}{Char(format.end_code(form))}"
}

// Its references would double its name 24 times, as in `Pair<Pair<Int,Int>,Pair<Int,Int>>`.
fn doubling_forgery(form: Form) -> Text {
  open = mark(:open, form)
  var codes = word("Pair", form) + open + (reference(0, form) + open).repeat(23) + word("Int", form)
  for piece in 1..=24 {
    codes.add(mark(:comma, form) + reference(piece, form) + mark(:close, form))
  }

  forged(codes, form)
}

// The next two stand for paths of 30 million words or more, which would take gigabytes to encode.
// This one has a path of 120 words, and then splices in a reference to all of it 250,000 times.
fn spliced_forgery(form: Form) -> Text {
  dot = mark(:dot, form)
  path = word("a", form) + (dot + word("a", form)).repeat(119)

  // The first word is piece 0. Each later word is one more, and so is the path that it ends.
  forged(path + (dot + reference(2 * 119, form)).repeat(250_000), form)
}

// This one hides 140 dots in its first word, and then refers to that word 250,000 times.
fn hidden_forgery(form: Form) -> Text {
  repeats = (mark(:dot, form) + reference(0, form)).repeat(250_000)
  forged(word("a.".repeat(140), form) + repeats, form)
}

fn check_names(form: Form) {
  nested = "List<".repeat(250_000) + "Int" + ">".repeat(250_000)
  check("two types, each 250,000 levels deep", () => reads_back("Pair<{nested}, {nested}>", form))

  path = "ab.".repeat(250_000) + "end"
  check("two paths, each of 250,000 words", () => reads_back("Pair<{path}, {path}>", form))

  row = List.filled_by(250_000, i => "w{i}").join(", ")
  check("250,000 different arguments, twice", () => reads_back("Row<{row}, {row}>", form))
  check("a word of a million foreign characters", () => reads_back("名".repeat(1_000_000), form))

  check("100,000 ordinary names", () => {
    List
      .filled_by(100_000, i => "shop.Map<Item{i}, List<Item{i}>>")
      .all(name => reads_back(name, form))
  })

  check("a refusal of a name 250,000 levels deep", () => {
    _ = mangle_within(nested, 63, form: form) catch too_long {
      return too_long.needed == mangle(nested, form: form).size and "{too_long}".contains(nested)
    }

    false
  })
}

fn is_given(name: Str, identifier: Str) -> Bool {
  given = mangle_within(name, identifier.size, keep_plain: true) catch _ { return false }
  given == identifier and demangle(identifier, keep_plain: true) == name
}

fn check_kept_names() {
  long = "a_".repeat(4_000_000) + "z"
  check("a plain name of 8 million characters", () => is_given(long, long))
  check("one that's plain until its last", () => is_given("{long}_", mangle("{long}_")))

  // Each of these has to be decoded, to find out whether it's another name's identifier.
  taken = mangle(("w".repeat(2000) + ",").repeat(10_000))
  check("the identifier of a name of 20 MB", () => is_given(taken, mangle(taken)))

  spliced = spliced_forgery(:cased)
  check("a forged identifier", () => is_given(spliced, spliced))
}

// A database may report a caseless identifier in capitals.
fn as_reported(identifier: Str, form: Form) -> Text {
  if form == :caseless { identifier.upper_ascii() } else { identifier }
}

// A line from the kind of program that uses this form.
table error_line(form: Form) -> Str {
  :cased    => "2027-01-07T09:00:00Z error: worker 12 found no definition of `NAME' in orders.o\n"
  :caseless => "2027-01-07T09:00:00Z ERROR: relation \"NAME\" does not exist at character 15\n"
}

// Identifiers, terminal codes and a numeral that start and never end.
fn endless_starts(form: Form) -> Text {
  match form {
    :cased => "Mg_9".repeat(2_000_000) + "\u{1b}[1;".repeat(2_000_000)
    :caseless => {
      "mgq_9".repeat(2_000_000)
        + " _MGQ_".repeat(2_000_000)
        + "\u{1b}[mgq_".repeat(2_000_000)
        + " mgq_1ar{"0".repeat(8_000_000)}"
    }
  }
}

fn check_logs(form: Form) {
  name = "shop.Map<Text, List<Text>>"
  identifier = as_reported(mangle(name, form: form), form)
  log = error_line(form).replace("NAME", identifier).repeat(200_000)
  readable = error_line(form).replace("NAME", name).repeat(200_000)
  check("a log of 200,000 lines", () => demangle_log(log) == readable)

  false_length = as_reported(forged("999999999999a", form), form)
  hostile = "{doubling_forgery(form)} {false_length}\n".repeat(20_000)
  check("a hostile log of 20,000 lines", () => demangle_log(hostile) == hostile)

  spliced = spliced_forgery(form)
  hidden = hidden_forgery(form)
  check("two forged paths", () => demangle(spliced) is none and demangle(hidden) is none)

  endless = endless_starts(form)
  check("a log of starts that never end", () => demangle_log(endless) == endless)
}

fn check_underscores() {
  symbols = "_Mg_4mainE __Mg_4mainE ".repeat(500_000)
  check("a log of a million words with underscores in front", () => {
    demangle_log(symbols) == "_main __Mg_4mainE ".repeat(500_000)
  })

  underscores = "_".repeat(8_000_000) + " " + "_Mg_".repeat(2_000_000) + " _Mg_".repeat(2_000_000)
  check("a log of underscores that lead nowhere", () => demangle_log(underscores) == underscores)
}

fn check_escapes_and_codes() {
  name = "\\\\u\{\u{200b}".repeat(1_000_000)
  shown = `\\u{5c}u{\u{200b}`.repeat(1_000_000)
  check("a name that needs 2 million escapes", () => demangle_log(mangle(name)) == shown)

  check("a refusal of that name", () => {
    _ = mangle_within(name, 63) catch too_long { return "{too_long}".ends_with("'{shown}'") }
    false
  })

  kept = "Mg_E _MGQ_XE \u{1b}[31;Mg_1aE\u{1b}[mgq_1ae ".repeat(500_000)
  check("a log of 2 million identifiers that are left alone", () => demangle_log(kept) == kept)
}

fn main() {
  for form in Form.all {
    Console.print("The {form} form")
    check_names(form)
    check_logs(form)
  }

  Console.print("Keeping plain names")
  check_kept_names()

  Console.print("Underscores, escapes and terminal codes")
  check_underscores()
  check_escapes_and_codes()
}
