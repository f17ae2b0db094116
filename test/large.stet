// Runs very large and hostile inputs through the package, and prints how long each takes. A step
// that was quadratic or recursive would hang or crash here.

import mangler { Form, demangle, demangle_log, mangle, mangle_within }

data WrongAnswer { case: Text }

fn check(case: Str, is_right: fn() -> Bool) {
  start = Clock.monotonic()
  if not is_right() { fail WrongAnswer { case } }
  Console.print("{case}: {Clock.monotonic() - start}")
}

fn reads_back(name: Str, form: Form) -> Bool { demangle(mangle(name, form: form)) == name }

fn check_names(form: Form) {
  nested = "List<".repeat(250_000) + "Int" + ">".repeat(250_000)
  check("two types, each 250,000 levels deep", () => reads_back("Pair<{nested}, {nested}>", form))

  path = "ab.".repeat(250_000) + "end"
  check("two paths, each of 250,000 words", () => reads_back("Pair<{path}, {path}>", form))

  words = List.filled_by(250_000, i => "w{i}").join(", ")
  check("250,000 different arguments, twice", () => reads_back("Row<{words}, {words}>", form))
  check("a word of a million foreign characters", () => reads_back("名".repeat(1_000_000), form))

  check("100,000 ordinary names", () => {
    List
      .filled_by(100_000, i => "shop.Map<Item{i}, List<Item{i}>>")
      .all(name => reads_back(name, form))
  })

  check("a refusal of a name 250,000 levels deep", () => {
    _ = mangle_within(nested, 63, form: form) catch too_long {
      return too_long.needed == mangle(nested, form: form).size and "{too_long}".contains(nested)
    }

    false
  })
}

fn is_given(name: Str, identifier: Str) -> Bool {
  given = mangle_within(name, identifier.size, keep_plain: true) catch _ { return false }
  given == identifier and demangle(identifier, keep_plain: true) == name
}

fn check_kept_names() {
  long = "a_".repeat(4_000_000) + "z"
  check("a plain name of 8 million characters", () => is_given(long, long))
  check("one that's plain until its last", () => is_given("{long}_", mangle("{long}_")))

  // Each of these has to be decoded, to find out whether it's another name's identifier.
  taken = mangle(("w".repeat(2000) + ",").repeat(10_000))
  check("the identifier of a name of 20 MB", () => is_given(taken, mangle(taken)))

  forged = "Mg_1a" + "D1a".repeat(119) + "DRJe".repeat(250_000) + "E"
  check("a forged identifier", () => is_given(forged, forged))
}

fn check_logs() {
  name = "shop.Map<Text, List<Text>>"
  line = "2027-01-07T09:00:00Z error: worker 12 found no definition of `NAME' in orders.o\n"
  log = line.replace("NAME", mangle(name)).repeat(200_000)
  readable = line.replace("NAME", name).repeat(200_000)
  check("a log of 200,000 lines", () => demangle_log(log) == readable)

  symbols = "_Mg_4mainE __Mg_4mainE ".repeat(500_000)
  check("a log of a million words with underscores in front", () => {
    demangle_log(symbols) == "_main __Mg_4mainE ".repeat(500_000)
  })

  // Each line's references would double its name 24 times, or its length is a lie.
  doubling = "bcdefghijklmnopqrstuvwxy".char_list().map(digit => "KR{digit}G").join("")
  hostile = "Mg_4PairL{"RaL".repeat(23)}3Int{doubling}E Mg_999999999999aE\n".repeat(20_000)
  check("a hostile log of 20,000 lines", () => demangle_log(hostile) == hostile)

  // These stand for paths of 30 million words, which would take gigabytes to encode.
  spliced = "Mg_1a" + "D1a".repeat(119) + "DRJe".repeat(250_000) + "E"
  hidden = "Mg_U280" + "a_Bu".repeat(140) + "DRa".repeat(250_000) + "E"
  check("two forged paths", () => demangle(spliced) is none and demangle(hidden) is none)

  endless = "Mg_9".repeat(2_000_000) + "\u{1b}[1;".repeat(2_000_000)
  check("a log of starts that never end", () => demangle_log(endless) == endless)

  underscores = "_".repeat(8_000_000) + " " + "_Mg_".repeat(2_000_000) + " _Mg_".repeat(2_000_000)
  check("a log of underscores that lead nowhere", () => demangle_log(underscores) == underscores)
}

fn check_escapes_and_codes() {
  name = "\\\\u\{\u{200b}".repeat(1_000_000)
  shown = `\\u{5c}u{\u{200b}`.repeat(1_000_000)
  check("a name that needs 2 million escapes", () => demangle_log(mangle(name)) == shown)

  check("a refusal of that name", () => {
    _ = mangle_within(name, 63) catch too_long { return "{too_long}".ends_with("'{shown}'") }
    false
  })

  kept = "Mg_E _MGQ_XE \u{1b}[31;Mg_1aE\u{1b}[mgq_1ae ".repeat(500_000)
  check("a log of 2 million identifiers that are left alone", () => demangle_log(kept) == kept)
}

fn check_caseless_logs() {
  name = "shop.Map<Text, List<Text>>"
  line = "2027-01-07T09:00:00Z ERROR: relation \"NAME\" does not exist at character 15\n"
  log = line.replace("NAME", mangle(name, form: :caseless).upper_ascii()).repeat(200_000)
  readable = line.replace("NAME", name).repeat(200_000)
  check("a log of 200,000 lines, in capitals", () => demangle_log(log) == readable)

  doubling = "bcdefghijklmnopqrstuvwxy".char_list().map(digit => "kr{digit}g").join("")
  hostile = "mgq_4_pairl{"ral".repeat(23)}3_int{doubling}e MGQ_999999999999AE\n".repeat(20_000)
  check("a hostile caseless log of 20,000 lines", () => demangle_log(hostile) == hostile)

  spliced = "mgq_1a" + "d1a".repeat(119) + "dr9e".repeat(250_000) + "e"
  hidden = "mgq_280" + "a_2u".repeat(140) + "dra".repeat(250_000) + "e"
  check("two forged caseless paths", () => demangle(spliced) is none and demangle(hidden) is none)

  endless = "mgq_9".repeat(2_000_000)
    + " _MGQ_".repeat(2_000_000)
    + "\u{1b}[mgq_".repeat(2_000_000)
    + " mgq_1ar{"0".repeat(8_000_000)}"
  check("a log of caseless starts that never end", () => demangle_log(endless) == endless)
}

fn main() {
  for form in Form.all {
    Console.print("The {form} form")
    check_names(form)
  }

  Console.print("Keeping plain names")
  check_kept_names()

  Console.print("Logs")
  check_logs()
  check_escapes_and_codes()
  check_caseless_logs()
}
