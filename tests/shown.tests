// Tests that a reader can tell which name a log or a refusal shows.

import mangler { demangle_log, mangle, mangle_within }
import ./helpers { text_runs }

// Reads every `\u{` as the start of an escape, and all else as it stands.
fn read_back(shown: Str) -> Text? {
  (before, escape) = shown.cut_text(`\u{`)
  if escape is none { return before }
  (digits, after) = (try escape).cut('}')
  char = try Char.of(try u32.of(try digits.parse_digits(16)))
  "{before}{char}{try read_back(try after)}"
}

fn expect_reads_back(name: Str) {
  shown = demangle_log(mangle(name))
  expect read_back(shown) == name

  _ = mangle_within(name, 0) catch too_long {
    expect "{too_long}".ends_with("for the name '{shown}'")
    return
  }

  panic("a limit of zero refuses every name")
}

test "every short name that's made of bits of escapes can be read back" {
  parts: List<Text> = [`\`, "u", `{`, `u{`, `a}`, `5c}`, "\n", "\u{200b}", "é"]
  for name in text_runs(parts, 5) { expect_reads_back(name) }
}

test "so can any other" (name: Text) {
  if not name.is_empty() { expect_reads_back(name) }
}
