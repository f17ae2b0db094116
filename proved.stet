// Laws about more than one call. This file has no "pub module" line, so users can't import it.

import ./mangler { Form, demangle, demangle_log, demangle_log_bytes, mangle }
import ./src/display
import ./src/format
import ./src/logs

// ## Identifiers of either form

// This holds even between targets with different reserved words, forms or options.
pub proof fn different_names_get_different_identifiers(
  a: Str,
  b: Str,
  reserved_for_a: [Text],
  reserved_for_b: [Text],
  form_for_a: Form,
  form_for_b: Form,
  keep_a: Bool,
  keep_b: Bool,
) {
  claim if mangle(a, reserved_for_a, form_for_a, keep_a) returns first {
    if mangle(b, reserved_for_b, form_for_b, keep_b) returns second { a == b or first != second }
  }
}

// `demangle` accepts only what `mangle` writes for that name, given the right reserved words. Only
// a caseless identifier may have had its case changed.
pub fn only_what_mangle_writes_is_valid(identifier: Str) -> Bool {
  claim result
  claim never panics

  name = demangle(identifier) else return true
  if identifier.starts_with("Mg_") {
    shorter = List.filled_by(identifier.size - 1, size => identifier[..size] + "E")
    mangle(name, shorter) == identifier
  } else {
    small = identifier.lower_ascii()
    shorter = List.filled_by(small.size - 1, size => small[..size] + "e")
    mangle(name, shorter, :caseless) == small
  }
}

// A target that cuts an identifier short never turns it into another, unless names are kept.
pub proof fn no_shorter_start_is_valid(identifier: Str, shorter: Str) {
  require identifier.starts_with(shorter) and shorter.size < identifier.size
  claim demangle(identifier) is none or demangle(shorter) is none

  mangler.has_one_end(identifier, shorter)
}

// ## The caseless form

// A target may give a caseless identifier back with any of its letters as capitals.
pub proof fn a_caseless_identifier_decodes_in_any_case(name: Str, reserved: [Text], reported: Str) {
  claim if mangle(name, reserved, :caseless) returns identifier {
    if reported.bytes.equals_no_case_ascii(identifier) { demangle(reported) == name }
  }
}

// A target that ignores case never takes a caseless identifier for another name's, or for any cased
// one, which may be a name that was kept.
pub proof fn a_caseless_identifier_is_never_confused(
  a: Str,
  b: Str,
  reserved_for_a: [Text],
  reserved_for_b: [Text],
  form_for_b: Form,
  keep_b: Bool,
) {
  claim if mangle(a, reserved_for_a, :caseless) returns first {
    if mangle(b, reserved_for_b, form_for_b, keep_b) returns second {
      if first.bytes.equals_no_case_ascii(second) { a == b and form_for_b == :caseless }
    }
  }
}

// A target that ignores case never takes a caseless identifier for a reserved word.
pub proof fn a_caseless_identifier_is_not_reserved_in_any_case(name: Str, reserved: [Text]) {
  claim if mangle(name, reserved, :caseless) returns identifier {
    every word in reserved { not word.bytes.equals_no_case_ascii(identifier) }
  }
}

// ## Keeping plain names

// What README.md calls a plain name.
spec fn is_plain_name(name: [u8]) -> Bool {
  name.first() is some('a'..='z' | 'A'..='Z')
    and (every byte in name { byte is 'a'..='z' | 'A'..='Z' | '0'..='9' | '_' })
    and (every at in 1..name.size { name[at - 1] != '_' or name[at] != '_' })
    and name.last() != '_'
}

// `keep_plain` keeps every plain name that isn't reserved or already an identifier.
pub proof fn a_plain_name_is_kept(name: Str, reserved: [Text]) {
  require is_plain_name(name) and every word in reserved { word != name }
  claim if demangle(name) is none { mangle(name, reserved, keep_plain: true) == name }
}

// `keep_plain` changes no identifier but those that `a_plain_name_is_kept` covers.
pub proof fn no_other_identifier_changes(name: Str, reserved: [Text], form: Form) {
  claim if form == :caseless
      or not is_plain_name(name)
      or (any word in reserved { word == name })
      or demangle(name) is not none {
    mangle(name, reserved, form, keep_plain: true) == mangle(name, reserved, form)
  }

  mangler.has_one_padding(name, reserved, form, true, false)
  mangler.has_one_padding(name, reserved, form, false, true)
}

// `keep_plain` has `demangle` accept the plain names too, and changes no other answer.
pub proof fn just_the_plain_names_are_added(text: Str) {
  claim if is_plain_name(text) and demangle(text) is none {
    demangle(text, keep_plain: true) == text
  } else {
    demangle(text, keep_plain: true) == demangle(text)
  }
}

// ## Splitting a log

// The text on one side of a space, a quote or the like has no effect on the other, unless that byte
// is inside a terminal code.
pub proof fn a_log_can_be_split(log: [u8], at: Size) {
  require at < log.size and not logs.is_word_byte(log[at])

  // It's the cut after the byte that matters, since the byte could be the ESC that starts a code.
  // It can't be a code's last byte, which is a letter or a digit.
  require not logs.cuts_terminal_code(log, at + 1)

  claim demangle_log_bytes(log)
    == demangle_log_bytes(log[..at]) + [log[at]] + demangle_log_bytes(log[at + 1..])

  logs.ignores_after(log, at, 0)
  logs.ignores_before(log, at + 1, at + 1)
}

// A line ending is never inside a terminal code, so a log can be passed a line at a time.
pub proof fn a_log_can_be_split_at_any_line(log: [u8], at: Size) {
  require at < log.size and log[at] is '\n' | '\r'
  claim demangle_log_bytes(log)
    == demangle_log_bytes(log[..at]) + [log[at]] + demangle_log_bytes(log[at + 1..])

  a_log_can_be_split(log, at)
}

// A terminal code comes through whole, and the text on one side of it has no effect on the other.
pub proof fn a_terminal_code_is_kept(log: [u8], start: Size, end: Size) {
  require logs.is_terminal_code(log, start, end)
  claim demangle_log_bytes(log)
    == demangle_log_bytes(log[..start]) + log[start..end] + demangle_log_bytes(log[end..])

  logs.ignores_after(log, start, 0)
  logs.has_no_start(log, start, end)
  logs.ignores_before(log, end, end)
}

// ## What a word in a log becomes

// With `a_log_can_be_split`, this says that an identifier in quotes or between spaces becomes its
// name, unless the name has something to escape. The empty name's stays as it is.
pub fn an_identifier_becomes_its_name(identifier: Str) -> Bool {
  claim result

  name = demangle(identifier) else return true
  if name.contains(`\u{`) or name.char_list().any(display.is_always_escaped) { return true }
  proof display.safe_text_is_shown(name)
  proof logs.has_no_start(identifier, 1, identifier.size)
  demangle_log(identifier) == if name.is_empty() { identifier } else { name }
}

// A linker's underscore is kept, and the name behind it is shown as it would be without one.
pub proof fn one_underscore_is_kept(symbol: Str) {
  require symbol.starts_with("_") and demangle(symbol[1..]) is not none
  claim demangle_log_bytes(symbol) == ['_'] + demangle_log_bytes(symbol[1..])

  prove every byte in symbol { logs.is_word_byte(byte) }
  prove logs.word_end(symbol, 1) == symbol.size
  prove logs.word_end(symbol[1..], 0) == symbol.size - 1

  logs.has_no_start(symbol, 0, 1)

  // These cover the empty name, whose identifier is kept.
  logs.has_no_start(symbol, 2, symbol.size)
  logs.has_no_start(symbol[1..], 1, symbol.size - 1)
}

// No prefix but one underscore is read, so a word that only ends like an identifier never changes.
pub proof fn any_other_word_is_left_alone(word: [u8]) {
  require every byte in word { byte is 'a'..='z' | 'A'..='Z' | '0'..='9' | '_' }
  require not word.starts_with("Mg_") and not word.starts_with("_Mg_")
  require not word.starts_with_no_case_ascii("mgq_") and not word.starts_with_no_case_ascii("_mgq_")
  claim demangle_log_bytes(word) == word

  logs.has_no_start(word, 0, word.size)
}

// A name that can be kept is readable already, so a log scan leaves it alone.
pub proof fn a_kept_name_is_left_alone(name: Str) {
  require is_plain_name(name)
  claim if demangle(name) is none { demangle_log_bytes(name) == name }

  logs.has_no_start(name, 1, name.size)
}

// ## What a scan never does

// With `a_log_can_be_split` and `a_terminal_code_is_kept`, this says that no word vanishes, so the
// bytes on each side of one can't join.
pub proof fn nothing_vanishes(log: [u8]) {
  claim demangle_log_bytes(log).is_empty() == log.is_empty()
}

// A scan never writes two different names as the same bytes. It doesn't write the empty name.
pub proof fn different_names_are_shown_differently(a: Str, b: Str) {
  claim if demangle(a) returns some(first) and demangle(b) returns some(second) {
    if first != second and not first.is_empty() and not second.is_empty() {
      demangle_log_bytes(a) != demangle_log_bytes(b)
    }
  }

  if demangle(a) is some(first) and demangle(b) is some(second) {
    display.shown_tells_names_apart(first, second)
    prove logs.word_end(a, 0) == a.size
    prove logs.word_end(b, 0) == b.size
    prove first.is_empty() or demangle_log_bytes(a) == display.shown(first)
    prove second.is_empty() or demangle_log_bytes(b) == display.shown(second)
  }
}

// No identifier can add or remove a newline, or any other byte below the space.
pub proof fn no_line_is_forged(log: [u8]) {
  claim demangle_log_bytes(log).filter(byte => byte < ' ') == log.filter(byte => byte < ' ')

  logs.keeps_controls(log, 0)
}
