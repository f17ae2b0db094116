// Laws about more than one call. This file has no "pub module" line, so users can't import it.

import ./mangler { demangle, demangle_log, demangle_log_bytes, mangle }
import ./src/logs

// This holds even between targets with different reserved words.
pub proof fn different_names_get_different_identifiers(
  a: Str,
  b: Str,
  reserved_for_a: [Text],
  reserved_for_b: [Text],
) {
  claim if mangle(a, reserved_for_a) returns first {
    if mangle(b, reserved_for_b) returns second { a == b or first != second }
  }
}

// `demangle` accepts only what `mangle` writes for that name, given the right reserved words.
pub fn only_what_mangle_writes_is_valid(identifier: Str) -> Bool {
  claim result
  claim never panics

  name = demangle(identifier) else return true
  shorter = List.filled_by(identifier.size - 1, size => identifier[..size] + "E")
  mangle(name, shorter) == identifier
}

// The text on one side of a line ending, a space, a quote or the like has no effect on the other.
// So a log can be passed a line at a time.
pub proof fn a_log_can_be_split(log: [u8], at: Size) {
  require at < log.size
  require log[at] is not 'a'..='z' | 'A'..='Z' | '0'..='9' | '_' | 0x1b | '[' | ';' | ':'

  claim demangle_log_bytes(log)
    == demangle_log_bytes(log[..at]) + [log[at]] + demangle_log_bytes(log[at + 1..])

  mangler.splits(log, at, 0)
}

// With the law above, this says that an identifier in quotes or between spaces becomes its name,
// unless the name has a character that's unsafe to print.
pub fn an_identifier_becomes_its_name(identifier: Str) -> Bool {
  claim result

  name = demangle(identifier) else return true
  if name.char_list().any(char => char.is_unsafe_to_print()) { return true }
  proof logs.safe_text_is_shown(name)
  demangle_log(identifier) == name
}

// No identifier can add or remove a line ending, or any other byte below the space.
pub proof fn no_line_is_forged(log: [u8]) {
  claim demangle_log_bytes(log).filter(byte => byte < ' ') == log.filter(byte => byte < ' ')

  mangler.keeps_controls(log, 0)
}
