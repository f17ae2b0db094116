// Scans a log, and writes a name in place of each identifier.
//
// `scan` goes a token at a time. Its spec, `readable`, goes a byte at a time, and is in the second
// half of this file.

part proofs/logs

// This import makes a cycle, but lets the spec say that a word is read just as `demangle` reads it.
import ../mangler { demangle }
import ./display
import ./format { has_prefix_at }
import ./words { legal_bytes }

const esc_byte: u8 = 0x1b  // ESC, which starts every terminal code.

// What comes before a terminal code's last byte, if the code starts with `ESC [` and if it doesn't.
const parameter_bytes = ascii_set_where(byte => byte is ' '..='?')
const intermediate_bytes = ascii_set_where(byte => byte is ' '..='/')

pub fn scan(log: [u8]) -> List<u8> {
  claim result == readable(log, 0)
  claim if has_no_identifier(log) { result == log }

  var out = List<u8>(), start: Size = 0
  while start < log.size {
    invariant start <= log.size and is_between_tokens(log, start)
    invariant out + readable(log, start) == readable(log, 0)
    invariant if has_no_identifier(log) { out == log[..start] }

    end = token_end(log, start)
    token = log[start..end]
    prove nonempty_name_spec(token, 0, token.size) == nonempty_name_spec(log, start, end)
    proof has_no_start(log, start + 1, end)
    if nonempty_name(token) is some(name) {
      out.extend(display.printable(name))
    } else {
      out.extend(token)
    }

    start = end
  }

  out
}

// Returns the name that the token stands for. Returns none if it's no identifier, or if the name is
// empty.
fn nonempty_name(token: [u8]) -> Text? {
  claim result == nonempty_name_spec(token, 0, token.size)

  // Few tokens have a prefix, so this saves checking that the rest are UTF-8.
  if format.form_of(token) is none { return none }
  name = try demangle(try token.utf8())

  // If a word vanished, the bytes on each side of it could join to make a control.
  if name.is_empty() { none } else { name }
}

// Returns the end of the token that starts at `start`. That's a whole run of letters, digits and
// underscores, or a terminal code, or else one byte. But if a run starts with an underscore and a
// prefix, as in `_Mg_`, the underscore is a token of its own, since Apple's linkers put one in
// front of every symbol.
fn token_end(log: [u8], start: Size) -> Size {
  require start < log.size
  proved require is_between_tokens(log, start)
  claim start < result <= log.size
  claim is_between_tokens(log, result)
  claim if log[start] == '_' and has_prefix_at(log, start + 1) {
    result == start + 1
  } else if is_word_byte(log[start]) {
    result == word_end(log, start)
  }

  // No identifier starts inside it.
  claim every at in start + 1..result {
    not (can_start_identifier(log, at) and has_prefix_at(log, at))
  }

  if log[start] == '_' and format.form_of(log[start + 1..]) is not none { return start + 1 }
  if legal_bytes.has(log[start]) { return log.skip(start, legal_bytes) }
  terminal_code_end(log, start) else { start + 1 }
}

// Tools put such a code right before a name, to change its color or move the cursor. It ends in a
// letter or a digit, which would otherwise look like the start of a longer identifier.
fn terminal_code_end(log: [u8], start: Size) -> Size? {
  require start < log.size
  claim if result is some(end) { is_terminal_code(log, start, end) }
  claim every end in 0..log.size + 1 {
    if is_terminal_code(log, start, end) { result == end }
  }

  if log[start] != esc_byte { return none }
  has_bracket = log.get(start + 1) == '['
  last = if has_bracket {
    log.skip(start + 2, parameter_bytes)
  } else {
    log.skip(start + 1, intermediate_bytes)
  }

  // After a bracket, any digits have been skipped.
  byte = try log.get(last)
  if byte.is_letter() or byte.is_digit() { last + 1 } else { none }
}

// The rest of this file is only for the proofs.

// What the log should become, from `at` on. Each byte is kept, unless an identifier starts there.
pub spec fn readable(log: [u8], at: Int) -> [u8] {
  require 0 <= at <= log.size
  decreases log.size - at

  if at == log.size { return [] }
  end = word_end(log, at)
  if can_start_identifier(log, at) and nonempty_name_spec(log, at, end) is some(name) {
    display.shown(name) + readable(log, end)
  } else {
    [log[at]] + readable(log, at + 1)
  }
}

// The spec of `nonempty_name`: what `demangle` makes of a part of the log, if it isn't empty.
spec fn nonempty_name_spec(log: [u8], start: Int, end: Int) -> Text? {
  require 0 <= start <= end <= log.size
  claim if result is not none { end > start and has_prefix_at(log[start..end], 0) }

  // A proof's log has no limit on its size, but `demangle` is ordinary code, whose text has one. No
  // real word is this long. Without this test, claims that use this spec would inherit the limit.
  if end - start > Size.max_items() { return none }
  word = try log[start..end].utf8()
  if demangle(word) returns some(name) and not name.is_empty() { return name }
  none
}

// No part of the log is an identifier, unless it's the empty name's.
pub spec fn has_no_identifier(log: [u8]) -> Bool {
  every end in 0..log.size + 1 {
    every start in 0..end { nonempty_name_spec(log, start, end) is none }
  }
}

pub spec fn is_word_byte(byte: u8) -> Bool { byte is 'a'..='z' | 'A'..='Z' | '0'..='9' | '_' }

// Where the run of letters, digits and underscores at `start` ends.
pub spec fn word_end(log: [u8], start: Int) -> Int {
  require 0 <= start <= log.size
  decreases log.size - start
  claim start <= result <= log.size and (result == log.size or not is_word_byte(log[result]))
  claim every at in start..result { is_word_byte(log[at]) }

  if start < log.size and is_word_byte(log[start]) { word_end(log, start + 1) } else { start }
}

// An identifier has to start its word, or be behind one underscore that does. A terminal code's
// last letter belongs to the code.
pub spec fn can_start_identifier(log: [u8], at: Int) -> Bool {
  require 0 <= at <= log.size

  (can_start_word(log, at) or (log[at - 1] == '_' and can_start_word(log, at - 1)))
    and every start in 0..at { not is_terminal_code(log, start, at + 1) }
}

// Whether a word that started here wouldn't be the rest of a longer one.
pub spec fn can_start_word(log: [u8], at: Int) -> Bool {
  require 0 <= at <= log.size

  at == 0
    or not is_word_byte(log[at - 1])
    or any start in 0..at { is_terminal_code(log, start, at) }
}

// Whether a terminal would take these bytes as one command, and show none of them. These are the
// control sequences and escape sequences of ECMA-48 that end in a letter or a digit.
pub spec fn is_terminal_code(log: [u8], start: Int, end: Int) -> Bool {
  0 <= start
    and start + 2 <= end <= log.size
    and log[start] == 0x1b
    and if log[start + 1] == '[' {
      (every at in start + 2..end - 1 { log[at] is ' '..='?' })
        and log[end - 1] is 'a'..='z' | 'A'..='Z'
    } else {
      (every at in start + 1..end - 1 { log[at] is ' '..='/' })
        and log[end - 1] is 'a'..='z' | 'A'..='Z' | '0'..='9'
    }
}

// Whether a terminal code would have bytes on both sides of a cut just before `log[at]`. A cut at
// either end of a code leaves it whole.
pub spec fn cuts_terminal_code(log: [u8], at: Int) -> Bool {
  any start in 0..at {
    any end in at + 1..log.size + 1 { is_terminal_code(log, start, end) }
  }
}

// The scan isn't in the middle of a word, unless it has passed just the underscore before a prefix.
// Nor is it in a terminal code.
spec fn is_between_tokens(log: [u8], at: Int) -> Bool {
  require 0 <= at <= log.size

  (at == log.size
      or not is_word_byte(log[at])
      or can_start_word(log, at)
      or (can_start_identifier(log, at) and has_prefix_at(log, at)))
    and not cuts_terminal_code(log, at)
}
