// Finds where an identifier could be in a log, and writes a name in its place.

part proofs/logs

import ./format { has_prefix_at }
import ./words { legal_bytes }

const escape: u8 = 0x1b

// What comes before a terminal code's last byte, if the code starts with `ESC [` and if it doesn't.
const parameter_bytes = ascii_set_where(byte => byte is ' '..='?')
const intermediate_bytes = ascii_set_where(byte => byte is ' '..='/')

pub spec fn is_word_byte(byte: u8) -> Bool { byte is 'a'..='z' | 'A'..='Z' | '0'..='9' | '_' }

// Where the run of letters, digits and underscores at `start` ends.
pub spec fn word_end(log: [u8], start: Int) -> Int {
  require 0 <= start <= log.size
  decreases log.size - start
  claim start <= result <= log.size and (result == log.size or not is_word_byte(log[result]))
  claim every at in start..result { is_word_byte(log[at]) }

  if start < log.size and is_word_byte(log[start]) { word_end(log, start + 1) } else { start }
}

// An identifier has to start its word, or be behind one underscore that does. A terminal code's
// last letter belongs to the code.
pub spec fn can_start_identifier(log: [u8], at: Int) -> Bool {
  require 0 <= at <= log.size

  (can_start_word(log, at) or (log[at - 1] == '_' and can_start_word(log, at - 1)))
    and every start in 0..at { not is_terminal_code(log, start, at + 1) }
}

// Whether a word that started here wouldn't be the rest of a longer one.
pub spec fn can_start_word(log: [u8], at: Int) -> Bool {
  require 0 <= at <= log.size

  at == 0
    or not is_word_byte(log[at - 1])
    or any start in 0..at { is_terminal_code(log, start, at) }
}

// Whether a terminal would take these bytes as one command, and show none of them. These are the
// control sequences and escape sequences of ECMA-48 that end in a letter or a digit.
pub spec fn is_terminal_code(log: [u8], start: Int, end: Int) -> Bool {
  0 <= start
    and start + 2 <= end <= log.size
    and log[start] == 0x1b
    and if log[start + 1] == '[' {
      (every at in start + 2..end - 1 { log[at] is ' '..='?' })
        and log[end - 1] is 'a'..='z' | 'A'..='Z'
    } else {
      (every at in start + 1..end - 1 { log[at] is ' '..='/' })
        and log[end - 1] is 'a'..='z' | 'A'..='Z' | '0'..='9'
    }
}

// The scan isn't in the middle of a word, unless it has passed just the underscore before a prefix.
// Nor is it in a terminal code.
pub spec fn is_between_tokens(log: [u8], at: Int) -> Bool {
  require 0 <= at <= log.size

  (at == log.size
      or not is_word_byte(log[at])
      or can_start_word(log, at)
      or (can_start_identifier(log, at) and has_prefix_at(log, at)))
    and every start in 0..at {
      every end in at + 1..log.size + 1 { not is_terminal_code(log, start, end) }
    }
}

// Returns the end of the token that starts at `start`. That's a whole run of letters, digits and
// underscores, or a terminal code, or else one byte. But if a run starts with an underscore and a
// prefix, as in `_Mg_`, the underscore is a token of its own, since Apple's linkers put one in
// front of every symbol.
pub fn token_end(log: [u8], start: Size) -> Size {
  require start < log.size
  proved require is_between_tokens(log, start)
  claim start < result <= log.size
  claim is_between_tokens(log, result)
  claim if log[start] == '_' and has_prefix_at(log, start + 1) {
    result == start + 1
  } else if is_word_byte(log[start]) {
    result == word_end(log, start)
  }

  // No identifier starts inside it.
  claim every at in start + 1..result {
    not (can_start_identifier(log, at) and has_prefix_at(log, at))
  }

  if log[start] == '_' and format.form_of(log[start + 1..]) is not none { return start + 1 }
  if legal_bytes.has(log[start]) { return log.skip(start, legal_bytes) }
  terminal_code_end(log, start) else { start + 1 }
}

// Tools put such a code right before a name, to change its color or move the cursor. It ends in a
// letter or a digit, which would otherwise look like the start of a longer identifier.
fn terminal_code_end(log: [u8], start: Size) -> Size? {
  require start < log.size
  claim if result is some(end) { is_terminal_code(log, start, end) }
  claim every end in 0..log.size + 1 {
    if is_terminal_code(log, start, end) { result == end }
  }

  if log[start] != escape { return none }
  has_bracket = log.get(start + 1) == '['
  last = if has_bracket {
    log.skip(start + 2, parameter_bytes)
  } else {
    log.skip(start + 1, intermediate_bytes)
  }

  // After a bracket, any digits have been skipped.
  byte = try log.get(last)
  if byte.is_letter() or byte.is_digit() { last + 1 } else { none }
}

// Anyone who can get text into a log can make up an identifier. So a character that could forge a
// line or control a terminal is shown by its code point, as in `\u{a}`. So is one that could make
// the name pass for another: an invisible one, or a backslash that would seem to start an escape.
pub fn printable(name: Str) -> Text {
  claim result == shown(name)

  var text = "", end = 0
  for char in name.chars {
    invariant text.bytes + shown(_rest) == shown(name)
    invariant 0 <= end <= name.size and _rest.bytes == name.bytes[end..]

    end += char.utf8_size()
    if is_always_escaped(char) or (char == '\\' and name.bytes[end..].starts_with(`u{`)) {
      text.add("\\u\{{code_point_in_hex(char)}}")
    } else {
      text.push_char(char)
    }
  }

  text
}

// The joiners U+200C and U+200D are invisible too, but Persian and emoji need them.
pub fn is_always_escaped(char: Char) -> Bool {
  char.is_unsafe_to_print() or char is '\u{ad}' | '\u{200b}' | '\u{2060}' | '\u{feff}'
}

fn code_point_in_hex(char: Char) -> Text {
  claim result == hex_digits(Int(char))

  Int(char).hex(1)
}

// How a name appears in a log.
pub spec fn shown(name: Str) -> [u8] {
  claim is_utf8(result) and every byte in result { byte >= ' ' }

  shown_chars(name.chars.remaining())
}

spec fn shown_chars(chars: [Char]) -> [u8] {
  claim is_utf8(result) and every byte in result { byte >= ' ' }

  char = chars.first() else return []
  (if is_first_escaped(chars) { escaped(char) } else { "{char}".bytes }) + shown_chars(chars[1..])
}

spec fn escaped(char: Char) -> [u8] {
  claim result.size > 4 and result.starts_with(`\u{`) and result.last() == '}'
  claim every at in 3..result.size - 1 { result[at] is '0'..='9' | 'a'..='f' }
  claim value_of_digits(result[3..result.size - 1], 16) == Int(char)

  `\u{` + hex_digits(Int(char)) + "}"
}

spec fn hex_digits(number: Int) -> [u8] {
  require number >= 0
  claim result.size > 0 and every byte in result { byte is '0'..='9' | 'a'..='f' }
  claim value_of_digits(result, 16) == number

  last = "0123456789abcdef".bytes[number % 16]
  if number < 16 { [last] } else { hex_digits(number / 16) + [last] }
}

spec fn is_first_escaped(chars: [Char]) -> Bool {
  chars.size > 0
    and (is_always_escaped(chars[0])
      or (chars.size >= 3 and chars[0] == '\\' and chars[1] == 'u' and chars[2] == '{'))
}
