// Finds where an identifier could be in a log, and writes a name in its place.

import ./format
import ./words { legal_bytes }

const color_code_start = "\u{1b}["
const color_code_parameters = ascii_set("0123456789;:")

// Returns the end of the token that starts at `start`. That's a whole run of letters, digits and
// underscores, or a terminal's color code, or else one byte.
pub fn token_end(log: [u8], start: Size) -> Size {
  require start < log.size
  claim start < result <= log.size

  if legal_bytes.has(log[start]) { return log.skip(start, legal_bytes) }
  color_code_end(log, start) else { start + 1 }
}

// Compilers put such a code right before a name that they highlight. It ends in a letter, which
// would otherwise look like the start of a longer identifier.
fn color_code_end(log: [u8], start: Size) -> Size? {
  require start < log.size

  if not log[start..].starts_with(color_code_start) { return none }
  last = log.skip(start + color_code_start.size, color_code_parameters)
  if not (try log.get(last)).is_letter() { return none }

  // A code that was cut short mustn't take the first letter of an identifier that follows it.
  if log[last..].starts_with(format.prefix) { none } else { last + 1 }
}

// Anyone who can get text into a log can make up an identifier. So a character that could forge a
// line or control a terminal is shown by its code point, as in `\u{a}`.
pub fn write_name(edit out: List<u8>, name: Str) {
  var shown = ""
  for char in name.chars {
    if char.is_unsafe_to_print() {
      shown.add("\\u\{{Int(char).to_radix(16, 1)}}")
    } else {
      shown.push_char(char)
    }
  }

  out.extend(shown)
}
