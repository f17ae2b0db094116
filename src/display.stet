// Shows a name to a person, in a log or in a refusal's message.

part proofs/display

import ./words

// Anyone who can get text into a log can make up an identifier. So a character that could forge a
// line or control a terminal is shown by its code point, as in `\u{a}`. So is one that could make
// the name pass for another: an invisible one, or a backslash that would seem to start an escape.
pub fn printable(name: Str) -> Text {
  claim result == shown(name)

  var text = "", end = 0
  for char in name.chars {
    invariant text.bytes + shown(_rest) == shown(name)
    invariant 0 <= end <= name.size and _rest.bytes == name.bytes[end..]

    end += char.utf8_size()
    if is_always_escaped(char) or (char == '\\' and name.bytes[end..].starts_with(`u{`)) {
      text.add("\\u\{{code_point_in_hex(char)}}")
    } else {
      text.push_char(char)
    }
  }

  text
}

// The joiners U+200C and U+200D are invisible too, but Persian and emoji need them.
pub fn is_always_escaped(char: Char) -> Bool {
  char.is_unsafe_to_print() or char is '\u{ad}' | '\u{200b}' | '\u{2060}' | '\u{feff}'
}

// This is a function so that its claim is proved by itself. With the call of `hex` in `printable`,
// the prover can't show that the loop keeps its invariant.
fn code_point_in_hex(char: Char) -> Text {
  claim result == hex_digits(Int(char))

  Int(char).hex(1)
}

// How a name appears in a log.
pub spec fn shown(name: Str) -> [u8] {
  claim is_utf8(result) and every byte in result { byte >= ' ' }

  shown_chars(name.chars.remaining())
}

spec fn shown_chars(chars: [Char]) -> [u8] {
  claim is_utf8(result) and every byte in result { byte >= ' ' }

  char = chars.first() else return []
  (if is_first_escaped(chars) { escaped(char) } else { "{char}".bytes }) + shown_chars(chars[1..])
}

spec fn escaped(char: Char) -> [u8] {
  claim result.size > 4 and result.starts_with(`\u{`) and result.last() == '}'
  claim every at in 3..result.size - 1 { result[at] is '0'..='9' | 'a'..='f' }
  claim value_of_digits(result[3..result.size - 1], 16) == Int(char)

  `\u{` + hex_digits(Int(char)) + "}"
}

spec fn hex_digits(number: Int) -> [u8] {
  require number >= 0
  claim result.size > 0 and every byte in result { byte is '0'..='9' | 'a'..='f' }
  claim value_of_digits(result, 16) == number

  last = "0123456789abcdef".bytes[number % 16]
  if number < 16 { [last] } else { hex_digits(number / 16) + [last] }
}

spec fn is_first_escaped(chars: [Char]) -> Bool {
  chars.size > 0
    and (is_always_escaped(chars[0])
      or (chars.size >= 3 and chars[0] == '\\' and chars[1] == 'u' and chars[2] == '{'))
}
