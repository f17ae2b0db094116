// Writes and reads one word of a name, such as `Map`, with its length in front.
//
// A plain word is written as it is: `3Map`. Any other starts with a U, and each character that
// isn't an ASCII letter or digit becomes an underscore and its code point: `U4caf_Iz` for `café`.
// The length counts the word's own characters.

import scan { Scanner }
import ./format { is_legal }
import ./numerals

// What a target allows in an identifier.
pub const legal_bytes = ascii_set_where(byte => byte.is_letter() or byte.is_digit() or byte == '_')

const digits = ascii_set("0123456789")

pub fn write(edit out: Text, word: Str) {
  require not word.is_empty()
  claim if is_legal(old out) { is_legal(out) }

  if is_plain(word) {
    // A plain word is copied as it is, so it must have no two underscores in a row.
    prove every at in 1..word.size { word[at - 1] != '_' or word[at] != '_' } by {
      prove not appears_at(word, "__", at - 1)
    }

    out.add_int(word.size)
    out.add(word)
  } else {
    write_escaped(edit out, word)
  }
}

// A digit at the start would run into the length. C++ and GLSL reserve every identifier that has
// two underscores in a row.
fn is_plain(word: Str) -> Bool {
  require not word.is_empty()

  word.bytes.skip(0, legal_bytes) == word.size
    and not word[0].is_digit()
    and not word.contains("__")
}

fn write_escaped(edit out: Text, word: Str) {
  claim if is_legal(old out) { is_legal(out) }

  out.push('U')
  out.add_int(word.char_count())
  var is_first = true
  for char in word.chars {
    // An escape never follows an underscore.
    invariant out.size > 0 and out[out.size - 1] != '_'

    if char is 'a'..='z' | 'A'..='Z' or (char is '0'..='9' and not is_first) {
      out.push_char(char)
    } else {
      out.push('_')
      numerals.write(edit out, Int(char))
    }

    is_first = false
  }
}

// Returns none if the input doesn't start with a whole word.
pub fn read(edit input: Scanner) -> Text? {
  has_escapes = input.eat("U")
  length = try input.eat_while(digits).to_int()
  var word = ""
  for _ in 0..length {
    char = try input.next()
    word.push_char(if has_escapes and char == '_' { try read_code_point(edit input) } else { char })
  }

  word
}

fn read_code_point(edit input: Scanner) -> Char? {
  Char.of(try u32.of(try numerals.read(edit input)))
}
