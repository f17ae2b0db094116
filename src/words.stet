// Writes and reads one word of a name, such as `Map`, with its length in front.
//
// A plain word is written as it is: `3Map`. Any other starts with a U, and each character that
// isn't an ASCII letter or digit becomes an underscore and its code point: `U4caf_Iz` for `café`.
// The length counts the word's own characters.

part proofs/words

import scan { Scanner }
import ./format { is_legal }
import ./numerals

// What a target allows in an identifier.
pub const legal_bytes = ascii_set_where(byte => byte.is_letter() or byte.is_digit() or byte == '_')

const digits = ascii_set("0123456789")

// What `write` adds, and `read` reads.
pub spec fn spelling(word: Str) -> [u8] {
  claim result.size > 0 and result[0] is 'U' | '0'..='9' by { number_reads_back(word.size, 0) }
  claim word.size <= 4 * result.size by { char_count_is_close(word) }

  if word.size > 0 and is_plain(word) { return decimal(word.size) + word.bytes }
  chars = word.chars.remaining()
  ['U'] + decimal(chars.size) + spelled(chars, true, true)
}

// The characters after a word's length. `is_first` says whether they start the word.
spec fn spelled(chars: [Char], has_escapes: Bool, is_first: Bool) -> [u8] {
  claim result.size >= chars.size

  char = chars.first() else return []
  char_spelling(char, has_escapes, is_first) + spelled(chars[1..], has_escapes, false)
}

spec fn char_spelling(char: Char, has_escapes: Bool, is_first: Bool) -> [u8] {
  is_kept = not has_escapes or char is 'a'..='z' | 'A'..='Z' or (char is '0'..='9' and not is_first)
  if is_kept { "{char}" } else { ['_'] + numerals.spelling(Int(char), :cased) }
}

pub fn write(edit out: Text, word: Str) {
  require not word.is_empty()
  claim out == old out + spelling(word)
  claim if is_legal(old out, :cased) { is_legal(out, :cased) }

  if is_plain(word) {
    // A plain word is copied as it is, so it must have no two underscores in a row.
    prove every at in 1..word.size { word[at - 1] != '_' or word[at] != '_' } by {
      prove not appears_at(word, "__", at - 1)
    }

    out.add_int(word.size)
    out.add(word)
  } else {
    write_escaped(edit out, word)
  }
}

// A digit at the start would run into the length. C++ and GLSL reserve every identifier that has
// two underscores in a row.
fn is_plain(word: Str) -> Bool {
  require not word.is_empty()

  word.bytes.skip(0, legal_bytes) == word.size
    and not word[0].is_digit()
    and not word.contains("__")
}

fn write_escaped(edit out: Text, word: Str) {
  spec chars = word.chars.remaining()
  claim out == old out + ['U'] + decimal(chars.size) + spelled(chars, true, true)
  claim if is_legal(old out, :cased) { is_legal(out, :cased) }

  out.push('U')
  out.add_int(word.char_count())
  var is_first = true
  for char in word.chars {
    // An escape never follows an underscore.
    invariant out.size > 0 and out[out.size - 1] != '_'
    invariant out + spelled(_rest.chars.remaining(), true, is_first)
      == old out + ['U'] + decimal(chars.size) + spelled(chars, true, true)

    if char is 'a'..='z' | 'A'..='Z' or (char is '0'..='9' and not is_first) {
      out.push_char(char)
    } else {
      out.push('_')
      numerals.write(edit out, Int(char), :cased)
    }

    is_first = false
  }
}

// Returns none if the input doesn't start with a whole word.
pub fn read(edit input: Scanner) -> Text? {
  claim if result is not none { input.remaining() < (old input).remaining() }
  claim every word: Text {
    if word.size > 0 and (old input.rest).starts_with(spelling(word)) {
      result == word and old input.rest == spelling(word) + input.rest
    }
  }

  has_escapes = input.eat("U")
  length = input.eat_while(digits)
  prove every word: Text {
    if word.size > 0 and (old input.rest).starts_with(spelling(word)) {
      chars = word.chars.remaining()
      body = spelled(chars, has_escapes, true)
      parsed_int(length) == chars.size
        and input.rest == body + (old input.rest)[spelling(word).size..]
        and joined(chars) == word.bytes
    }
  } by {
    has_length(word, old input.rest)
    joins_back(word)
    int_reads_back(word.char_count(), 0)
  }

  read_chars(edit input, try length.to_int(), has_escapes)
}

fn read_chars(edit input: Scanner, length: Int, has_escapes: Bool) -> Text? {
  claim input.remaining() <= (old input).remaining()
  claim every word: Text {
    chars = word.chars.remaining()
    body = spelled(chars, has_escapes, true)
    if length == chars.size and (old input.rest).starts_with(body) {
      result is some(text) and text == joined(chars) and old input.rest == body + input.rest
    }
  }

  var text = ""
  for i in 0..length {
    invariant every word: Text {
      chars = word.chars.remaining()
      body = spelled(chars, has_escapes, true)
      if length == chars.size and (old input.rest).starts_with(body) {
        text == joined(chars[..i])
          and input.rest == spelled(chars[i..], has_escapes, i == 0) + (old input.rest)[body.size..]
      }
    }

    prove every word: Text {
      chars = word.chars.remaining()
      if length == chars.size and (old input.rest).starts_with(spelled(chars, has_escapes, true)) {
        input.rest.starts_with(char_spelling(chars[i], has_escapes, i == 0))
          and spelled(chars[i..], has_escapes, i == 0)
            == char_spelling(chars[i], has_escapes, i == 0)
              + spelled(chars[i + 1..], has_escapes, false)
          and joined(chars[..i + 1]) == joined(chars[..i]) + "{chars[i]}"
      }
    }

    text.push_char(try read_char(edit input, has_escapes))
  }

  text
}

fn read_char(edit input: Scanner, has_escapes: Bool) -> Char? {
  claim input.remaining() <= (old input).remaining()
  claim every char: Char {
    every is_first: Bool {
      written = char_spelling(char, has_escapes, is_first)
      if (old input.rest).starts_with(written) {
        result == char and old input.rest == written + input.rest
      }
    }
  }

  char = try input.next()
  if not has_escapes or char != '_' { return char }
  Char.of(try u32.of(try numerals.read(edit input, :cased)))
}
