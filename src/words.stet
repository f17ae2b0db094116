// Writes and reads one word of a name, such as `Map`, with its length in front.
//
// In the cased form, a word that needs no escapes is written verbatim: `3Map`. Any other starts
// with a U, and each character that isn't an ASCII letter or digit becomes an underscore and its
// code point: `U4caf_Iz` for `café`. The length counts the word's own characters.
//
// In the caseless form, any word may have escapes, so none needs a U. The commonest take just one
// more character: `_m` for `M`, and `_0` for an underscore.

part proofs/words

import scan { Scanner }
import ./format { Form, is_legal }
import ./numerals

// What a target allows in an identifier.
pub const legal_bytes = ascii_set_where(byte => byte.is_letter() or byte.is_digit() or byte == '_')

const digits = ascii_set("0123456789")

// In the caseless form, the numerals below this stand for A to Z, and code points follow them.
const capital_count = 26

// What `write` adds, and `read` reads. The prover would infer the limit on size here, but not in a
// program that imports the package. The same goes for the other specs and lemmas that state it.
pub spec fn spelling(word: Str, form: Form) -> [u8] {
  require word.size <= Size.max_items()
  claim result.size > 0 and result[0] is 'U' | '0'..='9' by { number_reads_back(word.size, 0) }
  claim word.size <= 4 * result.size by { char_count_is_close(word) }

  if form == :cased and word.size > 0 and is_verbatim(word) {
    return decimal(word.size) + word.bytes
  }

  chars = word.chars.remaining()
  (if form == :cased { "U" } else { "" }) + decimal(chars.size) + spelled(chars, form, true, true)
}

// The characters after a word's length. `is_first` says whether they start the word.
spec fn spelled(chars: [Char], form: Form, has_escapes: Bool, is_first: Bool) -> [u8] {
  claim result.size >= chars.size

  char = chars.first() else return []
  char_spelling(char, form, has_escapes, is_first) + spelled(chars[1..], form, has_escapes, false)
}

spec fn char_spelling(char: Char, form: Form, has_escapes: Bool, is_first: Bool) -> [u8] {
  is_kept = not has_escapes
    or char is 'a'..='z'
    or (char is 'A'..='Z' and form == :cased)
    or (char is '0'..='9' and not is_first)
  if is_kept { "{char}" } else { ['_'] + escape_spelling(char, form) }
}

// What follows an escape's underscore.
spec fn escape_spelling(char: Char, form: Form) -> [u8] {
  if form == :cased { return numerals.spelling(Int(char), form) }
  match char {
    '_' => "0"
    'A'..='Z' => numerals.spelling(Int(char) - 'A', form)
    else => numerals.spelling(Int(char) + capital_count, form)
  }
}

pub fn write(edit out: Text, word: Str, form: Form) {
  require not word.is_empty()
  claim out == old out + spelling(word, form)
  claim if is_legal(old out, form) { is_legal(out, form) }

  if form == :cased and is_verbatim(word) {
    // The word is copied as it is, so it must have no two underscores in a row.
    prove every at in 1..word.size { word[at - 1] != '_' or word[at] != '_' } by {
      prove not appears_at(word, "__", at - 1)
    }

    out.add_int(word.size)
    out.add(word)
  } else {
    if form == :cased { out.push('U') }
    write_escaped(edit out, word, form)
  }
}

// Whether the cased form can write the word with no escapes. A digit at the start would run into
// the length. C++ and GLSL reserve every identifier that has two underscores in a row.
fn is_verbatim(word: Str) -> Bool {
  require not word.is_empty()

  word.bytes.skip(0, legal_bytes) == word.size
    and not word[0].is_digit()
    and not word.contains("__")
}

fn write_escaped(edit out: Text, word: Str, form: Form) {
  spec chars = word.chars.remaining()
  claim out == old out + decimal(chars.size) + spelled(chars, form, true, true)
  claim if is_legal(old out, form) { is_legal(out, form) }

  out.add_int(word.char_count())
  var is_first = true
  for char in word.chars {
    // An escape never follows an underscore.
    invariant out.size > 0 and out[out.size - 1] != '_'
    invariant out + spelled(_rest.chars.remaining(), form, true, is_first)
      == old out + decimal(chars.size) + spelled(chars, form, true, true)

    match char {
      'a'..='z' => out.push_char(char)
      'A'..='Z' if form == :cased => out.push_char(char)
      '0'..='9' if not is_first => out.push_char(char)
      else => write_escape(edit out, char, form)
    }

    is_first = false
  }
}

fn write_escape(edit out: Text, char: Char, form: Form) {
  proved require out.size > 0 and out[out.size - 1] != '_'
  claim out == old out + ['_'] + escape_spelling(char, form)
  claim if is_legal(old out, form) { is_legal(out, form) }
  claim out[out.size - 1] != '_'

  out.push('_')
  if form == :cased { return numerals.write(edit out, Int(char), form) }
  match char {
    '_' => out.push('0')  // No numeral starts with a 0.
    'A'..='Z' => numerals.write(edit out, Int(char) - 'A', form)
    else => numerals.write(edit out, Int(char) + capital_count, form)
  }
}

// Returns none if the input doesn't start with a whole word.
pub fn read(edit input: Scanner, form: Form) -> Text? {
  claim if result is not none { input.remaining() < (old input).remaining() }
  claim every word: Text {
    if word.size > 0 and (old input.rest).starts_with(spelling(word, form)) {
      result == word and old input.rest == spelling(word, form) + input.rest
    }
  }

  has_escapes = form == :caseless or input.eat("U")
  length = input.eat_while(digits)
  prove every word: Text {
    if word.size > 0 and (old input.rest).starts_with(spelling(word, form)) {
      chars = word.chars.remaining()
      body = spelled(chars, form, has_escapes, true)
      parsed_int(length) == chars.size
        and input.rest == body + (old input.rest)[spelling(word, form).size..]
        and joined(chars) == word.bytes
    }
  } by {
    has_length(word, form, old input.rest)
    joins_back(word)
  }

  read_chars(edit input, try length.to_int(), form, has_escapes)
}

fn read_chars(edit input: Scanner, length: Int, form: Form, has_escapes: Bool) -> Text? {
  claim input.remaining() <= (old input).remaining()
  claim every word: Text {
    chars = word.chars.remaining()
    body = spelled(chars, form, has_escapes, true)
    if length == chars.size and (old input.rest).starts_with(body) {
      result is some(text) and text == joined(chars) and old input.rest == body + input.rest
    }
  }

  var text = ""
  for i in 0..length {
    invariant every word: Text {
      chars = word.chars.remaining()
      body = spelled(chars, form, has_escapes, true)
      if length == chars.size and (old input.rest).starts_with(body) {
        text == joined(chars[..i])
          and input.rest
            == spelled(chars[i..], form, has_escapes, i == 0) + (old input.rest)[body.size..]
      }
    }

    prove every word: Text {
      chars = word.chars.remaining()
      if length == chars.size
          and (old input.rest).starts_with(spelled(chars, form, has_escapes, true)) {
        input.rest.starts_with(char_spelling(chars[i], form, has_escapes, i == 0))
          and spelled(chars[i..], form, has_escapes, i == 0)
            == char_spelling(chars[i], form, has_escapes, i == 0)
              + spelled(chars[i + 1..], form, has_escapes, false)
          and joined(chars[..i + 1]) == joined(chars[..i]) + "{chars[i]}"
      }
    }

    text.push_char(try read_char(edit input, form, has_escapes))
  }

  text
}

fn read_char(edit input: Scanner, form: Form, has_escapes: Bool) -> Char? {
  claim input.remaining() <= (old input).remaining()
  claim every char: Char {
    every is_first: Bool {
      written = char_spelling(char, form, has_escapes, is_first)
      if (old input.rest).starts_with(written) {
        result == char and old input.rest == written + input.rest
      }
    }
  }

  char = try input.next()
  if not has_escapes or char != '_' { return char }
  read_escape(edit input, form)
}

// Reads what follows an escape's underscore.
fn read_escape(edit input: Scanner, form: Form) -> Char? {
  claim input.remaining() <= (old input).remaining()
  claim every char: Char {
    written = escape_spelling(char, form)
    if (old input.rest).starts_with(written) {
      result == char and old input.rest == written + input.rest
    }
  }

  if form == :caseless and input.eat("0") { return '_' }
  number = try numerals.read(edit input, form)
  code_point = match form {
    :cased => number
    :caseless => if number < capital_count { 'A' + number } else { number - capital_count }
  }

  Char.of(try u32.of(code_point))
}
