part of words

pub spec fn joined(chars: [Char]) -> [u8] { chars.flat_map(char => "{char}".bytes) }

pub proof fn joins_back(word: Str) {
  require word.size <= Size.max_items()
  claim joined(word.chars.remaining()) == word.bytes
  decreases word.size

  if word.size > 0 {
    char = word.chars.remaining()[0]
    prove word.starts_with("{char}")
    rest: Str = word["{char}".size..]
    joins_back(rest)
  }
}

proof fn verbatim_is_joined(chars: [Char], form: Form, is_first: Bool) {
  claim spelled(chars, form, false, is_first) == joined(chars)
}

// A word's length can be read, since no digit follows it.
proof fn has_length(word: Str, form: Form, text: [u8]) {
  require 0 < word.size <= Size.max_items(), text.starts_with(spelling(word, form))

  spec has_u = form == :cased and not is_verbatim(word)
  spec has_escapes = form == :caseless or has_u
  spec start = Int(has_u)
  spec length = decimal(word.char_count())
  spec body = spelled(word.chars.remaining(), form, has_escapes, true)
  claim spelling(word, form) == (if has_u { "U" } else { "" }) + length + body
  claim text.starts_with("U") == has_u
  claim text[start..].skip(0, digits) == length.size

  joins_back(word)
  verbatim_is_joined(word.chars.remaining(), form, true)
  prove text[start..].starts_with(length + body)
  number_reads_back_at(text[start..], 0, word.char_count())
}

proof fn char_count_is_close(word: Str) { claim word.size <= 4 * word.char_count() }
