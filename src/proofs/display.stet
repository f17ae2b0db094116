part of display

pub proof fn safe_text_is_shown(name: Str) {
  require not name.contains(`\u{`), every char in name.chars { not is_always_escaped(char) }
  claim shown(name) == name.bytes

  words.joins_back(name)
  safe_chars_are_shown(name.chars.remaining())
}

proof fn safe_chars_are_shown(chars: [Char]) {
  require not words.joined(chars).contains(`\u{`)
  require every char in chars { not is_always_escaped(char) }
  claim shown_chars(chars) == words.joined(chars)

  if chars.size > 0 {
    prove words.joined(chars) == "{chars[0]}" + words.joined(chars[1..])
    prove not appears_at(words.joined(chars), `\u{`, 0)

    // An ASCII character is its own byte, so the characters don't start with `\u{` either.
    if chars.size >= 3 and chars[0] == '\\' and chars[1] == 'u' and chars[2] == '{' {
      prove words.joined(chars[2..]) == `{` + words.joined(chars[3..])
      prove words.joined(chars[1..]) == "u" + words.joined(chars[2..])
      prove words.joined(chars) == `\u{` + words.joined(chars[3..])
    }

    safe_chars_are_shown(chars[1..])
  }
}

pub proof fn shown_tells_names_apart(a: Str, b: Str) {
  claim a == b or shown(a) != shown(b)

  words.joins_back(a)
  words.joins_back(b)  // Two names with the same characters are the same.
  if shown(a) == shown(b) { has_one_reading(a.chars.remaining(), b.chars.remaining()) }
}

proof fn has_one_reading(a: [Char], b: [Char]) {
  require shown_chars(a) == shown_chars(b)
  claim a == b

  if a.size > 0 and b.size > 0 {
    only_escapes_look_escaped(a)
    only_escapes_look_escaped(b)
    if is_first_escaped(a) {
      escape_has_one_reading(a[0], b[0], shown_chars(a[1..]), shown_chars(b[1..]))
    }

    prove a[0] == b[0]
    has_one_reading(a[1..], b[1..])
  }
}

proof fn only_escapes_look_escaped(chars: [Char]) {
  claim shown_chars(chars).starts_with(`\u{`) == is_first_escaped(chars)
}

// The digits end at the first closing brace.
proof fn escape_has_one_reading(a: Char, b: Char, after_a: [u8], after_b: [u8]) {
  require escaped(a) + after_a == escaped(b) + after_b
  claim a == b
}
