// Flattens names such as `shop.Map<Text, List<Text>>` into identifiers that have only ASCII
// letters, digits and underscores, and turns them back.

pub module

part src/proofs/mangler

import ./src/codes { Script, full_size, is_written_in }
import ./src/decoder
import ./src/display
import ./src/encoder
import ./src/format
import ./src/logs
import ./src/words { legal_bytes }

// `:cased` is for a target that keeps an identifier's case and tells `A` from `a`, and `:caseless`
// is for one that doesn't.
pub type Form = format.Form

// Returns the identifier for a name. Any text is a name, and it's kept exactly, spaces included.
// The identifier is never one of `reserved`. Those are compared exactly for the cased form, and
// without regard to the case of ASCII letters for the caseless one.
//
// With `keep_plain` and the cased form, a plain name such as `order_line` is its own identifier,
// unless it's reserved or is already another name's.
pub fn mangle(
  name: Str,
  reserved: [Text] = [],
  form: Form = :cased,
  keep_plain: Bool = false,
) -> Text {
  spec end_code = format.end_code(form)
  spec is_kept = keep_plain and can_keep(name, reserved, form)
  claim demangle(result, keep_plain) == name
  claim format.is_legal(result, form) and result.bytes.last() != '_'
  claim not reserved.has(result) and not is_reserved(result, reserved, form)
  claim if is_kept { result == name } else { result.starts_with(format.prefix(form)) }
  claim name.size <= 100 * result.size
  claim never panics
  claim terminates

  // `different_names_get_different_identifiers` in proved.stet relies on this, since `demangle`
  // could run out of memory.
  claim is_kept or (decoder.decode(result, form) returns _ and decoder.decode(result, form) == name)

  // References never make it longer.
  claim if reserved.is_empty() {
    result.size <= format.prefix(form).size + full_size(name, form) + 1
  }

  // It has no more padding than it needs.
  claim is_kept or is_padded(result, encoder.encode(name, form), form)
  claim is_kept or every size in encoder.encode(name, form).size..result.size - 1 {
    is_reserved(result.bytes[..size] + [end_code], reserved, form)
  }

  if keep_plain and can_keep(name, reserved, form) { return name }

  start = encoder.encode(name, form)
  var ending = Text.of([format.end_code(form)]), identifier = start + ending
  while clashes(identifier, reserved, form) {
    invariant is_ending(ending, form) and identifier == start + ending

    // With any less padding, it's reserved.
    invariant every size in start.size..identifier.size - 1 {
      is_reserved(identifier.bytes[..size] + [end_code], reserved, form)
    }

    decreases reserved.count(word => word.size >= identifier.size)

    ending = Text.of([format.padding_code(form)]) + ending
    identifier = start + ending
  }

  prove every script: Script {
    if script.stands_for(start, name, form) { is_written_in(script.codes, identifier, form) }
  }

  // This is proved never to panic. It stays as a last check on the build itself, since two names
  // with one identifier would be linked as one.
  if decoder.decode(identifier, form) != name { panic("an identifier decodes to its name") }
  identifier
}

// A name such as `Mg_4mainE` is plain, but keeping it would give it the identifier of `main`. One
// such as `MGQ_4MAINE` would decode to `main` too.
fn can_keep(name: Str, reserved: [Text], form: Form) -> Bool {
  form == :cased
    and is_plain(name)
    and not reserved.any(word => word == name)
    and demangle(name) is none
}

fn clashes(identifier: Text, reserved: [Text], form: Form) -> Bool {
  claim result == is_reserved(identifier, reserved, form)

  match form {
    :cased => reserved.has(identifier)
    :caseless => reserved.any(word => word.bytes.equals_no_case_ascii(identifier))
  }
}

// The name's identifier has `needed` characters, padding included, which is more than `limit`.
pub data TooLong { name: Text, needed: Int, limit: Int }

pub TooLong is Shown {
  // The name comes last, so that a log that cuts a long message keeps the numbers.
  fn text(self) -> Text {
    "identifier too long (needs {@needed} characters, limit is {@limit}) "
      + "for the name '{display.printable(@name)}'"
  }
}

// Returns what `mangle` does, unless that has more than `limit` characters. Nothing is cut or
// hashed to fit, since two names could then share an identifier.
pub fn mangle_within(
  name: Str,
  limit: Int,
  reserved: [Text] = [],
  form: Form = :cased,
  keep_plain: Bool = false,
) -> Text fails TooLong {
  spec unlimited = mangle(name, reserved, form, keep_plain)
  claim if succeeds { result.size <= limit }
  claim if unlimited.size <= limit {
    succeeds and result == unlimited
  } else {
    fails TooLong(refusal)
      and refusal.name == name
      and refusal.needed == unlimited.size
      and refusal.limit == limit
  }

  claim if limit <= 0 { fails }
  claim never panics
  claim terminates

  identifier = mangle(name, reserved, form, keep_plain)
  if identifier.size > limit { fail TooLong { name, needed: identifier.size, limit } }
  identifier
}

// Returns the name that an identifier of either form stands for, or none if `mangle` would never
// have written it. A caseless identifier's letters may be in any case, if they're still ASCII. It
// doesn't need the reserved words that the identifier was made with.
//
// With `keep_plain`, a plain name that isn't another name's identifier is returned as it is.
pub fn demangle(identifier: Str, keep_plain: Bool = false) -> Text? {
  claim if result is some(name) {
    (keep_plain and is_plain(identifier) and name == identifier)
      or (format.form_of(identifier) is some(form)
        and is_padded(as_written(identifier, form), encoder.encode(name, form), form)
        and format.is_legal(as_written(identifier, form), form))
  }

  claim if result is some(name) { name.size <= 100 * identifier.size }
  claim never panics
  claim terminates

  name = match format.form_of(identifier) {
    some(:cased) => demangle_exactly(identifier, :cased)
    some(:caseless) => demangle_exactly(identifier.lower_ascii(), :caseless)
    none => none
  }

  if name is none and keep_plain and is_plain(identifier) { identifier } else { name }
}

// A plain name has the shape of an identifier that every target accepts.
fn is_plain(name: Str) -> Bool {
  claim result == (format.is_legal(name, :cased) and name.bytes.last() != '_')

  prove every at in 1..name.size {
    (name[at - 1] == '_' and name[at] == '_') == appears_at(name, "__", at - 1)
  }

  not name.is_empty()
    and name[0].is_letter()
    and name.bytes.skip(0, legal_bytes) == name.size
    and not name.contains("__")
    and not name.ends_with("_")
}

// Accepts an identifier only in the case that `mangle` writes it in.
fn demangle_exactly(identifier: Str, form: Form) -> Text? {
  claim if result is some(name) {
    is_padded(identifier, encoder.encode(name, form), form) and format.is_legal(identifier, form)
  }

  claim if result is some(name) { name.size <= 100 * identifier.size }

  name = try decoder.decode(identifier, form)

  // This refuses every other spelling of the name, such as a length of 02 or a needless escape.
  ending = try identifier.strip_prefix(encoder.encode(name, form))
  if is_ending(ending, form) { name } else { none }
}

// Undoes what a target may have done to the case of an identifier or a reserved word.
spec fn as_written(text: [u8], form: Form) -> [u8] {
  if form == :caseless { text.lower_ascii() } else { text }
}

spec fn is_padded(identifier: [u8], start: [u8], form: Form) -> Bool {
  identifier
    == start
      + repeated_byte(format.padding_code(form), identifier.size - start.size - 1)
      + [format.end_code(form)]
}

spec fn is_reserved(text: [u8], reserved: [Text], form: Form) -> Bool {
  any word in reserved { as_written(word, form) == as_written(text, form) }
}

fn is_ending(text: [u8], form: Form) -> Bool {
  text.last() == format.end_code(form)
    and text[..text.size - 1].all(code => code == format.padding_code(form))
}

// Returns the log with each identifier of either form replaced by its name. An identifier counts
// only if it's whole and valid, and isn't part of a longer run of ASCII letters, digits and
// underscores. The run may start with one underscore, as a symbol from Apple's linkers does, which
// is kept. The empty name has nothing to show, so its identifier is kept too.
//
// None spans two lines, so a long log can be passed a line at a time.
pub fn demangle_log(log: Str) -> Text {
  claim result == logs.readable(log, 0)
  claim never panics
  claim terminates

  proof logs.stays_utf8(log, 0)
  demangle_log_bytes(log).into_text() else panic("only ASCII is replaced, and only by text")
}

// Does the same for a log that may not be valid UTF-8.
pub fn demangle_log_bytes(log: [u8]) -> List<u8> {
  claim result == logs.readable(log, 0)
  claim if logs.has_no_identifier(log) { result == log }
  claim never panics
  claim terminates

  logs.scan(log)
}
