// Flattens names such as `shop.Map<Text, List<Text>>` into identifiers that have only ASCII
// letters, digits and underscores, and turns them back.

pub module

import ./src/codes { Script, is_written_in }
import ./src/decoder
import ./src/encoder
import ./src/format
import ./src/logs

// Returns the identifier for a name. Any text is a name, and it's kept exactly, spaces included.
// The identifier is never one of `reserved`, which are compared exactly.
pub fn mangle(name: Str, reserved: [Text] = []) -> Text {
  claim demangle(result) == name
  claim decoder.decode(result) returns _ and decoder.decode(result) == name
  claim format.is_legal(result) and not reserved.has(result)
  claim name.size <= 100 * result.size
  claim never panics
  claim terminates

  // It has no more padding than it needs.
  claim is_padded(result, encoder.encode(name))
  claim every size in encoder.encode(name).size..result.size - 1 {
    is_reserved(result.bytes[..size] + [format.end_code], reserved)
  }

  start = encoder.encode(name)
  var ending = Text.of([format.end_code]), identifier = start + ending
  while reserved.has(identifier) {
    invariant is_ending(ending) and identifier == start + ending
    invariant every size in start.size..identifier.size - 1 {
      is_reserved(identifier.bytes[..size] + [format.end_code], reserved)
    }

    decreases reserved.count(word => word.size >= identifier.size)

    ending = Text.of([format.padding_code]) + ending
    identifier = start + ending
  }

  prove every script: Script {
    if script.stands_for(start, name) { is_written_in(script.codes, identifier) }
  }

  // This is proved never to panic. It stays as a last check on the build itself, since two names
  // with one identifier would be linked as one.
  if decoder.decode(identifier) != name { panic("an identifier decodes to its name") }
  identifier
}

// Returns the name that an identifier stands for, or none if `mangle` would never have written it.
// It doesn't need the reserved words that the identifier was made with.
pub fn demangle(identifier: Str) -> Text? {
  claim if result is some(name) {
    is_padded(identifier, encoder.encode(name)) and format.is_legal(identifier)
  }

  claim if result is some(name) { name.size <= 100 * identifier.size }
  claim never panics
  claim terminates

  name = try decoder.decode(identifier)

  // This refuses every other spelling of the name, such as a length of 02 or a needless escape.
  ending = try identifier.strip_prefix(encoder.encode(name))
  if is_ending(ending) { name } else { none }
}

spec fn is_padded(identifier: [u8], start: [u8]) -> Bool {
  identifier
    == start
      + repeated_byte(format.padding_code, identifier.size - start.size - 1)
      + [format.end_code]
}

spec fn is_reserved(text: [u8], reserved: [Text]) -> Bool {
  any word in reserved { word.bytes == text }
}

fn is_ending(text: [u8]) -> Bool {
  text.last() == format.end_code and text[..text.size - 1].all(code => code == format.padding_code)
}

// Returns the log with each identifier replaced by its name. An identifier counts only if it's
// whole and valid, and isn't part of a longer run of ASCII letters, digits and underscores.
//
// None spans two lines, so a long log can be passed a line at a time.
pub fn demangle_log(log: Str) -> Text {
  demangle_log_bytes(log).into_text() else panic("only ASCII is replaced, and only by text")
}

// Does the same for a log that may not be valid UTF-8.
pub fn demangle_log_bytes(log: [u8]) -> List<u8> {
  spec has_no_identifier = every end in 0..log.size + 1 {
    every first in 0..end { name_of(log[first..end]) is none }
  }

  claim if has_no_identifier { result == log }
  claim terminates

  var out = List<u8>(), start: Size = 0
  while start < log.size {
    end = logs.token_end(log, start)
    token = log[start..end]
    if name_of(token) is some(name) { logs.write_name(edit out, name) } else { out.extend(token) }
    start = end
  }

  out
}

fn name_of(token: [u8]) -> Text? {
  // Few tokens have the prefix, so this saves checking that the rest are UTF-8.
  if token.starts_with(format.prefix) { demangle(try token.utf8()) } else { none }
}
