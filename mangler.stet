// Flattens names such as `shop.Map<Text, List<Text>>` into identifiers that have only ASCII
// letters, digits and underscores, and turns them back.

pub module

import ./src/decoder
import ./src/encoder
import ./src/format

// Returns the identifier for a name. Any text is a name, and it's kept exactly, spaces included.
// The identifier is never one of `reserved`, which are compared exactly.
pub fn mangle(name: Str, reserved: [Text] = []) -> Text {
  var identifier = encoder.encode(name)
  identifier.push(format.end_code)
  while reserved.has(identifier) {
    _ = identifier.pop()
    identifier.push(format.padding_code)
    identifier.push(format.end_code)
  }

  identifier
}

// Returns the name that an identifier stands for, or none if `mangle` would never have written it.
// It doesn't need the reserved words that the identifier was made with.
pub fn demangle(identifier: Str) -> Text? {
  name = try decoder.decode(identifier)

  // This refuses every other spelling of the name, such as a length of 02 or a needless escape.
  ending = try identifier.strip_prefix(encoder.encode(name))
  if is_ending(ending) { name } else { none }
}

fn is_ending(text: [u8]) -> Bool {
  text.last() == format.end_code and text[..text.size - 1].all(code => code == format.padding_code)
}
