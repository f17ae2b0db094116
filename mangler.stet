// Flattens names such as `shop.Map<Text, List<Text>>` into identifiers that have only ASCII
// letters, digits and underscores, and turns them back.

pub module

import ./src/decoder
import ./src/encoder

// Returns the identifier for a name. Any text is a name, and it's kept exactly, spaces included.
pub fn mangle(name: Str) -> Text { encoder.encode(name) }

// Returns the name that an identifier stands for, or none if `mangle` would never have written it.
pub fn demangle(identifier: Str) -> Text? {
  name = try decoder.decode(identifier)

  // This refuses every other spelling of the name, such as a padded length or a needless escape.
  if encoder.encode(name) == identifier { name } else { none }
}
