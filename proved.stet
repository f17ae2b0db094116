// Laws about more than one call. This file has no "pub module" line, so users can't import it.

import ./mangler { demangle, mangle }

// This holds even between targets with different reserved words.
pub proof fn different_names_get_different_identifiers(
  a: Str,
  b: Str,
  reserved_for_a: [Text],
  reserved_for_b: [Text],
) {
  claim if mangle(a, reserved_for_a) returns first {
    if mangle(b, reserved_for_b) returns second { a == b or first != second }
  }
}

// `demangle` accepts only what `mangle` writes for that name, given the right reserved words.
pub fn only_what_mangle_writes_is_valid(identifier: Str) -> Bool {
  claim result
  claim never panics

  name = demangle(identifier) else return true
  shorter = List.filled_by(identifier.size - 1, size => identifier[..size] + "E")
  mangle(name, shorter) == identifier
}
