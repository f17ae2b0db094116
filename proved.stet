// Laws about more than one call. This file has no "pub module" line, so users can't import it.

import ./mangler { mangle }

// This holds even between targets with different reserved words.
pub proof fn different_names_get_different_identifiers(
  a: Str,
  b: Str,
  reserved_for_a: [Text],
  reserved_for_b: [Text],
) {
  claim if mangle(a, reserved_for_a) returns first {
    if mangle(b, reserved_for_b) returns second { a == b or first != second }
  }
}
