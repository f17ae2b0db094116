part of mangler

internal proof fn has_one_end(identifier: Str, shorter: Str) {
  require identifier.starts_with(shorter) and shorter.size < identifier.size
  claim demangle(identifier) is none or demangle(shorter) is none

  if format.form_of(shorter) is some(form) {
    match form {
      :cased => has_one_exact_end(identifier, shorter, form)
      :caseless => has_one_exact_end(identifier.lower_ascii(), shorter.lower_ascii(), form)
    }
  }
}

// The decoder stops at the shorter text's ending in both, so they'd stand for the same name. The
// longer one would then have an end code in its padding.
proof fn has_one_exact_end(identifier: Str, shorter: Str, form: Form) {
  require identifier.starts_with(shorter) and shorter.size < identifier.size
  claim demangle_exactly(identifier, form) is none or demangle_exactly(shorter, form) is none
}

// If one call padded more than the other, the shorter identifier would have to be reserved.
internal proof fn has_one_padding(
  name: Str,
  reserved: [Text],
  form: Form,
  keep_a: Bool,
  keep_b: Bool,
) {
  claim if not can_keep(name, reserved, form) {
    mangle(name, reserved, form, keep_a).size <= mangle(name, reserved, form, keep_b).size
  }

  if not can_keep(name, reserved, form) {
    a = mangle(name, reserved, form, keep_a)
    b = mangle(name, reserved, form, keep_b)
    if a.size > b.size {
      prove a.bytes[..b.size - 1] + [format.end_code(form)] == b.bytes
    }
  }
}
