#!/bin/sh
# Adds the package to a new program, and proves that program's claims. A caller proves the package's
# claims again, so one that's proved here may still fail there.

set -eu
package=$PWD
caller=$(mktemp -d)
trap 'rm -rf "$caller"' EXIT
cd "$caller"
stet new . tool empty > /dev/null
stet add "$package" tools/mangler > /dev/null

cat > src/main.stet << 'END'
import tools/mangler { Form, demangle, demangle_log, demangle_log_bytes, mangle, mangle_within }

pub fn round_trip(name: Str, form: Form) -> Text? {
  claim result == name

  demangle(mangle(name, ["int"], form))
}

// The rest rely on each of the five calls, with nothing fixed.
pub proof fn decodes(name: Str, reserved: [Text], form: Form, keep_plain: Bool) {
  claim demangle(mangle(name, reserved, form, keep_plain), keep_plain) == name
}

pub fn is_accepted(name: Str, reserved: [Text], form: Form, keep_plain: Bool) -> Bool {
  claim result

  identifier = mangle(name, reserved, form, keep_plain)
  identifier[0].is_letter() and not identifier.ends_with("_") and not reserved.has(identifier)
}

pub fn fits(name: Str, limit: Int, reserved: [Text], form: Form, keep_plain: Bool) -> Bool {
  claim result

  identifier = mangle_within(name, limit, reserved, form, keep_plain) catch too_long {
    return too_long.needed > limit
  }

  identifier.size <= limit and demangle(identifier, keep_plain) == name
}

pub fn scans_agree(log: Str) -> Bool {
  claim result

  demangle_log(log).bytes == demangle_log_bytes(log)
}

fn main() {}
END

stet prove --thorough
