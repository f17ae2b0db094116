#!/bin/sh
# Adds the package to a new program, and proves that program's claims. A caller proves the package's
# claims again, so one that's proved here may still fail there.

set -eu
package=$PWD
caller=$(mktemp -d)
trap 'rm -rf "$caller"' EXIT
cd "$caller"
stet new . tool empty > /dev/null
stet add "$package" tools/mangler > /dev/null

cat > src/main.stet << 'END'
import tools/mangler { Form, demangle, mangle }

pub fn round_trip(name: Str, form: Form) -> Text? {
  claim result == name

  demangle(mangle(name, ["int"], form))
}

fn main() {}
END

stet prove --thorough
