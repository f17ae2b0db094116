// Tests the option that keeps plain names as they are.

import mangler { demangle, demangle_log, mangle }
import ./helpers { text_runs }
import ./slow_model

fn keeping(name: Str, reserved: [Text] = []) -> Text { mangle(name, reserved, keep_plain: true) }

test "a plain name is its own identifier, but only with the option" {
  name = each("main", "Item", "order_line2", "x")
  expect keeping(name) == name
  expect keeping("count", ["int", "struct"]) == "count"
  expect mangle("main") == "Mg_4mainE"
}

test "any other name gets the identifier that it gets without the option" {
  expect keeping("shop.Item") == "Mg_4shopD4ItemE"
  expect keeping("List<Text>") == "Mg_4ListL4TextGE"
  expect keeping("café") == "Mg_U4caf_IzE"
  expect keeping("") == "Mg_E"
  expect keeping("_tmp") == "Mg_4_tmpE"
  expect keeping("a_") == "Mg_2a_E"
  expect keeping("a__b") == "Mg_U4a_Dr_DrbE"
  expect keeping("3d") == "Mg_U2_BzdE"
}

test "the option has no effect on the caseless form" {
  expect mangle("main", form: :caseless, keep_plain: each(true, false)) == "mgq_4maine"
}

test "a plain name that's reserved is mangled" {
  expect keeping("int", ["int", "struct"]) == "Mg_3intE"
  expect keeping("int", ["Mg_3intE", "int"]) == "Mg_3intXE"
  expect keeping("Int", ["int", "Mg_3IntE"]) == "Int"
}

test "a plain name that's already an identifier is mangled" {
  name =
    each("Mg_4mainE", "Mg_4mainXE", "Mg_4shopD4ItemE", "Mg_E", "mgq_4maine", "MGQ_4MAINE", "Mgq_E")
  expect keeping(name) == "Mg_{name.size}{name}E"
  expect demangle(keeping(name), keep_plain: true) == name
}

test "one that only looks like an identifier is kept" {
  name = each("Mg_count", "Mg_4main", "Mg_04mainE", "MG_4MAINE", "mgq_1aex", "x_Mg_4mainE")
  expect keeping(name) == name and demangle_log("{name} _{name}") == "{name} _{name}"
}

test "a log's kept names are left alone" {
  expect demangle_log("_main: count is not a Mg_4shopD4ItemE") == "_main: count is not a shop.Item"
}

test "a kept name decodes to itself, but only with the option" {
  name = each("main", "order_line2", "x", "Mg_count", "Mg_4main", "mgq_1aex")
  expect demangle(name, keep_plain: true) == name
  expect demangle(name) is none
}

test "decoding with the option still refuses a name that isn't plain" {
  name = each("_tmp", "a__b", "shop.Item", "", "a_", "3d", "café", "a b", "a\n", "_Mg_4mainE")
  expect demangle(name, keep_plain: true) is none
}

test "decoding with the option still reads both forms" {
  identifier = each("Mg_4mainE", "Mg_4mainXE", "mgq_4maine", "MGQ_4MAINE")
  expect demangle(identifier, keep_plain: true) == "main"
  expect demangle("Mg_E", keep_plain: true) == ""
}

test "just the plain names are kept, out of every short one" {
  // Each ASCII character is tried at the start, in the middle and at the end.
  ascii = List.filled_by(128, code => "{Char(u8(code))}")
  with_each = ascii.flat_map(char => ["{char}a", "a{char}a", "a{char}"])
  for name in text_runs(["a", "Z", "0", "_", ".", "é"], 5) + with_each {
    is_plain = slow_model.is_plain_name(name)
    expect keeping(name) == if is_plain { name } else { slow_model.identifier(name) }
    expect demangle(name, keep_plain: true) == if is_plain { some(name) } else { none }
  }
}

test "names that are made of bits of identifiers never share one" {
  var owners = Map<Text, Text>()
  for name in text_runs(["Mg_", "mgq_", "MGQ_", "1", "4", "a", "X", "E", "e"], 4) {
    caseless = mangle(name, form: :caseless)
    for identifier in [keeping(name), keeping(name, [name]), caseless, caseless.upper_ascii()] {
      expect owners.get_or_insert(identifier, name) == name
      expect demangle(identifier, keep_plain: true) == name
      expect demangle_log(identifier) == name
    }
  }
}

test "any text decodes to itself, and so does its identifier as a name" (name: Text) {
  expect demangle(keeping(name), keep_plain: true) == name

  identifier = mangle(name)
  expect keeping(identifier) == slow_model.identifier(identifier)
  expect demangle(keeping(identifier), keep_plain: true) == identifier
}

type Codec { write: fn(Str) -> Text, restore: fn(Str) -> Text? }

test "a program that passes or stores the calls needn't give the option" {
  expect ["main"].map(mangle).filter_map(demangle) == ["main"]

  codec = Codec { write: mangle(_), restore: demangle }
  expect codec.write("main") == "Mg_4mainE" and codec.restore("main") is none
}
