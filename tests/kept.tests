// Tests the option that keeps plain names as they are.

import mangler { demangle, demangle_log, mangle }

fn keeping(name: Str, reserved: [Text] = []) -> Text { mangle(name, reserved, keep_plain: true) }

test "a plain name is its own identifier, but only with the option" {
  name = each("main", "Item", "order_line2", "x")
  expect keeping(name) == name
  expect keeping("count", ["int", "struct"]) == "count"
  expect mangle("main") == "Mg_4mainE"
}

test "any other name gets the identifier that it gets without the option" {
  expect keeping("shop.Item") == "Mg_4shopD4ItemE"
  expect keeping("List<Text>") == "Mg_4ListL4TextGE"
  expect keeping("café") == "Mg_U4caf_IzE"
  expect keeping("") == "Mg_E"
  expect keeping("_tmp") == "Mg_4_tmpE"
  expect keeping("a_") == "Mg_2a_E"
  expect keeping("a__b") == "Mg_U4a_Dr_DrbE"
  expect keeping("3d") == "Mg_U2_BzdE"
}

test "the option has no effect on the caseless form" {
  expect mangle("main", form: :caseless, keep_plain: each(true, false)) == "mgq_4maine"
}

test "a plain name that's reserved is mangled" {
  expect keeping("int", ["int", "struct"]) == "Mg_3intE"
  expect keeping("int", ["Mg_3intE", "int"]) == "Mg_3intXE"
  expect keeping("Int", ["int", "Mg_3IntE"]) == "Int"
}

test "a plain name that's already an identifier is mangled" {
  name =
    each("Mg_4mainE", "Mg_4mainXE", "Mg_4shopD4ItemE", "Mg_E", "mgq_4maine", "MGQ_4MAINE", "Mgq_E")
  expect keeping(name) == "Mg_{name.size}{name}E"
  expect demangle(keeping(name), keep_plain: true) == name
}

test "one that only looks like an identifier is kept" {
  name = each("Mg_count", "Mg_4main", "Mg_04mainE", "MG_4MAINE", "mgq_1aex", "x_Mg_4mainE")
  expect keeping(name) == name and demangle_log("{name} _{name}") == "{name} _{name}"
}

test "a log's kept names are left alone" {
  expect demangle_log("_main: count is not a Mg_4shopD4ItemE") == "_main: count is not a shop.Item"
}

test "a kept name decodes to itself, but only with the option" {
  name = each("main", "order_line2", "x", "Mg_count", "Mg_4main", "mgq_1aex")
  expect demangle(name, keep_plain: true) == name
  expect demangle(name) is none
}

test "decoding with the option still refuses a name that isn't plain" {
  name = each("_tmp", "a__b", "shop.Item", "", "a_", "3d", "café", "a b", "a\n", "_Mg_4mainE")
  expect demangle(name, keep_plain: true) is none
}

test "decoding with the option still reads both forms" {
  identifier = each("Mg_4mainE", "Mg_4mainXE", "mgq_4maine", "MGQ_4MAINE")
  expect demangle(identifier, keep_plain: true) == "main"
  expect demangle("Mg_E", keep_plain: true) == ""
}
