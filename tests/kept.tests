// Tests the option that keeps plain names as they are.

import mangler { demangle }

test "a kept name decodes to itself, but only with the option" {
  name = each("main", "order_line2", "x", "Mg_count", "Mg_4main", "mgq_1aex")
  expect demangle(name, keep_plain: true) == name
  expect demangle(name) is none
}

test "decoding with the option still refuses a name that isn't plain" {
  name = each("_tmp", "a__b", "shop.Item", "", "a_", "3d", "café", "a b", "a\n", "_Mg_4mainE")
  expect demangle(name, keep_plain: true) is none
}

test "decoding with the option still reads both forms" {
  identifier = each("Mg_4mainE", "Mg_4mainXE", "mgq_4maine", "MGQ_4MAINE")
  expect demangle(identifier, keep_plain: true) == "main"
  expect demangle("Mg_E", keep_plain: true) == ""
}
