test "each word gets its length, and each mark a letter" {
  expect mangle("main") == "Mg_4mainE"
  expect mangle("shop.Map<Text, Int>") == "Mg_4shopD3MapL4TextC3IntGE"
  expect demangle("Mg_4shopD3MapL4TextC3IntGE") == "shop.Map<Text, Int>"
}

test "names that are nearly the same get different identifiers" {
  names = [
    "a.b",
    "a_b",
    "ab",
    "aDb",
    "a.B",
    "a<b>",
    "a<b, c>",
    "a<b,c>",
    "a<b,  c>",
    "a<b<c>>",
    "a<b><c>",
    "caf\u{e9}",
    "cafe\u{301}",
    "caf_Iz",
    "a",
    "Mg_1aE",
  ]

  expect Set.of(names.map(name => mangle(name))).size == names.size
}

test "a name needn't be well formed" {
  name = each("", ".", "a..b", "operator<", "operator>>", "Fn<(Int) -> Text>", "a, b", "<>", "a\n")
  expect demangle(mangle(name)) == name
}

test "any text decodes to itself" (name: Text) { expect demangle(mangle(name)) == name }

test "an identifier that's cut short or runs on isn't valid" {
  identifier = mangle("магазин.Map<E, List<E>>.E")
  for size in 0..identifier.size { expect demangle(identifier[..size]) is none }
  expect demangle(identifier + each("E", "1aE", "_", " ")) is none
}

test "only the spelling that mangle writes is valid" {
  expect demangle("Mg_2abE") == "ab"
  expect demangle(each("Mg_02abE", "Mg_1a1bE", "Mg_U2abE", "Mg_U2a_DuE", "Mg_02ab0E")) is none
  expect demangle(each("Mg_3a.bE", "Mg_1éE", "Mg_U1_AIzE", "Mg_KU2_BgaE", "mg_2abE")) is none
}
