test "each word gets its length, and each mark a letter" {
  expect mangle("main") == "Mg_4mainE"
  expect mangle("shop.Map<Text, Int>") == "Mg_4shopD3MapL4TextC3IntGE"
  expect demangle("Mg_4shopD3MapL4TextC3IntGE") == "shop.Map<Text, Int>"
}

test "names that are nearly the same get different identifiers" {
  names = [
    "a.b",
    "a_b",
    "ab",
    "aDb",
    "a.B",
    "a<b>",
    "a<b, c>",
    "a<b,c>",
    "a<b,  c>",
    "a<b<c>>",
    "a<b><c>",
    "caf\u{e9}",
    "cafe\u{301}",
    "caf_Iz",
    "a",
    "Mg_1aE",
  ]

  expect Set.of(names.map(name => mangle(name))).size == names.size
}

test "a name needn't be well formed" {
  name = each("", ".", "a..b", "operator<", "operator>>", "Fn<(Int) -> Text>", "a, b", "<>", "a\n")
  expect demangle(mangle(name)) == name
}

test "any text decodes to itself" (name: Text) { expect demangle(mangle(name)) == name }

test "an identifier that's cut short or runs on isn't valid" {
  identifier = mangle("магазин.Map<E, List<E>>.E")
  for size in 0..identifier.size { expect demangle(identifier[..size]) is none }
  expect demangle(identifier + each("E", "1aE", "_", " ")) is none
}

test "only the spelling that mangle writes is valid" {
  expect demangle("Mg_2abE") == "ab"
  expect demangle(each("Mg_02abE", "Mg_1a1bE", "Mg_U2abE", "Mg_U2a_DuE", "Mg_02ab0E")) is none
  expect demangle(each("Mg_3a.bE", "Mg_1éE", "Mg_U1_AIzE", "Mg_KU2_BgaE", "mg_2abE")) is none
}

test "a repeated word becomes a reference" {
  expect mangle("shop.Map<Text, List<Text>>") == "Mg_4shopD3MapL4TextC4ListLRdGGE"
  expect demangle("Mg_4shopD3MapL4TextC4ListLRdGGE") == "shop.Map<Text, List<Text>>"
}

test "so does the start of a path, and a type with its arguments" {
  expect mangle("app.shop.Cart<app.shop.Item>") == "Mg_3appD4shopD4CartLRcD4ItemGE"
  expect mangle("Pair<List<Int>, List<Int>>") == "Mg_4PairL4ListL3IntGCRdGE"
  expect mangle("Pair<Of<A,B>, Of<A, B>>") == "Mg_4PairL2OfL1AK1BGCRbL1AC1BGGE"
}

test "a reference that would be just as long isn't used" {
  expect mangle("T<T>") == "Mg_1TL1TGE"
  expect mangle("Tt<Tt>") == "Mg_2TtLRaGE"
}

test "from piece 26 on, a reference has to save one more letter" {
  expect mangle("x,".repeat(25) + "ab,ab").ends_with("2abKRzE")
  expect mangle("x,".repeat(26) + "ab,ab").ends_with("2abK2abE")
  expect mangle("x,".repeat(26) + "abc,abc").ends_with("3abcKRBaE")
}

test "a reference that's missing, needless or to a later piece isn't valid" {
  expect demangle(each("Mg_2TtL2TtGE", "Mg_1TLRaGE", "Mg_2TtLRbGE", "Mg_RaE", "Mg_2TtLRAaGE"))
    is none
}

test "every short name decodes to itself" {
  tokens = ["ab", "T", ".", "<", ">", ", "]
  var names: List<Text> = [""]
  for _ in 0..6 {
    names = names.flat_map(name => tokens.map(token => name + token))
    for name in names { expect demangle(mangle(name)) == name }
  }
}
