import ./src/numerals
import ./tests/helpers { text_runs }

test "each word gets its length, and each mark a letter" {
  expect mangle("main") == "Mg_4mainE"
  expect mangle("shop.Map<Text, Int>") == "Mg_4shopD3MapL4TextC3IntGE"
  expect demangle("Mg_4shopD3MapL4TextC3IntGE") == "shop.Map<Text, Int>"
}

test "names that are nearly the same get different identifiers" {
  names = [
    "a.b",
    "a_b",
    "ab",
    "aDb",
    "a.B",
    "a<b>",
    "a<b, c>",
    "a<b,c>",
    "a<b,  c>",
    "a<b<c>>",
    "a<b><c>",
    "caf\u{e9}",
    "cafe\u{301}",
    "caf_Iz",
    "a",
    "Mg_1aE",
  ]

  expect Set.of(names.map(name => mangle(name))).size == names.size
}

test "a name needn't be well formed" {
  name = each("", ".", "a..b", "operator<", "operator>>", "Fn<(Int) -> Text>", "a, b", "<>", "a\n")
  expect demangle(mangle(name)) == name
}

test "any text decodes to itself" (name: Text) { expect demangle(mangle(name)) == name }

test "an identifier that's cut short or runs on isn't valid" {
  identifier = mangle("магазин.Map<E, List<E>>.E")
  for size in 0..identifier.size { expect demangle(identifier[..size]) is none }
  expect demangle(identifier + each("E", "1aE", "_", " ")) is none
}

test "a linker's underscore isn't part of an identifier, and a name's is part of the name" {
  expect demangle("_Mg_4mainE") is none
  expect mangle("_main") == "Mg_5_mainE"
}

test "only the spelling that mangle writes is valid" {
  expect demangle("Mg_2abE") == "ab"
  expect demangle(each("Mg_02abE", "Mg_1a1bE", "Mg_U2abE", "Mg_U2a_DuE", "Mg_02ab0E")) is none
  expect demangle(each("Mg_3a.bE", "Mg_1éE", "Mg_U1_AIzE", "Mg_KU2_BgaE", "mg_2abE")) is none
}

test "a repeated word becomes a reference" {
  expect mangle("shop.Map<Text, List<Text>>") == "Mg_4shopD3MapL4TextC4ListLRdGGE"
  expect demangle("Mg_4shopD3MapL4TextC4ListLRdGGE") == "shop.Map<Text, List<Text>>"
}

test "so does the start of a path, and a type with its arguments" {
  expect mangle("app.shop.Cart<app.shop.Item>") == "Mg_3appD4shopD4CartLRcD4ItemGE"
  expect mangle("Pair<List<Int>, List<Int>>") == "Mg_4PairL4ListL3IntGCRdGE"
  expect mangle("Pair<Of<A,B>, Of<A, B>>") == "Mg_4PairL2OfL1AK1BGCRbL1AC1BGGE"
}

test "a comma or a > outside brackets starts a new path, and an unclosed bracket ends no piece" {
  expect mangle("ab.cd,ab.cd") == "Mg_2abD2cdKRcE"
  expect mangle("ab.cd, ab.cd") == "Mg_2abD2cdCRcE"
  expect mangle("ab.cd>ab.cd>ef,ef") == "Mg_2abD2cdGRcG2efKRdE"
  expect mangle("ab<cd<ab<cd") == "Mg_2abL2cdLRaLRbE"
  expect mangle("<>,<>,.a,.a") == "Mg_LGKLGKD1aKRdE"
}

test "a :: doesn't divide a word" {
  expect mangle("std::vec<std::vec, std::map>") == "Mg_U8std_Cg_CgvecLRaCU8std_Cg_CgmapGE"
  expect demangle("Mg_U8std_Cg_CgvecLRaCU8std_Cg_CgmapGE") == "std::vec<std::vec, std::map>"
}

test "a reference that would be just as long isn't used" {
  expect mangle("T<T>") == "Mg_1TL1TGE"
  expect mangle("Tt<Tt>") == "Mg_2TtLRaGE"
}

test "from piece 26 on, a reference has to save one more letter" {
  expect mangle("x,".repeat(25) + "ab,ab").ends_with("2abKRzE")
  expect mangle("x,".repeat(26) + "ab,ab").ends_with("2abK2abE")
  expect mangle("x,".repeat(26) + "abc,abc").ends_with("3abcKRBaE")
}

test "a reference that's missing, needless or to a later piece isn't valid" {
  expect demangle(each("Mg_2TtL2TtGE", "Mg_1TLRaGE", "Mg_2TtLRbGE", "Mg_RaE", "Mg_2TtLRAaGE"))
    is none
}

test "every short name decodes to itself" {
  for name in text_runs(["ab", "T", ".", "<", ">", ", "], 6) {
    expect demangle(mangle(name)) == name
  }
}

// Each level has the one before it twice, as in `Pair<Pair<Int,Int>,Pair<Int,Int>>`.
fn doubling_name(levels: Int) -> Text {
  var name = "Int"
  for _ in 0..levels { name = "Pair<{name},{name}>" }
  name
}

// The identifier that `doubling_name` would have if references could stand for any amount of text.
fn doubling_identifier(levels: Int) -> Text {
  var identifier = "Mg_4PairL" + "RaL".repeat(levels - 1) + "3Int"
  for level in 1..=levels {
    identifier.add("KR")
    numerals.write(edit identifier, level, :cased)
    identifier.add("G")
  }

  identifier + "E"
}

test "a name that doubles at each level gets an identifier that doesn't" {
  expect mangle(doubling_name(9)) == doubling_identifier(9)
}

test "an identifier that would fill memory isn't valid" {
  expect demangle(doubling_identifier(each(10, 40, 500))) is none
}

test "a name that could shrink more than 100 times is shrunk less, and still decodes" {
  name = each(doubling_name(10), doubling_name(13), ("w".repeat(2000) + ",").repeat(150))
  identifier = mangle(name)
  expect identifier.size * 50 < name.size <= identifier.size * 100
  expect demangle(identifier) == name
}

test "a name that's a reserved word doesn't need padding" {
  expect mangle("class", ["class", "int"]) == "Mg_5classE"
}

test "an identifier is padded until it isn't reserved" {
  expect mangle("a", ["Mg_1aE"]) == "Mg_1aXE"
  expect mangle("a", ["Mg_1aXE", "Mg_1aE", "Mg_1aXXXE", "Mg_1aE"]) == "Mg_1aXXE"
  expect mangle("a", ["Mg_1aXE"]) == "Mg_1aE"
}

test "padding is told apart from a word that ends in X" {
  expect demangle("Mg_1aXE") == "a" and demangle("Mg_2aXE") == "aX" and demangle("Mg_2aXXE") == "aX"
  expect demangle(each("Mg_1aX", "Mg_1aEX", "Mg_X1aE", "Mg_1aXDE", "Mg_1aXEE")) is none
}

test "each identifier that's reserved in turn gives way to another for the same name" (name: Text) {
  var reserved = List<Text>()
  for _ in 0..4 {
    identifier = mangle(name, reserved)
    expect not reserved.has(identifier) and demangle(identifier) == name
    reserved.push(identifier)
  }
}
