import mangler { demangle, demangle_log, demangle_log_bytes, mangle }
import ./helpers { caseless }

// Returns the text with every other letter a capital.
fn alternating(text: Str) -> Text {
  var out = "", is_capital = true
  for char in text.chars {
    out.add(if is_capital { "{char}".upper_ascii() } else { "{char}" })
    if char is 'a'..='z' { is_capital = not is_capital }
  }

  out
}

fn expect_decodes_in_any_case(name: Str) {
  identifier = caseless(name)
  for spelling in [identifier, identifier.upper_ascii(), alternating(identifier)] {
    expect demangle(spelling) == name
  }
}

test "caseless identifiers, worked by hand" {
  expect caseless("") == "mgq_e"
  expect caseless("shop.Item") == "mgq_4shopd4_iteme"
  expect caseless("a<b,café, 3d>") == "mgq_1al1bk4caf_9zc2_2zdge"
  expect caseless("shop.Map<Text, List<Text>>") == "mgq_4shopd3_mapl4_textc4_listlrdgge"
}

test "names that differ only in case get different identifiers, which decode in any case" {
  names = ["Item", "item", "ITEM", "É", "é", "a_b", "aB", "a__b", "_b", "B", "a_", "a_0b"]
  expect Set.of(names.map(name => caseless(name).lower_ascii())).size == names.size
  for name in names { expect_decodes_in_any_case(name) }
}

test "any text gets a legal identifier that decodes in any case" (name: Text) {
  identifier = caseless(name)
  expect identifier.bytes.all(byte => byte is 'a'..='z' | '0'..='9' | '_')
  expect identifier[0].is_letter() and not identifier.ends_with("_")
  expect not identifier.contains("__")
  expect_decodes_in_any_case(name)
}

test "it's compact" {
  expect caseless("shop.Map<Text, List<Text>>").size <= 38
  expect caseless("shop.OrderLine<shop.Customer, shop.Product>").size <= 54
  expect caseless("billing.invoice_line_item").size <= 38
  expect caseless("магазин.Товар").size <= 60
}

test "a reference is used just when it's shorter in this form" {
  expect caseless("t<t>") == "mgq_1tl1tge"
  expect caseless("T<T>") == "mgq_1_tlrage" and mangle("T<T>") == "Mg_1TL1TGE"

  expect caseless("x,".repeat(25) + "ab,ab").ends_with("2abkrze")
  expect caseless("x,".repeat(26) + "ab,ab").ends_with("2abk2abe")
  expect caseless("x,".repeat(259) + "abc,abc").ends_with("3abckr9ze")
  expect caseless("x,".repeat(260) + "abc,abc").ends_with("3abck3abce")
  expect caseless("x,".repeat(260) + "Abc,Abc").ends_with("3_abckr10ae")
}

test "reserved words are compared without regard to case, but only for this form" {
  expect caseless("a", [each("mgq_1ae", "MGQ_1AE", "mGq_1Ae")]) == "mgq_1axe"
  expect caseless("a", ["Mgq_1aXe", "MGQ_1AE", "mgq_1axxxe"]) == "mgq_1axxe"
  expect demangle(each("mgq_1axe", "MGQ_1AXXE")) == "a"
  expect mangle("a", ["MG_1AE"]) == "Mg_1aE"

  // Unicode's small letter for the Kelvin sign is k, but it isn't an ASCII letter.
  expect caseless("k", ["MGQ_1\u{212a}E", "MGQ_1KXE", "Mg_1kE"]) == "mgq_1ke"
}

test "no other spelling is valid" {
  expect demangle(each("mgq_02abe", "mgq_1a1be", "mgq_u2abe", "mgq_1_4te", "mgq_1_3ne")) is none
  expect demangle(each("mgq_1_4re", "mgq_1_09ze", "mgq_13e", "mgq_1ée", "mgq_1\u{212a}e")) is none
  expect demangle(each("mgq_1tlrage", "mgq_1_tl1_tge", "mgq_1_tlr0age", "mgq_3a.be")) is none
  expect demangle(each("mgq_1aex", "mgq_1aee", "mgq_x1ae", "_mgq_1ae", "mgq1ae")) is none
}

test "an identifier whose case was changed by Turkish rules is refused" {
  turkish = each("MGQ_4SHOPD4_İTEME", "mgq_4shopd4_ıteme")
  expect demangle(turkish, keep_plain: each(false, true)) is none
  expect demangle_log(turkish) == turkish and demangle_log_bytes(turkish) == turkish.bytes
  expect demangle("MGQ_4SHOPD4_ITEME") == "shop.Item"
}

test "an identifier that's cut short isn't valid" {
  identifier = caseless(each("shop.Map<Text, List<Text>>", "e.E<e_e, ée>.e"))
  for size in 0..identifier.size {
    expect demangle(identifier[..size]) is none
    expect demangle(identifier[..size].upper_ascii()) is none
  }
}

test "the cased form is still read only in its exact case" {
  expect demangle(each("mg_4iteme", "MG_4ITEME", "mg_4ItemE", "Mg_4Iteme", "Mg_4_iteme")) is none
}
