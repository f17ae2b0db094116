import /tests/helpers { text_runs }
import ./encoder

// `demangle` would refuse these anyway, but only after the costly work of encoding them.

test "a reference in the middle of a path has to be to a word" {
  expect decode("Mg_2abD2cdDRaE", :cased) == "ab.cd.ab"
  expect decode("Mg_2abD2cdLRcGE", :cased) == "ab.cd<ab.cd>"
  expect decode("Mg_2abD2cdDRcE", :cased) is none
}

test "a word can't hold a mark" {
  expect decode(each("Mg_3a.bE", "Mg_U3a_BubE", "Mg_1<E", "Mg_1>E", "Mg_1,E"), :cased) is none
}

test "a word can't run on from the one before it" {
  // Otherwise this would stand for one word of 19,900 characters, each of which needs an escape.
  expect decode("Mg_U199{"_Ew".repeat(199)}{"Ra".repeat(99)}E", :cased) is none
  expect decode(each("Mg_1a1bE", "Mg_2abRaE", "Mg_2abKRa1cE", "Mg_2abD2cdKRcRaE"), :cased) is none
}

test "the same forgeries are refused in the caseless form" {
  expect decode("mgq_2abd2cddrae", :caseless) == "ab.cd.ab"
  expect decode(each("mgq_2abd2cddrce", "mgq_3a_2ube", "mgq_1a1be", "mgq_2abrae"), :caseless)
    is none
}

// Whatever `decode` accepts is encoded next, and that mustn't take much more room than a valid
// identifier would. A word can triple, if it was forged without its escapes.
test "no run of codes makes a name whose real identifier is much longer" {
  (form, start, last_piece) = each(
    (Form.cased, "40" + "~".repeat(40), "Ra"),
    (Form.cased, "U40" + "a_Bu".repeat(20), "Ra"),
    (Form.cased, "1a" + "D1a".repeat(12), "Ry"),
    (Form.cased, "U2_Bga" + "D1a".repeat(12), "Ry"),
    (Form.cased, "L".repeat(20) + "G".repeat(20), "Rt"),
    (Form.caseless, "40" + "~".repeat(40), "ra"),
    (Form.caseless, "40" + "a_2u".repeat(20), "ra"),
    (Form.caseless, "1a" + "d1a".repeat(12), "ry"),
    (Form.caseless, "2_2ga" + "d1a".repeat(12), "ry"),
    (Form.caseless, "l".repeat(20) + "g".repeat(20), "rt"),
  )

  steps: List<Text> = match form {
    :cased => ["Ra", last_piece, "1a", "0", "U1_Bg", "D", "L", "G", "K"]
    :caseless => ["ra", last_piece, "1a", "0", "1_2g", "d", "l", "g", "k"]
  }

  var accepted = 0
  for run in text_runs(steps, 3) {
    identifier = "{format.prefix(form)}{start}{run.repeat(20)}{Char(format.end_code(form))}"
    name = decode(identifier, form) else continue
    expect encoder.encode(name, form).size <= 3 * identifier.size
    accepted += 1
  }

  // Only the word with marks hidden in it is refused whatever follows it.
  expect (accepted == 0) == (start.contains("_Bu") or start.contains("_2u"))
}
