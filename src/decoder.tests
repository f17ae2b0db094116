// `demangle` would refuse these anyway, but only after the costly work of encoding them.

test "a reference in the middle of a path has to be to a word" {
  expect decode("Mg_2abD2cdDRaE") == "ab.cd.ab"
  expect decode("Mg_2abD2cdLRcGE") == "ab.cd<ab.cd>"
  expect decode("Mg_2abD2cdDRcE") is none
}

test "a word can't hold a mark" {
  expect decode(each("Mg_3a.bE", "Mg_U3a_BubE", "Mg_1<E", "Mg_1>E", "Mg_1,E")) is none
}

test "a word can't run on from the one before it" {
  // Otherwise this would stand for one word of 19,900 characters, each of which needs an escape.
  expect decode("Mg_U199{"_Ew".repeat(199)}{"Ra".repeat(99)}E") is none
  expect decode(each("Mg_1a1bE", "Mg_2abRaE", "Mg_2abKRa1cE", "Mg_2abD2cdKRcRaE")) is none
}
