// `demangle` would refuse these anyway, but only after the costly work of encoding them.

test "a reference in the middle of a path has to be to a word" {
  expect decode("Mg_2abD2cdDRaE") == "ab.cd.ab"
  expect decode("Mg_2abD2cdLRcGE") == "ab.cd<ab.cd>"
  expect decode("Mg_2abD2cdDRcE") is none
}

test "a word can't hold a mark" {
  expect decode(each("Mg_3a.bE", "Mg_U3a_BubE", "Mg_1<E", "Mg_1>E", "Mg_1,E")) is none
}
