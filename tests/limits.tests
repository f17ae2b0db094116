import mangler { Form, TooLong, mangle, mangle_within }

fn refusal(name: Str, limit: Int, reserved: [Text] = [], form: Form = :cased) -> TooLong? {
  _ = mangle_within(name, limit, reserved, form) catch too_long { return too_long }
  none
}

test "an identifier that's as long as the limit fits, and a longer one is refused" {
  name = "shop.Map<Text, List<Text>>"
  expect mangle_within(name, each(31, 32, Int.max_value())) == "Mg_4shopD3MapL4TextC4ListLRdGGE"
  expect refusal(name, 30) == TooLong { name, needed: 31, limit: 30 }
}

test "a limit of zero or less refuses even the empty name" {
  limit = each(0, -1, Int.min_value())
  expect refusal("", limit) == TooLong { name: "", needed: 4, limit }
}

test "padding counts toward the limit" {
  expect mangle_within("a", 7, ["Mg_1aE"]) == "Mg_1aXE"
  expect refusal("a", 6, ["Mg_1aE"]) == TooLong { name: "a", needed: 7, limit: 6 }
}

test "a caseless identifier is given whole or not at all" {
  name = "shop.OrderLine<shop.Customer, shop.Product>"
  expect mangle_within(name, 63, form: :caseless) == mangle(name, form: :caseless)

  long = "a".repeat(70)
  expect mangle(long, form: :caseless).size == 77
  expect refusal(long, 63, form: :caseless) == TooLong { name: long, needed: 77, limit: 63 }

  expect mangle_within("a", 8, ["MGQ_1AE"], :caseless) == "mgq_1axe"
  expect refusal("a", 7, ["MGQ_1AE"], :caseless) == TooLong { name: "a", needed: 8, limit: 7 }
}

test "a foreign character counts at the length of its escape" {
  expect mangle_within("名".repeat(11), 63, form: :caseless) == "mgq_11{"_828p".repeat(11)}e"

  name = "名".repeat(12)
  expect refusal(name, 63, form: :caseless) == TooLong { name, needed: 67, limit: 63 }
}

test "with keep_plain, the limit applies to the identifier that results" {
  expect mangle_within("count", 5, keep_plain: true) == "count"
  expect mangle_within("count", 4, keep_plain: true) fails TooLong {
    name: "count",
    needed: 5,
    limit: 4,
  }

  expect mangle_within("shop.Item", 14, keep_plain: true) fails TooLong {
    name: "shop.Item",
    needed: 15,
    limit: 14,
  }
}

test "a plain name isn't kept just to make it fit" {
  expect refusal("count", 5) == TooLong { name: "count", needed: 10, limit: 5 }
  expect mangle_within("int", 7, ["int"], keep_plain: true) fails TooLong { needed: 8, .. }
  expect mangle_within("Mg_E", 8, keep_plain: true) fails TooLong { needed: 9, .. }
  expect mangle_within("main", 9, [], :caseless, keep_plain: true) fails TooLong { needed: 10, .. }
}

test "a plain name that's reserved counts with its padding" {
  reserved: List<Text> = ["int", "Mg_3intE"]
  expect mangle_within("int", 9, reserved, keep_plain: true) == "Mg_3intXE"
  expect mangle_within("int", 8, reserved, keep_plain: true) fails TooLong { needed: 9, .. }
}

test "any name fits its own identifier's length, and no less" (name: Text, form: Form) {
  identifier = mangle(name, form: form)
  limit = identifier.size - 1
  expect mangle_within(name, identifier.size, form: form) == identifier
  expect refusal(name, limit, form: form) == TooLong { name, needed: identifier.size, limit }
}

test "a refusal's message has the name, the length and the limit" {
  expect refusal("shop.Café", 12).map(too_long => "{too_long}")
    == "identifier too long (needs 18 characters, limit is 12) for the name 'shop.Café'"
}

test "a name can't forge a line in a refusal's message, and is exact in its field" {
  too_long = refusal("a\nb", 3) else panic("it needs 10")
  expect too_long.name == "a\nb" and "{too_long}".ends_with(`'a\u{a}b'`)
}

test "a refusal's message tells names apart as a log does" {
  hidden = refusal("co\u{200b}unt", 5) else panic("it needs 15")
  expect hidden.name == "co\u{200b}unt"
  expect "{hidden}"
    == `identifier too long (needs 15 characters, limit is 5) for the name 'co\u{200b}unt'`

  forged = refusal(`a\u{a}b`, 5) else panic("it needs 19")
  expect forged.name == `a\u{a}b` and "{forged}".ends_with(`'a\u{5c}u{a}b'`)
}
