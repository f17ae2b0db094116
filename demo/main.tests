import system { FakeLog, FakeStdout }

test "the demo declares three structs and explains an error" {
  var stdout = FakeStdout.new()
  with Console = edit stdout, Log = FakeLog.new() { main() }
  expect stdout.out.utf8_lossy().lines() == [
    "struct Mg_4shopD3MapL4TextC4ListLRdGGE; // shop.Map<Text, List<Text>>",
    "struct Mg_4shopD6ordersD4PageLRcD4LineGE; // shop.orders.Page<shop.orders.Line>",
    "struct Mg_4shopDU4Caf_IzE; // shop.Café",
    "shop.c:7: error: 'struct shop.Map<Text, List<Text>>' has no member named 'size'",
    "shop.c:9: error: 'struct Mg_4shopD3MapL4Te...",
  ]
}
