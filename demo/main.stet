// A code generator declares a C struct for each of its types, and then shows its user an error
// from the C compiler in their own words.

import mangler

const c_keywords: List<Text> = ["int", "struct", "void"]

fn main() {
  for name in ["shop.Map<Text, List<Text>>", "shop.orders.Page<shop.orders.Line>", "shop.Café"] {
    Console.print("struct {mangler.mangle(name, c_keywords)}; // {name}")
  }

  // The second line was cut short, so it's left as it is.
  log = """
    shop.c:7: error: 'struct Mg_4shopD3MapL4TextC4ListLRdGGE' has no member named 'size'
    shop.c:9: error: 'struct Mg_4shopD3MapL4Te...
    """

  Console.print(mangler.demangle_log(log))
}
