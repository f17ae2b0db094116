// Tests the two log scans, by topic.

import mangler { Form, demangle, demangle_log, demangle_log_bytes, mangle }
import ./helpers { caseless, text_runs }

// Tries the log as text and as bytes.
fn expect_becomes(log: Str, readable: Str) {
  expect demangle_log(log) == readable
  expect demangle_log_bytes(log) == readable.bytes
}

fn capitals(name: Str) -> Text { caseless(name).upper_ascii() }

// ## Identifiers, and the text around them

test "every identifier in a log is made readable" {
  log = "a.c:3: undefined `Mg_4shopD3MapL4TextC4ListLRdGGE'\r\n  in Mg_4mainXE(Mg_U4caf_IzE*)\n"
  expect_becomes(log, "a.c:3: undefined `shop.Map<Text, List<Text>>'\r\n  in main(café*)\n")
}

test "an identifier may touch anything that couldn't be part of it" {
  before = each("", " ", ".", "::", "找不到", "\u{1b}=")
  after = each("", "\n", "+0x1c", ".cold", "。")
  expect_becomes("{before}Mg_1aD1bE{after}", "{before}a.b{after}")
}

test "anything that isn't a complete valid identifier is left alone" {
  log = each(
    "",
    "Mg_",
    "Mg_4main",
    "Mg_4ma...",
    "Mg_4ma\ninE",
    "Mg_5mainE",
    "Mg_04mainE",
    "Mg_4mainRzE",
    "Mg_4mainEs",
    "Mg_4mainE_2",
    "xMg_4mainE",
    "__Mg_4mainE",
    "Mg_4mainEMg_4mainE",
  )

  expect_becomes(log, log)
}

test "a broken identifier doesn't hide the next one" {
  expect_becomes("Mg_9a Mg_1bE Mg_1cE", "Mg_9a b c")
}

test "a name that looks like an identifier is decoded just once" {
  expect_becomes(mangle("Mg_1aE"), "Mg_1aE")
  expect_becomes(mangle("mgq_1ae"), "mgq_1ae")
  expect_becomes("{caseless("Mg_1aE")} {caseless("mgq_1ae")}", "Mg_1aE mgq_1ae")
  expect_becomes("Mg_7_Mg_1aEE _Mg_7_Mg_1aEE", "_Mg_1aE __Mg_1aE")
  expect_becomes("_Mg_6Mg_1aEE", "_Mg_1aE")
}

test "bytes that aren't UTF-8 are kept" {
  expect demangle_log_bytes(concat([[0xff, 0], "Mg_1aE", [0xc3]])) == [0xff, 0, 'a', 0xc3]
  expect demangle_log_bytes(concat([[0xff], "_Mg_1aE"])) == [0xff, '_', 'a']
  expect demangle_log_bytes(concat([[0xff], "MGQ_1AE", [0xc3]])) == [0xff, 'a', 0xc3]
}

test "a name isn't quoted for the JSON or HTML that it lands in" {
  expect_becomes(`{"symbol": "Mg_3LitLU3_Bia_BiGE"}`, `{"symbol": "Lit<"a">"}`)
  expect_becomes("<p>Mg_4ListL6scriptGE</p>", "<p>List<script></p>")
}

// ## The caseless form

test "a log may mix the forms, and have a caseless identifier in any case" {
  expect_becomes(
    "relation \"{caseless("shop.Item")}\" and {capitals("shop.item")}, _{caseless("main")} "
      + "\u{1b}[1m{capitals("a")}\u{1b}[0m Mg_4ItemE",
    "relation \"shop.Item\" and shop.item, _main \u{1b}[1ma\u{1b}[0m Item",
  )

  expect_becomes("Mgq_4_ItEmXe _mGQ_E", "Item _mGQ_E")
}

test "a cased identifier in another case, or a caseless one in a longer word, is left alone" {
  a = each(caseless("a"), capitals("a"))
  log = "mg_4iteme MG_4ITEME x{a} __{a} {a}_pkey _mg_1ae Mg_1aE{a} {a}_Mg_1aE mgq_Mg_1aE Mg_{a}"
  expect_becomes(log, log)
}

test "a caseless identifier that's cut short is left alone" {
  identifier = each(caseless("shop.Map<Text, List<Text>>"), capitals("shop.Map<Text, List<Text>>"))
  for size in 0..identifier.size {
    log = "\"{identifier[..size]}\" _{identifier[..size]}"
    expect_becomes(log, log)
  }
}

// ## The empty name

test "the empty name's identifier is left alone, but still decodes" {
  expect_becomes("Mg_E Mg_XE _Mg_E mgq_e MGQ_XE", "Mg_E Mg_XE _Mg_E mgq_e MGQ_XE")
  expect_becomes("Mg_E Mg_DE Mg_1aE", "Mg_E . a")
  expect demangle("Mg_E") == ""
}

test "the bytes around the empty name's identifier don't join" {
  log = concat([[0xe2, 0x80], "Mg_E", [0xae]])
  expect demangle_log_bytes(log) == log
}

test "a name that's written can look like a word that's left alone" {
  expect_becomes("Mg_E Mg_4Mg_EE", "Mg_E Mg_E")
  expect demangle("Mg_4Mg_EE") == "Mg_E"
}

// ## A linker's underscore

test "an Apple linker's error is made readable, whole or a line at a time" {
  log = [
    "error: undefined symbol: _Mg_4shopD3MapL4TextC4ListLRdGGE",
    ">>> referenced by m.o:(symbol _Mg_4mainE+0x8)",
  ]

  readable = [
    "error: undefined symbol: _shop.Map<Text, List<Text>>",
    ">>> referenced by m.o:(symbol _main+0x8)",
  ]

  expect_becomes(log.join("\n"), readable.join("\n"))
  for at, line in log { expect_becomes(line, readable[at]) }
}

test "one underscore in front is kept, and none is added" {
  expect_becomes(`_Mg_4mainE+0x8 "_Mg_1aXE", _Mg_1aE@8 Mg_1aE`, `_main+0x8 "_a", _a@8 a`)
  expect_becomes("_Mg_E", "_Mg_E")
}

test "the underscore may stand wherever an identifier may start" {
  expect_becomes("\u{1b}[1m_Mg_4mainE\u{1b}[0m é_Mg_1aE", "\u{1b}[1m_main\u{1b}[0m é_a")

  before = each("\n", "_ ", "x\u{1b}[m", "_\u{1b}[m", "\u{1b}[M", "\u{1b}", "\u{1b}(", "\u{1b}[31;")
  expect_becomes("{before}_Mg_1aE", "{before}_a")
}

test "any other prefix or suffix still makes a longer word" {
  log = each(
    `__Mg_1aE x_Mg_1aE 9_Mg_1aE __imp__Mg_1aE _Mg_1aE_ _Mg_1aEx \nMg_1aE`,
    `\n_Mg_1aE ___Mg_1aE _Mg_Mg_1aE _Mg__Mg_1aE Mg_1aE_Mg_1aE _Mg_1aE_Mg_1aE`,
    "\u{1b}[31_Mg_1aE",
  )

  expect_becomes(log, log)
}

test "an underscore before a broken identifier is left alone with it" {
  log = each("_ _Mg_ _Mg_4mai _Mg_01aE Mg_9_Mg_1aE", "_", "_M", "_Mg_")
  expect_becomes(log, log)
}

// ## Terminal codes

test "an identifier that a compiler has highlighted is found" {
  color = each("\u{1b}[1m", "\u{1b}[01;31m\u{1b}[K", "\u{1b}[38:5:9m")
  expect_becomes("{color}Mg_4mainE\u{1b}[m", "{color}main\u{1b}[m")
}

test "so is one that follows a terminal's other codes" {
  // These are what `tput sgr0` prints for rxvt-unicode, and `tput cnorm` for xterm and for Linux.
  code = each("\u{1b}[m\u{1b}(B", "\u{1b}[?12l\u{1b}[?25h", "\u{1b}[?25h\u{1b}[?0c")
  expect_becomes("error: {code}Mg_4mainE", "error: {code}main")
}

test "an identifier right after a whole code is read, even if the code ends as a prefix starts" {
  expect_becomes("\u{1b}[mmgq_1ae", "\u{1b}[ma")
  expect_becomes("\u{1b}[1mMg_4mainE", "\u{1b}[1mmain")
  expect_becomes("\u{1b}[m_Mg_4mainE", "\u{1b}[m_main")
}

test "a terminal code ends where a terminal would end it" {
  code = "\u{1b}" + each("7", "M", "(0", "%/G", "[2 q", "[>4;2m", "[!p")
  expect_becomes("{code}Mg_1aE", "{code}a")
  expect_becomes("{code}_Mg_1aE", "{code}_a")

  // What follows the code is shown, so here it's the start of a longer word.
  longer = code + each("x", "1", "__", "x_", "1_") + "Mg_1aE"
  expect_becomes(longer, longer)
}

test "a letter isn't part of a terminal code that has already ended" {
  log = "\u{1b}" + each("=", "\\", "(?", "[@", "[2~", "[1\n", "\n", "(\r") + "xMg_1aE"
  expect_becomes(log, log)
}

test "a terminal code's last letter never starts an identifier" {
  log = "\u{1b}" + each("[mgq_1ae", "[Mg_1aE", "[31;Mg_1aE", "(Mg_1aE")
  expect_becomes(log, log)
}

test "a color code that's cut short is left alone" {
  broken = each("\u{1b}", "\u{1b}[", "\u{1b}[31;")
  expect_becomes("{broken}\tMg_1aE {broken}", "{broken}\ta {broken}")
}

test "a color code that's cut short takes an identifier's first letter as its last" {
  // A space doesn't end a code.
  broken = each("\u{1b}", "\u{1b}(", "\u{1b}[", "\u{1b}[31;", "\u{1b}[?") + each("", " ")
  expect_becomes("{broken}Mg_1aE", "{broken}Mg_1aE")
  expect_becomes("{broken}MMg_1aE", "{broken}Ma")

  expect_becomes("\u{1b}[31Mg_1aE", "\u{1b}[31Mg_1aE")
}

test "a name can't finish a control that the log starts" {
  expect_becomes("\u{1b}Mg_U3_Dn2JE", "\u{1b}Mg_U3_Dn2JE")
}

test "a color code and a word that only look like a caseless prefix hide nothing" {
  expect_becomes("\u{1b}[mgq_x Mg_1aE \u{1b}[1mgq_1ae", "\u{1b}[mgq_x a \u{1b}[1mgq_1ae")
}

test "a caseless identifier is read behind just what a cased one is" {
  // These make whole and broken terminal codes, some of which end in a prefix's first letter.
  steps: List<Text> = ["\u{1b}", "[", "(", "1", ";", "m", "M", "g", "_", " ", "é"]
  for lead in text_runs(steps, 4) {
    is_read = demangle_log("{lead}Mg_1aE") == "{lead}a"
    for identifier in ["mgq_1ae", "MGQ_1AE"] {
      expect_becomes(lead + identifier, lead + if is_read { "a" } else { identifier })
    }
  }
}

test "a color inside a word splits it" {
  expect_becomes("Mg_4\u{1b}[1mmain\u{1b}[0mE", "Mg_4\u{1b}[1mmain\u{1b}[0mE")
  expect_becomes("Mg_9\u{1b}[1mMg_4mainE\u{1b}[0mE", "Mg_9\u{1b}[1mmain\u{1b}[0mE")
}

test "an identifier in a window's title is read" {
  expect_becomes("\u{1b}]0;Mg_4mainE\u{7}", "\u{1b}]0;main\u{7}")
}

// ## A name's escapes

test "a name can't forge a line or control a terminal" {
  expect_becomes(mangle("a\nb\u{1b}[2J\u{202e}"), `a\u{a}b\u{1b}[2J\u{202e}`)
}

test "a name's backslash is escaped only where it would look like an escape" {
  expect_becomes("Mg_U3a_kbE Mg_U7a_Dou_Eta_EvbE", `a\u{a}b a\u{5c}u{a}b`)
  expect demangle("Mg_U7a_Dou_Eta_EvbE") == `a\u{a}b`
  expect_becomes("Mg_U8App_DouserE Mg_U2_Do_kE", `App\user \\u{a}`)
}

test "a character that can't be seen is escaped, but a joiner isn't" {
  expect_becomes("Mg_U6co_MDnuntE", `co\u{200b}unt`)
  expect_becomes("Mg_U3a_GrbE Mg_U3a_MGubE Mg_U3a_DSOtbE", `a\u{ad}b a\u{2060}b a\u{feff}b`)
  expect_becomes("Mg_U3a_MDobE Mg_U3a_MDpbE", "a\u{200c}b a\u{200d}b")
}

test "a name has the same escapes behind an underscore, and in the caseless form" {
  expect_becomes("_Mg_U3a_kbE", `_a\u{a}b`)
  expect_becomes(capitals("a\nb\u{202e}"), `a\u{a}b\u{202e}`)
}

table is_escaped(code_point: Int) -> Bool {
  0..=0x1f or 0x7f..=0x9f            => true  // Controls
  0x2028 or 0x2029                   => true  // Line separators
  0x61c or 0x200e or 0x200f          => true  // Marks of direction
  0x202a..=0x202e or 0x2066..=0x2069 => true  // Changes of direction
  0x10_fe80..=0x10_feff              => true  // Stand-ins for bytes
  0xad or 0x200b or 0x2060 or 0xfeff => true  // Invisible
  else                               => false
}

// The claims take the unsafe characters from std, so they'd still hold if it chose others.
test "just the unsafe and invisible characters are escaped, and none grows more than six times" {
  form = each(Form.all)
  for code_point in 0..0x11_0000 {
    char = Char.of(u32(code_point)) else continue
    name = "{char}"
    shown = if is_escaped(code_point) { "\\u\{{code_point.to_radix(16, 1)}}" } else { name }
    expect_becomes(mangle(name, form: form), shown)
    expect shown.size <= 6 * name.size
  }
}
