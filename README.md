# mangler
This is a Stet package for code generators. A name such as `shop.Map<Text, List<Text>>` can't be used in C, a linker or a database, which allow only letters, digits and underscores. The package turns any name, in any alphabet, into an identifier that they accept, and turns that back into the name. It also scans an error log, and makes the identifiers in it readable.

It's proved that different names never share an identifier, and that every identifier decodes to its name. [How sure it is](#how-sure-it-is) says what else is proved and what's only tested. Read the [limits](#limits) before you scan a log that you don't trust.

## Getting started
Make a program, and add the package to it:

    stet new hello tool empty
    cd hello
    stet add PATH_TO_THIS_FOLDER tools/mangler

Put this in src/main.stet. The second argument of `mangle` lists the target's reserved words.

    import tools/mangler

    fn main() {
      identifier = mangler.mangle("shop.Map<Text, List<Text>>", ["int", "struct"])
      Console.print(identifier)

      if mangler.demangle(identifier) is some(name) { Console.print(name) }
      Console.print(mangler.demangle_log("undefined reference to '{identifier}'"))
    }

Then `stet run src/main.stet` prints:

    Mg_4shopD3MapL4TextC4ListLRdGGE
    shop.Map<Text, List<Text>>
    undefined reference to 'shop.Map<Text, List<Text>>'

There's a longer program to start from in this folder, which `stet run demo/main.stet` runs.

## The five calls
| Call | What it returns |
|-|-|
| `mangle(name, reserved = [], form = :cased, keep_plain = false)` | The name's identifier, which isn't one of the reserved words. Any text is a name, so it doesn't fail. For a target that ignores case, the form is `:caseless`. |
| `mangle_within(name, limit, reserved = [], form = :cased, keep_plain = false)` | The same identifier, if it has at most `limit` characters, padding included. Otherwise it fails with `TooLong { name, needed, limit }`. |
| `demangle(identifier, keep_plain = false)` | The name, exactly as it was given, or none if the identifier isn't valid. It reads either form, and needs no reserved words. |
| `demangle_log(log)` | The log, with each complete valid identifier of either form replaced by its name. A long log can be passed a line at a time. |
| `demangle_log_bytes(log)` | The same, for a log that may not be UTF-8. |

## Keeping plain names
Every name is mangled by default, even one that's already a legal identifier. With `keep_plain`, a name such as `main` or `order_line` is its own identifier:

    import tools/mangler

    const keywords: List<Text> = ["int", "struct"]

    fn main() {
      for name in ["main", "order_line", "shop.Item", "int"] {
        Console.print(mangler.mangle(name, keywords, keep_plain: true))
      }

      // Decoding needs the option too, or it refuses a name that was kept.
      if mangler.demangle("main", keep_plain: true) is some(name) { Console.print(name) }
    }

That prints:

    main
    order_line
    Mg_4shopD4ItemE
    Mg_3intE
    main

A name is plain if it starts with an ASCII letter, has only ASCII letters, digits and underscores, never has two underscores in a row, and doesn't end with one. Any other name gets the identifier that it gets without the option, and so do two kinds of plain name:
- **A reserved word.** List every name that the target has a use for, such as `printf`, since no prefix keeps yours apart from them. Leave `main` out if you want it kept.
- **One that's already a valid identifier** of either form. `Mg_4mainE` stands for `main`, so as a name it gets `Mg_9Mg_4mainEE`.

A name that only starts like an identifier, such as `Mg_count`, is kept. The option has no effect on the caseless form, and the log scans don't need it. A limit never decides whether a name is kept, and applies to the identifier that results.

## A database that ignores case and allows 63 characters
Ask for the caseless form, and give the limit:

    import tools/mangler

    const keywords: List<Text> = ["SELECT", "TABLE"]

    fn main() {
      for name in ["shop.Item", "shop.item"] {
        identifier = mangler.mangle_within(name, 63, keywords, form: :caseless) catch too_long {
          Console.print("-- {too_long}")
          continue
        }

        Console.print("CREATE TABLE {identifier} (id INTEGER);")
      }

      Console.print(mangler.demangle_log("no such table: MGQ_4SHOPD4_ITEME"))
    }

That prints:

    CREATE TABLE mgq_4shopd4_iteme (id INTEGER);
    CREATE TABLE mgq_4shopd4iteme (id INTEGER);
    no such table: shop.Item

A caseless identifier keeps its name's case, and is read with its own ASCII letters in any case. It never equals a cased identifier, even with case ignored, so one database can hold both. A cased identifier is read only in its exact case.

There's no limit on a name's length or nesting unless you give one, and nothing is ever cut or hashed to fit. A limit of zero or less refuses every name. A refusal prints as `identifier too long (needs 77 characters, limit is 63) for the name '…'`, with the escapes that the name would have in a log.

## Scanning a log
A scan replaces each word that's a complete valid identifier with its name, and keeps every other byte. Here a word is a whole run of ASCII letters, digits and underscores. So an identifier may touch punctuation, a letter of another alphabet, or a terminal code such as one that sets a color.

Apple's linkers put `_` in front of every symbol. So in a log, a word that's exactly one underscore and then a valid identifier becomes that underscore and then the name: `_Mg_4mainE` becomes `_main`. The underscore is kept, since a missing or extra one can be the cause of a link error. `demangle` doesn't accept it.

The empty name has nothing to show, so a log keeps its identifier as it is, in either form, with any padding and behind an underscore. `demangle("Mg_E")` still returns the empty name.

In a log, some of a name's characters are shown by their code points, as in `a\u{a}b`:
- Those that are unsafe to print, such as a newline or a mark that changes the text's direction.
- U+00AD, U+200B, U+2060 and U+FEFF, which can't be seen. The joiners U+200C and U+200D stay as they are, since Persian and emoji need them.
- A backslash, if the name's next two characters are `u{`. So the seven characters `a\u{a}b` are shown as `a\u{5c}u{a}b`, and `App\user` as it is.

`demangle` returns every name exactly, with no escapes.

## Limits
### Mangling and decoding
- Every mangling call may read the whole list of reserved words, so a long list is slow.
- With `keep_plain`, `demangle` can't tell that an identifier was damaged or cut short if what's left is plain. So `Mg_4mai` decodes to `Mg_4mai`.
- A caseless identifier's letters have to stay ASCII. Under Turkish rules of case, `i` becomes `İ` and `I` becomes `ı`. So a database that follows them may report `MGQ_4SHOPD4_İTEME`, which `demangle` refuses and a scan leaves alone.

### What a scan misses
- No prefix but one underscore is read. Two underscores, a letter or a digit make a longer word, so `__Mg_4mainE` and `x_Mg_4mainE` are left alone. A suffix makes one too, as in `mgq_1ae_pkey`.
- An identifier right after the `\n` of a JSON string is left alone for the same reason, so take a message out of its JSON before you scan it.
- A color inside a word splits it, so scan before `grep --color`. Each part is read by itself, so the identifier stays unreadable, and a part that happens to be an identifier is replaced.

### What a scan writes
- A name isn't quoted for the JSON or HTML that it lands in. So `{"symbol": "Mg_3LitLU3_Bia_BiGE"}` becomes `{"symbol": "Lit<"a">"}`, which is no longer JSON. Scan the text first, and quote it afterward.
- A scan never writes two different names as the same bytes, but a name that it writes can look like a word that it leaves alone. So `Mg_E Mg_4Mg_EE` becomes `Mg_E Mg_E`.
- Apart from those that are escaped, characters that look alike aren't told apart, such as a Latin `a` and a Cyrillic `а`.

### Logs that you don't trust
- A log's own controls pass through, such as a code that clears the screen. And a name can land inside one that the scan doesn't know, such as a window's title. So if you don't trust a log, clean it after the scan.
- A hostile log can grow 600 times, since a name can be 100 times as long as its identifier, and an escape six times as long as its character. Scanning it can take twice that much memory. So if you don't trust a log, pass it a line at a time, and limit the length of a line.

### Proofs in your own program
- A program with `must not panic` can't be released if it calls the package, though `must only panic explicitly` works.
- Your own `claim never panics` isn't proved for a function that calls either scan, though the package's own is.
- A `proof fn` about the package is proved only if some ordinary function of yours also calls the package.

## The cased form
Unless it's a name that was kept, an identifier is `Mg_`, then the codes below, then `E`.

| In the name | In the identifier | Example |
|-|-|-|
| A word of ASCII letters, digits and underscores | Its length, and then itself | `Map` is `3Map` |
| A word that has anything else, starts with a digit or has `__` | `U`, its length in characters, and then itself, with `_` and a numeral for the code point of each character that isn't an ASCII letter or digit, and of a first digit | `café` is `U4caf_Iz` |
| `.` `<` `>` | `D` `L` `G` | `a.B<C>` is `1aD1BL1CG` |
| A comma with a space after it, or without | `C` or `K` | `a, b` is `1aC1b` |
| A repeated piece, if this is shorter | `R` and a numeral for the piece's number | `Int<Int>` is `3IntLRaG` |
| Nothing | `X` before the `E`, as many times as it takes to avoid the reserved words | `Mg_1aXE` |

A numeral is in base 26, with a small letter for its last digit and capitals for the rest: `a` is 0 and `Ba` is 26.

A piece is a word, or a name or type argument from its start to the end of a later word or `>`. Each that's spelled out gets the next number when it ends, so `a.B<C>` numbers `a`, `B`, `a.B`, `C` and `a.B<C>` from 0 to 4. A comma or a `>` that's outside all brackets ends the name so far, and what follows counts as another. A reference is to the first piece with the same text, and neither it nor the pieces that it replaces get a number.

A name is never more than 100 times as long as its identifier, so a few forged references in a log can't fill memory. To keep it so, a reference is used only if the name up to the end of the piece has at most 100 times as many UTF-8 bytes as the identifier up to the end of the reference, counting `Mg_`. Otherwise the piece is spelled out again, with any references inside it, and gets a new number.

## The caseless form
An identifier is `mgq_`, then the codes below, then `e`. It's written with no capitals, and is read with its ASCII letters in any case.

| In the name | In the identifier | Example |
|-|-|-|
| A word | Its length in characters, and then each character, as the next table gives it | `Map` is `3_map` |
| `.` `<` `>` | `d` `l` `g` | `a.b<c>` is `1ad1bl1cg` |
| A comma with a space after it, or without | `c` or `k` | `a, b` is `1ac1b` |
| A repeated piece, if this is shorter | `r` and a numeral for the piece's number | `T<T>` is `1_tlrag` |
| Nothing | `x` before the `e`, as many times as it takes to avoid the reserved words in any case | `mgq_1axe` |

| In a word | In the identifier | Example |
|-|-|-|
| A small ASCII letter, or a digit that doesn't start the word | Itself | `utf8` is `4utf8` |
| An ASCII capital | `_` and its small letter | `OrderLine` is `9_order_line` |
| An underscore | `_0` | `order_line` is `10order_0line` |
| Any other character, or a digit that starts the word | `_` and a numeral for its code point plus 26 | `café` is `4caf_9z`, and `3d` is `2_2zd` |

Here a numeral is the number divided by 26, in decimal, and then a small letter for the remainder. A quotient of 0 is left out, so `a` is 0, `z` is 25, `1a` is 26 and `10a` is 260. No length or numeral starts with a `0`.

Words, pieces, their numbers and the rule of 100 times are as in the cased form, but every length that's compared is in this form's own characters, counting `mgq_`. So the two forms may use references in different places.

## How sure it is
**These are proved** for every input and both forms, so long as memory doesn't run out. The claims are in mangler.stet and proved.stet, and src/logs.stet has the spec of a scan.
- All five calls end, and none panics, whatever the name, identifier or log.
- `demangle` returns the original name for whatever `mangle` returns, if both have `keep_plain` or neither does.
- Different names never share an identifier, even with different reserved words or forms, or if just one has `keep_plain`.
- An identifier starts with a letter, has only ASCII letters, digits and underscores, never has two underscores in a row or one at its end, and isn't a reserved word. It has no more padding than it needs.
- A caseless identifier has no capitals, and decodes to its name with its letters in any ASCII case. Even with that case ignored, it never equals another name's, a cased identifier or a reserved word.
- Without `keep_plain`, `demangle` refuses an identifier that's cut short. It accepts only what `mangle` could have written, though a caseless identifier's letters may be in any case.
- With `keep_plain`, the cased form keeps every plain name that isn't reserved or already a valid identifier, and no other identifier changes. `demangle` then also returns each plain name that it would have refused, and no other answer changes.
- `mangle_within` returns just what `mangle` does if that's no longer than the limit. Otherwise it fails, with the name, that identifier's length and the limit.
- A piece is swapped for a reference only if that's shorter, and an identifier without padding is never longer than it would be with no references.
- A name never has more than 100 times as many bytes as its identifier.

These are proved of logs.
- A word is replaced by its name if `demangle` accepts it without `keep_plain`, and the name isn't empty. It may have one underscore in front, which stays. Every other byte is kept, in order, so a kept name is left alone. No word is replaced by nothing.
- A word may start right after a terminal code, such as one that sets a color. Every code comes through unchanged, and its last letter never starts an identifier, so `ESC [Mg_1aE` is left alone.
- A name is shown as it is, apart from its escapes, and each escape gives its character's code point. Two different names are never written as the same bytes.
- No identifier can add or remove a newline, a carriage return or any other byte below the space.
- A log gives the same result if it's passed a line at a time.

`mangle` also decodes its own answer whenever it doesn't keep the name, and would panic if that weren't the name. It's proved that this never happens. src/codes.stet says how that proof is put together.

**These are only tested.**
- Identifiers follow the formats above, and use every reference that they should. The proofs show that the two directions agree, and would still hold for some other formats. So tests/model.tests compares identifiers with a slow model in tests/slow_model.tests, on names of every shape, and tests/growth.tests tries the rule of 100 times at its edge.
- Caseless identifiers are compact (tests/caseless.tests), and a refusal's message has the words that are shown above (tests/limits.tests).
- The right characters are escaped. The proofs cover those below the space and the backslash, but not Unicode's other line endings, such as U+2028. tests/logs.tests tries every character.
- A scan makes no terminal code or unsafe character that the log didn't have (tests/controls.tests).
- Huge names and hostile logs are handled quickly (test/large.stet), and refusing a forged identifier takes little more memory than accepting a valid one (src/decoder.tests). Nothing is proved about time or memory.

To check all of this, run `stet prove --thorough` and then `stet test --thorough --scripts` in this folder.

## Relying on the proofs
Your own claims can rely on the round trip, even with the form, the reserved words and `keep_plain` as parameters:

    pub fn round_trip(name: Str, form: mangler.Form) -> Text? {
      claim result == name

      mangler.demangle(mangler.mangle(name, ["int"], form))
    }

test/caller.sh proves that in a separate program.
