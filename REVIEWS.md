# Reviews

## 2027-01-07, at dd44123
**No bug found in the program.**

### What was tried
Everything ran through a separate program that added the package with `stet add`.
- 500,000 calls were compared with a Python model of README.md's formats, and none differed. They
  covered both forms, `keep_plain`, limits at their edge, padding, unbalanced and much-repeated
  names, identifiers as names, damaged identifiers, and logs with colors and invalid UTF-8.
- Real output from gcc and rustc (in color), ld, nm and sqlite3 was made readable.
- Names of up to 87 MB or 4 million levels, and forged logs of up to 1.6 MB, took time in proportion
  to their size, and under 9 s each. The worst log took 1,198 times its size in memory, which is
  what README.md warns of. Lists of 50,000 reserved words, and 3,000 paddings, were quick too.
- README.md's three examples and the demo print what they say.

### For the owner to decide
Each was seen. All but the second are already named in README.md or NOTES.md.
1. **With `keep_plain`, a damaged identifier decodes to a wrong name without warning.**
   `Mg_4shopD4Item`, which is cut short, and `MG_4MAINE`, whose case was changed, each come back as
   themselves. So does the cut caseless `mgq_4shopd4_it`. Without the option they'd be refused.
2. **Two names can look the same in a log.** A backslash isn't escaped, so a name with a newline
   between `a` and `b`, and the seven characters `a\u{a}b`, both show as `a\u{a}b`. A zero-width
   space is shown as it is, and so can't be seen. `demangle` tells them all apart.
3. **A word that's an identifier by chance is lost from a log.** `undefined: Mg_E, Mg_KE and Mg_DE`
   becomes `undefined: , , and .`.
4. **A terminal code can lose its last letter.** The kept name `gq_1ae` right after the reset code
   `ESC [m` gives `ESC [a`, so both the code and the name are damaged. It takes a name that would be
   a valid identifier with that letter in front.
5. **One program that built before `keep_plain` no longer does,** though its ticket asked that all
   should. With `decode = mangler.demangle`, the call `decode("Mg_4mainE")` is now an error.
6. **An identifier inside a longer word stays unreadable,** as in `__imp_Mg_4mainE`, `mgq_1ae_pkey`
   or the JSON string `"x\nMg_4mainE"`.

### A mistake in NOTES.md
It says that `gq_1ae` after `ESC [1m` is read as `mgq_1ae`. The program leaves that log alone, which
is right, and tests/logs.tests expects it to. The case that does go wrong is `ESC [m`, as in 4 above.

## 2027-01-07, at 81f8d37
**No bug found in the program.** This review looked where the one above didn't.

### What was tried
Everything ran through separate programs that added the package with `stet add`.
- 41,314 different nested types were mangled in both forms and with `keep_plain`. The development,
  plain and release builds gave the same identifiers, as did 64 tasks at once, and each decoded to
  its name. Calls in a `const` gave the right answers too.
- Real output from g++, gdb, valgrind, objdump, Go, Java and Python was made readable, and a second
  scan changed nothing. Three executables of up to 10 MB came through the byte scan unchanged.
- Eleven shapes of name with many ties or near-ties, such as anagrams, grids of paths and 400,000
  dots, each took under half a second to mangle.
- Eleven shapes of hostile log of up to 1.9 MB, including forgeries with empty words and with a space
  after `K`, each took under 7 s, and at most 1,206 times its size in memory, as README.md warns.
- The smallest and largest limits, a `TooLong` that isn't caught, and callers with claims or `must`
  lines of their own were tried. `stet prove deps` passes in a caller.

Not tried: a JavaScript or Wasm build, and any database server.

### For the owner to decide
Each was seen, and none is a clear break of a rule in SPEC.md, README.md or NOTES.md.
1. **A name can join the bytes around it to control a terminal.** `ESC` and then `Mg_U3_Dn2JE`
   becomes `ESC [2J`, which clears the screen. `Mg_E` disappears, so the bytes `e2 80`, `Mg_E` and
   `ae` become U+202E, which reverses text, though the log had no such character. The log has to
   supply those other bytes, so this matters only to someone who cleans a log before scanning it.
2. **A name isn't quoted for the format that it lands in.** The name `Lit<"a">` turns a line of JSON
   into `{"symbol": "Lit<"a">"}`, which no longer parses, and `List<script>` goes into HTML as it
   is. README.md says to take a message out of its JSON, but gives only the `\n` as the reason.
3. **A color inside a word splits it in two.** After `grep --color=always Text`, the identifier of
   `shop.Map<Text, List<Text>>` stays unreadable. The other way round, `Mg_9Mg_4mainEE` with its
   `Mg_4mainE` in bold is shown as `Mg_9mainE`.
4. **A caller can't always build on the proofs.** A program with `must not panic` that calls
   `mangle` or `demangle_log` is refused by `stet release`, though both are proved never to panic.
   `must only panic explicitly` works. And a caller's claim that
   `demangle(mangle(name, ["int"], form)) == name` isn't proved when `form` is a parameter, even with
   `--thorough`. The prover stops at src/words.stet:29. With a fixed form, the round trip was proved.
5. **A long list of reserved words slows every call.** README.md advises listing all of the target's
   names for `keep_plain`. 100,000 names took 0.03 s with no list, up to 1.3 s with 5,000 words, and
   3 to 13 s with 50,000.
6. **A target with Turkish rules of case loses a caseless identifier.** In that locale, Java's
   capitals for `mgq_4shopd4_iteme` are `MGQ_4SHOPD4_İTEME`, which is refused, and stays unreadable
   in a log. The format covers only ASCII letters, but README.md also says that an identifier is
   read whatever the database does to its case.
