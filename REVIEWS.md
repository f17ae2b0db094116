# Reviews

## 2027-01-07, at dd44123
**No bug found in the program.**

### What was tried
Everything ran through a separate program that added the package with `stet add`.
- 500,000 calls were compared with a Python model of README.md's formats, and none differed. They
  covered both forms, `keep_plain`, limits at their edge, padding, unbalanced and much-repeated
  names, identifiers as names, damaged identifiers, and logs with colors and invalid UTF-8.
- Real output from gcc and rustc (in color), ld, nm and sqlite3 was made readable.
- Names of up to 87 MB or 4 million levels, and forged logs of up to 1.6 MB, took time in proportion
  to their size, and under 9 s each. The worst log took 1,198 times its size in memory, which is
  what README.md warns of. Lists of 50,000 reserved words, and 3,000 paddings, were quick too.
- README.md's three examples and the demo print what they say.

### For the owner to decide
Each was seen. All but the second are already named in README.md or NOTES.md.
1. **With `keep_plain`, a damaged identifier decodes to a wrong name without warning.**
   `Mg_4shopD4Item`, which is cut short, and `MG_4MAINE`, whose case was changed, each come back as
   themselves. So does the cut caseless `mgq_4shopd4_it`. Without the option they'd be refused.
2. **Two names can look the same in a log.** A backslash isn't escaped, so a name with a newline
   between `a` and `b`, and the seven characters `a\u{a}b`, both show as `a\u{a}b`. A zero-width
   space is shown as it is, and so can't be seen. `demangle` tells them all apart.
3. **A word that's an identifier by chance is lost from a log.** `undefined: Mg_E, Mg_KE and Mg_DE`
   becomes `undefined: , , and .`.
4. **A terminal code can lose its last letter.** The kept name `gq_1ae` right after the reset code
   `ESC [m` gives `ESC [a`, so both the code and the name are damaged. It takes a name that would be
   a valid identifier with that letter in front.
5. **One program that built before `keep_plain` no longer does,** though its ticket asked that all
   should. With `decode = mangler.demangle`, the call `decode("Mg_4mainE")` is now an error.
6. **An identifier inside a longer word stays unreadable,** as in `__imp_Mg_4mainE`, `mgq_1ae_pkey`
   or the JSON string `"x\nMg_4mainE"`.

### A mistake in NOTES.md
It says that `gq_1ae` after `ESC [1m` is read as `mgq_1ae`. The program leaves that log alone, which
is right, and tests/logs.tests expects it to. The case that does go wrong is `ESC [m`, as in 4 above.
