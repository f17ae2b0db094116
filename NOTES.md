# Notes

## Rules that must always hold
An identifier is in the cased form (`Mg_…`, or a plain name that `keep_plain` kept) or the caseless
form (`mgq_…`). A rule that names neither holds for both.

1. Different names never share an identifier. Even when case is ignored, a caseless identifier never
   equals another name's, or any cased one.
2. Every identifier decodes to its exact name. A caseless one does so however the target changes its
   case, so long as its letters stay ASCII. A kept name needs `keep_plain` to decode, and is refused
   without it.
3. The target accepts every identifier: it starts with a letter, has only ASCII letters, digits and
   underscores, and isn't one of the reserved words. A caseless one has no capitals, and doesn't end
   with an underscore.
4. The formats in README.md are exact, and `demangle` accepts no other spelling, apart from the case
   that rule 2 allows. So any change to the identifier that a name gets would stop those already in
   use from decoding.
5. A repeated piece becomes a reference only when that is shorter.
6. A name is never more than 100 times as long as its identifier.
7. An identifier given under a limit is never longer than the limit, and is the one that the name
   gets without it. A name is refused only if its identifier is too long.
8. `keep_plain` never changes a caseless identifier, or that of a name that isn't plain.
9. In a log, every complete valid identifier is made readable, whether it stands alone or behind one
   underscore that starts the word, and every other byte is kept. Every terminal code comes through
   unchanged, so its last letter never starts an identifier. No word is replaced by nothing, so the
   empty name's identifier is kept as it is.
10. A scan never writes two different names as the same bytes. This covers the names that it writes,
    and not the words that it leaves alone.
11. No log, however damaged or hostile, causes a panic, or takes time or memory that grows faster
    than the log does.

## Other rules
- Spacing, case and Unicode spelling are part of a name, so `Map<A,B>` and `Map<A, B>` are different.
- Reserved words are compared exactly for the cased form. For the caseless form, the case of ASCII
  letters is ignored, and that of other letters isn't.
- A refusal's message shows the whole name. Its `name` field has no escapes.
- An identifier with any amount of padding is valid, since some list of reserved words would give it.
- In a log, a word that's a valid identifier by chance is replaced too. So `Mg_DE` becomes `.`.
- A name that's written into a log isn't scanned again, even if it looks like an identifier.
- A terminal code is `ESC [`, any bytes from the space to `?`, and a letter. Or it's `ESC`, any bytes
  from the space to `/`, and a letter or a digit. A code that was cut short takes the first letter
  of an identifier that follows it, so `ESC [31;Mg_1aE` is left alone.
- The characters that README.md calls unsafe to print are the control characters, the line and
  paragraph separators, the marks that change the text's direction, and U+10FE80 to U+10FEFF, which
  Stet uses to stand for bytes.
