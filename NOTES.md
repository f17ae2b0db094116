# Notes

## Open questions
- A log keeps the empty name's identifier, `Mg_E`, and the name that's spelled `Mg_E` is shown as
  that too. So a reader can't tell those two apart. Rule 15 is taken to cover the names that a scan
  writes, and not a word that it leaves alone, since no escape was asked for. Is that enough?

## Rules that must always hold
An identifier is in the cased form (`Mg_…`, or a plain name that `keep_plain` kept) or the caseless
form (`mgq_…`). A rule that names neither holds for both.

1. Different names never share an identifier.
2. Every identifier decodes to its original name. A kept name needs `keep_plain` to decode, and is
   refused without it.
3. The target accepts every identifier: it starts with a letter, has only ASCII letters, digits and
   underscores, and isn't one of the reserved words.
4. A repeated piece becomes a reference only when that is shorter.
5. In a log, every complete valid identifier is made readable, whether it stands alone or behind one
   underscore that starts the word, and every other byte is kept. A terminal code's last letter
   belongs to the code, and never starts an identifier. The empty name's identifier is kept as it is.
6. No log, however damaged or hostile, causes a panic, or takes time or memory that grows faster
   than the log does.
7. A name is never more than 100 times as long as its identifier.
8. The formats in README.md are exact, and `demangle` accepts no other spelling, except that a
   caseless identifier's letters may be in any case. So any change to the identifier that a name gets
   would stop those already in use from decoding.
9. Different names never get caseless identifiers that are equal when case is ignored, and each
   decodes to its exact name however the target changes its case, so long as its letters stay ASCII.
10. A caseless identifier has no capitals, doesn't end with an underscore, and never equals a cased
    one, even when case is ignored.
11. An identifier given under a limit is never longer than the limit, and is the one that the name
    gets without it. A name is refused only if its identifier is too long.
12. Without `keep_plain`, every name gets the identifier, and every identifier the name, that it got
    before there was such an option.
13. `keep_plain` never changes a caseless identifier, or that of a name that isn't plain.
14. Every terminal code in a log comes through a scan unchanged.
15. A scan never replaces a word by nothing, and never writes two different names as the same bytes.

## Other rules
- Without `keep_plain`, every name is mangled, even one that's already a legal identifier, so that a
  log can be scanned for them. The empty name and names with unbalanced brackets, such as
  `operator<`, are accepted.
- A plain name that only starts like an identifier, such as `Mg_count` or `Mg_4main`, is kept.
- A limit never decides whether a name is kept, and a plain name that isn't kept counts at its
  mangled length.
- Spacing, case and Unicode spelling are part of a name, so `Map<A,B>` and `Map<A, B>` are different.
- Reserved words are compared exactly for the cased form. For the caseless form, the case of ASCII
  letters is ignored, and that of other letters isn't.
- A refusal's length counts the padding that the reserved words called for. Its message shows the
  whole name. Its `name` field has no escapes.
- An identifier with any amount of padding is valid, since some list of reserved words would give it.
- In a log, an identifier that touches an ASCII letter, digit or underscore is part of a longer
  word, and is left alone. Letters of other alphabets and terminal codes may touch it. The one
  exception is a single underscore in front, which is kept, and may stand wherever an identifier may
  start. `demangle` refuses an identifier that has one.
- A word that's a valid identifier by chance is replaced too. So `Mg_DE` becomes `.`.
- A name that's written into a log isn't scanned again, even if it looks like an identifier.
- A terminal code is `ESC [`, any bytes from the space to `?`, and a letter. Or it's `ESC`, any bytes
  from the space to `/`, and a letter or a digit. A code that was cut short takes the first letter
  of an identifier that follows it, so `ESC [31;Mg_1aE` is left alone.
- In a log, a name's control characters, line and paragraph separators and marks that change the
  text's direction are shown as `\u{a}` and the like, so that a name can't forge a line. So are
  U+10FE80 to U+10FEFF, which Stet uses to stand for bytes. `demangle` returns them as they are.
