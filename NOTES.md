# Notes

## Open questions
- **Is `Map<A,B>` the same name as `Map<A, B>`?** Here it isn't, since an identifier has to decode to
  its original name. Spacing, case and Unicode spelling are all kept as they're given.
- **Do any targets ignore case, or limit an identifier's length?** The spec names neither, so
  neither is handled. SQLite takes the identifiers of `Item` and `item` for one table, and a target
  that cuts long identifiers short can confuse two as well. Handling either needs a new format.
- **Should `_Mg_4mainE` in a log be made readable?** Some linkers, such as Apple's, put that `_` in
  front of every symbol, so their errors stay mangled. So does an identifier right after the `\n` of
  a JSON string. Here both count as longer words, which the spec says to leave alone. The other
  choice is to allow those prefixes, and risk changing a word that only ends like an identifier.
- **Should the caller be able to limit how much a log grows?** The spec says to make every identifier
  readable, so there's no limit. A hostile line of 1 MB can become 600 MB, and take 1.2 GB and 3
  seconds. The other choice is an option that leaves an identifier alone if its name is too long.

## Rules that must always hold
1. Different names never share an identifier.
2. Every identifier decodes to its original name.
3. The target accepts every identifier: it starts with a letter, has only ASCII letters, digits and
   underscores, and isn't one of the reserved words.
4. A repeated piece becomes a reference only when that is shorter.
5. In a log, every complete valid identifier is made readable, and anything else is left alone.
6. No log, however damaged or hostile, causes a panic, or takes time or memory that grows faster
   than the log does.
7. A name is never more than 100 times as long as its identifier.
8. The format in README.md is exact, and `demangle` accepts no other spelling. So any change to the
   identifier that a name gets would stop those already in use from decoding.

## Other rules
- Every name is mangled, even one that's already a legal identifier, so that a log can be scanned
  for them. The empty name and names with unbalanced brackets, such as `operator<`, are accepted.
- Reserved words are compared exactly, including their case.
- An identifier with any amount of padding is valid, since some list of reserved words would give it.
- In a log, an identifier that touches an ASCII letter, digit or underscore is part of a longer
  word, and is left alone. Letters of other alphabets and terminal codes may touch it.
- A word that's a valid identifier by chance is replaced too. `Mg_E` is the empty name's, so it
  disappears from a log.
- A terminal code is `ESC [`, any bytes from the space to `?`, and a letter. Or it's `ESC`, any bytes
  from the space to `/`, and a letter or a digit. Its last letter is never the start of `Mg_`.
- In a log, a name's control characters, line and paragraph separators and marks that change the
  text's direction are shown as `\u{a}` and the like, so that a name can't forge a line. So are
  U+10FE80 to U+10FEFF, which Stet uses to stand for bytes. `demangle` returns them as they are.
