# Notes

## Open questions
- **Is `Map<A,B>` the same name as `Map<A, B>`?** Here it isn't, since an identifier has to decode to
  its original name. Spacing, case and Unicode spelling are all kept as they're given.
- **Do any targets ignore case, or limit an identifier's length?** The spec names neither, so
  neither is handled. A target that ignores case can confuse two identifiers.

## Rules that must always hold
1. Different names never share an identifier.
2. Every identifier decodes to its original name.
3. The target accepts every identifier: it starts with a letter, has only ASCII letters, digits and
   underscores, and isn't one of the reserved words.
4. A repeated piece becomes a reference only when that is shorter.
5. In a log, every complete valid identifier is made readable, and anything else is left alone.
6. No log, however damaged or hostile, crashes or hangs the program that scans it.
