// Turns a name into an identifier.

import scan
import ./format { Mark }
import ./words

pub fn encode(name: Str) -> Text {
  var out: Text = format.prefix, input = scan.new(name)
  while not input.is_at_end() {
    word = input.eat_until_one_of(format.mark_starts)
    if not word.is_empty() { words.write(edit out, word) }
    if eat_mark(edit input) is some(mark) { out.push(mark.code) }
  }

  out.push(format.end_code)
  out
}

fn eat_mark(edit input: scan.Scanner) -> Mark? {
  for mark in Mark.all {
    if input.eat(mark.spelling) { return mark }
  }

  none
}
