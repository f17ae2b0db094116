// Turns an identifier into a name.

import scan
import ./format { Mark }
import ./words

// Follows the identifier's codes, without asking whether the encoder would have chosen them.
// Returns none if they can't be followed.
pub fn decode(identifier: Str) -> Text? {
  var input = scan.new(try identifier.strip_prefix(format.prefix)), name = ""
  loop {
    code = try input.peek_byte()
    if code == format.end_code {
      return if input.remaining() == 1 { name } else { none }
    }

    if Mark.all.first_where(each => each.code == code) is some(mark) {
      _ = input.next()
      name.add(mark.spelling)
    } else {
      name.add(try words.read(edit input))
    }
  }
}
