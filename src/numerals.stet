// Numbers written in letters, for references and escaped characters.
//
// A numeral is in base 26. Its last digit is a small letter and the others are capitals, so it
// shows where it ends, and can stand next to a word's decimal length: a is 0, z is 25 and Ba is 26.

import scan { Scanner }
import ./format { is_legal }

const radix = 26

// What `write` adds, and `read` reads.
pub spec fn spelling(number: Int) -> [u8] {
  require number >= 0

  capitals(number / radix) + [u8('a' + number % radix)]
}

spec fn capitals(number: Int) -> [u8] {
  claim every letter in result { letter is 'A'..='Z' }

  if number <= 0 { [] } else { capitals(number / radix) + [u8('A' + number % radix)] }
}

// Returns how many letters `write` would add.
pub fn size(number: Size) -> Size {
  claim result == spelling(number).size
  claim radix.power(result - 1) <= max(number, 1) and number < radix.power(result)

  var count: Size = 1, left = number
  while left >= radix {
    invariant left == number / radix.power(count - 1) and (count == 1 or left > 0)

    left /= radix
    count += 1
  }

  count
}

pub fn write(edit out: Text, number: Size) {
  claim out == old out + spelling(number)
  claim out.size == old out.size + size(number)
  claim if is_legal(old out) { is_legal(out) }
  claim out[out.size - 1] != '_'
  claim never panics

  for place in reverse 1..size(number) {
    invariant out == old out + capitals(number / radix.power(place))

    out.push(u8('A' + number / radix.pow(place) % radix))
  }

  out.push(u8('a' + number % radix))
}

// Returns none if the numeral is missing, cut short or too large for a Size.
pub fn read(edit input: Scanner) -> Size? {
  claim every number: Size {
    if (old input.rest).starts_with(spelling(number)) {
      result == number and old input.rest == spelling(number) + input.rest
    }
  } by {
    reads_back(number, old input.rest)
  }

  var number: Size = 0
  loop {
    invariant parsed(input.rest, number) == parsed(old input.rest, 0)
    invariant input.rest.size <= (old input.rest).size
      and input.rest == (old input.rest)[(old input.rest).size - input.rest.size..]

    match try input.next() {
      letter if letter is 'A'..='Z' => number = try Size.of(number * radix + Int(letter) - 'A')
      letter if letter is 'a'..='z' => return Size.of(number * radix + Int(letter) - 'a')
      else => return none
    }
  }
}

// The rest of this file is only for the proofs.

// A numeral's value and how many bytes follow it, given the value of its letters before `text`.
spec fn parsed(text: [u8], so_far: Int) -> (Int, Int)? {
  letter = try text.first()
  if so_far > 1 << 56 { return none }
  if letter is 'a'..='z' { return (so_far * radix + letter - 'a', text.size - 1) }
  if letter is 'A'..='Z' { parsed(text[1..], so_far * radix + letter - 'A') } else { none }
}

proof fn reads_back(number: Size, text: [u8]) {
  claim if text.starts_with(spelling(number)) {
    parsed(text, 0) == (number, text.size - spelling(number).size)
  }

  if text.starts_with(spelling(number)) {
    capitals_read_back(number / radix, text[capitals(number / radix).size..])
  }
}

proof fn capitals_read_back(number: Size, rest: [u8]) {
  claim parsed(capitals(number) + rest, 0) == parsed(rest, number)

  if number > 0 {
    capitals_read_back(number / radix, [u8('A' + number % radix)] + rest)
  }
}
