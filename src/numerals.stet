// Numbers written in letters, for references and escaped characters.
//
// A numeral is in base 26. Its last digit is a small letter and the others are capitals, so it
// shows where it ends, and can stand next to a word's decimal length: a is 0, z is 25 and Ba is 26.

import scan { Scanner }
import ./format { is_legal }

const radix = 26

// Returns how many letters `write` would add.
pub fn size(number: Size) -> Size {
  claim result >= 1

  var count: Size = 1, left = number
  while left >= radix {
    left /= radix
    count += 1
  }

  count
}

pub fn write(edit out: Text, number: Size) {
  claim out.size == old out.size + size(number)
  claim if is_legal(old out) { is_legal(out) }
  claim out[out.size - 1] != '_'

  for place in reverse 1..size(number) { out.push(u8('A' + number / radix.pow(place) % radix)) }
  out.push(u8('a' + number % radix))
}

// Returns none if the numeral is missing, cut short or too large for a Size.
pub fn read(edit input: Scanner) -> Size? {
  var number: Size = 0
  loop {
    match try input.next() {
      letter if letter is 'A'..='Z' => number = try Size.of(number * radix + Int(letter) - 'A')
      letter if letter is 'a'..='z' => return Size.of(number * radix + Int(letter) - 'a')
      else => return none
    }
  }
}
