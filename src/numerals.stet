// Numbers for references and escaped characters.
//
// A numeral's last digit is in base 26, and is its only small letter. So it shows where it ends,
// and can stand next to a word's decimal length: a is 0 and z is 25. In front is the count of 26s,
// if there are any. That's in capitals in the cased form, and in decimal in the caseless one, so 26
// is Ba or 1a.

import scan { Scanner }
import ./format { Form, is_legal }

const radix = 26

// What `write` adds, and `read` reads.
pub spec fn spelling(number: Int, form: Form) -> [u8] {
  require number >= 0

  front = match form {
    :cased => capitals(number / radix)
    :caseless => decimal_digits(number / radix)
  }

  front + [u8('a' + number % radix)]
}

spec fn capitals(number: Int) -> [u8] {
  claim every letter in result { letter is 'A'..='Z' }

  if number <= 0 { [] } else { capitals(number / radix) + [u8('A' + number % radix)] }
}

spec fn decimal_digits(number: Int) -> [u8] {
  if number <= 0 { [] } else { decimal(number) }
}

// Returns how many characters `write` would add.
pub fn size(number: Size, form: Form) -> Size {
  claim result == spelling(number, form).size

  match form {
    :cased => cased_size(number)
    :caseless => caseless_size(number)
  }
}

fn cased_size(number: Size) -> Size {
  claim result == spelling(number, :cased).size
  claim radix.power(result - 1) <= max(number, 1) and number < radix.power(result)

  var count: Size = 1, left = number
  while left >= radix {
    invariant left == number / radix.power(count - 1) and (count == 1 or left > 0)

    left /= radix
    count += 1
  }

  count
}

fn caseless_size(number: Size) -> Size {
  claim result == spelling(number, :caseless).size

  var count: Size = 1, left = number / radix
  while left > 0 {
    invariant count + decimal_digits(left).size == spelling(number, :caseless).size

    left /= 10
    count += 1
  }

  count
}

pub fn write(edit out: Text, number: Size, form: Form) {
  claim out == old out + spelling(number, form)
  claim out.size == old out.size + size(number, form)
  claim if is_legal(old out, form) { is_legal(out, form) }
  claim out[out.size - 1] != '_'
  claim never panics

  match form {
    :cased => write_capitals(edit out, number)
    :caseless => if number >= radix { out.add_int(number / radix) }
  }

  out.push(u8('a' + number % radix))
}

// Writes all of a cased numeral but its last digit.
fn write_capitals(edit out: Text, number: Size) {
  claim out == old out + capitals(number / radix)
  claim never panics

  for place in reverse 1..cased_size(number) {
    invariant out == old out + capitals(number / radix.power(place))

    out.push(u8('A' + number / radix.pow(place) % radix))
  }
}

// Returns none if the numeral is missing, cut short or too large for a Size.
pub fn read(edit input: Scanner, form: Form) -> Size? {
  claim every number: Size {
    if (old input.rest).starts_with(spelling(number, form)) {
      result == number and old input.rest == spelling(number, form) + input.rest
    }
  } by {
    reads_back(number, form, old input.rest)
  }

  var number: Size = 0
  loop {
    invariant parsed(input.rest, form, number) == parsed(old input.rest, form, 0)
    invariant input.rest.size <= (old input.rest).size
      and input.rest == (old input.rest)[(old input.rest).size - input.rest.size..]

    match try input.next() {
      letter if form == :cased and letter is 'A'..='Z' => {
        number = try Size.of(number * radix + Int(letter) - 'A')
      }
      digit if form == :caseless and digit is '0'..='9' => {
        number = try Size.of(number * 10 + Int(digit) - '0')
      }
      letter if letter is 'a'..='z' => return Size.of(number * radix + Int(letter) - 'a')
      else => return none
    }
  }
}

// The rest of this file is only for the proofs.

// A numeral's value and how many bytes follow it, given the value of its digits before `text`.
spec fn parsed(text: [u8], form: Form, so_far: Int) -> (Int, Int)? {
  digit = try text.first()

  // `read` gives up on a number that's too large for a Size, so this has to as well.
  if so_far > Size.largest() { return none }
  match digit {
    'a'..='z' => (so_far * radix + digit - 'a', text.size - 1)
    'A'..='Z' if form == :cased => parsed(text[1..], form, so_far * radix + digit - 'A')
    '0'..='9' if form == :caseless => parsed(text[1..], form, so_far * 10 + digit - '0')
    else => none
  }
}

proof fn reads_back(number: Size, form: Form, text: [u8]) {
  claim if text.starts_with(spelling(number, form)) {
    parsed(text, form, 0) == (number, text.size - spelling(number, form).size)
  }

  if text.starts_with(spelling(number, form)) {
    rest = text[spelling(number, form).size - 1..]
    match form {
      :cased => capitals_read_back(number / radix, rest)
      :caseless => digits_read_back(number / radix, rest)
    }
  }
}

proof fn capitals_read_back(number: Size, rest: [u8]) {
  claim parsed(capitals(number) + rest, :cased, 0) == parsed(rest, :cased, number)

  if number > 0 {
    capitals_read_back(number / radix, [u8('A' + number % radix)] + rest)
  }
}

proof fn digits_read_back(number: Size, rest: [u8]) {
  claim parsed(decimal_digits(number) + rest, :caseless, 0) == parsed(rest, :caseless, number)

  if number > 0 {
    digits_read_back(number / 10, [u8('0' + number % 10)] + rest)
  }
}
