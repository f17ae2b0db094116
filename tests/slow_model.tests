// A slow, simple model of the two forms, written from README.md. It shares none of the package's
// code. It descends into brackets by recursion, and compares pieces by their text.

type Writer {
  name: Str,
  is_caseless: Bool,
  at: Size = 0,  // How many of the name's bytes have been written.
  out: Text,
  pieces: List<Text> = [],
}

type Start { at: Size, out_size: Size, piece_count: Size }

// Returns the name's cased identifier, with no padding.
pub fn identifier(name: Str) -> Text {
  Writer { name, is_caseless: false, out: "Mg_" }.write_name() + "E"
}

// Returns its caseless one.
pub fn caseless_identifier(name: Str) -> Text {
  Writer { name, is_caseless: true, out: "mgq_" }.write_name() + "e"
}

// Whether `keep_plain` applies to the name.
pub fn is_plain_name(name: Str) -> Bool {
  name.char_list().first() is some('a'..='z' | 'A'..='Z') and name.split('_').all(part => {
    not part.is_empty() and part.char_list().all(char => char is 'a'..='z' | 'A'..='Z' | '0'..='9')
  })
}

fn Writer.write_name(take self) -> Text {
  @write_path()
  while @write_comma() or @write_mark(">", "G") { @write_path() }
  @out
}

// Writes a name or a type argument, as far as the comma or the `>` that follows it.
fn Writer.write_path(edit self) {
  start = @here()
  loop {
    if @write_mark(".", "D") { continue }
    if @write_mark("<", "L") {
      @write_path()
      while @write_comma() { @write_path() }
      if @write_mark(">", "G") { @end_piece(start) }
      continue
    }

    word_start = @here()
    while @at < @name.size and not ".<>,".bytes.has(@name[@at]) { @at += 1 }
    if @at == word_start.at { return }
    word = @name[word_start.at..@at]
    @out.add(if @is_caseless { caseless_spelling(word) } else { spelling(word) })
    @end_piece(word_start)
    if word_start.at > start.at { @end_piece(start) }
  }
}

fn Writer.write_comma(edit self) -> Bool { @write_mark(", ", "C") or @write_mark(",", "K") }

// Returns false if the mark doesn't come next.
fn Writer.write_mark(edit self, mark: Str, code: Str) -> Bool {
  if not @name[@at..].starts_with(mark) { return false }
  @at += mark.size
  @out.add(if @is_caseless { code.lower_ascii() } else { code })
  true
}

fn Writer.here(self) -> Start {
  Start { at: @at, out_size: @out.size, piece_count: @pieces.size }
}

fn Writer.end_piece(edit self, start: Start) {
  piece = copy @name[start.at..@at]
  if @pieces.find(piece) is some(number) {
    reference = if @is_caseless { "r{caseless_numeral(number)}" } else { "R{numeral(number)}" }
    shortened = @out[..start.out_size] + reference
    if shortened.size < @out.size and @at <= 100 * shortened.size {
      @out = shortened
      @pieces.truncate(start.piece_count)
      return
    }
  }

  @pieces.push(piece)
}

fn spelling(word: Str) -> Text {
  chars = word.char_list()
  is_legal = chars.all(char => char is 'a'..='z' | 'A'..='Z' | '0'..='9' | '_')
  if is_legal and not word[0].is_digit() and not word.contains("__") { return "{word.size}{word}" }

  var text = "U{chars.size}"
  for at, char in chars {
    is_kept = char is 'a'..='z' | 'A'..='Z' or (char is '0'..='9' and at > 0)
    text.add(if is_kept { "{char}" } else { "_{numeral(Int(char))}" })
  }

  text
}

fn numeral(number: Int) -> Text {
  digits = number.to_radix(26, 1).bytes.map(digit => digit.to_digit(26) else panic("it's a digit"))
  var text = ""
  for at, digit in digits {
    text.push(u8(Int(digit) + if at == digits.size - 1 { 'a' } else { 'A' }))
  }

  text
}

fn caseless_spelling(word: Str) -> Text {
  var text = "{word.char_count()}"
  for at, char in word.char_list() {
    text.add(match char {
      'a'..='z' => "{char}"
      '0'..='9' if at > 0 => "{char}"
      'A'..='Z' => "_{char.lower_ascii()}"
      '_' => "_0"
      else => "_{caseless_numeral(Int(char) + 26)}"
    })
  }

  text
}

fn caseless_numeral(number: Int) -> Text {
  letter = "abcdefghijklmnopqrstuvwxyz".char_list()[number % 26]
  if number < 26 { "{letter}" } else { "{number / 26}{letter}" }
}
