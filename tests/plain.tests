// A slow, plain version of the format, written from README.md. It shares none of the package's
// code. It descends into brackets by recursion, and compares pieces by their text.

type Writer {
  name: Str,
  at: Size = 0,  // How many of the name's bytes have been written.
  out: Text = "Mg_",
  pieces: List<Text> = [],
}

type Start { at: Size, out_size: Size, piece_count: Size }

// Returns the name's identifier, with no padding.
pub fn identifier(name: Str) -> Text {
  var writer = Writer { name }
  writer.write_path()
  while writer.write_comma() or writer.write_mark(">", "G") { writer.write_path() }
  writer.out + "E"
}

// Writes a name or a type argument, as far as the comma or the `>` that follows it.
fn Writer.write_path(edit self) {
  start = @here()
  loop {
    if @write_mark(".", "D") { continue }
    if @write_mark("<", "L") {
      @write_path()
      while @write_comma() { @write_path() }
      if @write_mark(">", "G") { @end_piece(start) }
      continue
    }

    word_start = @here()
    while @at < @name.size and not ".<>,".bytes.has(@name[@at]) { @at += 1 }
    if @at == word_start.at { return }
    @out.add(spelling(@name[word_start.at..@at]))
    @end_piece(word_start)
    if word_start.at > start.at { @end_piece(start) }
  }
}

fn Writer.write_comma(edit self) -> Bool { @write_mark(", ", "C") or @write_mark(",", "K") }

// Returns false if the mark doesn't come next.
fn Writer.write_mark(edit self, mark: Str, code: Str) -> Bool {
  if not @name[@at..].starts_with(mark) { return false }
  @at += mark.size
  @out.add(code)
  true
}

fn Writer.here(self) -> Start {
  Start { at: @at, out_size: @out.size, piece_count: @pieces.size }
}

fn Writer.end_piece(edit self, start: Start) {
  piece = copy @name[start.at..@at]
  if @pieces.find(piece) is some(number) {
    shortened = "{@out[..start.out_size]}R{numeral(number)}"
    if shortened.size < @out.size and @at <= 100 * shortened.size {
      @out = shortened
      @pieces.truncate(start.piece_count)
      return
    }
  }

  @pieces.push(piece)
}

fn spelling(word: Str) -> Text {
  chars = word.char_list()
  is_plain = chars.all(char => char is 'a'..='z' | 'A'..='Z' | '0'..='9' | '_')
  if is_plain and not word[0].is_digit() and not word.contains("__") { return "{word.size}{word}" }

  var text = "U{chars.size}"
  for at, char in chars {
    is_kept = char is 'a'..='z' | 'A'..='Z' or (char is '0'..='9' and at > 0)
    text.add(if is_kept { "{char}" } else { "_{numeral(Int(char))}" })
  }

  text
}

fn numeral(number: Int) -> Text {
  digits = number.to_radix(26, 1).bytes.map(digit => digit.to_digit(26) else panic("it's a digit"))
  var text = ""
  for at, digit in digits {
    text.push(u8(Int(digit) + if at == digits.size - 1 { 'a' } else { 'A' }))
  }

  text
}
