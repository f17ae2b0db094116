// Turns an identifier into a name.

import scan
import ./format { Mark }
import ./numerals
import ./words

// Where a piece is in the name.
type Piece { start: Size, end: Size, is_word: Bool }

type Decoder {
  name: Text = "",
  pieces: List<Piece> = [],
  path_start: Size = 0,
  enclosing: List<Size> = [],  // The starts of the paths whose brackets are open, outermost first.
}

// Follows the identifier's codes up to its padding or its end code. Returns none if they can't be
// followed, or stand for more text than the format allows.
//
// The caller finds out whether the encoder would have chosen these codes, by encoding the name.
// That takes memory for each different piece. So two kinds of forgery are refused here, which
// could each make a hundred new pieces from one reference: a word with marks hidden in it, and a
// reference to several words in the middle of a path.
pub fn decode(identifier: Str) -> Text? {
  max_size = identifier.size * format.max_growth
  var input = scan.new(try identifier.strip_prefix(format.prefix)), decoder = Decoder {}
  loop {
    decreases input.remaining()

    code = try input.peek_byte()
    if code == format.padding_code or code == format.end_code { return decoder.name }

    if code == format.reference_code {
      _ = input.next()
      piece = try decoder.pieces.get(try numerals.read(edit input))
      if decoder.name.size + piece.end - piece.start > max_size { return none }
      if not piece.is_word and decoder.name.size != decoder.path_start { return none }
      decoder.repeat(piece)
    } else if Mark.all.first_where(each => each.code == code) is some(mark) {
      _ = input.next()
      decoder.add_mark(mark)
    } else {
      word = try words.read(edit input)
      if word.bytes.find_in(format.mark_starts) is not none { return none }
      decoder.add_word(word)
    }
  }
}

fn Decoder.add_word(edit self, word: Str) {
  start = @name.size
  @name.add(word)
  @end_piece(start, is_word: true)
  if start != @path_start { @end_piece(@path_start) }
}

fn Decoder.repeat(edit self, piece: Piece) {
  start = @name.size
  @name.add(copy @name[piece.start..piece.end])
  if start != @path_start { @end_piece(@path_start) }
}

fn Decoder.add_mark(edit self, mark: Mark) {
  @name.add(mark.spelling)
  match mark {
    :dot => {}
    :open => @enclosing.push(replace(edit @path_start, @name.size))
    :comma | :spaced_comma => @path_start = @name.size
    :close => if @enclosing.pop() is some(start) {
      @path_start = start
      @end_piece(start)
    } else {
      @path_start = @name.size
    }
  }
}

fn Decoder.end_piece(edit self, start: Size, is_word: Bool = false) {
  @pieces.push(Piece { start, end: @name.size, is_word })
}
