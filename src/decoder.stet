// Turns an identifier into a name.

part proofs/decoder

import scan { Scanner }
import ./codes { Code, Meaning, Script, meaning }
import ./format { Form, Mark }
import ./numerals
import ./words

// Where a piece is in the name.
type Piece { start: Size, end: Size, is_word: Bool }

type Decoder {
  name: Text = "",
  pieces: List<Piece> = [],
  path_start: Size = 0,
  enclosing: List<Size> = [],  // The starts of the paths whose brackets are open, outermost first.
}

// Follows the identifier's codes up to its padding or its end code. Returns none if they can't be
// followed, or stand for more text than the format allows.
//
// The caller finds out whether the encoder would have chosen these codes, by encoding the name.
// That takes memory for each different piece. So three kinds of forgery are refused here, which
// could each have it spell out all that a reference stands for: a word with marks hidden in it, a
// reference to several words in the middle of a path, and a word that runs on from the last.
pub fn decode(identifier: Str, form: Form) -> Text? {
  claim every script: Script {
    if codes.is_written_in(script.codes, identifier, form) {
      result is some(name) and name == meaning(script.codes).name
    }
  }

  claim never panics

  max_size = identifier.size * format.max_growth
  var input = scan.new(try identifier.strip_prefix(format.prefix(form))), decoder = Decoder {}
  spec var count = 0
  loop {
    // This holds for any input, however damaged, and is why no slice of the name can panic.
    invariant decoder.is_in_bounds()
    invariant every script: Script {
      if codes.is_written_in(script.codes, identifier, form) {
        has_read(script.codes, count, identifier, form, input.rest, decoder.meaning())
      }
    }

    decreases input.remaining()

    prove every script: Script {
      if codes.is_written_in(script.codes, identifier, form) {
        can_go_on(script.codes, count, identifier, form, input.rest, decoder.meaning())
      }
    } by {
      goes_on(script.codes, count, identifier, form, input.rest, decoder.meaning())
    }

    code = try input.peek_byte()
    if code == format.padding_code(form) or code == format.end_code(form) { return decoder.name }
    if not decoder.read_code(edit input, form, max_size) { return none }
    spec count += 1
  }
}

// Returns false if the next code can't be followed, or would take the name past `max_size`.
fn Decoder.read_code(edit self, edit input: Scanner, form: Form, max_size: Int) -> Bool {
  proved require @is_in_bounds() and input.rest.size > 0
  claim @is_in_bounds()
  claim if result { input.remaining() < (old input).remaining() }
  claim every code: Code {
    next = (old self).meaning().followed_by(code)
    if (old input.rest).starts_with(codes.spelling(code, form))
        and next.is_valid
        and next.name.size <= max_size {
      result and @meaning() == next and old input.rest == codes.spelling(code, form) + input.rest
    }
  }

  code = input.rest[0]
  if code == format.reference_code(form) {
    _ = input.next()
    number = numerals.read(edit input, form) else return false
    piece = @pieces.get(number) else return false
    if @name.size + piece.end - piece.start > max_size { return false }
    if not @can_start_word() { return false }
    if not piece.is_word and @name.size != @path_start { return false }
    @repeat(piece)
  } else if Mark.all.first_where(each => format.mark_code(each, form) == code) is some(mark) {
    _ = input.next()
    @add_mark(mark)
  } else {
    word = words.read(edit input, form) else return false
    if not @can_start_word() or word.bytes.find_in(format.mark_starts) is not none { return false }
    @add_word(word)
  }

  true
}

fn Decoder.can_start_word(self) -> Bool {
  @name.size == @path_start or @name.bytes.last() is '.' | '>'
}

fn Decoder.add_word(edit self, word: Str) {
  proved require @is_in_bounds()
  claim @is_in_bounds()
  claim @meaning() == (old self).meaning().with_word(word)

  start = @name.size
  @add(word)
  @end_piece(start, is_word: true)
  if start != @path_start { @end_piece(@path_start) }
}

fn Decoder.repeat(edit self, piece: Piece) {
  proved require @is_in_bounds() and @pieces.has(piece)
  claim @is_in_bounds()
  claim @meaning() == (old self).meaning().with_text((old @name)[piece.start..piece.end])

  start = @name.size
  @add(copy @name[piece.start..piece.end])
  if start != @path_start { @end_piece(@path_start) }
}

fn Decoder.add_mark(edit self, mark: Mark) {
  proved require @is_in_bounds()
  claim @is_in_bounds()
  claim @meaning() == (old self).meaning().with_mark(mark)

  @add(mark.spelling)
  match mark {
    :dot => {}
    :open => @enclosing.push(replace(edit @path_start, @name.size))
    :comma | :spaced_comma => @path_start = @name.size
    :close => if @enclosing.pop() is some(start) {
      @path_start = start
      @end_piece(start)
    } else {
      @path_start = @name.size
    }
  }
}

fn Decoder.add(edit self, text: Str) {
  proved require @is_in_bounds()
  claim @is_in_bounds() and @name.bytes.is_boundary(old @name.size)
  claim @meaning() == Meaning { ..(old self).meaning(), name: (old @name).bytes + text.bytes }

  @name.add(text)
}

fn Decoder.end_piece(edit self, start: Size, is_word: Bool = false) {
  @pieces.push(Piece { start, end: @name.size, is_word })
}
