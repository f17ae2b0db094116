// What an identifier's codes mean, for the proofs. None of this is built.
//
// The decoder is proved to give any valid codes this meaning, and the encoder to write valid codes
// that mean the name. The round trip follows from those two.

import ./format { Form, Mark }
import ./numerals
import ./words

pub type Code = word(Text) | mark(Mark) | reference(Size)

pub spec fn spelling(code: Code, form: Form) -> [u8] {
  claim result.size > 0
    and result[0] != format.padding_code(form)
    and result[0] != format.end_code(form)

  match code {
    :word(word) => words.spelling(word, form)
    :mark(mark) => [format.mark_code(mark, form)]
    :reference(number) => [format.reference_code(form)] + numerals.spelling(number, form)
  }
}

pub spec fn spelled(codes: [Code], form: Form) -> [u8] {
  claim result.size >= codes.size

  code = codes.last() else return []
  spelled(codes[..codes.size - 1], form) + spelling(code, form)
}

pub spec data Piece { text: List<u8>, is_word: Bool }

// What's known after some codes have been read.
pub spec data Meaning {
  is_valid: Bool,
  name: List<u8>,
  pieces: List<Piece>,
  path_start: Int,
  enclosing: List<Int>,  // The starts of the paths whose brackets are open, outermost first.
}

pub spec fn meaning(codes: [Code]) -> Meaning {
  claim result.pieces.size <= 2 * codes.size

  code = codes.last()
    else return Meaning { is_valid: true, name: [], pieces: [], path_start: 0, enclosing: [] }
  meaning(codes[..codes.size - 1]).followed_by(code)
}

pub spec fn Meaning.followed_by(self, code: Code) -> Meaning {
  match code {
    :word(word) => {
      Meaning { ..@with_word(word), is_valid: @is_valid and @can_start_word() and is_word(word) }
    }
    :mark(mark) => @with_mark(mark)
    :reference(number) => {
      piece = @pieces.get(number) else return Meaning { ..self, is_valid: false }
      is_valid = @is_valid and @can_start_word() and (piece.is_word or @name.size == @path_start)
      Meaning { ..@with_text(piece.text), is_valid }
    }
  }
}

// A word comes at the start of a path, or after a mark inside one.
pub spec fn Meaning.can_start_word(self) -> Bool {
  @name.size == @path_start or @name.last() is '.' | '>'
}

pub spec fn is_word(text: [u8]) -> Bool {
  text.size > 0 and every byte in text { not format.mark_starts.has(byte) }
}

pub spec fn Meaning.with_word(self, word: [u8]) -> Meaning {
  Meaning { ..self, pieces: @pieces + [Piece { text: word, is_word: true }] }.with_text(word)
}

// Unless the text starts its path, the path so far becomes a piece.
pub spec fn Meaning.with_text(self, text: [u8]) -> Meaning {
  longer = Meaning { ..self, name: @name + text }
  if @name.size == @path_start { longer } else { longer.with_path_piece() }
}

pub spec fn Meaning.with_mark(self, mark: Mark) -> Meaning {
  name = @name + mark.spelling.bytes
  new_path = Meaning { ..self, name, path_start: name.size }
  match mark {
    :dot => Meaning { ..self, name }
    :open => Meaning { ..new_path, enclosing: @enclosing + [@path_start] }
    :comma | :spaced_comma => new_path
    :close => {
      path_start = @enclosing.last() else return new_path
      enclosing = @enclosing[..@enclosing.size - 1]
      Meaning { ..self, name, path_start, enclosing }.with_path_piece()
    }
  }
}

spec fn Meaning.with_path_piece(self) -> Meaning {
  text = part(@name, @path_start, @name.size)
  Meaning { ..self, pieces: @pieces + [Piece { text, is_word: false }] }
}

pub spec fn part(name: [u8], start: Int, end: Int) -> [u8] {
  if 0 <= start <= end <= name.size { name[start..end] } else { [] }
}

// Any number of codes. A claim's `every` over a bare List covers only those that code could hold.
pub spec data Script { codes: List<Code> }

// Whether these are an identifier's codes, and a decoder has to accept them.
pub spec fn is_written_in(codes: [Code], identifier: [u8], form: Form) -> Bool {
  start = format.prefix(form).bytes + spelled(codes, form)
  identifier.starts_with(start)
    and (identifier.get(start.size) is some(next)
      and (next == format.padding_code(form) or next == format.end_code(form)))
    and meaning(codes).is_valid
    and meaning(codes).name.size <= identifier.size * format.max_growth
}

// Whether this is the start of an identifier for the name, with only its ending left to add.
pub spec fn stands_for(start: [u8], name: [u8], form: Form) -> Bool {
  any script: Script { script.stands_for(start, name, form) }
}

pub spec fn Script.stands_for(self, start: [u8], name: [u8], form: Form) -> Bool {
  start == format.prefix(form).bytes + spelled(@codes, form)
    and meaning(@codes).is_valid
    and meaning(@codes).name == name
    and name.size <= start.size * format.max_growth
}

// How many bytes a name's codes would take with no references.
pub spec fn full_size(name: Str, form: Form) -> Int {
  require name.size <= Size.max_items()
  decreases name.size

  if name.is_empty() { return 0 }
  if name.starts_with(", ") { return 1 + full_size(name[2..], form) }
  end = name.bytes.find_in(format.mark_starts) else name.size
  if end == 0 {
    1 + full_size(name[1..], form)
  } else {
    words.spelling(name[..end], form).size + full_size(name[end..], form)
  }
}
