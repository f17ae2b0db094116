// Turns a name into an identifier.
//
// Each piece is spelled out first. When it ends and turns out to be a repeat, its spelling is
// swapped for a reference if that's shorter. So what's compared is the real length of each.

import scan
import ./catalog { Catalog, Id, Joined }
import ./format { Mark, is_legal }
import ./numerals
import ./words

// How much had been written, and how many pieces had been numbered, when a piece began.
type Start { size: Size, piece_count: Size } where size > 0

// A path that's being written. Its text so far is none until it has any.
type Path { start: Start, text: Id? = none }

type Encoder {
  out: Text,
  covered: Size = 0,  // How many bytes of the name `out` stands for.
  piece_count: Size = 0,
  catalog: Catalog = Catalog(),
  path: Path,
  enclosing: List<Path> = [],  // The paths whose brackets are open, outermost first.
}

// Returns the identifier without its padding and its end code.
pub fn encode(name: Str) -> Text {
  claim is_legal(result)

  start = Start { size: format.prefix.size, piece_count: 0 }
  var encoder = Encoder { out: format.prefix, path: Path { start } }, input = scan.new(name)
  while input.peek_byte() is some(byte) {
    decreases input.remaining()

    if format.mark_starts.has(byte) {
      encoder.add_mark(eat_mark(edit input))
    } else {
      encoder.add_word(input.eat_until_one_of(format.mark_starts))
    }
  }

  encoder.out
}

fn eat_mark(edit input: scan.Scanner) -> Mark {
  claim input.remaining() < (old input).remaining()

  for mark in Mark.all {
    if input.eat(mark.spelling) { return mark }
  }

  panic("each of mark_starts is a mark by itself")
}

fn Encoder.add_word(edit self, word: Str) {
  from word
  require not word.is_empty()
  claim if is_legal(old @out) { is_legal(@out) }

  start = @here()
  words.write(edit @out, word)
  @covered += word.size
  text = @catalog.id_of(:word(word), @piece_count)
  @end_piece(start, text)
  if @path.text is none {
    @path.text = text
  } else {
    @end_piece(@path.start, @extend_path(text, none))
  }
}

fn Encoder.add_mark(edit self, mark: Mark) {
  claim if is_legal(old @out) { is_legal(@out) }

  @out.push(mark.code)
  @covered += mark.spelling.size
  match mark {
    :dot => _ = @extend_path(none, mark)
    :open => {
      _ = @extend_path(none, mark)
      @enclosing.push(@path)
      @start_path()
    }
    :comma | :spaced_comma => {
      if @end_argument(mark) is not none { @enclosing.push(@path) }
      @start_path()
    }
    :close => if @end_argument(mark) is some(text) {
      @end_piece(@path.start, text)
    } else {
      @start_path()
    }
  }
}

// Goes back to the enclosing path, and returns its text with this argument and its mark added.
// Returns none if no bracket is open.
fn Encoder.end_argument(edit self, mark: Mark) -> Id? {
  outer = try @enclosing.pop()
  argument = replace(edit @path, outer)
  @extend_path(argument.text, mark)
}

fn Encoder.start_path(edit self) { @path = Path { start: @here() } }

fn Encoder.extend_path(edit self, part: Id?, mark: Mark?) -> Id {
  text = @catalog.id_of(:joined(Joined { path: @path.text, part, mark }), @piece_count)
  @path.text = text
  text
}

fn Encoder.here(self) -> Start { Start { size: @out.size, piece_count: @piece_count } }

// Numbers the piece that was just spelled out, or else swaps it for a reference.
fn Encoder.end_piece(edit self, start: Start, text: Id) {
  number = @catalog.first_number(text)
  if number < @piece_count and try_reference(edit @out, start.size, number, @covered) {
    // The pieces inside it give up their numbers. They're repeats too, so nothing refers to them.
    @piece_count = start.piece_count
  } else {
    @piece_count += 1
  }
}

// Returns whether it swapped all that follows `start` for a reference.
fn try_reference(edit out: Text, start: Size, number: Size, covered: Size) -> Bool {
  claim if result { out.size < old out.size } else { out == old out }
  claim if is_legal(old out) and start > 0 { is_legal(out) }

  new_size = start + 1 + numerals.size(number)
  if new_size >= out.size or covered > new_size * format.max_growth { return false }
  out.truncate(start)
  out.push(format.reference_code)
  numerals.write(edit out, number)
  true
}
