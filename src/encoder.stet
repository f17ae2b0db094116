// Turns a name into an identifier.
//
// Each piece is spelled out first. When it ends and turns out to be a repeat, its spelling is
// swapped for a reference if that's shorter. So what's compared is the real length of each.

part proofs/encoder

import scan
import ./catalog { Catalog, Entry, Id, Joined }
import ./codes { Code, Meaning, Piece, Script, meaning, spelled }
import ./format { Form, Mark, is_legal }
import ./numerals
import ./words

// How much had been written, and how many pieces had been numbered, when a piece began.
type Start { size: Size, piece_count: Size, progress: ProofOnly<Progress> } where size > 0

// A path that's being written. Its text so far is none until it has any.
type Path { start: Start, text: Id? = none }

type Encoder {
  form: Form,
  out: Text,
  covered: Size = 0,  // How many bytes of the name `out` stands for.
  piece_count: Size = 0,
  catalog: Catalog = Catalog(),
  path: Path,
  enclosing: List<Path> = [],  // The paths whose brackets are open, outermost first.
  codes: ProofOnly<List<Code>> = proof_only([]),  // What `out` spells.
}

// Returns the identifier without its padding and its end code.
pub fn encode(name: Str, form: Form) -> Text {
  claim is_legal(result, form)
  claim codes.stands_for(result, name, form)
  claim result.size <= format.prefix(form).size + codes.full_size(name, form)
  claim never panics

  start = Start {
    size: format.prefix(form).size,
    piece_count: 0,
    progress: proof_only(Progress { form, codes: [], entries: [] }),
  }

  var encoder = Encoder { form, out: format.prefix(form), path: Path { start } }
  var input = scan.new(name)
  while input.peek_byte() is some(byte) {
    invariant encoder.is_valid() and encoder.meaning().name + input.rest.bytes == name.bytes
    invariant encoder.out.size + codes.full_size(input.rest, form)
      <= format.prefix(form).size + codes.full_size(name, form)
    invariant input.rest.is_empty()
      or format.mark_starts.has(input.rest[0])
      or encoder.meaning().can_start_word()
    decreases input.remaining()

    if format.mark_starts.has(byte) {
      encoder.add_mark(eat_mark(edit input))
    } else {
      encoder.add_word(input.eat_until_one_of(format.mark_starts))
    }
  }

  prove Script { codes: encoder.codes }.stands_for(encoder.out, name, form)
  encoder.out
}

fn eat_mark(edit input: scan.Scanner) -> Mark {
  proved require input.rest.size > 0 and format.mark_starts.has(input.rest[0])
  claim input.remaining() < (old input).remaining()
  claim old input.rest == result.spelling + input.rest
  claim (result == :spaced_comma) == (old input.rest).starts_with(", ")
  claim never panics

  for mark in Mark.all {
    if input.eat(mark.spelling) { return mark }
  }

  panic("each of mark_starts is a mark by itself")
}

fn Encoder.add_word(edit self, word: Str) {
  from word
  require not word.is_empty()
  proved require @is_valid() and codes.is_word(word) and @covered + word.size <= Size.max_items()
  proved require @meaning().can_start_word()
  claim @is_valid() and @meaning().name == (old self).meaning().name + word.bytes
  claim @out.size <= old @out.size + words.spelling(word, @form).size
  claim never panics

  start = @here()
  words.write(edit @out, word, @form)
  @covered += word.size
  @codes = proof_only(@codes + [:word(copy word)])
  prove @meaning() == (old self).meaning().with_word(word)
  prove @is_written()
  text = @catalog.id_of(:word(word), @piece_count)
  prove @is_written()
  @end_piece(start, text)
  prove @path.reaches(@progress(), text, none)
  if @path.text is none {
    @path.text = text
  } else {
    @end_piece(@path.start, @extend_path(text, none))
  }
}

fn Encoder.add_mark(edit self, mark: Mark) {
  proved require @is_valid() and @covered + mark.spelling.size <= Size.max_items()
  claim @is_valid() and @meaning().name == (old self).meaning().name + mark.spelling.bytes
  claim @meaning().can_start_word()
  claim @out.size <= old @out.size + 1
  claim never panics

  @out.push(format.mark_code(mark, @form))
  @covered += mark.spelling.size
  @codes = proof_only(@codes + [:mark(mark)])
  prove @meaning() == (old self).meaning().with_mark(mark)
  prove @is_written()
  prove @path.reaches(@progress(), none, mark)
  match mark {
    :dot => _ = @extend_path(none, mark)
    :open => {
      _ = @extend_path(none, mark)
      @enclosing.push(@path)
      @start_path()
    }
    :comma | :spaced_comma => {
      if @end_argument(mark) is not none { @enclosing.push(@path) }
      @start_path()
    }
    :close => if @end_argument(mark) is some(text) {
      @end_piece(@path.start, text)
    } else {
      @start_path()
    }
  }
}

// Goes back to the enclosing path, and returns its text with this argument and its mark added.
// Returns none if no bracket is open.
inline fn Encoder.end_argument(edit self, mark: Mark) -> Id? {
  outer = try @enclosing.pop()
  argument = replace(edit @path, outer)
  @extend_path(argument.text, mark)
}

fn Encoder.start_path(edit self) { @path = Path { start: @here() } }

fn Encoder.extend_path(edit self, part: Id?, mark: Mark?) -> Id {
  spec is_piece = mark is none or mark == :close
  proved require @is_written() and @path.reaches(@progress(), part, mark)
  proved require mark is not none or @path.text is not none
  proved require if is_piece {
    @meaning().pieces.get(@piece_count) == Piece {
      text: Joined { path: @path.text, part, mark }.text(@catalog.entries),
      is_word: false,
    }
  }

  claim identical(self, Encoder {
    ..old self,
    catalog: @catalog,
    path: Path { start: old @path.start, text: result },
  })

  claim @is_written() and @path.reaches(@progress(), none, none)
  claim if is_piece {
    @is_piece(@path.start, result) and not @catalog.entries[Int(result)].is_word
  }

  text = @catalog.id_of(:joined(Joined { path: @path.text, part, mark }), @piece_count)
  @path.text = text
  text
}

fn Encoder.here(self) -> Start {
  Start { size: @out.size, piece_count: @piece_count, progress: proof_only(@progress()) }
}

// Numbers the piece that was just spelled out, or else swaps it for a reference.
fn Encoder.end_piece(edit self, start: Start, text: Id) {
  proved require @is_written()
    and @is_piece(start, text)
    and @has_just_ended(start, @piece_count + 1)
  proved require @catalog.entries[Int(text)].is_word or start.starts_path()
  proved require start.meaning().can_start_word()
  claim @is_written()
    and @has_just_ended(start, @piece_count)
    and @meaning().name == (old self).meaning().name
  claim identical(@path, old @path)
    and identical(@enclosing, old @enclosing)
    and @catalog.entries == old @catalog.entries
  claim @out == old @out or @out.size < old @out.size
  claim never panics

  number = @catalog.first_number(text)
  if number < @piece_count and try_reference(edit @out, start.size, number, @covered, @form) {
    // The pieces inside it give up their numbers. They're repeats too, so nothing refers to them.
    @piece_count = start.piece_count
    @codes = proof_only(start.progress.codes + [:reference(number)])
    prove @meaning() == start.meaning().with_text(@catalog.entries[Int(text)].text)
  } else {
    @piece_count += 1
  }
}

// Returns whether it swapped all that follows `start` for a reference.
fn try_reference(edit out: Text, start: Size, number: Size, covered: Size, form: Form) -> Bool {
  spec swapped = (old out).bytes[..start] + codes.spelling(:reference(number), form)
  proved require start <= out.size and is_legal(out, form)
  claim if result { out.size < old out.size } else { out == old out }
  claim result == (swapped.size < old out.size and covered <= 100 * swapped.size)
  claim if result { out == swapped }
  claim if is_legal(old out, form) and start > 0 { is_legal(out, form) }

  new_size = start + 1 + numerals.size(number, form)
  if new_size >= out.size or covered > new_size * format.max_growth { return false }
  out.truncate(start)
  out.push(format.reference_code(form))
  numerals.write(edit out, number, form)
  true
}
