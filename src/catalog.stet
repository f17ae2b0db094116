// Recognizes the pieces of a name that have been seen before.
//
// A longer text is known by the ids of its parts, so a lookup never rereads a piece, and the time
// for a name is linear however deeply it's nested.

import ./format { Mark }

// Stands for a text. Two texts that are put together in the same way have the same id.
// It's a position in a map, so it has the range of a Size, whose largest value is 2^56.
pub type Id = distinct Int where 0 <= it <= 1 << 56

// How a text is put together.
pub type Shape = word(Str) | joined(Joined)

// A path so far, then a word or a type argument, and then a mark. Any of them may be missing.
pub data Joined { path: Id?, part: Id?, mark: Mark? }

// An Id is a position in this map. The value is how many pieces came before the text was first
// seen.
pub type Catalog {
  first_numbers: Map<Shape, Size> = Map(),
  pub readonly entries: ProofOnly<List<Entry>> = proof_only([]),
}
  claim @entries.size == @first_numbers.size
  claim every at, pair in @first_numbers.entry_list() {
    has_parts_below(pair.key, at) and @entries[at] == entry_for(@entries, pair.key, pair.value)
  }

pub fn Catalog.new() -> Catalog { Catalog {} }

// Returns the id of a text that has just ended, after `piece_count` pieces.
pub fn Catalog.id_of(edit self, shape: Shape, piece_count: Size) -> Id {
  from shape
  proved require has_parts_below(shape, @entries.size)

  // It's a new entry, or else an old one that has the same text and is newer than its parts.
  claim if Int(result) < old @entries.size {
    entry = @entries[Int(result)]
    @entries == old @entries
      and entry == entry_for(@entries, shape, entry.number)
      and has_parts_below(shape, Int(result))
  } else {
    Int(result) == old @entries.size
      and @entries == old @entries + [entry_for(old @entries, shape, piece_count)]
  }

  position = @first_numbers.position_or_insert(shape, piece_count)
  @entries = proof_only(
    if position < @entries.size {
      @entries
    } else {
      @entries + [entry_for(@entries, shape, piece_count)]
    }
  )
  Id(position)
}

// Returns the number of the first piece with this text.
pub fn Catalog.first_number(self, piece: Id) -> Size {
  proved require Int(piece) < @entries.size
  claim result == @entries[Int(piece)].number

  @first_numbers.value_at(Int(piece))
}

// The rest of this file is only for the proofs.

// What an id stands for.
pub spec data Entry { text: List<u8>, is_word: Bool, is_piece: Bool, number: Int }

pub spec fn entry_for(entries: [Entry], shape: Shape, number: Int) -> Entry {
  match shape {
    :word(word) => Entry { text: word.bytes, is_word: true, is_piece: true, number }
    :joined(joined) => {
      is_piece = joined.mark is none or joined.mark == :close
      Entry { text: joined.text(entries), is_word: false, is_piece, number }
    }
  }
}

pub spec fn Joined.text(self, entries: [Entry]) -> [u8] {
  text_of(entries, @path)
    + text_of(entries, @part)
    + if @mark is some(mark) { mark.spelling.bytes } else { [] }
}

pub spec fn text_of(entries: [Entry], id: Id?) -> [u8] {
  if id is some(known) and Int(known) < entries.size { entries[Int(known)].text } else { [] }
}

pub spec fn has_parts_below(shape: Shape, limit: Int) -> Bool {
  if shape is :joined(joined) {
    is_below(joined.path, limit) and is_below(joined.part, limit)
  } else {
    true
  }
}

pub spec fn is_below(id: Id?, limit: Int) -> Bool {
  if id is some(known) { Int(known) < limit } else { true }
}
