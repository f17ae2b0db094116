// Recognizes the pieces of a name that have been seen before.
//
// A longer text is known by the ids of its parts, so a lookup never rereads a piece, and the time
// for a name is linear however deeply it's nested.

import ./format { Mark }

// Stands for a text. Two texts that are put together in the same way have the same id.
pub type Id = distinct Int where 0 <= it <= 1 << 56

// How a text is put together.
pub type Shape = word(Str) | joined(Joined)

// A path so far, then a word or a type argument, and then a mark. Any of them may be missing.
pub data Joined { path: Id?, part: Id?, mark: Mark? }

// An Id is a position in this map. The value is how many pieces came before the text was first
// seen.
pub type Catalog { first_numbers: Map<Shape, Size> = Map() }

pub fn Catalog.new() -> Catalog { Catalog {} }

// Returns the id of a text that has just ended, after `piece_count` pieces.
pub fn Catalog.id_of(edit self, shape: Shape, piece_count: Size) -> Id {
  from shape

  Id(@first_numbers.position_or_insert(shape, piece_count))
}

// Returns the number of the first piece with this text.
pub fn Catalog.first_number(self, piece: Id) -> Size { @first_numbers.value_at(Int(piece)) }
