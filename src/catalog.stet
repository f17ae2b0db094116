// Recognizes the pieces of a name that have been seen before.
//
// A longer text is known by the ids of its two halves, so a lookup never rereads a piece, and the
// time for a name is linear however deeply it's nested.

import ./format { Mark }

// Stands for a text. Two texts that are put together in the same way have the same id.
pub type Id = distinct Int

type Shape = word(Str) | mark(Mark) | joined(Id, Id)

// An Id is a position in this map. The value is the number of the first piece with that text.
pub type Catalog { first_numbers: Map<Shape, Size?> = Map() }

pub fn Catalog.new() -> Catalog { Catalog {} }

pub fn Catalog.word(edit self, word: Str) -> Id {
  from word

  @id_of(:word(word))
}

pub fn Catalog.mark(edit self, mark: Mark) -> Id { @id_of(:mark(mark)) }

// Returns the id of two texts side by side. None stands for the empty text.
pub fn Catalog.join(edit self, left: Id?, right: Id) -> Id {
  if left is some(id) { @id_of(:joined(id, right)) } else { right }
}

// Returns the number of the first piece with this text. If there's none yet, this piece is it.
pub fn Catalog.earlier_piece(edit self, text: Id, number: Size) -> Size? {
  edit first = @first_numbers.value_at(Int(text))
  if first is not none { return first }
  first = number
  none
}

fn Catalog.id_of(edit self, shape: Shape) -> Id {
  from shape

  Id(@first_numbers.position_or_insert(shape, none))
}
