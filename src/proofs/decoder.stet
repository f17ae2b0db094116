part of decoder

// Every position that the decoder keeps is between two of the name's characters.
spec fn Decoder.is_in_bounds(self) -> Bool {
  name = @name.bytes
  name.is_boundary(@path_start)
    and (every start in @enclosing { name.is_boundary(start) })
    and every piece in @pieces {
      piece.start <= piece.end and name.is_boundary(piece.start) and name.is_boundary(piece.end)
    }
}

spec fn Decoder.meaning(self) -> Meaning {
  Meaning {
    is_valid: true,
    name: @name.bytes,
    pieces: texts(@pieces, @name),
    path_start: @path_start,
    enclosing: @enclosing.map(start => Int(start)),
  }
}

spec fn texts(pieces: [Piece], name: [u8]) -> [codes.Piece] {
  pieces.map(piece => codes.Piece {
    text: codes.part(name, piece.start, piece.end),
    is_word: piece.is_word,
  })
}

// The first `count` codes mean `so_far`, and `rest` is what follows them in the identifier.
spec fn has_read(
  all: [Code],
  count: Int,
  identifier: [u8],
  form: Form,
  rest: [u8],
  so_far: Meaning,
) -> Bool {
  0 <= count <= all.size
    and so_far == meaning(all[..count])
    and identifier == format.prefix(form).bytes + codes.spelled(all[..count], form) + rest
}

// What comes next is the end, or else a code that the decoder accepts.
spec fn can_go_on(
  all: [Code],
  count: Int,
  identifier: [u8],
  form: Form,
  rest: [u8],
  so_far: Meaning,
) -> Bool {
  byte = rest.first() else return false
  is_end = byte == format.padding_code(form) or byte == format.end_code(form)
  code = all.get(count) else return is_end and so_far == meaning(all)
  next = so_far.followed_by(code)
  not is_end
    and rest.starts_with(codes.spelling(code, form))
    and next.is_valid
    and next.name.size <= identifier.size * format.max_growth
    and has_read(all, count + 1, identifier, form, rest[codes.spelling(code, form).size..], next)
}

proof fn goes_on(
  all: [Code],
  count: Int,
  identifier: [u8],
  form: Form,
  rest: [u8],
  so_far: Meaning,
) {
  require codes.is_written_in(all, identifier, form),
    has_read(all, count, identifier, form, rest, so_far)
  claim can_go_on(all, count, identifier, form, rest, so_far)

  if count < all.size {
    starts_are_valid(all, count + 1)
    spelling_splits(all, count + 1, form)
  }
}

proof fn starts_are_valid(all: [Code], count: Int) {
  require 0 <= count <= all.size, meaning(all).is_valid
  claim meaning(all[..count]).is_valid and meaning(all[..count]).name.size <= meaning(all).name.size

  if count < all.size { starts_are_valid(all[..all.size - 1], count) }
}

proof fn spelling_splits(all: [Code], count: Int, form: Form) {
  require 0 <= count <= all.size
  claim codes.spelled(all, form)
    == codes.spelled(all[..count], form) + codes.spelled(all[count..], form)

  if count < all.size { spelling_splits(all[..all.size - 1], count, form) }
}
