// Why the encoder's codes are valid, and mean the name.
//
// A swap takes back codes and their pieces' numbers, so the catalog could be left with a number
// that a decoder never gives. But a text is newer than its parts, so if a piece is a repeat,
// nothing has been added to the catalog since it began. The swap then goes back to a state that was
// valid.

part of encoder

// The codes that had been written at some moment, and what the catalog held then.
spec data Progress { form: Form, codes: List<Code>, entries: List<Entry> }

// The codes are valid, and each piece in the catalog has the number that a decoder gives it.
spec fn Progress.is_valid(self) -> Bool {
  meaning(@codes).is_valid and every entry in @entries {
    if entry.is_piece {
      meaning(@codes).pieces.get(entry.number) == Piece { text: entry.text, is_word: entry.is_word }
    }
  }
}

spec fn Start.meaning(self) -> Meaning { meaning(@progress.codes) }

spec fn Start.starts_path(self) -> Bool { @meaning().path_start == @meaning().name.size }

// Nothing from before this start has been taken back, so the encoder can return to it.
spec fn Start.is_before(self, now: Progress) -> Bool {
  @progress.is_valid()
    and @progress.form == now.form
    and @size == format.prefix(now.form).size + spelled(@progress.codes, now.form).size
    and @piece_count == @meaning().pieces.size
    and spelled(@progress.codes, now.form).is_prefix_of(spelled(now.codes, now.form))
    and @progress.entries.is_prefix_of(now.entries)
}

// The name since this path's start is its text, and then `part` and `mark`.
spec fn Path.reaches(self, now: Progress, part: Id?, mark: Mark?) -> Bool {
  joined = Joined { path: @text, part, mark }
  newest = now.entries.size - 1
  @start.is_before(now)
    and @start.starts_path()
    and meaning(now.codes).name == @start.meaning().name + joined.text(now.entries)
    and catalog.has_parts_below(:joined(joined), now.entries.size)
    and (@text is none or catalog.text_of(now.entries, @text).size > 0)
    // If the catalog has grown, then it's made from the newest id, and so can't be a repeat.
    and (now.entries == @start.progress.entries
      or not catalog.has_parts_below(:joined(joined), newest))
}

// Each of these paths reaches the start of the next, and the last reaches `inner`.
spec fn encloses(paths: [Path], inner: Progress) -> Bool {
  open = meaning(inner.codes).enclosing
  path = paths.last() else return open.is_empty()
  before = path.start.meaning()
  path.reaches(inner, none, none)
    and open == before.enclosing + [before.path_start]
    and encloses(paths[..paths.size - 1], path.start.progress)
}

spec fn Encoder.progress(self) -> Progress {
  Progress { form: @form, codes: @codes, entries: @catalog.entries }
}

spec fn Encoder.meaning(self) -> Meaning { meaning(@codes) }

spec fn Encoder.is_written(self) -> Bool {
  @progress().is_valid()
    and is_legal(@out, @form)
    and @out == format.prefix(@form).bytes + spelled(@codes, @form)
    and @covered == @meaning().name.size
    and @covered <= @out.size * format.max_growth
}

// `text` is the piece since `start`. If it's a repeat, then so is everything in it.
spec fn Encoder.is_piece(self, start: Start, text: Id) -> Bool {
  entry = @catalog.entries.get(Int(text)) else return false
  entry.is_piece
    and @meaning().name == start.meaning().name + entry.text
    and (entry.number >= @piece_count or @catalog.entries == start.progress.entries)
}

// A piece that began at `start` has just ended, and a decoder would have `count` pieces. But if it
// ends a longer path, then that path is one more.
spec fn Encoder.has_just_ended(self, start: Start, count: Int) -> Bool {
  now = @meaning()
  path = Piece { text: codes.part(now.name, now.path_start, now.name.size), is_word: false }
  start.is_before(@progress())
    and now.path_start == start.meaning().path_start
    and now.enclosing == start.meaning().enclosing
    and if start.starts_path() {
      now.pieces.size == count
    } else {
      now.pieces.size == count + 1 and now.pieces.last() == path
    }
}

// This holds between one word or mark and the next.
spec fn Encoder.is_valid(self) -> Bool {
  @is_written()
    and @has_just_ended(@path.start, @piece_count)
    and @path.reaches(@progress(), none, none)
    and encloses(@enclosing, @path.start.progress)
}
