part of mangler

proof fn has_no_start(log: [u8], start: Int, end: Int) {
  require 0 <= start <= end <= log.size
  require every at in start..end {
    not (can_start_identifier(log, at) and appears_at(log, format.prefix, at))
  }

  decreases end - start
  claim readable(log, start) == log[start..end] + readable(log, end)

  if start < end { has_no_start(log, start + 1, end) }
}

proof fn stays_utf8(log: [u8], at: Int) {
  require is_utf8(log), log.is_boundary(at)
  decreases log.size - at
  claim is_utf8(readable(log, at))

  if at == log.size { return }
  end = word_end(log, at)
  if can_start_identifier(log, at) and name_in(log, at, end) is some(name) {
    stays_utf8(log, end)
    utf8_join(logs.shown(name), readable(log, end))
  } else {
    utf8_chars_cut(log, at)
    utf8_rest(log[at..])
    next = at + utf8_width(log[at])
    prove log.is_boundary(next)
    has_no_start(log, at + 1, next)
    stays_utf8(log, next)
    utf8_part(log, at, next)
    utf8_join(log[at..next], readable(log, next))
  }
}
