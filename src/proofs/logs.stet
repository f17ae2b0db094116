part of logs

// Bytes where no identifier starts are kept.
pub proof fn has_no_start(log: [u8], start: Int, end: Int) {
  require 0 <= start <= end <= log.size
  require every at in start..end {
    not (can_start_identifier(log, at) and has_prefix_at(log, at))
  }

  decreases end - start
  claim readable(log, start) == log[start..end] + readable(log, end)

  if start < end { has_no_start(log, start + 1, end) }
}

pub proof fn stays_utf8(log: [u8], at: Int) {
  require is_utf8(log), log.is_boundary(at)
  decreases log.size - at
  claim is_utf8(readable(log, at))

  if at == log.size { return }
  end = word_end(log, at)
  if can_start_identifier(log, at) and nonempty_name_spec(log, at, end) is some(name) {
    stays_utf8(log, end)
  } else {
    next = at + utf8_width(log[at])
    has_no_start(log, at + 1, next)
    stays_utf8(log, next)
    utf8_join(log[at..next], readable(log, next))
  }
}

// What comes before a byte that isn't part of a word is read as if it were the whole log.
pub proof fn ignores_after(log: [u8], cut: Int, at: Int) {
  require 0 <= at <= cut < log.size, not is_word_byte(log[cut])
  decreases cut - at

  spec before = log[..cut]
  claim readable(log, at) == readable(before, at) + readable(log, cut)

  if at == cut { return }
  end = word_end(log, at)

  // Only the bytes up to `at` decide this.
  prove can_start_identifier(log, at) == can_start_identifier(before, at)
  ignores_after(log, cut, at + 1)
  if end > at { ignores_after(log, cut, end) }
}

// So is what comes after a place where a word can start, unless that's inside a terminal code.
pub proof fn ignores_before(log: [u8], cut: Int, at: Int) {
  require 0 <= cut <= at <= log.size, can_start_word(log, cut)
  require not cuts_terminal_code(log, cut)
  decreases log.size - at

  spec after = log[cut..]
  claim readable(log, at) == readable(after, at - cut)

  if at == log.size { return }
  end = word_end(log, at)
  prove can_start_identifier(log, at) == can_start_identifier(after, at - cut)
  ignores_before(log, cut, at + 1)
  if end > at { ignores_before(log, cut, end) }
}

pub proof fn keeps_controls(log: [u8], at: Int) {
  require 0 <= at <= log.size
  decreases log.size - at
  claim readable(log, at).filter(byte => byte < ' ') == log[at..].filter(byte => byte < ' ')

  if at == log.size { return }
  end = word_end(log, at)
  if can_start_identifier(log, at) and nonempty_name_spec(log, at, end) is some(name) {
    keeps_controls(log, end)
    prove display.shown(name).filter(byte => byte < ' ') == []
    prove log[at..end].filter(byte => byte < ' ') == []
    prove log[at..] == log[at..end] + log[end..]
  } else {
    keeps_controls(log, at + 1)
  }
}
