// The parts of the format that the encoder and the decoder both have to know.

// It's long enough that a word in a log won't be a valid identifier by chance.
pub const prefix = "Mg_"

// Only the end of an identifier has this code, so one that's cut short is never valid.
pub const end_code: Ascii = 'E'

// The punctuation between a name's words. A mark comes before any other that's a prefix of it.
pub table Mark | spelling: Str | code: Ascii {
  dot          | "."           | 'D'
  open         | "<"           | 'L'
  close        | ">"           | 'G'
  spaced_comma | ", "          | 'C'
  comma        | ","           | 'K'
}

pub const mark_starts = ascii_set(".<>,")
