// The parts of the format that the encoder and the decoder both have to know.
//
// A *path* is a whole name or one of its type arguments. A *piece* is a word, or a path from its
// start to the end of a later word or closing bracket. Each piece that's spelled out gets the next
// number when it ends, so `a.B<C>` numbers `a`, `B`, `a.B`, `C` and `a.B<C>` from 0 to 4. A
// reference stands for the piece with its number, and gets no number of its own.

// A cased identifier has letters of both cases, which have to be kept. A caseless one is written
// with no capitals, and means the same whatever the target does to its case.
pub type Form = cased | caseless

// Each is long enough that a word in a log is unlikely to be a valid identifier by chance. They
// differ even when case is ignored, so a target never confuses the two forms.
pub table prefix(form: Form) -> Str {
  :cased    => "Mg_"
  :caseless => "mgq_"
}

// A reference is this code and a numeral.
pub fn reference_code(form: Form) -> Ascii { in_form('R', form) }

// This goes before the end code, as many times as it takes to avoid the reserved words.
pub fn padding_code(form: Form) -> Ascii { in_form('X', form) }

// Only the end of an identifier has this code, so one that's cut short is never valid.
pub fn end_code(form: Form) -> Ascii { in_form('E', form) }

pub fn mark_code(mark: Mark, form: Form) -> Ascii { in_form(mark.code, form) }

fn in_form(code: Ascii, form: Form) -> Ascii {
  if form == :caseless { code.lower_ascii() } else { code }
}

// Returns the form whose prefix starts the text. The caseless form's may be in any case.
pub fn form_of(text: [u8]) -> Form? {
  claim (result is not none) == has_prefix_at(text, 0)

  if text.starts_with(prefix(:cased)) { return :cased }
  if text.starts_with_no_case_ascii(prefix(:caseless)) { :caseless } else { none }
}

pub spec fn has_prefix_at(text: [u8], at: Int) -> Bool {
  appears_at(text, "Mg_", at)
    or (0 <= at <= text.size - 4
      and text[at] is 'm' | 'M'
      and text[at + 1] is 'g' | 'G'
      and text[at + 2] is 'q' | 'Q'
      and text[at + 3] == '_')
}

// References can nest, so a line of them could stand for more text than any machine holds. To rule
// that out, a name is never more than this many times as long as its identifier. It's no limit on
// names, since the encoder spells a piece out again where a reference would break this.
pub const max_growth = 100

// The punctuation between a name's words. A mark comes before any other that's a prefix of it.
pub table Mark | spelling: Str | code: Ascii {
  dot          | "."           | 'D'
  open         | "<"           | 'L'
  close        | ">"           | 'G'
  spaced_comma | ", "          | 'C'
  comma        | ","           | 'K'
}

pub const mark_starts = ascii_set(".<>,")

// What every target accepts. C++ and GLSL reserve identifiers with two underscores in a row.
pub spec fn is_legal(text: [u8], form: Form) -> Bool {
  text.size > 0
    and text[0] is 'a'..='z' | 'A'..='Z'
    and (every byte in text { byte is 'a'..='z' | 'A'..='Z' | '0'..='9' | '_' })
    and (every at in 1..text.size { text[at - 1] != '_' or text[at] != '_' })
    and (form == :cased or every byte in text { byte is not 'A'..='Z' })
}
