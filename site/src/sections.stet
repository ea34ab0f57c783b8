// The names of a cemetery's sections.
import ./phrases { capitalized, has_digit, row_label, words_of }

// Spells a name one way, whatever its case. It's "" if the text doesn't settle on a section.
pub fn name_of(written: Str) -> Text {
  if written.has('?') { return "" }
  words_of(written).filter(word => word != "section").map(word => spelled(word)).join(" ")
}

fn spelled(word: Str) -> Text {
  is_numeral = has_digit(word) or word.chars.all(c => c is 'i' | 'v' | 'x')
  if is_numeral { row_label(word) } else { capitalized(word) }
}
