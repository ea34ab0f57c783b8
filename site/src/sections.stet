// The names of a cemetery's sections.
import unicode
import ./phrases { capitalized, has_digit, row_label, words_of }

// Spells a name one way, whatever its case. It's "" if the text doesn't settle on a section.
pub fn name_of(written: Str) -> Text {
  if written.has('?') { return "" }
  words_of(written).filter(word => word != "section").map(word => spelled(word)).join(" ")
}

fn spelled(word: Str) -> Text {
  is_numeral = has_digit(word) or word.chars.all(c => c is 'i' | 'v' | 'x')
  if is_numeral { row_label(word) } else { capitalized(word) }
}

const section_words: List<Text> = ["section", "sections", "sec", "sect"]

// Whether one cell or clause of the text has this section's name. A number or a letter could be a
// plot or a row, so it needs a word such as "Section" beside it.
pub fn is_named_in(text: Str, section: Str) -> Bool {
  name = words_of(section)
  is_short = name is [only] and (only.char_count() <= 2 or has_digit(only))
  unicode.split_where(text, phrases.is_break).any(clause => {
    found = unicode
      .split_where(clause, c => c is '&' | '+' | '?')
      .flat_map(part => words_of(part))
      .map(word => unicode.lower(row_label(word)))
    for at in 0..=found.size - name.size {
      beside = [found.get(at - 1) else "", found.get(at + name.size) else ""]
      is_marked = beside.any(word => section_words.has(word))
      if found[at..at + name.size] == name and (is_marked or not is_short) { return true }
    }

    false
  })
}

// Spells out a cell such as "Old & New" or "1/2", so that it names each. It's "" for any other.
pub fn each_of(cell: Str) -> Text {
  joined = unicode.lower(cell).replace(" and ", "&").replace(" or ", "&")
  parts = unicode.split_where(joined, c => c is '&' | '+' | '/' | ',')
  if parts.size > 1 { parts.map(part => "Section {part}").join(", ") } else { "" }
}
