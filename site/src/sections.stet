// The names of a cemetery's sections.
import unicode
import ./phrases { capitalized, has_digit, words_of }
import ./places { row_label }

pub const most_words = 3

// Spells a name one way, whatever its case. It's "" if the text doesn't settle on a section.
pub fn name_of(written: Str) -> Text {
  if written.has('?') { return "" }
  words_of(written).filter(word => word != "section").map(word => spelled(word)).join(" ")
}

fn spelled(word: Str) -> Text {
  is_numeral = has_digit(word) or word.chars.all(c => c is 'i' | 'v' | 'x')
  if is_numeral { row_label(word) } else { capitalized(word) }
}

const section_words: List<Text> = ["Section", "Sections", "Sec", "Sect"]

// Every section that the text may name, which is any run of up to three words in one clause. A
// number or a letter could be a plot or a row, so it needs a word such as "Section" beside it.
pub fn named_in(text: Str) -> List<Text> {
  var names = List<Text>()
  for clause in unicode.split_where(text.replace("?", " "), phrases.is_break) {
    found = words_of(clause).map(word => spelled(word))
    for at, word in found {
      is_short = word.char_count() <= 2 or has_digit(word)
      is_marked = [at - 1, at + 1].any(beside => section_words.has(found.get(beside) else ""))
      if is_marked or not is_short { names.push(word) }
      for end in at + 2..=min(at + most_words, found.size) { names.push(found[at..end].join(" ")) }
    }
  }

  names
}

// Each section of a cell such as "Old & New" or "1/2". There are none in any other.
pub fn listed_in(cell: Str) -> List<Text> {
  joined = unicode.lower(cell).replace(" and ", "&").replace(" or ", "&")
  parts = unicode.split_where(joined, c => c is '&' | '+' | '/' | ',')
  if parts.size > 1 { parts.map(part => name_of(part)) } else { [] }
}
