// The names of a cemetery's sections, and whether the two lists agree on them.
import unicode
import ./entries { Entry }
import ./phrases { capitalized, has_digit, words_of }
import ./places { row_label }
import ./reading { Source, Stray }

pub const most_words = 3

// Spells a name one way, whatever its case. It's "" if the text doesn't settle on a section.
pub fn name_of(written: Str) -> Text {
  if written.has('?') { return "" }
  words_of(written).filter(word => word != "section").map(word => spelled(word)).join(" ")
}

fn spelled(word: Str) -> Text {
  is_numeral = has_digit(word) or word.chars.all(c => c is 'i' | 'v' | 'x')
  if is_numeral { row_label(word) } else { capitalized(word) }
}

const section_words: List<Text> = ["Section", "Sections", "Sec", "Sect"]

// Every section that the text may name, which is any run of up to three words in one clause. A
// number or a letter could be a plot or a row, so it needs a word such as "Section" beside it.
pub fn named_in(text: Str) -> List<Text> {
  var names = List<Text>()
  for clause in unicode.split_where(text.replace("?", " "), phrases.is_break) {
    found = words_of(clause).map(word => spelled(word))
    for at, word in found {
      is_short = word.char_count() <= 2 or has_digit(word)
      is_marked = [at - 1, at + 1].any(beside => section_words.has(found.get(beside) else ""))
      if is_marked or not is_short { names.push(word) }
      for end in at + 2..=min(at + most_words, found.size) { names.push(found[at..end].join(" ")) }
    }
  }

  names
}

// Each section of a cell such as "Old & New" or "1/2". There are none in any other.
pub fn listed_in(cell: Str) -> List<Text> {
  joined = unicode.lower(cell).replace(" and ", "&").replace(" or ", "&")
  parts = unicode.split_where(joined, c => c is '&' | '+' | '/' | ',')
  if parts.size > 1 { parts.map(part => name_of(part)) } else { [] }
}

// Nothing matches across sections, so these say where the notes' aren't the register's.
pub fn warnings(register: [Entry], walk: [Entry], strays: [Stray]) -> List<Text> {
  registered = sections_in(register, strays, :register)
  var found = sections_in(walk, strays, :walk)
    .filter(section => not registered.has(section))
    .map(
      section => "The register has no section {section}, so nothing that's noted there can match."
    )
  loose = walk.filter(entry => entry.place.row.section == "")
  if loose.first() is some(first) and not registered.is_empty() {
    found.push(
      "The notes give no section for {loose.size.with_noun("line", "lines")}, starting at line {first.line_number}, "
        + "though the register has sections. Put a heading such as “Section Old” above each section's rows."
    )
  }

  found
}

fn sections_in(list: [Entry], strays: [Stray], source: Source) -> Set<Text> {
  unplaced = strays.filter(stray => stray.source == source).map(stray => stray.section)
  Set.of(list.map(entry => entry.place.row.section) + unplaced).filter(section => section != "")
}
