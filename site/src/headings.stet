// Recognizes the lines that aren't anyone's entry: headings, column titles, comments and blanks.
import unicode
import ./cells { text_of }
import ./columns { Cell, Titles }
import ./date_words { to_year }
import ./dates { has_year }
import ./phrases { first_word, has_columns, is_word_separator, words_of }
import ./places { is_plot_alone, read_place, row_label }
import ./sections

// Reads "Row A", "Row A continued" or "Row A (by the wall)". A line that has a year may be
// someone's entry, so it's never passed over as a heading.
pub fn heading_row(line: Str) -> Text? {
  (first, after_first) = first_word(line.cut('(').0)
  if first != "ROW" { return none }
  rest = without_continued(after_first)
  label = words_of(rest)
  if label.size is not (1 | 2) or has_year(rest) { return none }

  // "Row A 2a (Ann Clark, 1873)" has a row and a plot, and so do the columns of "Row A,4,,".
  if label is [_, plot] and plot[0].is_digit() and (has_year(line) or has_columns(rest)) {
    return none
  }

  row_label(label.join(" "))
}

// Reads "Section Old", "Section 2 continued" or "Section North East (by the wall)".
pub fn heading_section(line: Str) -> Text? {
  (first, after_first) = first_word(line.cut('(').0)
  if first != "SECTION" or not stands_alone(line) or has_plot_and_year(line) { return none }
  rest = without_continued(after_first)
  name = sections.name_of(rest)
  found = words_of(rest)
  is_dated = found.any(word => to_year(word) is not none)
  if name != "" and found.size <= sections.most_words and not is_dated { name } else { none }
}

// "Section Old, A2, Ann Clark, 1873" is someone's entry.
pub fn has_plot_and_year(section_line: Str) -> Bool {
  found = words_of(section_line)
  has_year(section_line)
    and found.size > 2
    and found[2..].any(word => read_place(word, none) is not none)
}

// Whether a heading has the line to itself, but for "continued" or something in brackets.
pub fn stands_alone(line: Str) -> Bool {
  (before, bracketed) = line.cut('(')
  (inside, after) = (bracketed else "").cut(')')
  not has_columns(without_continued("{before}{after else inside}"))
}

pub fn is_continued(text: Str) -> Bool { words_of(text) is ["continued" | "cont"] }

fn without_continued(label: Str) -> Str {
  (trimmed, _) = unicode.split_suffix_where(label, is_word_separator)
  (before, last) = unicode.split_suffix_where(trimmed, c => not is_word_separator(c))
  if is_continued(last) { before } else { label }
}

// Returns the titles that this line of the register gives, if any. `above` are those that it's
// under. "A2, Ann Hale, Grave, Deceased" has two cells that could be titles, but it's a burial.
pub fn new_titles(line: Str, above: Titles?) -> Titles? {
  if is_comment(line) { return none }
  titles = try columns.titles_in(line)
  is_burial = match above?.cells_to_read(line) {
    some(found) => is_plot_alone(text_of(found, :plot))
      or (above?.columns.size == found.size and has_titles_only_as_remarks(found))
    none => is_plot_alone(titles.columns[0].title)
  }

  if is_burial { none } else { titles }
}

// New titles would leave a word in the plot's column, or the plot's or a name's title in one that's
// compared.
fn has_titles_only_as_remarks(found: [Cell]) -> Bool {
  not text_of(found, :plot).chars.any(unicode.is_letter) and found.all(cell => {
    titled = columns.kind_titled(cell.text)
    cell.kind is :remark | :other or not (titled == :plot or titled.is_name())
  })
}

// A blank line, a comment and a spreadsheet's column titles say nothing about any grave.
pub fn is_aside(line: Str) -> Bool {
  is_titles = words_of(line).all(word => title_words.has(word))
  (is_titles and not describes_a_grave(line)) or is_comment(line)
}

pub fn is_comment(line: Str) -> Bool { line.trim().starts_with("# ") }

// A line of only these words is skipped, in either list, since it says nothing of how to read the
// rest. They're single words, and some such as "age" and "stone" are no column that's compared.
// `columns.kind_of` is apart because it knows whole titles, by which a register's cells are read.
const title_words: List<Text> = [
  "age", "burial", "buried", "date", "death", "deceased", "died", "first", "forename", "forenames",
  "grave", "inscription", "last", "name", "no", "notes", "number", "of", "plot", "position",
  "remarks", "row", "stone", "surname", "year",
]

// "Stone, no name" has only the words of column titles, but its "no" doesn't mean a number.
fn describes_a_grave(line: Str) -> Bool {
  plain = line.lower_ascii()
  words_of(line) is ["stone" | "grave"] | [.., "no", "stone"]
    or title_words.any(title => plain.replace("plot no", "").contains("no {title}"))
}
