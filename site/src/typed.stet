// Tells a line that's typed as the page's hint says, with a place, a name and a year, from a line
// of the spreadsheet above it. Its cells fall under whichever titles happen to come first.
import ./cells { is_filled }
import ./columns { Cell, Titles }
import ./date_words { is_part_of_dates, to_year }
import ./mentions { no_row, spans_in_cell }
import ./phrases { has_digit, words_of }
import ./places { is_plot_alone, read_place }
import ./sections

// The positions of the cells that have the name and the year, which may be the same one.
pub type Typed { name_at: Int, year_at: Int }

pub const why_unplaced = "Its place, name and year aren't under their titles."

// Returns none if the line has any other shape, or if its plot will be named whatever its cells
// fall under. Only a section's cell or a row's can hide that.
pub fn shape_under(titles: Titles, found: [Cell]) -> Typed? {
  first = found[0].text
  has_section = titles.columns.any(column => column.kind == :section)
  if not (has_section or (found[0].kind == :row and gives_row(first))) { return none }

  year_at =
    try found.find_last_where(cell => words_of(cell.text).any(it => to_year(it) is not none))
  is_date_alone = words_of(found[year_at].text).all(word => is_part_of_dates(word))
  name_at = if is_date_alone { year_at - 1 } else { year_at }
  name = words_of((try found.get(name_at)).text).filter(it => it.size > 1 and not has_digit(it))
  has_place = match name_at {
    0 => is_place(first) or is_place(phrases.first_word(first).0)
    1 => is_place(first)
    2 => is_date_alone and (gives_row(first) or is_row_and_plot(first, found[1].text))
    else => false
  }

  // With more cells it's likelier to be the spreadsheet's, unless it's "A2, Ann Clark, 1873, …".
  has_more = found[year_at + 1..].any(cell => is_filled(cell.text))
  is_plain = not has_more or (gives_row(first) and (name_at, year_at) == (1, 2) and name.size > 1)
  if has_place and is_plain and not name.is_empty() { Typed { name_at, year_at } } else { none }
}

// Whether the titles would take its name or its year for a part of its place. But "2,Ann,1873" may
// be plot 1873 of section 2, and "A2,Old,1873" has no name if Old is one of `known_sections`.
pub fn Typed.is_misread(self, found: [Cell], known_sections: Set<Text>) -> Bool {
  (name, year) = (found[@name_at], found[@year_at])
  if year.kind is :section | :row { return true }
  if year.kind == :plot { return gives_row(found[0].text) or not name.kind.is_name() }

  is_nameless = not (found[..@year_at] + found[@year_at + 1..]).any(
    cell => cell.kind.is_name() and is_filled(cell.text)
  )
  is_new_section = name.kind == :section and not known_sections.has(sections.name_of(name.text))
  is_nameless and (name.kind == :row or is_new_section)
}

fn is_place(cell: Str) -> Bool { is_plot_alone(cell) or read_place(cell, "") is not none }

// This is true of "A2" and "3/4", and false of "2".
fn gives_row(cell: Str) -> Bool {
  is_place(cell) and spans_in_cell(cell, no_row).any(span => span.row != no_row)
}

fn is_row_and_plot(row: Str, plot: Str) -> Bool {
  read_place("{row},{plot}", none) is some((_, rest)) and rest.is_blank()
}
