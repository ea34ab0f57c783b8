// Tells a line that's typed as the page's hint says, with a place, a name and a year, from a line
// of the spreadsheet above it. Its cells fall under whichever titles happen to come first.
import ./cells { is_filled }
import ./columns { Cell, Titles }
import ./date_words { is_part_of_dates, to_year }
import ./mentions { no_row, spans_in_cell }
import ./phrases { has_digit, words_of }
import ./places { is_plot_alone, read_place }
import ./sections

// The line's cells, from left to right. The year is in the name's cell unless there's a `date`.
pub type Parts { place: [Cell], name: read Cell, date: read Cell?, rest: [Cell] }

// Returns none if the line has any other shape, or if its plot will be named whatever its cells
// fall under. Only a section's cell or a row's can hide that.
pub fn parts_of(found: [Cell], titles: Titles) -> Parts? {
  from found

  has_section = titles.columns.any(column => column.kind == :section)
  if not (has_section or (found[0].kind == :row and gives_row(found[0].text))) { return none }

  parts = try split_at_year(found)
  if parts.has_place() and parts.name_size() > 0 and parts.ends_plainly() { parts } else { none }
}

// The last cell that has a year is the name's, unless it has nothing but a date.
fn split_at_year(found: [Cell]) -> Parts? {
  at = try found.find_last_where(cell => words_of(cell.text).any(it => to_year(it) is not none))
  rest = found[at + 1..]
  if not words_of(found[at].text).all(word => is_part_of_dates(word)) {
    return Parts { place: found[..at], name: found[at], date: none, rest }
  }

  if at == 0 { return none }
  Parts { place: found[..at - 1], name: found[at - 1], date: found[at], rest }
}

fn Parts.has_place(self) -> Bool {
  match @place {
    // In "A2 Ann Clark, 1873", it shares the name's cell.
    [] => is_place(@name.text) or is_place(phrases.first_word(@name.text).0)
    [plot] => is_place(plot.text)
    [row, plot] =>
      @date is not none and (gives_row(row.text) or is_row_and_plot(row.text, plot.text))
    else => false
  }
}

// Initials and numbers aren't counted.
fn Parts.name_size(self) -> Int {
  words_of(@name.text).count(word => word.size > 1 and not has_digit(word))
}

// With more cells it's likelier to be the spreadsheet's, unless it's "A2, Ann Clark, 1873, …".
fn Parts.ends_plainly(self) -> Bool {
  not @rest.any(cell => is_filled(cell.text))
    or (@place is [plot] and gives_row(plot.text) and @name_size() > 1 and @date is not none)
}

// Whether the titles would take its name or its year for a part of its place. But "2,Ann,1873" may
// be plot 1873 of section 2, and "A2,Old,1873" has no name if Old is one of `known_sections`.
pub fn Parts.are_misread(self, known_sections: Set<Text>) -> Bool {
  year_kind = @date?.kind else @name.kind
  if year_kind is :section | :row { return true }
  if year_kind == :plot {
    return gives_row(@place.first()?.text else @name.text) or not @name.kind.is_name()
  }

  has_name_under_title = (@place + @rest).any(cell => cell.kind.is_name() and is_filled(cell.text))
  is_new_section = @name.kind == :section and not known_sections.has(sections.name_of(@name.text))
  not has_name_under_title and (@name.kind == :row or is_new_section)
}

fn is_place(cell: Str) -> Bool { is_plot_alone(cell) or read_place(cell, "") is not none }

// This is true of "A2" and "3/4", and false of "2".
fn gives_row(cell: Str) -> Bool {
  is_place(cell) and spans_in_cell(cell, no_row).any(span => span.row != no_row)
}

fn is_row_and_plot(row: Str, plot: Str) -> Bool {
  read_place("{row},{plot}", none) is some((_, rest)) and rest.is_blank()
}
