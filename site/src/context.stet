// What the lines above say about the next one.
import ./columns { Titles }
import ./counting { Count }
import ./entries { Place, Row }
import ./headings { has_plot_and_year, heading_row }
import ./phrases { first_word }

pub data Context {
  titles: Titles? = none,
  section: Text = "",
  // The sections that lines have been filed in under column titles.
  known_sections: Set<Text> = Set(),
  // This is none after what may be a heading that couldn't be read, so that what's under it isn't
  // filed in the row before.
  row: Text? = "",
  previous: Place? = none,
  count: Count = Count(),
}

pub fn Context.full_row(self) -> Row? { Row { section: @section, label: try @row } }

pub fn Context.begin_section(edit self, section: Str) {
  (@section, @row, @previous) = (section, "", none)
  @count.stop()
}

// Returns false if the line isn't a row's heading.
pub fn Context.follow_heading(edit self, line: Str) -> Bool {
  row = heading_row(line) else return false
  (@row, @previous) = (row, none)
  @count.start()
  true
}

// A stray may be a heading that couldn't be read, and what's under it mustn't be filed under the
// one before.
pub fn Context.leave_unread_heading(edit self, stray: Str) {
  first = first_word(stray).0
  if first == "ROW" { @row = none }
  if first == "SECTION" and @section != "" and not has_plot_and_year(stray) { @begin_section("") }
}

// "Row B, 12 plots" reads as a plot, but may be the heading of a new row.
pub fn Context.leave_row_for(edit self, place: Place) {
  if @row != "" and @row != place.row.label { @row = none }
}
