// Reads one line of the register from its cells. Each is found by its title and never by its
// position, so the order of the columns doesn't matter.
import ./columns { Cell, Kind, Titles }
import ./dates
import ./entries { Detail, Mention, Place, Row, Span }
import ./gaps
import ./mentions { mentions_of, no_row, spans_in, spans_in_cell, without_own }
import ./names { Name }
import ./people { Person }
import ./phrases { first_word, words_of }
import ./places { read_number, read_place, row_label }
import ./relatives { Piece }
import ./sections

// A cell that's missing is blank.
pub fn text_of(cells: [Cell], kind: Kind) -> Str {
  cells.first_where(cell => cell.kind == kind)?.text else ""
}

// Some clerks rule a dash through a cell that has nothing to say.
pub fn is_filled(text: Str) -> Bool { not text.chars.all(c => phrases.is_dash(c)) }

pub fn section_in(cells: [Cell], heading: Str) -> Text {
  cell = text_of(cells, :section)
  if is_filled(cell) { sections.name_of(cell) } else { heading }
}

// A line has no section if it isn't clear which of its cells would give it.
pub fn section_of_stray(cells: [Cell], titles: Titles, heading: Str, is_typed: Bool) -> Text {
  is_clear = match titles.columns.count(column => column.kind == :section) {
    0 => true
    1 if is_typed or cells.size < titles.columns.size => false
    1 => cells.size == titles.columns.size or cells[0].kind == :section
    else => false
  }

  if is_clear { section_in(cells, heading) } else { "" }
}

// Returns the place within its section, and whatever else the plot's cell says. `heading` is the
// row that the line is under.
pub fn place_in(cells: [Cell], heading: Text?) -> (Place, Str)? {
  from cells

  (row_cell, plot) = (text_of(cells, :row), text_of(cells, :plot))
  if not is_filled(row_cell) { return read_place(plot, heading, may_have_year: false) }

  row = try row_in(row_cell)
  if read_number(plot) is some((number, rest)) {
    // In row 3, "3/4" is plot 4, but "3-4" is a double grave.
    if not ("{number}" == row and rest.starts_with("/")) {
      return (Place { row: Row { label: row }, number }, rest)
    }
  }

  (place, rest) = try read_place(plot, row, may_have_year: false)
  if place.row.label == row { (place, rest) } else { none }
}

pub fn why_unplaced(cells: [Cell]) -> Text {
  (row, plot) = (text_of(cells, :row), text_of(cells, :plot))
  if not is_filled(plot) { return "Its plot is blank." }
  in_row = if is_filled(row) { " in row “{row}”" } else { "" }
  "“{plot}”{in_row} can't be read as a plot."
}

// A row has one or two words, as it does in a heading. "?" and "A, B" don't say which it is.
fn row_in(cell: Str) -> Text? {
  if cell.has('?') or phrases.has_columns(cell) { return none }
  (first, rest) = first_word(cell)
  label = words_of(if first == "ROW" { rest } else { cell })
  if label.size is 1 | 2 { row_label(label.join(" ")) } else { none }
}

fn name_cells(cells: [Cell]) -> List<Text> {
  cells
    .filter(cell => cell.kind.is_name() and is_filled(cell.text))
    .sorted_by(cell => (Int(cell.kind), cell.title, cell.text))
    .map(cell => cell.text)
}

pub fn name_in(cells: [Cell]) -> Text { name_cells(cells).join(" ") }

// The column whose date is compared. That's the death, if it has a year or is all that there is.
fn compared_date(cells: [Cell]) -> Kind {
  has_year = dates.has_year(text_of(cells, :death))
  if has_year or not is_filled(text_of(cells, :burial)) { :death } else { :burial }
}

// The name and the date that are compared.
pub fn said_in(cells: [Cell]) -> Text {
  (name, date) = (name_in(cells), text_of(cells, compared_date(cells)))
  if not is_filled(date) { name } else if name == "" { date } else { "{name}, {date}" }
}

// The other filled cells. The plot's is among them only if it says more than the place.
pub fn details_in(cells: [Cell], after_place: Str) -> List<Detail> {
  date = compared_date(cells)
  cells
    .filter(
      cell => is_filled(cell.text) and match cell.kind {
        :section | :row | :forenames | :name | :surname => false
        :plot => not words_of(after_place).is_empty()
        else => cell.kind != date
      }
    )
    .map(cell => Detail { title: cell.title, text: cell.text })
}

pub fn person_in(cells: [Cell]) -> Person? {
  // A plot is vacant just when its name says so, and it has no death, burial or remark.
  spec has_only_name = every cell in cells {
    if cell.kind is :death | :burial | :remark { not is_filled(cell.text) }
  }

  claim (result is none)
    == (words_of(name_in(cells)) is ["vacant" | "empty" | "unused" | "reserved"] and has_only_name)

  says_vacant = gaps.says_vacant(name_in(cells))
  is_used = cells.any(cell => cell.kind is :death | :burial | :remark and is_filled(cell.text))
  if says_vacant and not is_used { return none }

  // Each cell is read by itself, so that the age in "Ann, aged 3" doesn't cut off her surname.
  // Nobody is called Vacant, and the drawing mustn't say that of a burial.
  parts = if says_vacant { [] } else { name_cells(cells).map(cell => dates.read(cell)) }

  date = compared_date(cells)
  year = dates.year_in(text_of(cells, date))
  Person {
    name: Name(parts.flat_map(part => relatives.pieces_of(part) + [Piece.next_cell])),
    year: if year is none { parts.filter_map(part => part.year).first() } else { year },
    is_year_of_death: date == :death and year is not none,
  }
}

// The plots that a line may speak of, where it has a place. A bare number is one only in the plot's
// own cell.
pub fn mentions_in(cells: [Cell], heading: Str, place: Place) -> List<Mention> {
  own_row = place.row.label
  row = if is_filled(text_of(cells, :row)) { own_row[..] } else { heading }
  cells.flat_map(cell => match cell.kind {
    :section if not sections.listed_in(cell.text).is_empty() => [
      Mention { spans: [place.span()], sections: sections.listed_in(cell.text) },
    ]
    :section | :row => []
    :plot => mentions_of(without_own(spans_in(cell.text, row, own_row), place), cell.text, place)
    else => mentions_of(
      spans_in_cell(cell.text, own_row).filter(span => span.row != no_row),
      cell.text,
      place,
    )
  })
}

// Where it has none, any cell may have the number, and any other the row.
pub fn spans_in_stray(cells: [Cell], heading: Str) -> List<Span> {
  named = cells.map(cell => spans_in_cell(cell.text, no_row))
  offered = List.filled_by(cells.size, at => rows_offered(cells[at], named[at]))
  var found = List<Span>()
  for at, spans in named {
    found.append(spans.filter(span => span.row != no_row))
    bare = spans.filter(span => span.row == no_row)
    if bare.is_empty() { continue }
    others = offered[..at].flat_map(rows => rows) + offered[at + 1..].flat_map(rows => rows)
    for row in Set.of([Text(heading)] + others) {
      found.append(bare.flat_map(span => mentions.under_each_label(Span { ..span, row })))
    }
  }

  found
}

fn rows_offered(cell: Cell, named: [Span]) -> List<Text> {
  var rows = named.map(span => span.row).filter(row => row != no_row)
  if row_in(cell.text) is some(row) { rows.push(row) }
  if cell.kind == :row {
    rows.append(words_of(cell.text).map(word => row_label(word)))
  }

  rows
}
