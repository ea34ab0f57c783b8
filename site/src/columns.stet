// Reads a spreadsheet's column titles, and splits the lines below them into cells.
import csv
import unicode

// What a column holds. A name may be spread over several, which are put together in this order.
pub table Kind | is_single: Bool {
  section      | true
  row          | true
  plot         | true
  forenames    | false
  name         | false
  surname      | false
  death        | true
  burial       | true
  remark       | false
  other        | false
}

pub fn Kind.is_name(self) -> Bool { self is :forenames | :name | :surname }

// A line that has no titles for a plot and a name may still be skipped, by `headings.title_words`.
table kind_of(key: Str) -> Kind {
  "section" or "sectionno" or "sectionnumber" => :section
  "row" or "rowno" or "rownumber"             => :row
  "plot" or "plotno" or "plotnumber"          => :plot
  "grave" or "graveno" or "gravenumber"       => :plot
  "forename" or "forenames" or "firstname" or "firstnames" => :forenames
  "givenname" or "givennames" or "christianname" or "christiannames" => :forenames
  "name" or "fullname" or "deceased" or "nameofdeceased" => :name
  "surname" or "lastname" or "familyname"     => :surname
  "died" or "death" or "dateofdeath" or "deathdate" or "yearofdeath" => :death
  "buried" or "burial" or "dateofburial" or "burialdate" => :burial
  "yearofburial" or "date" or "year"          => :burial
  "remark" or "remarks" or "note" or "notes"  => :remark
  "comment" or "comments"                     => :remark
  else                                        => :other
}

// A title without its capitals and punctuation. But "Burial #" is a number, and not a date.
fn key_of(title: Str) -> Text {
  key = unicode.split_where(title, c => not (unicode.is_letter(c) or c.is_digit())).join("")
  if title.ends_with("#") and key.lower_ascii() == "burial" {
    "burialno"
  } else {
    key.lower_ascii()
  }
}

pub fn kind_titled(title: Str) -> Kind { kind_of(key_of(title)) }

pub data Column { title: Text, kind: Kind }
pub data Titles { separator: csv.Separator, columns: List<Column> }
pub data Cell { title: Text, kind: Kind, text: Text }

const separators: List<csv.Separator> = ['\t', ';', ',']

// Returns none unless the line has titles for both a plot and a name.
pub fn titles_in(line: Str) -> Titles? {
  // Nearly every line is a burial, and needn't be split to show that.
  key = key_of(line)
  if not (key.contains("plot") or key.contains("grave")) { return none }

  for separator in separators {
    columns = split(line, separator).map(title => Column { title, kind: kind_titled(title) })
    if columns.any(it => it.kind == :plot) and columns.any(it => it.kind.is_name()) {
      return Titles { separator, columns }
    }
  }

  none
}

// Says so if two columns give the same thing, where there can only be one.
pub fn Titles.clash(self) -> Text? {
  for at, later in @columns {
    if later.kind.is_single
        and @columns[..at].first_where(it => it.kind == later.kind) is some(first) {
      return "The titles give the {later.kind.name} twice, as “{first.title}” and “{later.title}”."
    }
  }

  none
}

// Says which columns are compared, and as what.
pub fn Titles.summary(self) -> Text {
  if @clash() is some(clash) {
    return "{clash} Rename one, or the lines below have no place."
  }

  compared = [
    @listed(kind => kind is :section | :row | :plot, " for the place"),
    @listed(kind => kind.is_name(), " for the name"),
    @listed(kind => kind == :death, " for the death"),
    @listed(kind => kind == :burial, " for the burial"),
  ].filter_map(part => part)
  shown = @listed(kind => kind is :remark | :other, "").map(list => " Only shown: {list}.")
  "Compared: {compared.join("; ")}.{shown else ""}"
}

fn Titles.listed(self, is_wanted: fn(Kind) -> Bool, ending: Str) -> Text? {
  titles = @columns.filter(it => is_wanted(it.kind) and it.title != "").map(it => "“{it.title}”")
  if titles.is_empty() { none } else { "{titles.join(", ")}{ending}" }
}

// Whether there's just a plot, a name and a date, in that order, as in a list that's typed by hand.
fn Titles.are_plain(self) -> Bool {
  @columns is [plot, name, date]
    and plot.kind == :plot
    and name.kind.is_name()
    and date.kind is :death | :burial
}

// Returns the line's cells, each with its title. Any after the last title have none.
pub fn Titles.cells(self, line: Str) -> List<Cell> {
  texts = split(line, @separator)
  List.filled_by(texts.size, at => {
    column = @columns.get(at) else Column { title: "", kind: :other }
    Cell { title: column.title, kind: column.kind, text: texts[at] }
  })
}

// Returns none if the line is to be read without regard to the titles.
pub fn Titles.cells_to_read(self, line: Str) -> List<Cell>? {
  found = @cells(line)
  if @are_plain() and found.size != 3 { none } else { found }
}

// Says why these cells can't be trusted to be under the right titles, if they can't.
pub fn Titles.misfit(self, cells: [Cell]) -> Text? {
  if @clash() is some(clash) { return clash }
  if cells.size <= @columns.size { return none }
  "It has {cells.size} cells, but there are only {@columns.size} titles."
}

pub fn Titles.is_one_row(self, lines: [Text]) -> Bool {
  quoted_cells(lines.join("\n"), @separator) is some(cells) and cells.size <= @columns.size
}

const leniency = csv.Leniency { quotes: :allow_stray, trim_around_quotes: true }

// Where the quotes don't pair up, as with a ditto mark, they're only text.
fn split(line: Str, separator: csv.Separator) -> List<Text> {
  quoted = if line.has('"') { quoted_cells(line, separator) } else { none }
  cells: List<Text> = quoted else line.split(separator).list().map(cell => Text(cell))
  cells.map(cell => Text(unicode.trim_where(cell, c => c.is_space() or c is '\u{a0}' | '\u{feff}')))
}

fn quoted_cells(line: Str, separator: csv.Separator) -> List<Text>? {
  rows = csv.rows(csv.repair(line, separator, leniency), separator) catch _ { return none }
  if rows is [only] { only } else { none }
}
