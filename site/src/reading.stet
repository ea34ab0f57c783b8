// Reads a pasted list. Each line becomes an entry, or is kept to one side with the reason why.
import ./cells { is_filled, text_of }
import ./columns { Cell, Titles }
import ./dates { has_year }
import ./entries { Entry, Mention, Place, Row }
import ./gaps
import ./headings {
  has_plot_and_year, heading_row, heading_section, is_aside, is_continued, stands_alone,
}
import ./mentions { mentions_of, spans_in, without_own }
import ./people { Person, read_person }
import ./phrases
import ./places { may_have_date_for_place, read_place }
import ./quoted_lines { lines_of }
import ./typed

pub table Source | title: Str {
  register       | "Burial register"
  walk           | "Headstone notes"
}

// What one line turned out to be. A stray is a line that doesn't say where it belongs.
// Under column titles, it has a `reason`.
pub type Reading = entry(Entry) | stray(Stray) | titles(Titles) | heading

pub data Stray {
  source: Source,
  line_number: Int,
  text: Text,
  section: Text,
  mentions: List<Mention>,
  reason: Text = "",
}

pub fn Reading.as_entry(self) -> Entry? {
  if self is :entry(entry) { entry } else { none }
}

pub fn Reading.as_stray(self) -> Stray? {
  if self is :stray(stray) { stray } else { none }
}

// A register may repeat its titles on every page, so each set is described once, by its first line.
pub fn titles_described(readings: [Reading]) -> List<Text> {
  var first_lines = Map<Text, Int>()
  for at, reading in readings {
    if reading is :titles(titles) { _ = first_lines.get_or_insert(titles.summary(), at + 1) }
  }

  first_lines.map((summary, line_number) => "Line {line_number} has column titles. {summary}")
}

// What the lines above say about the next one.
type Context {
  titles: Titles? = none,
  section: Text = "",
  // The sections that lines have been filed in under column titles.
  known_sections: Set<Text> = Set(),
  // This is none after what may be a heading that couldn't be read, so that what's under it isn't
  // filed in the row before.
  row: Text? = "",
  previous: Place? = none,
  // How many stones there have been since the heading, for as long as none has had a number.
  counted: Int? = none,
  // The entry with the highest number in each row so far, under any heading.
  furthest: Map<Row, Furthest> = Map(),
}

data Furthest { number: Int, was_counted: Bool }

pub fn read_list(text: Str, source: Source) -> List<Reading> {
  spec written = lines_of(text, source)
  claim result.size == written.size
  claim every at in 0..result.size { is_faithful(result[at], written[at], at + 1) }
  claim if source == :register {
    every reading in result { is_burial_unless_vacant(reading) }
  }

  claim if source == :walk {
    every reading in result { has_remark_unless_bare(reading) }
  }

  var readings = List<Reading>(), context = Context {}
  lines = lines_of(text, source)
  for at, line in lines {
    readings.push(context.read_line(line, at + 1, source, lines[at + 1..]))
  }

  readings
}

spec fn is_faithful(reading: Reading, line: Str, line_number: Int) -> Bool {
  match reading {
    :entry(entry) => entry.text == line and entry.line_number == line_number
    :stray(stray) => stray.text == line and stray.line_number == line_number
    :titles(titles) => columns.titles_in(line) == titles
    :heading => is_aside(line)
      or line.starts_with(`"# `)
      or heading_row(line) is not none
      or heading_section(line) is not none
  }
}

spec fn is_burial_unless_vacant(reading: Reading) -> Bool {
  :entry(entry) = reading else return true
  entry.person is not none
    or phrases.words_of(entry.said) is ["vacant" | "empty" | "unused" | "reserved"]
}

// A gap has a remark just when it says more than that there's no stone, and a stone never has one.
spec fn has_remark_unless_bare(reading: Reading) -> Bool {
  :entry(entry) = reading else return true
  is_bare = phrases.words_of(entry.said) is [_] | ["no", _]
  (entry.remark is not none) == (entry.person is none and not is_bare)
}

fn Context.read_line(
  edit self,
  line: Str,
  line_number: Int,
  source: Source,
  below: [Text],
) -> Reading {
  claim is_faithful(result, line, line_number)
  claim if source == :register { is_burial_unless_vacant(result) }
  claim if source == :walk { has_remark_unless_bare(result) }

  if source == :register and headings.new_titles(line, @titles) is some(titles) {
    @titles = titles
    return :titles(titles)
  }

  if is_aside(line) { return :heading }
  if heading_section(line) is some(section) {
    @begin_section(section)
    return :heading
  }

  if source == :register and @titles?.cells_to_read(line) is some(found) {
    // A spreadsheet puts quotes around a comment that has a comma.
    if line.starts_with(`"# `) and found.count(cell => cell.text != "") == 1 { return :heading }
    if stands_alone(line) and @follow_heading(line) { return :heading }
    return @read_cells(line, line_number, found)
  }

  if @locate(line, source, below) is some((place, said)) {
    @previous = place
    (person, mentions) = (person_in(said, source), @mentions(line, place, said))
    remark = if person is none { gaps.remark_in(said) } else { none }
    return :entry(Entry { line_number, text: line, place, said, person, remark, mentions })
  }

  if @follow_heading(line) { return :heading }
  @previous = none
  @leave_unread_heading(line)
  :stray(Stray {
    source,
    line_number,
    text: line,
    section: @section,
    mentions: @mentions(line, none, line),
  })
}

fn Context.begin_section(edit self, section: Str) {
  (@section, @row, @counted, @previous) = (section, "", none, none)
}

// A stray may be a heading that couldn't be read, and what's under it mustn't be filed under the
// one before.
fn Context.leave_unread_heading(edit self, stray: Str) {
  first = phrases.first_word(stray).0
  if first == "ROW" { @row = none }
  if first == "SECTION" and @section != "" and not has_plot_and_year(stray) { @begin_section("") }
}

// Returns false if the line isn't a row's heading.
fn Context.follow_heading(edit self, line: Str) -> Bool {
  row = heading_row(line) else return false
  (@row, @counted, @previous) = (row, 0, none)
  true
}

fn Context.read_cells(edit self, line: Str, line_number: Int, found: [Cell]) -> Reading {
  claim is_faithful(result, line, line_number) and is_burial_unless_vacant(result)

  titles = @titles else panic("only titles split a line into cells")
  heading: Text = @row else ""
  misfit = titles.misfit(found)
  by_titles = if misfit is none { @place_in(found) } else { none }
  shape = typed.shape_under(titles, found)
  is_misread = by_titles is not none and shape?.is_misread(found, @known_sections) == true
  located = if is_misread { none } else { by_titles }
  @previous = located?.0

  // A cell that only happens to come first doesn't begin a heading.
  is_whole = found.size == titles.columns.size and found.count(cell => cell.text != "") > 1
  lead = if is_whole { text_of(found, :plot) } else { line }
  if located is some((place, after)) {
    if phrases.first_word(lead).0 == "ROW" { @leave_row_for(place) }
    @known_sections.add(place.row.section)
    return :entry(Entry {
      line_number,
      text: line,
      place,
      said: cells.said_in(found),
      person: cells.person_in(found),
      remark: none,
      mentions: cells.mentions_in(found, heading, place),
      details: cells.details_in(found, after),
      ticked_as: said_untitled(line, heading, place),
    })
  }

  @leave_unread_heading(lead)
  :stray(Stray {
    source: :register,
    line_number,
    text: line,
    section: cells.section_of_stray(found, titles, @section, shape is not none),
    mentions: mentions_of(cells.spans_in_stray(found, heading), line, none),
    reason: if is_misread { typed.why_unplaced } else { misfit else cells.why_unplaced(found) },
  })
}

fn said_untitled(line: Str, heading: Str, place: Place) -> Text? {
  (found, after) = if another_name(line) is some(name) {
    (place, name)
  } else {
    try read_place(line, heading)
  }

  if found == place.in_section("") { phrases.tidy(after) } else { none }
}

// A plot's cell that has only "&" or "also" is the plot of the line above.
fn Context.place_in(self, found: [Cell]) -> (Place, Str)? {
  from found

  is_shared = another_name(text_of(found, :plot)) == ""
    and not found.any(cell => cell.kind is :section | :row and is_filled(cell.text))
  if is_shared { return (try @previous, "") }
  (place, after) = try cells.place_in(found, @row)
  (place.in_section(cells.section_in(found, @section)), after)
}

fn Context.mentions(self, line: Str, place: Place?, said: Str) -> List<Mention> {
  heading = @row else ""

  // A counted stone's line doesn't give its place, so it may begin with a day.
  is_counted = place is not none and said == phrases.tidy(line)
  spans = spans_in(line, heading, place?.row.label else heading, may_begin_with_date: is_counted)
  others = if place is some(own) and not is_counted and another_name(line) is none {
    without_own(spans, own)
  } else {
    spans
  }

  mentions_of(others, line, place)
}

// Returns a line's place, and what's said about it.
fn Context.locate(edit self, line: Str, source: Source, below: [Text]) -> (Place, Text)? {
  if another_name(line) is some(name) { return (try @previous, phrases.tidy(name)) }

  first = phrases.first_word(line).0
  may_count = source == :walk and first != "ROW"
  is_unnumbered = may_count
    and @counted is some(count)
    and may_have_date_for_place(line)
    and (count > 0 or @goes_on_unnumbered(below))
  if not is_unnumbered and read_place(line, @row) is some((written, after)) {
    said: Text = phrases.tidy(after)

    // "Row North 2" is a heading, and so is "Row North 2 continued".
    may_be_heading = first == "ROW" and (said.is_empty() or is_continued(said))
    if may_be_heading and heading_row(line) is not none { return none }

    place = written.in_section(@section)
    if first == "ROW" { @leave_row_for(place) }
    @counted = none
    @reach(place, false)
    return (place, said)
  }

  if not (may_count and is_countable(line)) { return none }
  @counted = (try @counted) + 1
  row = Row { section: @section, label: try @row }
  next = Place { row, number: (@furthest.get(row)?.number else 0) + 1 }
  @reach(next, true)
  (next, phrases.tidy(line))
}

// "Row B, 12 plots" reads as a plot, but may be the heading of a new row.
fn Context.leave_row_for(edit self, place: Place) {
  if @row != "" and @row != place.row.label { @row = none }
}

fn Context.reach(edit self, place: Place, was_counted: Bool) {
  if @furthest.get(place.row) is some(so_far) and so_far.number >= place.number { return }
  @furthest[place.row] = Furthest { number: place.number, was_counted }
}

fn another_name(line: Str) -> Str? {
  (first, rest) = phrases.first_word(line)
  if first is "ALSO" | "AND" { rest } else { line.trim().strip_prefix("&") }
}

// A stone or a gap, and not a passing remark.
fn is_countable(line: Str) -> Bool {
  has_year(line) or phrases.words_of(line).has("????") or gaps.is_gap(line)
}

// Just under a heading, "3 May 1890" could be stone 3 or a date. The stones below can tell, or
// failing that, the one that the row had got to.
fn Context.goes_on_unnumbered(self, below: [Text]) -> Bool {
  for line in below {
    if is_aside(line) or another_name(line) is not none { continue }
    if phrases.first_word(line).0 == "ROW" or heading_section(line) is not none { break }
    has_place = read_place(line, @row) is not none
    if has_place and not may_have_date_for_place(line) { return false }
    if not has_place and is_countable(line) { return true }
  }

  @row is some(label) and @furthest.get(Row { section: @section, label })?.was_counted == true
}

fn person_in(said: Str, source: Source) -> Person? {
  is_nobody = if source == :register { gaps.says_vacant(said) } else { gaps.is_gap(said) }
  if is_nobody { none } else { read_person(said) }
}
