// Reads a pasted list. Each line becomes an entry, or is kept to one side with the reason why.
import ./columns { Titles }
import ./context { Context }
import ./entries { Entry, Mention }
import ./headings { heading_row, heading_section, is_aside, stands_alone }
import ./phrases
import ./plain_lines
import ./quoted_lines { lines_of }
import ./titled_lines

pub table Source | title: Str {
  register       | "Burial register"
  walk           | "Headstone notes"
}

// What one line turned out to be. A stray is a line that doesn't say where it belongs.
// Under column titles, it has a `reason`.
pub type Reading = entry(Entry) | stray(Stray) | titles(Titles) | heading

pub data Stray {
  source: Source,
  line_number: Int,
  text: Text,
  section: Text,
  mentions: List<Mention>,
  reason: Text = "",
}

pub fn Reading.as_entry(self) -> Entry? {
  if self is :entry(entry) { entry } else { none }
}

pub fn Reading.as_stray(self) -> Stray? {
  if self is :stray(stray) { stray } else { none }
}

// A register may repeat its titles on every page, so each set is described once, by its first line.
pub fn titles_described(readings: [Reading]) -> List<Text> {
  var first_lines = Map<Text, Int>()
  for at, reading in readings {
    if reading is :titles(titles) { _ = first_lines.get_or_insert(titles.summary(), at + 1) }
  }

  first_lines.map((summary, line_number) => "Line {line_number} has column titles. {summary}")
}

pub fn read_list(text: Str, source: Source) -> List<Reading> {
  spec written = lines_of(text, source)
  claim result.size == written.size
  claim every at in 0..result.size { is_faithful(result[at], written[at], at + 1) }
  claim if source == :register {
    every reading in result { is_burial_unless_vacant(reading) }
  }

  claim if source == :walk {
    every reading in result { has_remark_unless_bare(reading) }
  }

  var readings = List<Reading>(), above = Context {}
  lines = lines_of(text, source)
  for at, line in lines {
    readings.push(read_line(edit above, line, at + 1, source, lines[at + 1..]))
  }

  readings
}

pub spec fn is_faithful(reading: Reading, line: Str, line_number: Int) -> Bool {
  match reading {
    :entry(entry) => entry.text == line and entry.line_number == line_number
    :stray(stray) => stray.text == line and stray.line_number == line_number
    :titles(titles) => columns.titles_in(line) == titles
    :heading => is_aside(line)
      or line.starts_with(`"# `)
      or heading_row(line) is not none
      or heading_section(line) is not none
  }
}

pub spec fn is_burial_unless_vacant(reading: Reading) -> Bool {
  :entry(entry) = reading else return true
  entry.person is not none
    or phrases.words_of(entry.said) is ["vacant" | "empty" | "unused" | "reserved"]
}

// A gap has a remark just when it says more than that there's no stone, and a stone never has one.
spec fn has_remark_unless_bare(reading: Reading) -> Bool {
  :entry(entry) = reading else return true
  is_bare = phrases.words_of(entry.said) is [_] | ["no", _]
  (entry.gap_remark is not none) == (entry.person is none and not is_bare)
}

fn read_line(
  edit above: Context,
  line: Str,
  line_number: Int,
  source: Source,
  below: [Text],
) -> Reading {
  claim is_faithful(result, line, line_number)
  claim if source == :register { is_burial_unless_vacant(result) }
  claim if source == :walk { has_remark_unless_bare(result) }

  if source == :register and headings.new_titles(line, above.titles) is some(titles) {
    above.titles = titles
    return :titles(titles)
  }

  if is_aside(line) { return :heading }
  if heading_section(line) is some(section) {
    above.begin_section(section)
    return :heading
  }

  if source == :register and above.titles?.cells_to_read(line) is some(found) {
    // A spreadsheet puts quotes around a comment that has a comma.
    if line.starts_with(`"# `) and found.count(cell => cell.text != "") == 1 { return :heading }
    if stands_alone(line) and above.follow_heading(line) { return :heading }
    return titled_lines.read_cells(edit above, line, line_number, found)
  }

  plain_lines.read(edit above, line, line_number, source, below)
}
