// Numbers the stones that are noted under a row's heading without numbers of their own.
import ./dates { has_year }
import ./entries { Place, Row }
import ./gaps { is_gap }
import ./headings { heading_section, is_aside }
import ./phrases { first_word, words_of }
import ./places { another_name, may_have_date_for_place, read_place }

pub type Count {
  // How many stones there have been since the heading, for as long as none has had a number.
  since_heading: Int? = none,
  // The entry with the highest number in each row so far, under any heading.
  furthest: Map<Row, Furthest> = Map(),
}

data Furthest { number: Int, was_counted: Bool }

pub fn Count.new() -> Count { Count {} }

pub fn Count.start(edit self) { @since_heading = 0 }

pub fn Count.stop(edit self) { @since_heading = none }

// A line that gives its own place ends the count, until the next heading.
pub fn Count.pass(edit self, written: Place) {
  @stop()
  @reach(written, false)
}

// Returns the line's place, if it's to be counted.
pub fn Count.next(edit self, line: Str, row: Row?) -> Place? {
  if not is_countable(line) { return none }
  @since_heading = (try @since_heading) + 1
  place = Place { row: try row, number: (@furthest.get(try row)?.number else 0) + 1 }
  @reach(place, true)
  place
}

fn Count.reach(edit self, place: Place, was_counted: Bool) {
  if @furthest.get(place.row) is some(so_far) and so_far.number >= place.number { return }
  @furthest[place.row] = Furthest { number: place.number, was_counted }
}

// A stone or a gap, and not a passing remark.
fn is_countable(line: Str) -> Bool { has_year(line) or words_of(line).has("????") or is_gap(line) }

// Whether the number that the line begins with is the start of a date, and not the stone's own.
pub fn Count.begins_with_date(self, line: Str, row: Row?, below: [Text]) -> Bool {
  @since_heading is some(stones)
    and may_have_date_for_place(line)
    and (stones > 0 or @goes_on_unnumbered(row, below))
}

// Just under a heading, "3 May 1890" could be stone 3 or a date. The stones below can tell, or
// failing that, the one that the row had got to.
fn Count.goes_on_unnumbered(self, row: Row?, below: [Text]) -> Bool {
  for line in below {
    if is_aside(line) or another_name(line) is not none { continue }
    if first_word(line).0 == "ROW" or heading_section(line) is not none { break }
    has_place = read_place(line, row?.label) is not none
    if has_place and not may_have_date_for_place(line) { return false }
    if not has_place and is_countable(line) { return true }
  }

  row is some(own) and @furthest.get(own)?.was_counted == true
}
