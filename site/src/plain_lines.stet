// Reads a line that has its place and then its words, with no column titles to go by.
import ./context { Context }
import ./entries { Entry, Mention, Place }
import ./gaps
import ./headings { heading_row, is_continued }
import ./mentions { mentions_of, spans_in, without_own }
import ./people { Person, read_person }
import ./phrases { first_word, tidy }
import ./places { another_name, read_place }
import ./reading { Reading, Source, Stray }

pub fn read(
  edit above: Context,
  line: Str,
  line_number: Int,
  source: Source,
  below: [Text],
) -> Reading {
  if locate(edit above, line, source, below) is some((place, said)) {
    above.previous = place
    person = person_in(said, source)
    return :entry(Entry {
      line_number,
      text: line,
      place,
      said,
      person,
      gap_remark: if person is none { gaps.remark_in(said) } else { none },
      mentions: mentions_in(above, line, place, said),
    })
  }

  // This comes second, since "Row A4 Ann" could pass for a heading.
  if above.follow_heading(line) { return :heading }
  above.previous = none
  above.leave_unread_heading(line)
  :stray(Stray {
    source,
    line_number,
    text: line,
    section: above.section,
    mentions: mentions_in(above, line, none, line),
  })
}

// Returns a line's place, and what's said about it.
fn locate(edit above: Context, line: Str, source: Source, below: [Text]) -> (Place, Text)? {
  if another_name(line) is some(name) { return (try above.previous, tidy(name)) }

  begins_with_row = first_word(line).0 == "ROW"
  may_count = source == :walk and not begins_with_row
  is_unnumbered = may_count and above.count.begins_with_date(line, above.full_row(), below)
  if not is_unnumbered and read_place(line, above.row) is some((written, after)) {
    said: Text = tidy(after)

    // "Row North 2" is a heading, and so is "Row North 2 continued".
    may_be_heading = begins_with_row and (said.is_empty() or is_continued(said))
    if may_be_heading and heading_row(line) is not none { return none }

    place = written.in_section(above.section)
    if begins_with_row { above.leave_row_for(place) }
    above.count.pass(place)
    return (place, said)
  }

  if not may_count { return none }
  row = above.full_row()
  (try above.count.next(line, row), tidy(line))
}

fn person_in(said: Str, source: Source) -> Person? {
  is_nobody = if source == :register { gaps.says_vacant(said) } else { gaps.is_gap(said) }
  if is_nobody { none } else { read_person(said) }
}

fn mentions_in(above: Context, line: Str, place: Place?, said: Str) -> List<Mention> {
  heading = above.row else ""

  // A counted stone's line doesn't give its place, so it may begin with a day.
  is_counted = place is not none and said == tidy(line)
  spans = spans_in(line, heading, place?.row.label else heading, may_begin_with_date: is_counted)
  others = if place is some(own) and not is_counted and another_name(line) is none {
    without_own(spans, own)
  } else {
    spans
  }

  mentions_of(others, line, place)
}
