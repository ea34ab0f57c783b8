// Reads a line of the register that's under column titles. cells.stet reads its separate cells.
import ./cells { is_filled, text_of }
import ./columns { Cell, Titles }
import ./context { Context }
import ./entries { Entry, Place }
import ./mentions { mentions_of }
import ./phrases { first_word, tidy }
import ./places { another_name, read_place }
import ./reading { Reading, Stray, is_burial_unless_vacant, is_faithful }
import ./typed

pub fn read_cells(edit above: Context, line: Str, line_number: Int, found: [Cell]) -> Reading {
  claim is_faithful(result, line, line_number) and is_burial_unless_vacant(result)

  titles = above.titles else panic("only titles split a line into cells")
  heading: Text = above.row else ""

  // A cell that only happens to come first doesn't begin a heading.
  is_whole = found.size == titles.columns.size and found.count(cell => cell.text != "") > 1
  lead = if is_whole { text_of(found, :plot) } else { line }

  match locate(above, titles, found) {
    :placed(place, after) => {
      above.previous = place
      if first_word(lead).0 == "ROW" { above.leave_row_for(place) }
      above.known_sections.add(place.row.section)
      :entry(Entry {
        line_number,
        text: line,
        place,
        said: cells.said_in(found),
        person: cells.person_in(found),
        gap_remark: none,
        mentions: cells.mentions_in(found, heading, place),
        details: cells.details_in(found, after),
        ticked_as: words_for_old_ticks(line, heading, place),
      })
    }
    :unplaced(reason) => {
      above.previous = none
      above.leave_unread_heading(lead)
      is_typed = typed.parts_of(found, titles) is not none
      :stray(Stray {
        source: :register,
        line_number,
        text: line,
        section: cells.section_of_stray(found, titles, above.section, is_typed),
        mentions: mentions_of(cells.spans_in_stray(found, heading), line, none),
        reason,
      })
    }
  }
}

// `after` is whatever else the plot's cell says.
type Location = placed(place: Place, after: Text) | unplaced(reason: Text)

fn locate(above: Context, titles: Titles, found: [Cell]) -> Location {
  if titles.misfit(found) is some(reason) { return :unplaced(reason) }
  (place, after) = place_in(above, found) else return :unplaced(cells.why_unplaced(found))
  if typed.parts_of(found, titles) is some(parts) and parts.are_misread(above.known_sections) {
    return :unplaced("Its place, name and year aren't under their titles.")
  }

  :placed(place, after)
}

// A plot's cell that has only "&" or "also" is the plot of the line above.
fn place_in(above: Context, found: [Cell]) -> (Place, Str)? {
  from found

  is_shared = another_name(text_of(found, :plot)) == ""
    and not found.any(cell => cell.kind is :section | :row and is_filled(cell.text))
  if is_shared { return (try above.previous, "") }
  (place, after) = try cells.place_in(found, above.row)
  (place.in_section(cells.section_in(found, above.section)), after)
}

// What the line would have said with no titles, if it would have had the same place. Nothing shows
// this. Ticks were saved under those words before titles were read, and they still have to apply.
fn words_for_old_ticks(line: Str, heading: Str, place: Place) -> Text? {
  (found, after) = if another_name(line) is some(name) {
    (place, name)
  } else {
    try read_place(line, heading)
  }

  if found == place.in_section("") { tidy(after) } else { none }
}
