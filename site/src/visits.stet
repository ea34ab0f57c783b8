// Draws up the short list of plots to go back to.
import ./entries { Place }
import ./form { Line, Sheet }

// `lines` are the plot's unresolved ones. `landmark` is the nearest stone in the row that's surely
// matched, to find the spot by.
pub data Visit { key place: Place, lines: List<Line>, landmark: Line? }

// A tick is kept under this, so that it goes if the plot comes to have a different problem.
pub fn Visit.question(self) -> Text {
  @lines
    .map(line => "{@place.label()}|{line.register}|{line.inscription}|{problem(line)}")
    .join("\n")
}

// Only its remark says which line of the register a possible burial comes from.
fn problem(line: Line) -> Str {
  if line.outcome == :possible_burial { line.remark } else { line.outcome.name }
}

pub fn visits_in(sheet: Sheet) -> List<Visit> {
  sure = sheet.lines.filter(line => line.outcome.is_match())
  var found = List<Visit>()
  for line in sheet.lines {
    if line.outcome.errand is none { continue }
    if found.last()?.place != line.place {
      landmark = sure.min_by(other => (other.place.number - line.place.number).abs())
      found.push(Visit { place: line.place, lines: [], landmark })
    }

    found[found.size - 1].lines.push(line)
  }

  found
}
