// Draws up the short list of plots to go back to.
import ./entries { Place }
import ./form { Line, Sheet }
import ./outcomes { is_settled }

// `lines` are the plot's unresolved ones. `landmark` is the nearest stone in the row that's surely
// matched, to find the spot by.
pub data Visit { key place: Place, lines: List<Line>, landmark: Line? }

// A tick is kept under this, so that it goes if the plot comes to have a different problem.
pub fn Visit.question(self) -> Text {
  @lines
    .map(
      line => "{@place.label()}{@place.row.suffix()}|{line.ticked_as}|{line.inscription}|{problem(line)}"
    )
    .join("\n")
}

// A possible burial is known by the words of its cause, and not by that line's number, which moves.
fn problem(line: Line) -> Str {
  if line.outcome == :possible_burial { line.cause_ticked_as } else { line.outcome.name }
}

spec fn Visit.is_about_its_plot(self) -> Bool {
  not @lines.is_empty() and every line in @lines { line.place == @place }
}

spec fn Visit.has_nearest_landmark(self, sheet: Sheet) -> Bool {
  landmark = @landmark else return not sheet.lines.any(line => line.outcome.is_match())
  distance = (landmark.place.number - @place.number).abs()
  is_nearest = every line in sheet.lines {
    if line.outcome.is_match() { (line.place.number - @place.number).abs() >= distance }
  }

  sheet.lines.has(landmark) and landmark.outcome.is_match() and is_nearest
}

pub fn visits_in(sheet: Sheet) -> List<Visit> {
  // Each line that isn't settled is on the list once, under its own plot, and no other line is.
  claim result.flat_map(visit => visit.lines)
    == sheet.lines.filter(line => not is_settled(line.outcome))
  claim every visit in result {
    visit.is_about_its_plot() and visit.has_nearest_landmark(sheet)
  }

  sure = sheet.lines.filter(line => line.outcome.is_match())
  var found = List<Visit>()
  for line in sheet.lines {
    if line.outcome.errand is none { continue }
    if found.last()?.place != line.place {
      found.push(Visit {
        place: line.place,
        lines: [],
        landmark: sure.min_by(other => (other.place.number - line.place.number).abs()),
      })
    }

    spec before = found
    found[found.size - 1].lines.push(line)
    prove identical(found[..found.size - 1], before[..before.size - 1])
    proof the_last_visit_ends_the_list(before)
  }

  found
}

proof fn the_last_visit_ends_the_list(all: [Visit]) {
  require all.size > 0
  claim all.flat_map(visit => visit.lines)
    == all[..all.size - 1].flat_map(visit => visit.lines) + all[all.size - 1].lines
}
