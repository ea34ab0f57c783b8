import ./drawing { RowDrawing }
import ./finding_view { FindingCard }
import ./form { Sheet }
import ./ruled_table { RuledTable }
import ./survey

pub view RuledForm() {
  for number, sheet in survey.sheets { <RowSheet number={number} sheet={sheet}/> }
}

view RowSheet(number: Int, sheet: Sheet) {
  live title = sheet.title(survey.has_sections)

  <section class="sheet" aria-label={@title}>
    <header>
      <h2>{@title}</h2>
      <p class="muted">{sheet.plots.size.with_noun("plot", "plots")}</p>
      <small class="legend muted">
        "Stones above, the register below."
        if sheet.lines.any(line => line.is_shifted) { " A ringed number is a shifted stone." }
      </small>
    </header>
    <RowDrawing number={number} title={@title} sheet={sheet} proposed={survey.undecided}/>
    for finding in survey.found if finding.shift.full_row() == sheet.row {
      <FindingCard finding={finding}/>
    }
    <RuledTable label="Form for {@title}" lines={sheet.lines}/>
  </section>
}
