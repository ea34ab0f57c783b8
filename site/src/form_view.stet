import ./form { Sheet }
import ./ruled_table { RuledTable }
import ./survey

pub view RuledForm() {
  for sheet in survey.sheets { <RowSheet sheet={sheet}/> }
}

view RowSheet(sheet: Sheet) {
  <section class="sheet" aria-label={sheet.title()}>
    <header>
      <h2>{sheet.title()}</h2>
      <p class="muted">{sheet.plots.size.with_noun("plot", "plots")}</p>
    </header>
    <RuledTable label="Form for {sheet.title()}" lines={sheet.lines}/>
  </section>
}
