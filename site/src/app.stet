import ./form_view { RuledForm }
import ./outcomes { Standing }
import ./survey

view Page() {
  <main>
    <header class="masthead">
      <hgroup>
        <h1>"Register " <i>"and"</i> " Headstone Check"</h1>
        <p>
          "Set your walk along the stones beside the burial register, and see where the numbering slipped."
        </p>
      </hgroup>
      <Tally/>
    </header>
    <RuledForm/>
  </main>
}

view Tally() {
  live standings = survey.plots.map(plot => outcomes.standing(plot))

  <dl class="tally" aria-label="Plots">
    for standing in Standing.all {
      <div class="tally-{standing.name}">
        <dt>{standing.label}</dt>
        <dd>{@standings.count(other => other == standing)}</dd>
      </div>
    }
  </dl>
}
