import ./form { Line }
import ./survey
import ./visits { Visit }

pub view Revisits() {
  live count = survey.to_revisit.size
  live unwalked = survey.sheets
    .filter(sheet => not sheet.is_walked())
    .map(sheet => sheet.title(survey.has_sections))
  live ticked = survey.to_revisit.count(visit => survey.current.is_ticked(visit.question()))

  <section class="sheet revisits">
    <header>
      <h2>"Plots to revisit"</h2>
      if @count > 0 { <p class="muted">"{@ticked} of {@count} ticked off"</p> }
    </header>
    if not @unwalked.is_empty() {
      <p class="alert warning">"Still to walk: {@unwalked.join(", ")}."</p>
    }
    if @count == 0 {
      <p class="empty">"No plot that you've walked needs another look."</p>
    } else {
      <ol>
        for visit in survey.to_revisit { <VisitItem visit={visit}/> }
      </ol>
    }
  </section>
}

view VisitItem(visit: Visit) {
  live is_ticked = survey.current.is_ticked(visit.question())

  <li class.ticked={@is_ticked}>
    <label>
      <input
        type="checkbox"
        checked={@is_ticked}
        on.change={survey.tick(visit.question(), checked)}
      />
      <span>
        {visit.place.label()}
        if visit.place.row.section_title(survey.has_sections) is some(section) {
          <small class="section">" {section}"</small>
        }
      </span>
    </label>
    <div>
      for line in visit.lines key line.id { <Question line={line}/> }
      if visit.landmark is some(landmark) {
        <small class="landmark muted">
          "Nearest sure stone: {landmark.inscription}, at {landmark.place.label()}."
        </small>
      }
    </div>
    <div class="writing-room"></div>
  </li>
}

view Question(line: Line) {
  <div class="question">
    <p>
      <strong>"{line.outcome.label}."</strong>" {line.explanation} {line.outcome.errand else ""}"
    </p>
    if not line.register.is_empty() {
      <p class="quote"><small>"Register"</small>" {line.register}"</p>
    }
    if not line.inscription.is_empty() {
      <p class="quote"><small>"Stone {line.stone}"</small>" {line.inscription}"</p>
    }
  </div>
}
