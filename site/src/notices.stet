// What the clerk has to know before she relies on the form or the list to revisit.
import ./survey
import ./wording

pub view Notices() {
  for shift in survey.lapsed key shift {
    <div class="notice lapsed screen-only">
      <p>
        <strong>
          "A shift that you accepted no longer applies, because the lists have changed. "
        </strong>
        {wording.movement(shift)}
      </p>
      <button class="small" on.click={survey.decide(shift, :open)}>"Forget it"</button>
    </div>
  }
  for warning in survey.section_warnings { <p class="notice sections">{warning}</p> }
  if not survey.strays.is_empty() {
    <section class="sheet strays">
      <header>
        <h2>"Lines with no place"</h2>
        <p class="muted">
          "Give each a row and a number. Until then, it could belong to any plot. "
          "To set aside a title or a comment, begin it with "
          <code>"# "</code>
          ", a hash and a space."
        </p>
      </header>
      <ul>
        for stray in survey.strays key (stray.source, stray.line_number) {
          <li>
            <span class="muted">"{stray.source.title}, line {stray.line_number}: "</span>
            {stray.text}
            if not stray.reason.is_empty() { <small class="reason">" {stray.reason}"</small> }
          </li>
        }
      </ul>
    </section>
  }
}
