import icons { Icon }
import ./desk { Answer }
import ./findings { Finding }
import ./ruled_table { RuledTable }
import ./shifts { Shift }
import ./survey
import ./wording

pub view FindingCard(finding: Finding) {
  var is_previewing = false
  live answer = survey.current.answer(finding.shift)

  // With its row's shifts set apart, a decision in another row doesn't make it count again.
  live in_force = survey.in_force.filter(shift => shift.full_row() == finding.shift.full_row())
  live headline = wording.headline(finding, survey.register, survey.walk, @in_force)

  <article class="finding finding-{@answer.name}" tabindex="-1">
    <div>
      <h3>{@headline}</h3>
      <p>
        <span>{wording.movement(finding.shift)}</span>
        if wording.caveat(finding) is some(caveat) { <span>{caveat}</span> }
        if @answer == :open {
          <button
            class="link"
            aria-expanded={@is_previewing}
            on.click={@is_previewing = not @is_previewing}
          >
            if @is_previewing { "Hide the preview" } else { "Preview the pairings" }
          </button>
        }
      </p>
    </div>
    <Choices shift={finding.shift} answer={@answer}/>
    if @is_previewing and @answer == :open {
      <div class="preview screen-only">
        <RuledTable label="The pairings if this is accepted" lines={survey.preview(finding.shift)}/>
      </div>
    }
  </article>
}

// The stamp takes the place of Accept and Reject, so that a double click can't undo itself.
view Choices(shift: Shift, answer: Answer) {
  live which = "the shift from stone {shift.start().label()}{shift.full_row().suffix()}"

  <div class="choices">
    match answer {
      :open => {
        <span class="print-only">"☐ Accept  ☐ Reject"</span>
        <button
          class="primary"
          aria-label="Accept {@which}"
          on.click={survey.decide(shift, :accepted)}
        >
          <Icon name={icons.check}/>"Accept"
        </button>
        <button aria-label="Reject {@which}" on.click={survey.decide(shift, :rejected)}>
          "Reject"
        </button>
      }
      :accepted => {
        <button class="ghost" aria-label="Withdraw {@which}" on.click={survey.decide(shift, :open)}>
          <Icon name={icons.undo_2}/>"Withdraw"
        </button>
        <strong class="stamp">"Accepted"</strong>
      }
      :rejected => {
        <button
          class="ghost"
          aria-label="Reconsider {@which}"
          on.click={survey.decide(shift, :open)}
        >
          <Icon name={icons.undo_2}/>"Reconsider"
        </button>
        <strong class="stamp">"Rejected"</strong>
      }
    }
  </div>
}
