import icons { Icon }
import widgets/dialog
import widgets/tabs
import widgets/toasts
import ./form_view { RuledForm }
import ./lists_view { Lists }
import ./notices { Notices }
import ./outcomes { Standing }
import ./survey
import ./visits_view { Revisits }

table Step | label: Str {
  lists    | "The two lists"
  form     | "The ruled form"
  revisit  | "The revisit list"
}

var step = if survey.plots.is_empty() { Step.lists } else { Step.form }

view Page() {
  <main>
    <Masthead/>
    <div class="steps screen-only">
      <tabs.Tabs
        id="steps"
        aria-label="Steps"
        items={Step.all}
        selected={@step}
        on.select={@step = value}
      >
        view label(item) { {item.label} }
      </tabs.Tabs>
      if @step != :lists and not survey.plots.is_empty() {
        <button on.click={Window.print()}>
          <Icon name={icons.printer}/>
          if @step == :form { "Print the form" } else { "Print the list" }
        </button>
      }
    </div>
    <tabs.Panel id="steps">
      if @step == :lists { <Lists on.done={show_form()}/> } else { <Results/> }
    </tabs.Panel>
    <dialog.ConfirmDialog/>
    <toasts.ToastList/>
  </main>
}

fn show_form() {
  @step = :form
  Window.scroll_into_view("masthead")
}

view Masthead() {
  live standings = survey.plots.map(plot => outcomes.standing(plot))

  <header class="masthead" id="masthead">
    <hgroup>
      <h1>"Register " <i>"and"</i> " Headstone Check"</h1>
      <p class="screen-only">
        "Set your walk along the stones beside the burial register, and see where the numbering slipped."
      </p>
    </hgroup>
    <dl class="tally" aria-label="Plots">
      for standing in Standing.all if standing != :not_walked or @standings.has(standing) {
        <div class="tally-{standing.name}">
          <dt>{standing.label}</dt>
          <dd>{@standings.count(other => other == standing)}</dd>
        </div>
      }
    </dl>
  </header>
}

view Results() {
  <p class="sign-off"><span>"Cemetery"</span><span>"Checked by"</span><span>"Date"</span></p>
  <Prompts/>
  <Notices/>
  if survey.plots.is_empty() {
    <div class="sheet empty">
      <p>"There's nothing to compare yet."</p>
      <button class="primary" on.click={@step = :lists}>"Enter the lists"</button>
    </div>
  } else if @step == :form {
    <RuledForm/>
  } else {
    <Revisits/>
  }
}

view Prompts() {
  <div class="prompts">
    if not survey.undecided.is_empty() {
      <div class="notice undecided">
        <strong>
          "{survey.undecided.size.with_noun("finding is", "findings are")} undecided."
        </strong>
        <button class="small screen-only" on.click={show_next_finding()}>"Go to the next"</button>
      </div>
    }
    if survey.is_sample {
      <div class="notice sample">
        <p>"These sample rows are invented."</p>
        <button class="small screen-only" on.click={if await survey.clear() { @step = :lists }}>
          "Use my own lists"
        </button>
      </div>
    }
  </div>
}

action show_next_finding() {
  restart if running

  @step = :form
  await next_draw()
  Window.focus_match(".finding-open", 0)
}
