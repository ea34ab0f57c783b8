import icons { Icon }
import uploads
import extra/code_view { CodeField, Mark }
import widgets/dialog
import widgets/toasts
import ./help { Help }
import ./reading { Source }
import ./survey

pub view Lists(on.done) {
  <div class="lists">
    for source in Source.all { <ListEditor source={source}/> }
  </div>
  <div class="row list-buttons">
    <button class="primary" on.click={on.done()}>
      "Compare the lists"<Icon name={icons.arrow_right}/>
    </button>
    <span class="muted">
      "Both stay in this browser, just as you entered them. Esc, then Tab, leaves a list."
    </span>
    <button class="ghost end" on.click={_ = await survey.load_sample()}>"Load the sample"</button>
    <button class="ghost" on.click={_ = await survey.clear()}>"Clear both lists"</button>
  </div>
  <Help/>
}

view ListEditor(source: Source) {
  live saved: Text = survey.current.list(source)
  var text: Text = @saved
  live strays = survey.strays.filter(stray => stray.source == source)
  live entries = if source == :register { survey.register.size } else { survey.walk.size }

  // The list can also be changed by a file, by clearing it or from another tab.
  task follow_saved {
    restart on @saved

    @text = @saved
  }

  <section class="sheet list-{source.name}">
    <header>
      <h2>{source.title}</h2>
      <p class="muted">{@entries.with_noun("entry", "entries")}</p>
      <uploads.FileButton
        class="ghost small legend"
        aria-label="Open a file for {source.title}"
        accept=".txt,.csv,.tsv,text/*"
        multiple={false}
        on.files={for file in value { open_file(source, file) }}
      >
        <Icon name={icons.folder_open}/>"Open a file"
      </uploads.FileButton>
    </header>
    <Guidance source={source}/>
    <CodeField
      aria-label={source.title}
      placeholder="Paste or type here"
      value={edit @text}
      marks={@strays.map(stray => Mark { line: stray.line_number, start: 0, end: stray.text.size })}
      on.input={survey.enter(source, value)}
    />
    if source == :register {
      for described in survey.titles { <p class="titles">{described}</p> }
    }
    if @strays.first() is some(first) {
      <p class="alert warning" role="status">
        "{@strays.size.with_noun("line has", "lines have")} no row and number that can be read, "
        "starting at line {first.line_number}."
        if not first.reason.is_empty() { " {first.reason}" }
      </p>
    }
  </section>
}

view Guidance(source: Source) {
  <ul class="guidance">
    match source {
      :register => {
        <li>
          "One burial to a line, as in "
          <code>"A4, Ann Hale, 1890"</code>
          "."
        </li>
        <li>
          "Or paste a spreadsheet, with titles such as "
          <code>"Section"</code> ", " <code>"Plot"</code> " and " <code>"Surname"</code> "."
        </li>
        <li>"For numbered rows, write " <code>"3/4"</code> " for row 3, plot 4."</li>
        <li>
          "Repeat the plot for a shared grave. An unused plot is " <code>"A5, vacant"</code> "."
        </li>
      }
      :walk => {
        <li>
          "Begin with "
          <code>"Row A"</code>
          ", then a stone to a line, as in "
          <code>"4 Ann H?le 189?"</code> "."
        </li>
        <li>
          "Write "
          <code>"?"</code>
          " for each worn letter, and "
          <code>"5 no stone"</code>
          " for a gap that you counted."
        </li>
        <li>"Start a line with " <code>"&"</code> " for another name on the same stone."</li>
        <li>"If the register has sections, put " <code>"Section Old"</code> " above its rows."</li>
      }
    }
  </ul>
}

action open_file(source: Source, file: File) {
  queue if running

  text = await Files.read_text(file) else {
    toasts.show(
      "That file couldn't be read. Save it as CSV (UTF-8), or paste its cells.",
      kind: :error,
    )
    return
  }

  is_wanted = survey.current.list(source).is_blank()
    or await dialog.confirm(
      "Replace this list with the file?",
      accept: "Replace",
      is_destructive: true,
    )
  if is_wanted { survey.enter(source, text) }
}
