// Splits a list into its lines, and joins those that a spreadsheet's quoted cell runs over.
// rejoining.stet says what that may and may not do.
import ./cells { text_of }
import ./columns { Titles }
import ./headings { heading_row, heading_section, is_comment }
import ./places { is_plot_alone }
import ./reading { Source }
import ./rejoining { ink_of, is_joined_run, is_quoted_run, is_rejoined }

// A quoted cell may run on over several lines. They're read as the first, and the rest as blanks.
pub fn lines_of(text: Str, source: Source) -> List<Text> {
  spec plain = with_line_feeds(text)
  claim result.size == plain.lines().size
  claim if source == :walk or not plain.lines().any(line => has_odd_quotes(line)) {
    every at in 0..result.size { result[at] == plain.lines()[at] }
  }

  // Whatever the quotes, a line is at most joined to the one above, and no text is lost or
  // repeated.
  spec written = plain.lines().map(line => Text(line))
  claim is_rejoined(result, written)
  claim ink_of(result) == ink_of(written) by { rejoining.rejoining_keeps_the_text(result, written) }

  var lines = with_line_feeds(text).lines().map(line => Text(line))
  if source == :walk or not lines.any(line => has_odd_quotes(line)) { return lines }
  var titles: Titles? = none
  spec var done = 0
  for at in 0..lines.size {
    invariant at <= done <= lines.size and lines.size == written.size
    invariant is_rejoined(lines[..done], written[..done])
    invariant every it in at..done { lines[it] == "" }
    invariant every it in done..lines.size { lines[it] == written[it] }

    spec before = lines
    if run_on_size(lines[at..], titles) is some(size) {
      lines[at] = lines[at..at + size].join(" ")
      lines[at + 1..at + size].fill("")
      spec done = at + size
      prove lines[..done][..at] == before[..at]
      prove is_joined_run(lines[..done][at..], written[..done][at..])
    }

    spec done = max(done, at + 1)

    if headings.new_titles(lines[at], titles) is some(next) { titles = next }
  }

  lines
}

// The field shows a lone carriage return as the end of a line, and some spreadsheets write one.
fn with_line_feeds(text: Str) -> Text { text.replace("\r\n", "\n").replace("\r", "\n") }

fn has_odd_quotes(line: Str) -> Bool { line.bytes.count(c => c == '"') % 2 == 1 }

// How many of these lines make one row of the spreadsheet, if it's more than one.
fn run_on_size(lines: [Text], above: Titles?) -> Int? {
  claim if result is some(size) { 0 < size <= lines.size and is_quoted_run(lines[..size]) }

  if not has_odd_quotes(lines[0]) or is_comment(lines[0]) { return none }
  run = lines[..(try lines[1..].find_where(line => has_odd_quotes(line))) + 2]
  titles: Titles = columns.titles_in(run.join(" ")) else try above
  if not titles.is_one_row(run) { return none }

  // A ditto mark or a slip of the pen mustn't swallow the burials below it.
  are_whole = run.map(line => {
    found = titles.cells(line)
    found.size >= titles.columns.size and is_plot_alone(text_of(found, :plot))
  })

  last = run.size - 1
  has_ditto = titles.cells(run[0]).any(cell => cell.text == `"`)
  if has_ditto or are_whole[1..last].has(true) or (are_whole[0] and are_whole[last]) { return none }
  ends_in_burial = are_whole[last] and cells.name_in(titles.cells(run[last])) != ""
  if ends_in_burial and may_be_passed_over(run.join(" ")) { return none }
  run.size
}

// Titles, a quoted comment and a heading never reach the form, and nor would what's joined to them.
fn may_be_passed_over(line: Str) -> Bool {
  columns.titles_in(line) is not none
    or line.starts_with(`"# `)
    or heading_row(line) is not none
    or heading_section(line) is not none
}
