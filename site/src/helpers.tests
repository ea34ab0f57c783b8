import test_tabs { BrowserTab, css, open_tab }
import ./entries { Entry, Place }
import ./findings
import ./form { Line }
import ./names { Name }
import ./outcomes { Outcome, outcomes_of }
import ./pairing { Plot, lay_out }
import ./reading { Source, Stray, read_list }
import ./shifts { Shift }
import ./visits
import ./wording

// Chooses by a number that was generated, whatever its size.
pub fn pick<T>(choices: [T], number: Int) -> read T { choices[number % choices.size] }

// A name just as it's written, without reading any dates.
pub fn named(written: Str) -> Name { Name([:text(written)]) }

pub fn register_of(text: Str) -> List<Entry> {
  read_list(text, :register).filter_map(line => line.as_entry())
}

pub fn walk_of(text: Str) -> List<Entry> {
  read_list(text, :walk).filter_map(line => line.as_entry())
}

pub fn strays_of(register: Str) -> List<Stray> {
  read_list(register, :register).filter_map(line => line.as_stray())
}

pub fn plots_of(register: Str, walk: Str, in_force: List<Shift> = []) -> List<Plot> {
  strays = strays_of(register) + read_list(walk, :walk).filter_map(line => line.as_stray())
  lay_out(register_of(register), strays, walk_of(walk), in_force)
}

pub fn lines_of(register: Str, walk: Str, in_force: List<Shift> = []) -> List<Line> {
  form.sheets_of(plots_of(register, walk, in_force)).flat_map(sheet => sheet.lines)
}

pub fn shifts_offered(register: Str, walk: Str) -> List<Shift> {
  findings.find(register_of(register), walk_of(walk)).map(finding => finding.shift)
}

// What the whole form comes to, or one section's, once every finding is accepted.
pub fn results(register: Str, walk: Str, section: Str? = none) -> List<Text> {
  plots_of(register, walk, in_force: shifts_offered(register, walk))
    .filter(plot => section is none or plot.place.row.section == section)
    .flat_map(plot => outcomes_of(plot).map(found => "{plot.place.label()} {found.label}"))
}

// What each tick on the revisit list would be saved under.
pub fn questions(register: Str, walk: Str) -> List<Text> {
  form.sheets_of(plots_of(register, walk)).flat_map(visits.visits_in).map(it => it.question())
}

pub fn plots_in_doubt(register: Str, walk: Str, in_force: List<Shift> = []) -> Text {
  plots_of(register, walk, in_force)
    .filter(plot => plot.is_in_doubt())
    .map(plot => label_with_section(plot.place))
    .join(" ")
}

fn label_with_section(place: Place) -> Text {
  if place.row.section == "" { place.label() } else { "{place.row.section}:{place.label()}" }
}

// What each line of a list was read as.
pub fn outline(text: Str, source: Source) -> List<Text> {
  read_list(text, source).map(reading => match reading {
    :entry(entry) if entry.is_person() => "{label_with_section(entry.place)}: {entry.said}"
    :entry(entry) => "{label_with_section(entry.place)}: nobody"
    :stray(stray) => {
      section = if stray.section == "" { "" } else { " in {stray.section}" }
      if stray.reason == "" { "stray{section}" } else { "stray{section}: {stray.reason}" }
    }
    :titles(_) => "titles"
    :heading => "heading"
  })
}

// The same for the lines of a register that come after its first.
pub fn outline_under(titles: Str, lines: Str) -> List<Text> {
  outline("{titles}\n{lines}", :register)[1..]
}

// What the clerk is told about two lists, before she decides any finding.
pub data Report {
  stones: List<Text>,
  results: List<Text>,
  findings: List<Text>,
  revisits: List<Text>,
}

pub fn report(register_text: Str, walk_text: Str) -> Report {
  (register, walk) = (register_of(register_text), walk_of(walk_text))
  sheets = form.sheets_of(plots_of(register_text, walk_text))
  lines = sheets.flat_map(sheet => sheet.lines)
  Report {
    stones: lines.map(line => line.stone),
    results: lines.map(line => Text("{line.outcome.label}. {line.explanation}".trim())),
    findings: findings.find(register, walk)
      .map(found => wording.headline(found, register, walk, [])),
    revisits: sheets.flat_map(visits.visits_in).map(visit => visit.place.label()),
  }
}

pub fn report_on_one(buried: Str, inscribed: Str) -> Report {
  report("A1, {buried}", "A1 {inscribed}")
}

// What the form says of these two names, which is the same whichever list has which.
pub fn judged(one: Str, other: Str, date: Str = "1890") -> Outcome {
  [found, swapped] = [(one, other), (other, one)].map(
    ((buried, inscribed)) => outcomes_of(
      plots_of("A1, {buried}, {date}", "A1, {inscribed}, {date}")[0]
    )[0]
  ) else panic("there are two orders")
  expect found == swapped
  found
}

pub fn is_match(buried: Str, inscribed: Str) -> Bool {
  outcomes_of(plots_of("A1, {buried}", "A1, {inscribed}")[0])[0].is_match()
}

// Whether the two match as a line with its year last or first, as a spreadsheet's and as a stone.
pub fn matches_as_each_line(person: Str, plain: Str) -> List<Bool> {
  registers: List<Text> = [
    "A1, {person}, 1890",
    "A1, d. 1890, {person}",
    "Plot;Died;Name\nA1;1890;{person}",
  ]
  reports = registers.map(register => report(register, "A1 {plain} 1890"))
  (reports + [report("A1, {plain}, 1890", "A1 {person} 1890")]).map(it => it.revisits.is_empty())
}

pub const matched = Report { stones: ["1"], results: ["Match."], findings: [], revisits: [] }

pub fn close_match(reason: Str) -> Report {
  Report { ..matched, results: ["Close match. {reason}"] }
}

pub fn revisited(result: Str) -> Report {
  Report { ..matched, results: [result], revisits: ["A1"] }
}

// Wears away each letter whose bit is set.
pub fn worn(text: Str, wear: u32) -> Text {
  var left = ""
  for letter in text.chars {
    is_lost = letter is 'a'..='z' and (wear >> (left.size % 32)) & 1 == 1
    left.push_char(if is_lost { '?' } else { letter })
  }

  left
}

const surnames: List<Text> = ["Ashby", "Brock", "Crane", "Dunn", "Ewart", "Frost", "Gale"]
const forenames: List<Text> = ["Ada", "Basil", "Clara", "Dennis", "Edith", "Frank"]

// Nobody here matches anyone else, for numbers up to 400.
pub fn someone(number: Int) -> Text {
  "{pick(forenames, number)} {pick(surnames, number)} {1600 + number}"
}

// Writes out row A, with these people numbered from 1.
pub fn row_of(people: [Int]) -> Text {
  var text = ""
  for at, person in people { text.add("A{at + 1} {someone(person)}\n") }
  text
}

pub fn up_to(last: Size) -> List<Int> { List.filled_by(last, at => at + 1) }

// Reads down one row's form.
pub fn column(tab: BrowserTab, row: Str, selector: Str) -> List<Text> {
  tab.texts(css("[aria-label='Row {row}'] .ruled tbody {selector}"))
}

// Reads across each of its lines.
pub fn cells(tab: BrowserTab, row: Str) -> List<Text> {
  columns =
    [".plot", ".register", ".stone", ".inscription", ".status"].map(name => column(tab, row, name))
  List.filled_by(columns[0].size, at => columns.map(found => found[at]).join("|"))
}

// Opens the page, enters these lists and goes to the form.
pub fn open_with(register: Str, walk: Str) -> BrowserTab {
  tab = open_tab("/")
  tab.click("Use my own lists")
  tab.type("Burial register", register)
  tab.type("Headstone notes", walk)
  tab.click("Compare the lists")
  tab
}

// Two sections that each have a row A.
pub const two_grounds = """
  Section,Row,Plot,Name,Buried
  Old,A,1,Josiah Pennick,1868
  New,A,1,Tom Dunn,1950
  Old,A,2,Ann Clark,1873
  New,A,2,vacant,
  Old,A,3,Lydia Sowerby,1876
  New,A,3,George Maltby,1952
  Old,A,4,Enoch Thwaite,1878
  Old,A,5,Harriet Lomas,1879
  """

pub const two_walks = """
  Section old
  Row A
  Josiah Pennick 1868
  Lydia Sowerby 1876
  Enoch Thwaite 1878
  Harriet Lomas 1879
  Section New
  Row A
  Tom Dunn 1950
  no stone
  George Maltby 1952
  """
