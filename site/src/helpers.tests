import test_tabs { BrowserTab, css, open_tab }
import ./entries { Entry }
import ./pairing { Plot, lay_out }
import ./reading { read_list }
import ./shifts { Shift }

pub fn register_of(text: Str) -> List<Entry> {
  read_list(text, :register).filter_map(line => line.as_entry())
}

pub fn walk_of(text: Str) -> List<Entry> {
  read_list(text, :walk).filter_map(line => line.as_entry())
}

pub fn plots_of(register: Str, walk: Str, in_force: List<Shift> = []) -> List<Plot> {
  strays = read_list(register, :register).filter_map(line => line.as_stray())
  lay_out(register_of(register), strays, walk_of(walk), in_force)
}

const surnames: List<Text> = ["Ashby", "Brock", "Crane", "Dunn", "Ewart", "Frost", "Gale"]
const forenames: List<Text> = ["Ada", "Basil", "Clara", "Dennis", "Edith", "Frank"]

// Nobody here matches anyone else, for numbers up to 400.
pub fn someone(number: Int) -> Text {
  "{forenames[number % forenames.size]} {surnames[number % surnames.size]} {1600 + number}"
}

// Writes out row A, with these people numbered from 1.
pub fn row_of(people: [Int]) -> Text {
  var text = ""
  for at, person in people { text.add("A{at + 1} {someone(person)}\n") }
  text
}

pub fn up_to(last: Size) -> List<Int> { List.filled_by(last, at => at + 1) }

// Reads down one row's form.
pub fn column(tab: BrowserTab, row: Str, selector: Str) -> List<Text> {
  tab.texts(css("[aria-label='Row {row}'] .ruled tbody {selector}"))
}

// Opens the page, enters these lists and goes to the form.
pub fn open_with(register: Str, walk: Str) -> BrowserTab {
  tab = open_tab("/")
  tab.click("Use my own lists")
  tab.type("Burial register", register)
  tab.type("Headstone notes", walk)
  tab.click("Compare the lists")
  tab
}
