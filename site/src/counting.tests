// Which number a stone gets, however worn it is, and in however many goes its row is written down.
import test_tabs { css }
import ./entries { Place, Row }
import ./helpers {
  Report, column, named, open_with, outline, pick, register_of, report, someone, walk_of,
}
import ./names { Name }

const five_burials = """
  A1, Josiah Pennick, 1868
  A2, Ann Clark, 1873
  A3, Lydia Sowerby, 1876
  A4, Enoch Thwaite, 1878
  B1, George Maltby, 1894
  """

test "stones under a later heading go on from where their row stopped" {
  (one, two) = each(("", ""), ("1 ", "2 "))
  walk = """
    Row A
    {one}Josiah Pennick 1868
    {two}Ann Clark 1873
    Row B
    George Maltby 1894
    {each("Row A (continued)", "Row A", "Row A continued", "Row A cont.")}
    Lydia Sowerby 1876
    Enoch Thwaite 1878
    """
  expect report(five_burials, walk) == Report {
    stones: ["1", "2", "3", "4", "1"],
    results: List.filled(5, "Match."),
    findings: [],
    revisits: [],
  }
}

const rows: List<Text> = ["A", "3", "North 2"]

const heading_ends: List<Text> = [
  "",
  " (continued)",
  " continued",
  " cont.",
  ", cont.",
  " - CONTINUED",
  " (cont.)",
]

// A go has a heading and some graves. If they have numbers, they start at `first_number`.
type Few = Int where 0 <= it <= 4
data Go { row: u8, heading_end: u8, graves: Few, first_number: u8? }

fn Go.heading(self) -> Text { "Row {pick(rows, @row)}{pick(heading_ends, @heading_end)}" }

fn Go.place(self, number: Int) -> Place {
  Place { row: Row { label: pick(rows, @row).upper_ascii() }, number }
}

test "however the goes alternate, a counted stone comes after all its row has so far" (
  goes: List<Go>,
) {
  var walk = "", wanted = List<Place>()
  for go in goes {
    walk.add("{go.heading()}\n")
    for at in 0..go.graves {
      so_far = wanted.filter(place => place.row == go.place(0).row).map(place => place.number)
      number = go.first_number.map(first => Int(first) + at) else ((so_far.max() else 0) + 1)
      label = if go.first_number is none { "" } else { "{number} " }
      walk.add("{label}{if at == 1 { "no stone" } else { someone(at) }}\n")
      wanted.push(go.place(number))
    }
  }

  expect walk_of(walk).map(entry => entry.place) == wanted
}

test "however the register continues a row, its burials are filed there" (goes: List<Go>) {
  register = goes.map(go => "{go.heading()}\n{go.graves}, Ann Hale, 1890").join("\n")
  expect register_of(register).map(entry => entry.place) == goes.map(go => go.place(go.graves))
}

fn labels(walk: Str) -> Text { walk_of(walk).map(entry => entry.place.label()).join(" ") }

test "a row goes on from its highest number, wherever that was written" {
  expect labels("A7 Ann 1890\nA2 Tom 1891\nRow B\nA9 gap\nRow A\nEve 1892") == "A7 A2 A9 A10"
}

test "a date under a later heading is a stone's number only if its neighbors have numbers" {
  expect labels("Row A\nAnn 1890\nRow A cont.\n9 May 1890") == "A1 A2"
  expect labels("Row A\nAnn 1890\nRow A cont.\n9 May 1890\n10 Tom 1901") == "A1 A9 A10"
  expect labels("Row A\n1 Ann 1890\nRow A cont.\n9 May 1890") == "A1 A9"
  expect labels("Row A\n1 Ann 1890\nRow A cont.\n9 May 1890\nTom 1901") == "A1 A2 A3"
}

test "stones that have no numbers are counted, but burials never are" {
  text = "Row B\nAnn Hale 1890\nalso Tom 1901\nno stone\nraining now\nEve Dunn 18??"
  expect outline(text, :walk)
    == ["heading", "B1: Ann Hale 1890", "B1: Tom 1901", "B2: nobody", "stray", "B3: Eve Dunn 18??"]
  expect outline("Row B\nAnn Hale 1890", :register) == ["heading", "stray"]
  expect outline("Row B\n4 Ann 1890\nEve Dunn 1870", :walk) == ["heading", "B4: Ann 1890", "stray"]
}

const worn_names: List<Text> = [
  "Ann Clark", "A?n Cl??k", "???? Clark", "Ann ????", "Ann ???? Clark", "D. ???? Clark",
  "????, Ann", "???? ????", "???", "Mary, wife of John Hale", "Mary ????, wife of John Hale", "May",
  "Wm", "",
]

const worn_dates: List<Text> = [
  "1873", "187?", "??73", "1820-1873", "d. 1873", "9 March 1873", "d. 9 March 1873", "????",
  "(????)", "d. ????", "c.????", "died ????", "????-????", "1820-????", "b. ???? d. ????",
  "???? aged 70", "d. ????, aged 70", "9 March ????",
]

data Worn { name: u8, dates: u8, has_remark: Bool }

test "each stone takes the next number and keeps its name, however worn" (stones: List<Worn>) {
  // Either end of the row has a stone that plainly has no number.
  plain = Worn { name: 0, dates: 0, has_remark: false }
  var text = "Row A", wanted = List<(Int, Name?)>()
  for stone in each([plain] + stones, stones + [plain]) {
    name = pick(worn_names, stone.name)

    // With no name before the dates, what follows them would be the name.
    remark = if stone.has_remark and name.has(' ') { ", leaning badly" } else { "" }
    dates = pick(worn_dates, stone.dates)
    text.add("\n{name} {dates}{remark}")

    // A month and a year that come first are the date.
    is_month = name == "May" and dates is "1873" | "187?" | "??73" | "1820-1873" | "1820-????"
    wanted.push((wanted.size + 1, named(if is_month { "" } else { name })))
  }

  expect walk_of(text).map(entry => (entry.place.number, entry.person?.name)) == wanted
}

test "a date isn't taken for a place in a row that's being counted" {
  line = each("1873", "1820-1873", "9 March 1873", "d. 9 March 1873", "Wm 9 March 1873")
  expect outline("Row A\nAnn 1890\n{line}\nTom 1901", :walk)
    == ["heading", "A1: Ann 1890", "A2: {line}", "A3: Tom 1901"]
}

test "a stone's own number is kept, even if it's like a day or a year" {
  expect outline("Row A\n3 May 1890", :walk)[1] == "A3: May 1890"
  expect outline("Row A\nAnn 1890\n{each("3.", "3,", "A3")} May 1890", :walk)[2] == "A3: May 1890"
  expect outline("Row A\nAnn 1890\n1873 Tom 1901", :walk)[2] == "A1873: Tom 1901"
}

test "a day isn't taken for the number of a row's first stone, unless the others have numbers" {
  line = "{each("March 9, 1890", "9 March 1890")}, Ann Clark"
  expect outline("Row A\n{line}\n& Eve 1895\nTom 1901", :walk)[1..]
    == ["A1: {line}", "A1: Eve 1895", "A2: Tom 1901"]
  next = each("4 Tom 1901", "& Eve 1895\n# seen in 2026\n4 Tom 1901", "Row B\nTom 1901")
  expect outline("Row A\n3 May 1890\n{next}", :walk)[1] == "A3: May 1890"
}

test "an initial and a year are a row and a plot only where the stones have numbers" {
  expect outline("Row A\nA, 1820-1873\nTom 1901\nA, 1890, leaning", :walk)[1..]
    == ["A1: A, 1820-1873", "A2: Tom 1901", "A3: A, 1890, leaning"]
  expect outline("Row A\nA,1820,Ann\nA,1821,Tom", :walk)[1..] == ["A1820: Ann", "A1821: Tom"]
}

const four_burials = """
  A1, Josiah Pennick, 1868
  A2, Ann Clark, 1873
  A3, Lydia Sowerby, 1876
  A4, Enoch Thwaite, 1878
  """

fn four_stones(second: Str) -> Text {
  "Row A\nJosiah Pennick 1868\n{second}\nLydia Sowerby 1876\nEnoch Thwaite 1878"
}

test "a stone whose year is worn away is counted, and matched by its name" {
  expect report(four_burials, four_stones(each("Ann Clark ????", "Ann Clark d. ????"))) == Report {
    stones: ["1", "2", "3", "4"],
    results: ["Match.", "Close match. The year can't be checked.", "Match.", "Match."],
    findings: [],
    revisits: [],
  }
}

test "a stone that can't be read at all is counted, and is the only one to revisit" {
  unsure = "Uncertain. Too little of the name is known. The year can't be checked."
  expect report(four_burials, four_stones(each("????", "???? ???? ????"))) == Report {
    stones: ["1", "2", "3", "4"],
    results: ["Match.", unsure, "Match.", "Match."],
    findings: [],
    revisits: ["A2"],
  }
}

test "a worn name of four letters isn't taken for the year" {
  expect report(four_burials, four_stones("???? Clark 1873")).results[1]
    == "Close match. There's only one name to go by."
}

test "the page numbers a stone whose year is worn away, and offers no finding" with test_tabs {
  set_time_limit(120s)
  tab = open_with(four_burials, four_stones("Ann Clark ????"))
  expect tab.texts(css(".headstone .place")) == ["1", "2", "3", "4"]
  expect column(tab, "A", ".status") == ["Match", "Close match", "Match", "Match"]
  expect column(tab, "A", "small") == ["The year can't be checked."]
  expect tab.count(css(".finding")) == 0 and tab.count(css(".strays")) == 0
  tab.click("The revisit list")
  expect tab.is_visible("No plot that you've walked needs another look.")
}
