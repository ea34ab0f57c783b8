// Follows the ways of writing a date from the pasted lists through to what the clerk is told.
import test_tabs { css }
import ./helpers {
  Report, column, matched, open_with, pick, register_of, report, report_on_one, revisited, walk_of,
}

const four_burials = """
  A1, Josiah Pennick, 1868
  A2, Ann Clark, 1873
  A3, Lydia Sowerby, 1876
  A4, Enoch Thwaite, 1878
  """

fn four_stones(second: Str) -> Text {
  "Row A\nJosiah Pennick 1868\n{second}\nLydia Sowerby 1876\nEnoch Thwaite 1878"
}

test "a stone whose year is worn away is counted, and matched by its name" {
  expect report(four_burials, four_stones(each("Ann Clark ????", "Ann Clark d. ????"))) == Report {
    stones: ["1", "2", "3", "4"],
    results: ["Match.", "Close match. The year can't be checked.", "Match.", "Match."],
    findings: [],
    revisits: [],
  }
}

test "a stone that can't be read at all is counted, and is the only one to revisit" {
  unsure = "Uncertain. Too little of the name is known. The year can't be checked."
  expect report(four_burials, four_stones(each("????", "???? ???? ????"))) == Report {
    stones: ["1", "2", "3", "4"],
    results: ["Match.", unsure, "Match.", "Match."],
    findings: [],
    revisits: ["A2"],
  }
}

test "a worn name of four letters isn't taken for the year" {
  expect report(four_burials, four_stones("???? Clark 1873")).results[1]
    == "Close match. There's only one name to go by."
}

test "the page numbers a stone whose year is worn away, and offers no finding" with test_tabs {
  set_time_limit(120s)
  tab = open_with(four_burials, four_stones("Ann Clark ????"))
  expect tab.texts(css(".headstone .place")) == ["1", "2", "3", "4"]
  expect column(tab, "A", ".status") == ["Match", "Close match", "Match", "Match"]
  expect column(tab, "A", "small") == ["The year can't be checked."]
  expect tab.count(css(".finding")) == 0 and tab.count(css(".strays")) == 0
  tab.click("The revisit list")
  expect tab.is_visible("No plot that you've walked needs another look.")
}

test "a date with the month first doesn't spoil a match" {
  date = each("March 30, 1890", "Mar. 30th 1890", "March 3?, 1890", "Jan 5, 1820 - March 30, 1890")
  expect report_on_one("John Hale, April 2, 1890", "John Hale {date}") == matched
}

test "a month doesn't match a stone that has no name" with test_tabs {
  set_time_limit(120s)
  tab = open_with("A1, John Hale, March 12, 1890", "A1 ???? ???? March 9, 1890")
  expect column(tab, "A", ".status") == ["Uncertain"]
  expect column(tab, "A", "small") == ["Too little of the name is known."]
  expect tab.texts(css(".grave .caption")) == ["John", "Hale", "1890"]
  tab.click("The revisit list")
  expect tab.texts(css(".revisits label")) == ["A1"]
}

test "people are called March and May too" {
  buried = each(
    "Ann March, 1890",
    "Ann March, 70, 1890",
    "Ann March 3 May 1890",
    "Ann March May 3, 1890",
    "Ann March 70 1890",
    "Ann March 7? 1890",
    "Ann March, 12, 1890",
    "Ann\tMarch\t12\t1890",
    "Ann March;12;1890",
    "Ann March | 12 | 1890",
    `"Ann March" 12 1890`,
  )
  expect report_on_one(buried, "Ann March 1890") == matched
  expect report_on_one(buried, "Ann May 1890") == revisited("Names differ.")
}

const some_people: List<Text> = [
  "John Hale",
  "Ann March",
  "May Dunn",
  "Crane, June",
  "Mary, wife of John Hale",
  "???? ????",
]

const lead_ins: List<Text> = [" ", ", ", "\t", " d. ", " died ", " ("]
const days: List<Text> = ["1", "02", "31", "1st", "2nd", "23rd", "30TH", "2?", "3?", "?9", "1?th"]
const years: List<Text> = [" 1890", ", 1890", ",1891", "\t1850", ", 189?", ", ????"]

const written_months: List<Text> = [
  "Jan", "January", "Feb.", "February", "Mar.", "MARCH", "Apr", "April", "May", "Jun", "June",
  "Jul", "July", "Aug.", "August", "Sep", "Sept.", "September", "Oct", "October", "nov", "November",
  "Dec.", "December",
]

// Each field picks from one of the lists above.
data Date { lead_in: u8, day: u8, month: u8, year: u8 }
data Grave { person: u8, buried: Date, inscribed: Date? }

fn written(person: u8, date: Date, is_month_first: Bool) -> Text {
  (day, month) = (pick(days, date.day), pick(written_months, date.month))
  both = if is_month_first { "{month} {day}" } else { "{day} {month}" }
  "{pick(some_people, person)}{pick(lead_ins, date.lead_in)}{both}{pick(years, date.year)}"
}

// The stones have no numbers, so a grave without one makes the row slip.
fn lists_of(graves: [Grave], is_month_first: (Bool, Bool)) -> (Text, Text) {
  var register = "", walk = "Row A\n"
  for at, grave in graves {
    register.add("A{at + 1}, {written(grave.person, grave.buried, is_month_first.0)}\n")
    date = grave.inscribed else continue
    walk.add("{written(grave.person, date, is_month_first.1)}\n")
  }

  (register, walk)
}

type ShortRow = List<Grave> where it.size <= 8

test "the order of day and month changes no result, finding or revisit" (graves: ShortRow) {
  set_time_limit(120s)
  (register, walk) = lists_of(graves, (false, false))
  day_first = report(register, walk)
  for is_month_first in [(true, false), (false, true), (true, true)] {
    (other_register, other_walk) = lists_of(graves, is_month_first)
    expect report(other_register, other_walk) == day_first
  }
}

test "the burial is compared with the death, and not with the birth" {
  stone =
    each("John Hale born 1820, departed this life 1890", "John Hale born 1820 at Leeds died 1890")
  expect report_on_one("John Hale, 1890", stone) == matched
  expect report_on_one("John Hale, 1820", stone) == revisited("Uncertain. The years differ.")
}

test "a later year is still a remark where no year of birth is given" {
  buried = each(
    "John Hale, 1890, reopened 1902",
    "John Hale, born at Leeds, died 1890, reopened 1902",
    "John Hale, born at Leeds, departed this life 1890, reopened 1902",
    "John Hale, born and died 1890, reopened 1902",
  )
  expect report_on_one(buried, "John Hale 1890") == matched
}

test "a year of birth is still used where there's no later one" {
  expect report_on_one("John Hale, 1820", "John Hale born 1820, lived two days") == matched
}

test "a queried year is that year, and a worn one is still worn" {
  buried = "John Hale, 1890"
  expect report_on_one(buried, "John Hale 1850?") == revisited("Uncertain. The years differ.")
  expect report_on_one(buried, "John Hale 1890?") == matched
  expect report_on_one(buried, "John Hale 189?")
    == Report { ..matched, results: ["Close match. The worn year fits."] }
}

fn queried(list: Str) -> Text {
  list.replace("1850", "1850?").replace("1890", "1890?").replace("1891", "1891?")
}

test "querying the years in either list changes no result, finding or revisit" (
  graves: ShortRow,
  is_month_first: (Bool, Bool),
) {
  set_time_limit(120s)
  (register, walk) = lists_of(graves, is_month_first)
  plain = report(register, walk)
  expect report(register, queried(walk)) == plain
  expect report(queried(register), walk) == plain
}

test "a date that comes before the name is placed the same in either order" (date: Date) {
  (day, month) = (pick(days, date.day), pick(written_months, date.month))
  (heading, plot) = each(("", "1"), ("Row 1", "1/1"), ("Row A", "A1"))
  line = "{each("{day} {month}", "{month} {day}")}{pick(years, date.year)}, John Hale"
  expect register_of("{heading}\n1, {line}").map(entry => entry.place.label()) == [plot]
  expect walk_of("Row A\n{line}\nEve Dunn 1870\n{line}").map(entry => entry.place.label())
    == ["A1", "A2", "A3"]
}

test "a day puts no empty plot in doubt, in either order" (date: Date, is_month_first: Bool) {
  (day, month) = (pick(days, date.day), pick(written_months, date.month))
  both = if is_month_first { "{month} {day}" } else { "{day} {month}" }
  burials = "A40, {both}{pick(years, date.year)}, Ann\nA41 {written(0, date, is_month_first)}"
  gaps = ["A", "D"].flat_map(row => [1, 2, 3, 9, 23, 30, 31].map(number => "{row}{number} gap"))
  expect report("{burials}\nD40 vacant", gaps.join("\n")).revisits == ["A40", "A41"]
}

test "a year that's written against a mark or a letter is still compared" {
  stone = each("John Hale c1850", "John Hale †1850", "“John Hale 1850”", "John Hale ?1850")
  expect report_on_one("John Hale, 1890", stone) == revisited("Uncertain. The years differ.")
}

test "a month and a year that come first are the date, and the name follows" {
  buried = "March 1890, Ann Hale"
  expect report_on_one(buried, "March 1890, Tom Dunn") == revisited("Names differ.")
  expect report_on_one(buried, "Ann Hale 1890") == matched
}

test "a month that comes first may have a lost year, but May may have a lost surname" {
  expect report_on_one("Ann Hale, 1890", "March ????, Ann Hale").results
    == ["Close match. The year can't be checked."]
  expect report_on_one("May Hale, 1890", "May ????, wife of John Hale 1890") == matched
}

test "a month with no day doesn't match a stone that has no name" {
  (buried, inscribed) = each(
    ("Ann Hale, March 1890", "???? ???? March 1890"),
    ("Ann Hale, d. March 1890", "???? ???? d. March 1890"),
    ("D. March 1890, Ann Hale", "D. March 1890, Tom Dunn"),
  )
  expect report_on_one(buried, inscribed)
    == revisited("Uncertain. Too little of the name is known.")
  expect report_on_one("d. March 1890, Ann Hale", "d. March 1890, Tom Dunn")
    == revisited("Names differ.")
}
