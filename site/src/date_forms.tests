// A date comes to the same whether its day or its month is first, and if its year is queried.
import ./helpers { matched, pick, register_of, report, report_on_one, walk_of }

test "a date with the month first doesn't spoil a match" {
  date = each("March 30, 1890", "Mar. 30th 1890", "March 3?, 1890", "Jan 5, 1820 - March 30, 1890")
  expect report_on_one("John Hale, April 2, 1890", "John Hale {date}") == matched
}

const some_people: List<Text> = [
  "John Hale",
  "Ann March",
  "May Dunn",
  "Crane, June",
  "Mary, wife of John Hale",
  "???? ????",
]

const lead_ins: List<Text> = [" ", ", ", "\t", " d. ", " died ", " ("]
const days: List<Text> = ["1", "02", "31", "1st", "2nd", "23rd", "30TH", "2?", "3?", "?9", "1?th"]
const years: List<Text> = [" 1890", ", 1890", ",1891", "\t1850", ", 189?", ", ????"]

const written_months: List<Text> = [
  "Jan", "January", "Feb.", "February", "Mar.", "MARCH", "Apr", "April", "May", "Jun", "June",
  "Jul", "July", "Aug.", "August", "Sep", "Sept.", "September", "Oct", "October", "nov", "November",
  "Dec.", "December",
]

// Each field picks from one of the lists above.
data Date { lead_in: u8, day: u8, month: u8, year: u8 }
data Grave { person: u8, buried: Date, inscribed: Date? }

fn written(person: u8, date: Date, is_month_first: Bool) -> Text {
  (day, month) = (pick(days, date.day), pick(written_months, date.month))
  both = if is_month_first { "{month} {day}" } else { "{day} {month}" }
  "{pick(some_people, person)}{pick(lead_ins, date.lead_in)}{both}{pick(years, date.year)}"
}

// The stones have no numbers, so a grave without one makes the row slip.
fn lists_of(graves: [Grave], is_month_first: (Bool, Bool)) -> (Text, Text) {
  var register = "", walk = "Row A\n"
  for at, grave in graves {
    register.add("A{at + 1}, {written(grave.person, grave.buried, is_month_first.0)}\n")
    date = grave.inscribed else continue
    walk.add("{written(grave.person, date, is_month_first.1)}\n")
  }

  (register, walk)
}

type ShortRow = List<Grave> where it.size <= 8

test "the order of day and month changes no result, finding or revisit" (graves: ShortRow) {
  set_time_limit(120s)
  (register, walk) = lists_of(graves, (false, false))
  day_first = report(register, walk)
  for is_month_first in [(true, false), (false, true), (true, true)] {
    (other_register, other_walk) = lists_of(graves, is_month_first)
    expect report(other_register, other_walk) == day_first
  }
}

fn queried(list: Str) -> Text {
  list.replace("1850", "1850?").replace("1890", "1890?").replace("1891", "1891?")
}

test "querying the years in either list changes no result, finding or revisit" (
  graves: ShortRow,
  is_month_first: (Bool, Bool),
) {
  set_time_limit(120s)
  (register, walk) = lists_of(graves, is_month_first)
  plain = report(register, walk)
  expect report(register, queried(walk)) == plain
  expect report(queried(register), walk) == plain
}

test "a date that comes before the name is placed the same in either order" (date: Date) {
  (day, month) = (pick(days, date.day), pick(written_months, date.month))
  (heading, plot) = each(("", "1"), ("Row 1", "1/1"), ("Row A", "A1"))
  line = "{each("{day} {month}", "{month} {day}")}{pick(years, date.year)}, John Hale"
  expect register_of("{heading}\n1, {line}").map(entry => entry.place.label()) == [plot]
  expect walk_of("Row A\n{line}\nEve Dunn 1870\n{line}").map(entry => entry.place.label())
    == ["A1", "A2", "A3"]
}

test "a day puts no empty plot in doubt, in either order" (date: Date, is_month_first: Bool) {
  (day, month) = (pick(days, date.day), pick(written_months, date.month))
  both = if is_month_first { "{month} {day}" } else { "{day} {month}" }
  burials = "A40, {both}{pick(years, date.year)}, Ann\nA41 {written(0, date, is_month_first)}"
  gaps = ["A", "D"].flat_map(row => [1, 2, 3, 9, 23, 30, 31].map(number => "{row}{number} gap"))
  expect report("{burials}\nD40 vacant", gaps.join("\n")).revisits == ["A40", "A41"]
}
