// Which of a line's words are the name's and which the date's, and that a date alone is no match.
import test_tabs { css }
import ./helpers {
  column, is_match, matched, named, open_with, pick, plots_of, report_on_one, revisited, walk_of,
  worn,
}
import ./outcomes { outcomes_of }
import ./people { Person, read_person }

const names_like_dates: List<Text> = [
  "Ann Hale",
  "May Hale",
  "John March",
  "April May",
  "D. Hale",
  "Hale, C.",
  "Hale, John B.",
  "???? Hale",
  "Mary, wife of John Hale",
  "Mary ???? of John Hale",
  "June, daughter of Tom May",
]

const dates_in_a_column: List<Text> = [
  "1890", "12 May 1890", "May 12, 1890", "12/5/1890", "d. 1890", "died on 12th May, 1890",
  "1820-1890", "1890, 70 years of age",
]

test "a name is the same wherever the other columns are" (name: u8, date: u8) {
  who = pick(names_like_dates, name)
  when = pick(dates_in_a_column, date)
  joint = each(", ", "\t")
  orders: List<List<Text>> = [
    [who, when],
    [when, who],
    ["417", who, when],
    [when, who, "12"],
    ["& A4", who, when],
  ]
  for columns in orders {
    expect read_person(columns.join(joint)) == Person { name: named(who), year: "1890" }
  }
}

test "four question marks within a name, or before a year, are part of the name" {
  expect read_person("John D. ???? 1890") == Person { name: named("John D"), year: "1890" }
  said = each("Mary Ann ???? Clark", "D. ???? Clark", "????, May", "Mary ????, wife of John Hale")
  expect read_person(said) == Person { name: named(said), year: none }
}

test "a B is still an initial where no date plainly follows it" {
  name = each("Hale, John B.,", "Ann B. March", "John B. ????", "B. Hale", "ann b. hale")
  expect read_person("{name} 1890, reopened 1902") == Person { name: named(name), year: "1890" }
}

test "a worn word between two years is no part of the name or the place" {
  dates = each("1820 d?ed 1890", "1820 - 3 M?rch 1890", "1820 † 1890")
  expect read_person("{dates}, John Hale") == Person { name: named("John Hale"), year: "1890" }
  expect walk_of("Row A\nAnn 1870\n{dates}\nTom 1901").map(it => it.place.number) == [1, 2, 3]
}

test "people are called March and May too" {
  buried = each(
    "Ann March, 1890",
    "Ann March, 70, 1890",
    "Ann March 3 May 1890",
    "Ann March May 3, 1890",
    "Ann March 70 1890",
    "Ann March 7? 1890",
    "Ann March, 12, 1890",
    "Ann\tMarch\t12\t1890",
    "Ann March;12;1890",
    "Ann March | 12 | 1890",
    `"Ann March" 12 1890`,
  )
  expect report_on_one(buried, "Ann March 1890") == matched
  expect report_on_one(buried, "Ann May 1890") == revisited("Names differ.")
}

test "a month and a year that come first are the date, and the name follows" {
  buried = "March 1890, Ann Hale"
  expect report_on_one(buried, "March 1890, Tom Dunn") == revisited("Names differ.")
  expect report_on_one(buried, "Ann Hale 1890") == matched
}

test "a month that comes first may have a lost year, but May may have a lost surname" {
  expect report_on_one("Ann Hale, 1890", "March ????, Ann Hale").results
    == ["Close match. The year can't be checked."]
  expect report_on_one("May Hale, 1890", "May ????, wife of John Hale 1890") == matched
}

test "a month doesn't match a stone that has no name" with test_tabs {
  set_time_limit(120s)
  tab = open_with("A1, John Hale, March 12, 1890", "A1 ???? ???? March 9, 1890")
  expect column(tab, "A", ".status") == ["Uncertain"]
  expect column(tab, "A", "small") == ["Too little of the name is known."]
  expect tab.texts(css(".grave .caption")) == ["John", "Hale", "1890"]
  tab.click("The revisit list")
  expect tab.texts(css(".revisits label")) == ["A1"]
}

test "a month with no day doesn't match a stone that has no name" {
  (buried, inscribed) = each(
    ("Ann Hale, March 1890", "???? ???? March 1890"),
    ("Ann Hale, d. March 1890", "???? ???? d. March 1890"),
    ("D. March 1890, Ann Hale", "D. March 1890, Tom Dunn"),
  )
  expect report_on_one(buried, inscribed)
    == revisited("Uncertain. Too little of the name is known.")
  expect report_on_one("d. March 1890, Ann Hale", "d. March 1890, Tom Dunn")
    == revisited("Names differ.")
}

test "a name isn't cut down to another person's by the date beside it" {
  buried = each(
    "1890, John March",
    "12 May 1890, May Hale",
    "1890, D. Hale",
    "Hale, C., 1890",
    "1890, Mary, wife of John Hale",
  )
  expect not is_match(buried, "John Hale 1890")
}

test "a double grave's name is read" {
  plots = plots_of("A3 {each("&", "and", "to")} A4, Ann Clark, 1873", "A3 Ann Clark 1873")
  expect outcomes_of(plots[0]) == [:agrees]
}

// @ stands for the month.
const dates_with_no_day: List<Text> = [
  "@ 1890",
  "@, 1890",
  "d. @ 1890",
  "D. @ 1890",
  "c. @ 1890",
  "died @ 1890",
  "in @ 1890",
  "?? @ 1890",
  "on ?? @ 1890",
  "about @ 1890",
  "departed this life @ 1890",
  "circa 1890",
  "Monday 3 @ 1890",
  "on the 3rd @ 1890",
  "@ 1820 - June 1890",
  "early @ 1890",
  "end of @ 1890",
  "March-April 1890",
  "Jan/Feb 1890",
]

const some_months: List<Text> = ["January", "MARCH", "April", "May", "June", "Sept.", "December"]

// No two of these are the same person, though an initial or a surname may be like a date's word.
const strangers: List<Text> = ["Ann Hale", "David Dunn", "Clara Marsh", "???? ????", ""]

test "no match rests on a date alone, however it's written and wherever it comes" (
  ways: (u8, u8),
  month: u8,
  wear: u32,
  is_date_first: (Bool, Bool),
) {
  written = pick(some_months, month)
  same_way = each(true, false)
  one = pick(dates_with_no_day, ways.0).replace("@", written)
  other = pick(dates_with_no_day, if same_way { ways.0 } else { ways.1 })
    .replace("@", each(written, worn(written, wear)))
  for buried in strangers {
    for inscribed in strangers.filter(it => it != buried) {
      expect not is_match(
        if is_date_first.0 { "{one}, {buried}" } else { "{buried}, {one}" },
        if is_date_first.1 { "{other}, {inscribed}" } else { "{inscribed} {other}" },
      )
    }
  }
}

test "people who are named like dates still match, with or without a month before them" (
  month: u8,
) {
  name = each("Ann Hale", "Ann March", "May Hale", "April May", "J. March", "D. Hale")
  reversed = name.split(' ').list().reversed().join(", ")
  date = "{pick(some_months, month)}{each(" ", ", ")}1890"
  for buried in ["{name}, 1890", "{reversed}, 1890", "{date}, {name}"] {
    expect is_match(buried, "{name} 1890")
  }
}

test "a capital C before a surname that's a month is an initial, but a small one is the date's" {
  for (first_name, initial) in [("Caleb", "C"), ("David", "D"), ("Basil", "B")] {
    expect is_match("{first_name} March, 1890", "{initial}. March 1890")
    expect not is_match("{first_name} March, 1890", "???? {initial.lower_ascii()}. March 1890")
    expect not is_match("{first_name} Hale, March 1890", "???? {initial}. March 1890")
  }
}
