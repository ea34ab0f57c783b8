import ./helpers { named, pick }
import ./people { Person, Year, read_person }

test "the year is that of the death, and a remark is no part of the name" {
  said = each(
    "Ann Hale 1890",
    "1890, Ann Hale",
    "Ann Hale (1820–1890)",
    "Ann Hale b. 1820 d. 1890",
    "Ann Hale, born 3 May 1820, died 4th June 1890 aged 70",
    "Ann\tHale\t04/06/1890",
    "Ann Hale, 1890, reopened 1902",
  )
  expect read_person(said) == Person { name: named("Ann Hale"), year: "1890" }
}

test "a year may be worn or missing" {
  expect read_person("???? Hale 18?0") == Person { name: named("Hale"), year: "18?0" }
  expect read_person("Ann Hale 1820-????").year == "????"
  expect read_person("May D. Hale") == Person { name: named("May D Hale"), year: none }
}

test "four question marks within a name, or before a year, are part of the name" {
  expect read_person("John D. ???? 1890") == Person { name: named("John D"), year: "1890" }
  said = each("Mary Ann ???? Clark", "D. ???? Clark", "????, May", "Mary ????, wife of John Hale")
  expect read_person(said) == Person { name: named(said), year: none }
}

const births: List<Text> = [
  "1820", "18?0", "????", "in 1820", "c. 1820", "5 Jan 1820", "Jan 5, 1820", "5 ???? 1820",
  "???? 5, 1820", "at Leeds 1820",
]

const epitaph_words: List<Text> = [
  "departed", "this", "life", "fell asleep", "at", "Leeds,", "died", "d.", "and", "-", "aged 70",
  "son of Tom Hale", "d?p?rted", "30 March", "March 30,", "\t",
]

test "the year after the birth is the death, whatever words come between" (
  birth: u8,
  between: List<u8>,
  has_remark: Bool,
) {
  death: Year = each("1890", "189?", "????")
  epitaph = between.map(word => pick(epitaph_words, word)).join(" ")
  remark = if has_remark { ", reopened 1902" } else { "" }
  expect read_person("John Hale born {pick(births, birth)} {epitaph} {death}{remark}")
    == Person { name: named("John Hale"), year: death }
}

test "neither a worn word nor a third year is taken for the death" {
  dates = each(
    "born at ???? 1820 died 1890",
    "born 1820 at ???? died 1890",
    "born 1820, son of ???? Hale, departed this life 1890",
    "born 1820 ???? 1890",
    "born 1820 died 3 ???? 1890",
    "born 1820 died ???? 3, 1890",
    "born 1820 died 1890 buried 1891",
  )
  expect read_person("John Hale {dates}").year == "1890"
}

const before_years: List<Text> = [
  "", "c", "ca", "d", "died", "†", "+", "*", "~", "?", "“", "'", "<", "1820~", "*1820 †", "3Mar",
  "b1820 d",
]

const after_years: List<Text> = ["", "”", "'", "*", "†", "!", "…", ">", "?", "??", "?”"]

test "a year is read whatever is written up against it" (before: u8, after: u8, year: u16) {
  death: Year = "{1500 + Int(year) % 700}"
  dates = "{pick(before_years, before)}{death}{pick(after_years, after)}"
  expect read_person("John Hale {dates}") == Person { name: named("John Hale"), year: death }
}

test "a plot, a receipt or a fee isn't taken for the year" {
  other = each("A1900", "#1900", "£1900", "no1900", "B1234", "*12345")
  expect read_person("John Hale, 1890, {other}").year == "1890"
}

const names_like_dates: List<Text> = [
  "Ann Hale",
  "May Hale",
  "John March",
  "April May",
  "D. Hale",
  "Hale, C.",
  "Hale, John B.",
  "???? Hale",
  "Mary, wife of John Hale",
  "Mary ???? of John Hale",
  "June, daughter of Tom May",
]

const dates_in_a_column: List<Text> = [
  "1890", "12 May 1890", "May 12, 1890", "12/5/1890", "d. 1890", "died on 12th May, 1890",
  "1820-1890", "1890, 70 years of age",
]

test "a name is the same wherever the other columns are" (name: u8, date: u8) {
  who = pick(names_like_dates, name)
  when = pick(dates_in_a_column, date)
  joint = each(", ", "\t")
  orders: List<List<Text>> = [
    [who, when],
    [when, who],
    ["417", who, when],
    [when, who, "12"],
    ["& A4", who, when],
  ]
  for columns in orders {
    expect read_person(columns.join(joint)) == Person { name: named(who), year: "1890" }
  }
}
