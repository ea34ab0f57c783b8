// Which of a line's years is the one that's compared. Single words are tested in date_words.tests,
// and where the name ends in name_and_date.tests.
import ./date_words { months }
import ./helpers { Report, matched, named, pick, report_on_one, revisited, worn }
import ./people { Person, Year, read_person }

test "a stone is its own burial's, and not that of a namesake buried in its year of birth" {
  said = each(
    "John Hale died 1890, born 1820",
    "John Hale b. 1820, departed this life 1890",
    "John Hale 1820-90",
    "John Hale 1820–90",
    "John Hale 1890, son of Tom born 1790 died 1850",
    "John Hale born 1820 at Leeds died 1890",
  )
  differing = revisited("Uncertain. The years differ.")
  expect report_on_one("John Hale, 1820", said) == differing
  expect report_on_one(said, "John Hale 1820") == differing
  expect report_on_one("John Hale, 1890", said) == matched
  expect report_on_one(said, "John Hale 1890") == matched
}

test "two digits may be in the next century" {
  expect report_on_one("John Hale, 1945", "John Hale 1880-45") == matched
}

test "a month in figures isn't a year" {
  expect report_on_one("John Hale, {each("1901-05-12", "1901-12-25")}", "John Hale 1901") == matched
}

test "a worn word before an age doesn't hide the year" {
  expect report_on_one("John Hale, 1890", "John Hale 1850, ???? 70")
    == revisited("Uncertain. The years differ.")
}

test "a lost year of death is still lost" {
  dates = each("1820-????", "1820-???? 70", "1820, ????, 70", "1820, ???? aged 70")
  expect report_on_one("John Hale, 1890", "John Hale {dates}")
    == Report { ..matched, results: ["Close match. The year can't be checked."] }
}

// @B and @D stand for the years of birth and of death.
const lives: List<Text> = [
  "@B-@D", "born @B died @D", "b. @B d. @D", "b. @B, departed this life @D", "b.@B fell asleep @D",
  "b@B at Leeds, died @D", "B. @B, DEPARTED THIS LIFE @D", "b. 5 Jan @B at Leeds, died @D",
  "b. Jan 5, @B at Leeds, died @D", "b. March @B at Leeds, died @D", "b. 4/6/@B at Leeds, died @D",
  "b. c. @B, departed this life @D", "b. ????, departed this life @D", "died @D, born @B",
  "d. @D b. @B", "@D (born 5 Jan @B)", "died 30 March @D at Leeds, b. @B",
  "born 5 Jan @B-30 March @D", "born 5/1/@B-30/3/@D",
]

const afterwords: List<Text> = [
  "", " aged 70", ", ???? 70", ", ???? 7? years", "; ???? 3 months", ", reopened 2150",
  ", son of Tom born 1490 died 1550", ", son of Tom b. 1490", ", ???? 70, son of Tom born 1490",
]

fn john_hale(death: Year) -> Person { Person { name: named("John Hale"), year: death } }

test "however a life is written, and whatever follows, its year is the death" (
  start: u8,
  age: u8,
  afterword: u8,
) {
  birth = 1700 + Int(start)
  death = birth + Int(age) % 100
  for life in lives {
    dates = life.replace("@B", "{birth}").replace("@D", "{death}")
    expect read_person("John Hale {dates}{pick(afterwords, afterword)}") == john_hale("{death}")
  }
}

test "a year of death that's cut to two digits is the same year" (start: u8, age: u8, way: u8) {
  birth = 1700 + Int(start)
  death = birth + Int(age) % 100
  short = (death % 100).zero_pad(2)
  ways: List<Text> = ["@", "(@)", "c@", "b. @", "@, aged 70", "@, reopened 2150"]
  dates = pick(ways, way).replace("@", "{birth}{each("-", "–", "—", "\u{2011}")}{short}")

  // Up to 12, they may be a month.
  year = if death % 100 > 12 { death } else { birth }
  expect read_person("John Hale {dates}") == john_hale("{year}")
  expect read_person("John Hale {birth}{each(" - ", "- ", ", ", " ")}{short}")
    == john_hale("{birth}")
}

test "a worn year of birth never gives a wrong digit to the death" (start: u8, age: u8, wear: u8) {
  birth = 1700 + Int(start)
  death = birth + Int(age) % 100
  digits = "{birth}"
  worn = List.filled_by(4, at => if (wear >> at) & 1 == 1 { "?" } else { digits[at..at + 1] })
  if death % 100 > 12 {
    year = read_person("John Hale {worn.join("")}-{death % 100}").year else panic("it has a year")
    wanted = "{death}"
    expect year[2..] == wanted[2..]
    expect [0, 1].all(at => year[at] == '?' or year[at] == wanted[at])
  }
}

test "a lost year ends a whole date, whichever of day and month comes first" {
  expect read_person("John Hale 1820 - {each("March 3,", "3 March")} ???? 70") == john_hale("????")
}

test "a worn word between two years doesn't make the birth the year compared" {
  dates = each(
    "5 Jan 1820 - 3 M?rch 1890",
    "5 Jan 1820 - ?? Mar 1890",
    "1820 - 3 ????? 1890",
    "1820 d?ed 1890",
    "1820 † 1890",
  )
  expect report_on_one("John Hale, 1890", "John Hale {dates}") == matched
  expect report_on_one("John Hale, 1820", "John Hale {dates}")
    == revisited("Uncertain. The years differ.")
}

test "any other worn word after a year still begins a remark" {
  remark = each("er?cted 1920", "also M?ry 1920")
  expect report_on_one("John Hale, 1890", "John Hale 1890, {remark}") == matched
}

// M stands for a month, and B and D for the years of birth and of death.
const legible_lives: List<Text> = [
  "B - 3 M D",
  "5 Jan B - M 3rd, D",
  "B-30 M D",
  "B-15 M D",
  "B - M D",
  "B died D",
  "B, died on the 3rd of M D",
  "B buried M D",
  "B d. 3 M D",
  "B † 3 M D",
  "B †M D",
  "B diedD",
  "B - 3MD",
  "B - ?? M D",
  "B - ??th M D",
  "born B died 3 M D",
  "B died D aged 70",
  "B died D, reopened 2150",
]

test "however the words between two legible years are worn, the later is the death" (
  month: u8,
  wear: u32,
) {
  for life in legible_lives {
    dates = life.replace("M", pick(months, month))
    (before, after) = (dates.cut('B'), dates.cut('D'))
    between = dates[before.0.size + 1..after.0.size]
    written = "{before.0}1820{worn(between, wear)}1890{after.1 else ""}"
    expect read_person("John Hale {written}") == john_hale("1890")
  }
}

test "a birth that comes second is never the year compared, however it's worn" (wear: u32) {
  birth = worn(each("born", "b.", "born 5 march", "b. march", "born on the 5th of may"), wear)
  expect read_person("John Hale died 1890, {birth} 1820").year == "1890"
}

fn year_of(dates: Str) -> Text { read_person("John Hale {dates}").year else "none" }

test year_of {
  "1820 - 3 M?rch ????"                  => "????"
  "???? - 3 M?rch 1890"                  => "1890"
  "1820 - ?? ???? 189?"                  => "189?"
  "1890, ??? ????"                       => "1890"
  "1890, M?y"                            => "1890"
  "1890, b?rn 1920"                      => "1890"
  "b. 5 M?rch 1820 at Leeds, died 1890"  => "1890"
  "b. ?? March 1820 at Leeds, died 1890" => "1890"
}

test "the burial is compared with the death, and not with the birth" {
  stone =
    each("John Hale born 1820, departed this life 1890", "John Hale born 1820 at Leeds died 1890")
  expect report_on_one("John Hale, 1890", stone) == matched
  expect report_on_one("John Hale, 1820", stone) == revisited("Uncertain. The years differ.")
}

test "a later year is still a remark where no year of birth is given" {
  buried = each(
    "John Hale, 1890, reopened 1902",
    "John Hale, born at Leeds, died 1890, reopened 1902",
    "John Hale, born at Leeds, departed this life 1890, reopened 1902",
    "John Hale, born and died 1890, reopened 1902",
  )
  expect report_on_one(buried, "John Hale 1890") == matched
}

test "a year of birth is still used where there's no later one" {
  expect report_on_one("John Hale, 1820", "John Hale born 1820, lived two days") == matched
}

test "the year is that of the death, and a remark is no part of the name" {
  said = each(
    "Ann Hale 1890",
    "1890, Ann Hale",
    "Ann Hale (1820–1890)",
    "Ann Hale b. 1820 d. 1890",
    "Ann Hale, born 3 May 1820, died 4th June 1890 aged 70",
    "Ann\tHale\t04/06/1890",
    "Ann Hale, 1890, reopened 1902",
  )
  expect read_person(said) == Person { name: named("Ann Hale"), year: "1890" }
}

test "a year may be worn or missing" {
  expect read_person("???? Hale 18?0") == Person { name: named("Hale"), year: "18?0" }
  expect read_person("Ann Hale 1820-????").year == "????"
  expect read_person("May D. Hale") == Person { name: named("May D Hale"), year: none }
}

const births: List<Text> = [
  "1820", "18?0", "????", "in 1820", "c. 1820", "5 Jan 1820", "Jan 5, 1820", "5 ???? 1820",
  "???? 5, 1820", "at Leeds 1820",
]

const epitaph_words: List<Text> = [
  "departed", "this", "life", "fell asleep", "at", "Leeds,", "died", "d.", "and", "-", "aged 70",
  "son of Tom Hale", "d?p?rted", "30 March", "March 30,", "\t",
]

test "the year after the birth is the death, whatever words come between" (
  birth: u8,
  between: List<u8>,
  has_remark: Bool,
) {
  death: Year = each("1890", "189?", "????")
  epitaph = between.map(word => pick(epitaph_words, word)).join(" ")
  remark = if has_remark { ", reopened 1902" } else { "" }
  expect read_person("John Hale born {pick(births, birth)} {epitaph} {death}{remark}")
    == Person { name: named("John Hale"), year: death }
}

test "neither a worn word nor a third year is taken for the death" {
  dates = each(
    "born at ???? 1820 died 1890",
    "born 1820 at ???? died 1890",
    "born 1820, son of ???? Hale, departed this life 1890",
    "born 1820 ???? 1890",
    "born 1820 died 3 ???? 1890",
    "born 1820 died ???? 3, 1890",
    "born 1820 died 1890 buried 1891",
  )
  expect read_person("John Hale {dates}").year == "1890"
}
