// A line may have several years. These follow the one that's compared through to the result.
import ./date_words { months }
import ./helpers { Report, matched, named, pick, report_on_one, revisited, walk_of, worn }
import ./people { Person, Year, read_person }

test "a stone is its own burial's, and not that of a namesake buried in its year of birth" {
  said = each(
    "John Hale died 1890, born 1820",
    "John Hale b. 1820, departed this life 1890",
    "John Hale 1820-90",
    "John Hale 1820–90",
    "John Hale 1890, son of Tom born 1790 died 1850",
    "John Hale born 1820 at Leeds died 1890",
  )
  differing = revisited("Uncertain. The years differ.")
  expect report_on_one("John Hale, 1820", said) == differing
  expect report_on_one(said, "John Hale 1820") == differing
  expect report_on_one("John Hale, 1890", said) == matched
  expect report_on_one(said, "John Hale 1890") == matched
}

test "two digits may be in the next century" {
  expect report_on_one("John Hale, 1945", "John Hale 1880-45") == matched
}

test "a month in figures isn't a year" {
  expect report_on_one("John Hale, {each("1901-05-12", "1901-12-25")}", "John Hale 1901") == matched
}

test "a worn word before an age doesn't hide the year" {
  expect report_on_one("John Hale, 1890", "John Hale 1850, ???? 70")
    == revisited("Uncertain. The years differ.")
}

test "a lost year of death is still lost" {
  dates = each("1820-????", "1820-???? 70", "1820, ????, 70", "1820, ???? aged 70")
  expect report_on_one("John Hale, 1890", "John Hale {dates}")
    == Report { ..matched, results: ["Close match. The year can't be checked."] }
}

// @B and @D stand for the years of birth and of death.
const lives: List<Text> = [
  "@B-@D", "born @B died @D", "b. @B d. @D", "b. @B, departed this life @D", "b.@B fell asleep @D",
  "b@B at Leeds, died @D", "B. @B, DEPARTED THIS LIFE @D", "b. 5 Jan @B at Leeds, died @D",
  "b. Jan 5, @B at Leeds, died @D", "b. March @B at Leeds, died @D", "b. 4/6/@B at Leeds, died @D",
  "b. c. @B, departed this life @D", "b. ????, departed this life @D", "died @D, born @B",
  "d. @D b. @B", "@D (born 5 Jan @B)", "died 30 March @D at Leeds, b. @B",
  "born 5 Jan @B-30 March @D", "born 5/1/@B-30/3/@D",
]

const afterwords: List<Text> = [
  "", " aged 70", ", ???? 70", ", ???? 7? years", "; ???? 3 months", ", reopened 2150",
  ", son of Tom born 1490 died 1550", ", son of Tom b. 1490", ", ???? 70, son of Tom born 1490",
]

fn john_hale(death: Year) -> Person { Person { name: named("John Hale"), year: death } }

test "however a life is written, and whatever follows, its year is the death" (
  start: u8,
  age: u8,
  afterword: u8,
) {
  birth = 1700 + Int(start)
  death = birth + Int(age) % 100
  for life in lives {
    dates = life.replace("@B", "{birth}").replace("@D", "{death}")
    expect read_person("John Hale {dates}{pick(afterwords, afterword)}") == john_hale("{death}")
  }
}

test "a year of death that's cut to two digits is the same year" (start: u8, age: u8, way: u8) {
  birth = 1700 + Int(start)
  death = birth + Int(age) % 100
  short = (death % 100).zero_pad(2)
  ways: List<Text> = ["@", "(@)", "c@", "b. @", "@, aged 70", "@, reopened 2150"]
  dates = pick(ways, way).replace("@", "{birth}{each("-", "–", "—", "\u{2011}")}{short}")

  // Up to 12, they may be a month.
  year = if death % 100 > 12 { death } else { birth }
  expect read_person("John Hale {dates}") == john_hale("{year}")
  expect read_person("John Hale {birth}{each(" - ", "- ", ", ", " ")}{short}")
    == john_hale("{birth}")
}

test "a worn year of birth never gives a wrong digit to the death" (start: u8, age: u8, wear: u8) {
  birth = 1700 + Int(start)
  death = birth + Int(age) % 100
  digits = "{birth}"
  worn = List.filled_by(4, at => if (wear >> at) & 1 == 1 { "?" } else { digits[at..at + 1] })
  if death % 100 > 12 {
    year = read_person("John Hale {worn.join("")}-{death % 100}").year else panic("it has a year")
    wanted = "{death}"
    expect year[2..] == wanted[2..]
    expect [0, 1].all(at => year[at] == '?' or year[at] == wanted[at])
  }
}

test "a B is still an initial where no date plainly follows it" {
  name = each("Hale, John B.,", "Ann B. March", "John B. ????", "B. Hale", "ann b. hale")
  expect read_person("{name} 1890, reopened 1902") == Person { name: named(name), year: "1890" }
}

test "a lost year ends a whole date, whichever of day and month comes first" {
  expect read_person("John Hale 1820 - {each("March 3,", "3 March")} ???? 70") == john_hale("????")
}

test "a worn word between two years doesn't make the birth the year compared" {
  dates = each(
    "5 Jan 1820 - 3 M?rch 1890",
    "5 Jan 1820 - ?? Mar 1890",
    "1820 - 3 ????? 1890",
    "1820 d?ed 1890",
    "1820 † 1890",
  )
  expect report_on_one("John Hale, 1890", "John Hale {dates}") == matched
  expect report_on_one("John Hale, 1820", "John Hale {dates}")
    == revisited("Uncertain. The years differ.")
}

test "any other worn word after a year still begins a remark" {
  remark = each("er?cted 1920", "also M?ry 1920")
  expect report_on_one("John Hale, 1890", "John Hale 1890, {remark}") == matched
}

// M stands for a month, and B and D for the years of birth and of death.
const legible_lives: List<Text> = [
  "B - 3 M D",
  "5 Jan B - M 3rd, D",
  "B-30 M D",
  "B-15 M D",
  "B - M D",
  "B died D",
  "B, died on the 3rd of M D",
  "B buried M D",
  "B d. 3 M D",
  "B † 3 M D",
  "B †M D",
  "B diedD",
  "B - 3MD",
  "B - ?? M D",
  "B - ??th M D",
  "born B died 3 M D",
  "B died D aged 70",
  "B died D, reopened 2150",
]

test "however the words between two legible years are worn, the later is the death" (
  month: u8,
  wear: u32,
) {
  for life in legible_lives {
    dates = life.replace("M", pick(months, month))
    (before, after) = (dates.cut('B'), dates.cut('D'))
    between = dates[before.0.size + 1..after.0.size]
    written = "{before.0}1820{worn(between, wear)}1890{after.1 else ""}"
    expect read_person("John Hale {written}") == john_hale("1890")
  }
}

test "a birth that comes second is never the year compared, however it's worn" (wear: u32) {
  birth = worn(each("born", "b.", "born 5 march", "b. march", "born on the 5th of may"), wear)
  expect read_person("John Hale died 1890, {birth} 1820").year == "1890"
}

fn year_of(dates: Str) -> Text { read_person("John Hale {dates}").year else "none" }

test year_of {
  "1820 - 3 M?rch ????"                  => "????"
  "???? - 3 M?rch 1890"                  => "1890"
  "1820 - ?? ???? 189?"                  => "189?"
  "1890, ??? ????"                       => "1890"
  "1890, M?y"                            => "1890"
  "1890, b?rn 1920"                      => "1890"
  "b. 5 M?rch 1820 at Leeds, died 1890"  => "1890"
  "b. ?? March 1820 at Leeds, died 1890" => "1890"
}

test "a worn word between two years is no part of the name or the place" {
  dates = each("1820 d?ed 1890", "1820 - 3 M?rch 1890", "1820 † 1890")
  expect read_person("{dates}, John Hale") == john_hale("1890")
  expect walk_of("Row A\nAnn 1870\n{dates}\nTom 1901").map(it => it.place.number) == [1, 2, 3]
}

fn against_1890(dates: Str) -> Text {
  report_on_one("John Hale, 1890", "John Hale {dates}").results.join("\n")
}

// Each of these turns on what one word does among the dates.
test against_1890 {
  "who died 1890"                 => "Match."
  "bur. 1890"                     => "Match."
  "1820 to 1890"                  => "Match."
  "1889, interred 1890"           => "Match."
  "b. abt 1820, fell asleep 1890" => "Match."
  "1890, departed 1920"           => "Match."
  "1890, about 1920"              => "Match."
  "abt 1890"                      => "Close match. One name is shortened."
  "1890, interred 1920"           => "Uncertain. The years differ."
  "1890, ?? 1920"                 => "Uncertain. The years differ."
}
