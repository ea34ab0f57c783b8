import ./helpers { outline_under, pick, register_of, report, strays_of }
import ./reading { read_list }

test "a quoted cell or title may run on over several lines" {
  expect outline_under(
    "Name,Plot,Abode,Age,Buried",
    "Ann,A1,\"3 Mill Lane,\nLeeds\",71,1890\nTom,A2",
  ) == ["A1: Ann, 1890", "heading", "A2: Tom"]
  expect outline_under("Name\tPlot", "\"Ann\n\"\"Nan\"\"\nHale\"\tA1")
    == [`A1: Ann "Nan" Hale`, "heading", "heading"]
  expect outline_under("Plot,Name,\"Date of", "burial\"\nA1,Ann,1890")
    == ["heading", "A1: Ann, 1890"]
  expect strays_of("Name,Plot\n\"Ann\nHale\",A1\nTom,").map(stray => stray.line_number) == [4]
}

const odd_cells: List<Text> = ["Hale", `"`, `"Hale`, `Hale"`, `"Hale, Ann"`, `6' 2"`]

test "a stray quote never swallows a burial" (picks: List<u8>) {
  titles = each("", "Plot,Name,Year", "Plot,Name,Year,Notes")
  ending = if titles.ends_with("Notes") { "1890," } else { "1890" }
  lines = List.filled_by(picks.size, at => "A{at},{pick(odd_cells, picks[at])},{ending}")
  expect register_of("{titles}\n{lines.join("\n")}").size == picks.size
}

test "nor does a ditto mark, where the lines are short" {
  expect register_of("Plot,Name,Year,Notes\nA1,Ann,\"\nA2,Tom,\"").size == 2
}

test "nor does a quote that's left open in the titles or a comment" {
  above = each("Plot,Name,Year,\"Notes", "Plot,Name,Year,Notes\n\"# The old ground")
  register = "{above}\nA2,Ann Hale,1890,\"\nA1,Tom Dunn,1891,"
  expect report(register, "A1 Tom Dunn 1891\nA3 no stone").results
    == ["Match.", "Burial, no stone found.", "No stone, no record."]
}

test "a heading's open quote leaves the burial below it on the form" {
  heading = each(`"Row A (east`, `"Section Old (east`)
  expect register_of("Plot,Name,Year\n{heading}\nA1,Ann,(infant)\"").map(it => it.line_number)
    == [3]
}

test "a quoted comment may still run on" {
  expect outline_under("Plot,Name,Year", "\"# Checked in\n1990\",,\nA1,Ann,1890")
    == ["heading", "heading", "A1: Ann, 1890"]
}

test "a list reads the same whatever its lines end with" (picks: List<u8>, source: Source) {
  choices: List<Text> = ["Row A", "1 Ann Hale 1890", "& Tom 1901", "Eve 1870", "# raining", " "]
  ends: List<Text> = ["\n", "\r\n", "\r"]
  var plain = "", mixed = ""
  for number in picks {
    line = pick(choices, number)
    plain.add("{line}\n")
    mixed.add("{line}{pick(ends, number / choices.size)}")
  }

  expect read_list(mixed, source) == read_list(plain, source)
}
