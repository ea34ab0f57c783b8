import ./helpers { outline_under, pick, register_of, report, strays_of }
import ./sample

fn john_hale_against(line: Str) -> Text {
  register = "Plot,Surname,Forenames,Abode,Owner name,Died,Buried\n{line}"
  report(register, "A1 John Hale 1890").results.join("\n")
}

test john_hale_against {
  "A1,Hale,Mary,John Street,John Hale,,1890" => "Uncertain. Only part of the name agrees."
  "A1,Hale,John,,,1890,1975"                 => "Match."
  "A1,Hale,John,,,,1891"                     => "Close match. Buried the next year."
  "A1,Hale,John,,,1891,1891"                 => "Uncertain. The years differ."
  "A1,Hale,John,1890 Cottages,,,"            => "Close match. The year can't be checked."
  "A1,Hale,John,,,not known,1891"            => "Close match. Buried the next year."
  "A1,Hale,John,,,1889-12-30,1890-01-02"     => "Uncertain. The years differ."
  "A1,Hale,John (d. 1850)"                   => "Uncertain. The years differ."
  "A1,Dunn,John aged 3,,,1890"               => "Uncertain. Only part of the name agrees."
  "A1,Hale,wife of John,,,1890"              => "Uncertain. Too little of the name is known."
}

test "a plot's cell is never a year" {
  expect report("Name,Row,Plot,Buried\nAnn March,A,1850,1890", "A1850 Ann March 1890").results
    == ["Match."]
  expect outline_under(
    "Name,Plot",
    "Row B\nAnn,{each("A1850", "A 1850", "A-1850", "Row A plot 1850")}",
  )[1] == "A1850: Ann"
  expect outline_under("Name,Plot", "Row B\nAnn,1850\nTom,3/1850")[1..]
    == ["B1850: Ann", "3/1850: Tom"]
}

fn filed_under(row: Str, plot: Str) -> Text {
  outline_under("Row,Plot,Name", "Row H\n{row},{plot},Ann")[1]
}

test filed_under {
  "", "4"        => "H4: Ann"
  "-", "A4"      => "A4: Ann"
  "a", "No. 4"   => "A4: Ann"
  "Row A", "A4"  => "A4: Ann"
  "A", "6 & 2"   => "A6: Ann"
  "A", "1-2"     => "A1: Ann"
  "03", "3/4"    => "3/4: Ann"
  "3", "3-4"     => "3/3: Ann"
  "North 2", "4" => "NORTH 2/4: Ann"
  "A", ""        => "stray: Its plot is blank."
  "", "A4b"      => "stray: “A4b” can't be read as a plot."
  "A", "B4"      => "stray: “B4” in row “A” can't be read as a plot."
  "?", "4"       => "stray: “4” in row “?” can't be read as a plot."
}

test "missing cells are blank, but a line with too many or no plot has no place" {
  expect outline_under(
    "Name,Abode,Buried,Plot",
    "Ann Clark,3, Mill Lane,1873,A2\nTom Dunn,,1890,\nEve",
  )
    == [
      "stray: It has 5 cells, but there are only 4 titles.",
      "stray: Its plot is blank.",
      "stray: Its plot is blank.",
    ]
  expect outline_under("Plot,Name,Abode,Buried", "A1,Ann\nA2") == ["A1: Ann", "A2: "]
}

test "titles hold until the next, and those that give the plot twice place nothing" {
  expect outline_under(
    "Name,Plot,Grave",
    "Ann Clark,A2,7\nGrave;Deceased\nA3;Dunn, Tom\nNo;Name\nA4;Eve",
  )
    == [
      "stray: The titles give the plot twice, as “Plot” and “Grave”.",
      "titles",
      "A3: Dunn, Tom",
      "heading",
      "A4: Eve",
    ]
}

test "under a plot, a name and a date, a line without three cells is read as if there were no titles" {
  lines =
    "A5, Lydia Sowerby, 1876, an infant\n& Tom 1901\nA6 Ann Hale 1890\nA7, vacant\nA, 8, Eve, 1870"
  expect register_of("{each("Plot, Name, Year", "Grave;Surname;Died")}\n{lines}")
    == register_of("\n{lines}")
  expect strays_of("Plot, Year, Name\nA5, 1876, Lydia Sowerby, an infant").size == 1
}

test "the sample is read as it would be without its titles" {
  untitled = sample.register.replace("Plot, Name, Year", "")
  expect report(sample.register, sample.walk) == report(untitled, sample.walk)
  expect register_of(sample.register).map(it => it.said) == register_of(untitled).map(it => it.said)
}

test "headings and comments still work" {
  heading = each(
    "Row B",
    "Row B,,,",
    ",,Row B",
    "Row B, continued",
    "Row B (by the wall, east)",
    `"Row B, cont.",,`,
  )
  comment = each("# Ann,2,1890,", "# Plot, Name", `"# lost, it seems",,,`, ",,,", "")
  expect outline_under("Name,Plot,Buried,Age", "{heading}\n{comment}\nTom,4\nEve,&")
    == ["heading", "heading", "B4: Tom", "B4: Eve"]
}

test "a burial isn't taken for a heading, a comment or titles" {
  expect outline_under("Abode,Name,Plot", `Row Farm,Ann,A2`) == ["A2: Ann"]
  expect outline_under("Abode,Name,Plot", `Row Farm (north),Ann (twin),A2`) == ["A2: Ann (twin)"]
  expect outline_under("Abode,Name,Plot", `"# 3, Mill Lane","Ann","A2"`) == ["A2: Ann"]
  expect outline_under("Row,Name,Plot", "Row A,Ann,") == ["stray: Its plot is blank."]
  expect outline_under("Name,Kind,Status,Plot", "Ann,Grave,Deceased,A2") == ["A2: Ann"]
  expect outline_under(
    "Forename,Surname,Kind,Status,Plot",
    "Ann,{each("Hale", "Row")},Grave,Deceased,",
  ) == ["stray: Its plot is blank."]
  expect outline_under("Plot,Name,Kind,Status", each("No,Sex,Grave,Deceased", ",Name,Grave,Age"))
    == ["titles"]
  expect outline_under("", "A2, Ann, grave, deceased") == ["A2: Ann, grave, deceased"]
}

test "a heading that can't be read doesn't leave its lines in the row before" {
  heading = each("Row B,12 plots", "Row B,12 plots,,", `"Row B, 12 plots",,,`)
  expect register_of("Plot,Name,Age,Year\nRow A\n{heading}\n2,Tom").all(it => it.said != "Tom")
}

test "a plot is vacant only if its name says so, and it has no death, burial or remark" {
  titles = "Plot,Surname,Forenames,Died,Buried,Notes,Owner"
  expect outline_under(titles, each("A1,Vacant", "A1,,reserved,,,,Tom Dunn", "A1,unused,-,-,-,-"))
    == ["A1: nobody"]
  line = each(
    "A1,vacant,,1890",
    "A1,vacant,,,?",
    "A1,vacant,,,,infant here",
    "A1,,,,,vacant",
    "A1,,,,,,vacant",
    "A1,vacant,Ann",
  )
  expect register_of("{titles}\n{line}").map(entry => entry.is_person()) == [true]
}

test "a quoted cell or title may run on over several lines" {
  expect outline_under(
    "Name,Plot,Abode,Age,Buried",
    "Ann,A1,\"3 Mill Lane,\nLeeds\",71,1890\nTom,A2",
  ) == ["A1: Ann, 1890", "heading", "A2: Tom"]
  expect outline_under("Name\tPlot", "\"Ann\n\"\"Nan\"\"\nHale\"\tA1")
    == [`A1: Ann "Nan" Hale`, "heading", "heading"]
  expect outline_under("Plot,Name,\"Date of", "burial\"\nA1,Ann,1890")
    == ["heading", "A1: Ann, 1890"]
  expect strays_of("Name,Plot\n\"Ann\nHale\",A1\nTom,").map(stray => stray.line_number) == [4]
}

const odd_cells: List<Text> = ["Hale", `"`, `"Hale`, `Hale"`, `"Hale, Ann"`, `6' 2"`]

test "a stray quote never swallows a burial" (picks: List<u8>) {
  titles = each("", "Plot,Name,Year", "Plot,Name,Year,Notes")
  ending = if titles.ends_with("Notes") { "1890," } else { "1890" }
  lines = List.filled_by(picks.size, at => "A{at},{pick(odd_cells, picks[at])},{ending}")
  expect register_of("{titles}\n{lines.join("\n")}").size == picks.size
}

test "nor does a ditto mark, where the lines are short" {
  expect register_of("Plot,Name,Year,Notes\nA1,Ann,\"\nA2,Tom,\"").size == 2
}

test "nor does a quote that's left open in the titles or a comment" {
  above = each("Plot,Name,Year,\"Notes", "Plot,Name,Year,Notes\n\"# The old ground")
  register = "{above}\nA2,Ann Hale,1890,\"\nA1,Tom Dunn,1891,"
  expect report(register, "A1 Tom Dunn 1891\nA3 no stone").results
    == ["Match.", "Burial, no stone found.", "No stone, no record."]
}

test "a heading's open quote leaves the burial below it on the form" {
  heading = each(`"Row A (east`, `"Section Old (east`)
  expect register_of("Plot,Name,Year\n{heading}\nA1,Ann,(infant)\"").map(it => it.line_number)
    == [3]
}

test "a quoted comment may still run on" {
  expect outline_under("Plot,Name,Year", "\"# Checked in\n1990\",,\nA1,Ann,1890")
    == ["heading", "heading", "A1: Ann, 1890"]
}
