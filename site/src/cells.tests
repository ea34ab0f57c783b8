import ./helpers { outline_under, register_of, report, strays_of }
import ./sample

fn john_hale_against(line: Str) -> Text {
  register = "Plot,Surname,Forenames,Abode,Owner name,Died,Buried\n{line}"
  report(register, "A1 John Hale 1890").results.join("\n")
}

test john_hale_against {
  "A1,Hale,Mary,John Street,John Hale,,1890" => "Uncertain. Only part of the name agrees."
  "A1,Hale,John,,,1890,1975"                 => "Match."
  "A1,Hale,John,,,,1891"                     => "Close match. Buried the next year."
  "A1,Hale,John,,,1891,1891"                 => "Uncertain. The years differ."
  "A1,Hale,John,1890 Cottages,,,"            => "Close match. The year can't be checked."
  "A1,Hale,John,,,not known,1891"            => "Close match. Buried the next year."
  "A1,Hale,John,,,1889-12-30,1890-01-02"     => "Uncertain. The years differ."
  "A1,Hale,John (d. 1850)"                   => "Uncertain. The years differ."
  "A1,Dunn,John aged 3,,,1890"               => "Uncertain. Only part of the name agrees."
  "A1,Hale,wife of John,,,1890"              => "Uncertain. Too little of the name is known."
}

test "a plot's cell is never a year" {
  expect report("Name,Row,Plot,Buried\nAnn March,A,1850,1890", "A1850 Ann March 1890").results
    == ["Match."]
  expect outline_under(
    "Name,Plot",
    "Row B\nAnn,{each("A1850", "A 1850", "A-1850", "Row A plot 1850")}",
  )[1] == "A1850: Ann"
  expect outline_under("Name,Plot", "Row B\nAnn,1850\nTom,3/1850")[1..]
    == ["B1850: Ann", "3/1850: Tom"]
}

fn filed_under(row: Str, plot: Str) -> Text {
  outline_under("Row,Plot,Name", "Row H\n{row},{plot},Ann")[1]
}

test filed_under {
  "", "4"        => "H4: Ann"
  "-", "A4"      => "A4: Ann"
  "a", "No. 4"   => "A4: Ann"
  "Row A", "A4"  => "A4: Ann"
  "A", "6 & 2"   => "A6: Ann"
  "A", "1-2"     => "A1: Ann"
  "03", "3/4"    => "3/4: Ann"
  "3", "3-4"     => "3/3: Ann"
  "North 2", "4" => "NORTH 2/4: Ann"
  "A", ""        => "stray: Its plot is blank."
  "", "A4b"      => "stray: “A4b” can't be read as a plot."
  "A", "B4"      => "stray: “B4” in row “A” can't be read as a plot."
  "?", "4"       => "stray: “4” in row “?” can't be read as a plot."
}

test "missing cells are blank, but a line with too many or no plot has no place" {
  expect outline_under(
    "Name,Abode,Buried,Plot",
    "Ann Clark,3, Mill Lane,1873,A2\nTom Dunn,,1890,\nEve",
  )
    == [
      "stray: It has 5 cells, but there are only 4 titles.",
      "stray: Its plot is blank.",
      "stray: Its plot is blank.",
    ]
  expect outline_under("Plot,Name,Abode,Buried", "A1,Ann\nA2") == ["A1: Ann", "A2: "]
}

test "under a plot, a name and a date, a line without three cells is read as if there were no titles" {
  lines =
    "A5, Lydia Sowerby, 1876, an infant\n& Tom 1901\nA6 Ann Hale 1890\nA7, vacant\nA, 8, Eve, 1870"
  expect register_of("{each("Plot, Name, Year", "Grave;Surname;Died")}\n{lines}")
    == register_of("\n{lines}")
  expect strays_of("Plot, Year, Name\nA5, 1876, Lydia Sowerby, an infant").size == 1
}

test "the sample is read as it would be without its titles" {
  untitled = sample.register.replace("Plot, Name, Year", "")
  expect report(sample.register, sample.walk) == report(untitled, sample.walk)
  expect register_of(sample.register).map(it => it.said) == register_of(untitled).map(it => it.said)
}

test "a plot is vacant only if its name says so, and it has no death, burial or remark" {
  titles = "Plot,Surname,Forenames,Died,Buried,Notes,Owner"
  expect outline_under(titles, each("A1,Vacant", "A1,,reserved,,,,Tom Dunn", "A1,unused,-,-,-,-"))
    == ["A1: nobody"]
  line = each(
    "A1,vacant,,1890",
    "A1,vacant,,,?",
    "A1,vacant,,,,infant here",
    "A1,,,,,vacant",
    "A1,,,,,,vacant",
    "A1,vacant,Ann",
  )
  expect register_of("{titles}\n{line}").map(entry => entry.is_person()) == [true]
}
