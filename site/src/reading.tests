import ./helpers { outline }

test "a register is pasted from a spreadsheet" {
  text = "Row\tPlot\tName\tYear\r\nA\t1\tHale, Ann\t1890\r\n\r\nA\t2\tVacant\t\r\nHale, Tom\t1901"
  expect outline(text, :register) == [
    "titles",
    "A1: Hale, Ann, 1890",
    "heading",
    "A2: nobody",
    "stray: “1901” in row “Hale, Tom” can't be read as a plot.",
  ]
}

test "notes have a heading for each row, and several names to a stone" {
  text =
    "Row a (walked in 2026)\n1 Ann Hale 1890\n& Tom 1901\n2 no stone, a dip\nRow North 2\n1. ???"
  expect outline(text, :walk)
    == ["heading", "A1: Ann Hale 1890", "A1: Tom 1901", "A2: nobody", "heading", "NORTH 2/1: ???"]
}

test "a line is never filed by a guess at a line that couldn't be read" {
  expect outline("A1 Ann\nA1b Eve\n& Tom", :walk) == ["A1: Ann", "stray", "stray"]
  expect outline("Row A\nRow B Eve Dunn 1870\n2 Tom", :walk) == ["heading", "stray", "stray"]
}

test "a plot is vacant only if the register says just that" {
  expect outline("A1\nA2 reserved, Ann Hale 1890\nA3 no stone", :register)
    == ["A1: ", "A2: reserved, Ann Hale 1890", "A3: no stone"]
}

test "what's shown of any line is a piece of that line" (text: Text, source: Source) {
  for entry in read_list("Row A\n{text}\n1 {text}", source).filter_map(r => r.as_entry()) {
    expect entry.text.contains(entry.said)
  }
}

test "a date, a quote or a missing space doesn't lead a line astray" {
  expect outline("Row A\n5, 12 May 1890, Ann", :register) == ["heading", "A5: 12 May 1890, Ann"]
  expect outline(`"A1","Hale, Ann",1890`, :register) == [`A1: "Hale, Ann",1890`]
  expect outline("Row A\nAnn 1890\n&Tom 1901", :walk) == ["heading", "A1: Ann 1890", "A1: Tom 1901"]
}

test "a day isn't taken for a plot where the date has a column of its own" {
  said = "{each("May 12, 1890", "12 May 1890")}, Ann Clark"
  expect outline("5, {said}", :register) == ["5: {said}"]
  expect outline("Row 5\n5\t{said}", :register)[1] == "5/5: {said}"
  expect outline("{each("5/12", "5 12", "5, 12,")} May 1890", :register) == ["5/12: May 1890"]
}

test "a plot that was once vacant has a burial if the line goes on" {
  word = each("vacant", "Empty", "UNUSED", "reserved")
  expect outline("A1, {word}.\nA2, {word} until 1873", :register)
    == ["A1: nobody", "A2: {word} until 1873"]
}
