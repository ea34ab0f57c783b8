import ./helpers { named, outline, pick, walk_of }
import ./names { Name }

test "a register is pasted from a spreadsheet" {
  text = "Row\tPlot\tName\tYear\r\nA\t1\tHale, Ann\t1890\r\n\r\nA\t2\tVacant\t\r\nHale, Tom\t1901"
  expect outline(text, :register) == [
    "titles",
    "A1: Hale, Ann, 1890",
    "heading",
    "A2: nobody",
    "stray: “1901” in row “Hale, Tom” can't be read as a plot.",
  ]
}

test "notes have a heading for each row, and several names to a stone" {
  text =
    "Row a (walked in 2026)\n1 Ann Hale 1890\n& Tom 1901\n2 no stone, a dip\nRow North 2\n1. ???"
  expect outline(text, :walk)
    == ["heading", "A1: Ann Hale 1890", "A1: Tom 1901", "A2: nobody", "heading", "NORTH 2/1: ???"]
}

test "stones that have no numbers are counted, but burials never are" {
  text = "Row B\nAnn Hale 1890\nalso Tom 1901\nno stone\nraining now\nEve Dunn 18??"
  expect outline(text, :walk)
    == ["heading", "B1: Ann Hale 1890", "B1: Tom 1901", "B2: nobody", "stray", "B3: Eve Dunn 18??"]
  expect outline("Row B\nAnn Hale 1890", :register) == ["heading", "stray"]
  expect outline("Row B\n4 Ann 1890\nEve Dunn 1870", :walk) == ["heading", "B4: Ann 1890", "stray"]
}

test "a line is never filed by a guess at a line that couldn't be read" {
  expect outline("A1 Ann\nA1b Eve\n& Tom", :walk) == ["A1: Ann", "stray", "stray"]
  expect outline("Row A\nRow B Eve Dunn 1870\n2 Tom", :walk) == ["heading", "stray", "stray"]
}

test "a plot is vacant only if the register says just that" {
  expect outline("A1\nA2 reserved, Ann Hale 1890\nA3 no stone", :register)
    == ["A1: ", "A2: reserved, Ann Hale 1890", "A3: no stone"]
}

test "what's shown of any line is a piece of that line" (text: Text, source: Source) {
  for entry in read_list("Row A\n{text}\n1 {text}", source).filter_map(r => r.as_entry()) {
    expect entry.text.contains(entry.said)
  }
}

test "a date, a quote or a missing space doesn't lead a line astray" {
  expect outline("Row A\n5, 12 May 1890, Ann", :register) == ["heading", "A5: 12 May 1890, Ann"]
  expect outline(`"A1","Hale, Ann",1890`, :register) == [`A1: "Hale, Ann",1890`]
  expect outline("Row A\nAnn 1890\n&Tom 1901", :walk) == ["heading", "A1: Ann 1890", "A1: Tom 1901"]
}

const worn_names: List<Text> = [
  "Ann Clark", "A?n Cl??k", "???? Clark", "Ann ????", "Ann ???? Clark", "D. ???? Clark",
  "????, Ann", "???? ????", "???", "Mary, wife of John Hale", "Mary ????, wife of John Hale", "May",
  "Wm", "",
]

const worn_dates: List<Text> = [
  "1873", "187?", "??73", "1820-1873", "d. 1873", "9 March 1873", "d. 9 March 1873", "????",
  "(????)", "d. ????", "c.????", "died ????", "????-????", "1820-????", "b. ???? d. ????",
  "???? aged 70", "d. ????, aged 70", "9 March ????",
]

data Worn { name: u8, dates: u8, has_remark: Bool }

test "each stone takes the next number and keeps its name, however worn" (stones: List<Worn>) {
  // Either end of the row has a stone that plainly has no number.
  plain = Worn { name: 0, dates: 0, has_remark: false }
  var text = "Row A", wanted = List<(Int, Name?)>()
  for stone in each([plain] + stones, stones + [plain]) {
    name = pick(worn_names, stone.name)

    // With no name before the dates, what follows them would be the name.
    remark = if stone.has_remark and name.has(' ') { ", leaning badly" } else { "" }
    dates = pick(worn_dates, stone.dates)
    text.add("\n{name} {dates}{remark}")

    // A month and a year that come first are the date.
    is_month = name == "May" and dates is "1873" | "187?" | "??73" | "1820-1873" | "1820-????"
    wanted.push((wanted.size + 1, named(if is_month { "" } else { name })))
  }

  expect walk_of(text).map(entry => (entry.place.number, entry.person?.name)) == wanted
}

test "a date isn't taken for a place in a row that's being counted" {
  line = each("1873", "1820-1873", "9 March 1873", "d. 9 March 1873", "Wm 9 March 1873")
  expect outline("Row A\nAnn 1890\n{line}\nTom 1901", :walk)
    == ["heading", "A1: Ann 1890", "A2: {line}", "A3: Tom 1901"]
}

test "a stone's own number is kept, even if it's like a day or a year" {
  expect outline("Row A\n3 May 1890", :walk)[1] == "A3: May 1890"
  expect outline("Row A\nAnn 1890\n{each("3.", "3,", "A3")} May 1890", :walk)[2] == "A3: May 1890"
  expect outline("Row A\nAnn 1890\n1873 Tom 1901", :walk)[2] == "A1873: Tom 1901"
}

test "a day isn't taken for the number of a row's first stone, unless the others have numbers" {
  line = "{each("March 9, 1890", "9 March 1890")}, Ann Clark"
  expect outline("Row A\n{line}\n& Eve 1895\nTom 1901", :walk)[1..]
    == ["A1: {line}", "A1: Eve 1895", "A2: Tom 1901"]
  next = each("4 Tom 1901", "& Eve 1895\n# seen in 2026\n4 Tom 1901", "Row B\nTom 1901")
  expect outline("Row A\n3 May 1890\n{next}", :walk)[1] == "A3: May 1890"
}

test "a day isn't taken for a plot where the date has a column of its own" {
  said = "{each("May 12, 1890", "12 May 1890")}, Ann Clark"
  expect outline("5, {said}", :register) == ["5: {said}"]
  expect outline("Row 5\n5\t{said}", :register)[1] == "5/5: {said}"
  expect outline("{each("5/12", "5 12", "5, 12,")} May 1890", :register) == ["5/12: May 1890"]
}

test "a plot that was once vacant has a burial if the line goes on" {
  word = each("vacant", "Empty", "UNUSED", "reserved")
  expect outline("A1, {word}.\nA2, {word} until 1873", :register)
    == ["A1: nobody", "A2: {word} until 1873"]
}

test "an initial and a year are a row and a plot only where the stones have numbers" {
  expect outline("Row A\nA, 1820-1873\nTom 1901\nA, 1890, leaning", :walk)[1..]
    == ["A1: A, 1820-1873", "A2: Tom 1901", "A3: A, 1890, leaning"]
  expect outline("Row A\nA,1820,Ann\nA,1821,Tom", :walk)[1..] == ["A1820: Ann", "A1821: Tom"]
}
