// What the clerk is told about a register that has column titles.
import test_tabs { css }
import ./helpers {
  Report, column, open_with, pick, plots_in_doubt, questions, register_of, report, results,
  strays_of,
}

const office_register = """
  No.,Surname,Forenames,Abode,Date of burial,Age,Row,Plot,Deed
  101,Pennick,Josiah,"3, Mill Lane",12/03/1868,71,A,1,1901
  102,Thwaite,Enoch,High Farm,09/06/1871,80,A,4,
  103,Clark,Ann,Workhouse,02/11/1873,4,A,2,
  104,Sowerby,Lydia,John Street,30/01/1876,55,A,3,1902
  105,Lomas,Harriet,Church Row,21/12/1879,33,A,5,
  """

const office_walk = """
  Row A
  Josiah Pennick 1868
  Lydia Sowerby 1876
  Enoch Thwaite 1871
  Harriet Lomas 1879
  """

fn rewritten(register: Str, separator: Str, is_reversed: Bool) -> Text {
  register.lines()
    .map(line => {
      cells = line.replace("3, Mill", "3~ Mill").split(',').list()
      (if is_reversed { cells.reversed() } else { cells }).join(separator).replace("~", ",")
    })
    .join("\n")
}

test "the office's register is read by its columns, in any order and with any separator" {
  register = each(
    Text(office_register[..office_register.size - 1]),
    rewritten(office_register, each(",", ";", "\t"), each(false, true)),
  )
  expect strays_of(register).is_empty()
  expect report(register, office_walk).findings
    == ["Probably no stone at A2, and the next three then match."]
  expect results(register, office_walk)
    == ["A1 Match", "A2 Burial, no stone found", "A3 Match", "A4 Match", "A5 Match"]
}

test "the form shows the other cells, and the drawing and the revisit list don't" with test_tabs {
  set_time_limit(120s)
  tab = open_with(office_register, office_walk)
  tab.click("Accept the shift from stone A2")
  expect column(tab, "A", ".register")[0].starts_with("Josiah Pennick, 12/03/1868")
  expect column(tab, "A", "tr:first-child .details small")
    == ["No.: 101", "Abode: 3, Mill Lane", "Age: 71", "Deed: 1901"]
  expect tab.texts(css(".grave .caption"))[..3] == ["Josiah", "Pennick", "1868"]
  tab.set_printing(true)
  expect tab.is_visible("Abode: Workhouse")
  tab.set_printing(false)
  tab.click("The revisit list")
  expect tab.texts(css(".revisits label")) == ["A2"]
  expect tab.texts(css(".quote")) == ["Register Ann Clark, 02/11/1873"]
}

fn shown_for(line: Str) -> Text {
  entry = register_of("Buried,Died,Plot,Name,Notes,\n{line}")[0]
  ([Text(entry.words())] + entry.details.map(it => "{it.title}={it.text}")).join("|")
}

test shown_for {
  "1975,1890,A1,John Hale"             => "John Hale, 1890|Buried=1975"
  "1891,not known,A1,John Hale,,stray" => "John Hale, 1891|Died=not known|=stray"
  ",????,A1 & 2,John Hale"             => "John Hale, ????|Plot=A1 & 2"
  ",,A1,vacant,infant here"            => "vacant|Notes=infant here"
  ",,A1"                               => "(no name given)"
}

test "a burial whose name says vacant isn't drawn as vacant" with test_tabs {
  set_time_limit(120s)
  tab = open_with("Plot,Name,Remarks\nA1,vacant,infant here", "")
  expect tab.texts(css(".grave .caption")).join("") == "?????"
}

test "a tick that was saved before titles were read still applies" {
  (titles, lines) = each(
    ("Plot,Name,Year", "A1,Ann Hale,1890\nA2,\"Dunn, Tom\",\n&,Eve,1901\nA3,,"),
    ("Row\tPlot\tSurname\tForename\tYear\tNotes", "A\t1\tHale\tAnn\t1890\tan infant"),
  )
  untitled = questions(lines, "A9 gap")
  expect questions("{titles}\n{lines}", "A9 gap") == untitled and not untitled.is_empty()
}

test "a cell can put a plot in doubt, but a sex and an age can't" {
  register = """
    Name,Sex,Age,Buried,Owner,Remarks,Plot
    Ann Hale,F,12,1890,,,F10
    Tom Dunn,M,40,1891,,also F13,F11
    vacant,,,,Tom Dunn,,F12
    vacant,,,,,,F13
    vacant,,,,,infant here,F14
    ,,,,,,F15
    """
  expect results(register, List.filled_by(6, at => "F{at + 10} no stone").join("\n")) == [
    "F10 Burial, unmarked", "F11 Burial, unmarked", "F12 Empty plot", "F13 Possible burial",
    "F14 Burial, unmarked", "F15 Burial, unmarked",
  ]
}

test "a line with too many cells still puts its plot in doubt" {
  register = "Name,Abode,Buried,Plot\nAnn Clark,3, Mill Lane,1873,A2\nTom Dunn,,1890,\nvacant,,,A2"
  expect results(register, "A2 no stone") == ["A2 Possible burial"]
}

// Which of the vacant plots 2 to 4, in rows A and 3, this line puts in doubt.
fn named_by_cells(line: Str) -> Text {
  vacant = ["A", "3"].flat_map(row => [2, 3, 4].map(plot => "{row},{plot},vacant")).join("\n")
  plots_in_doubt("Row,Plot,Name,Buried,Sex,Notes\n{vacant}\n{line}", "")
}

test named_by_cells {
  "A,1,Ann,3/4/1890,A,2"         => ""
  "A,1,Ann,2 March 1890,,also 2" => ""
  "A,1,Ann,1890,,also plot 2"    => "A2"
  "A,1,Ann,1890,,A2-4"           => "A2 A3 A4"
  "A,1,Ann,1890,,moved to 3/4"   => "3/4"
  "A,1,Ann (see A3),1890"        => "A3"
  "A,1 & 3,Ann"                  => "A3"
  "3,1-2,Ann"                    => "3/2"
  ",A1 to 3,Ann"                 => "A2 A3"
  "A,1,vacant,,A2"               => ""
  "A,2a,Ann,3/4/1890"            => "A2"
  "3,2a,Ann"                     => "3/2"
  "2,A,Ann"                      => "A2"
  ",,Ann,1890,A,4"               => "A4"
  ",A2a,Ann,1890,,also 4"        => "A2 A4"
  "A & B,2,Ann"                  => "A2"
  "Clark, Ann,x,y,z,Row A,2"     => "A2"
}

// Few values, so that lines share plots, name each other's and go wrong in each way.
const choices: List<(Text, List<Text>)> = [
  ("Row", ["A", "A", "A", "3", "", "Row A", "?"]),
  ("Plot", ["1", "2", "3", "4", "A2", "3/4", "1 & 3", "2a", "", "&"]),
  ("Surname", ["Hale", "Dunn", "March", "Row", "vacant", ""]),
  ("Forenames", ["John", "Ann", "Mary, wife of John", "", ""]),
  ("Deceased", ["", "", "Mrs", "Eve"]),
  ("Died", ["", "1890", "????", "3/4/1889"]),
  ("Buried", ["", "1890", "1891", "May 2, 1891"]),
  ("Remarks", ["", "", "also A4", "John Hale 1890", "vacant", "Deceased"]),
  ("Sex", ["", "A", "Grave", "Row Farm", "Ann"]),
  ("Age", ["", "2", "3", "1890", "Section 2"]),
]

const first_shown = 7

const drawn_walk =
  "A1 John Hale 1890\nA2 no stone\nA3 Ann March 1891\nA4 gap\n3/2 Dunn 1890\n3/4 gap"

type Lines = List<[u8; 10]> where it.size <= 8

// A line with just one cell filled could be a heading, so each has an entry number too.
fn written(lines: Lines, order: [Int], separator: Str) -> Text {
  rows = [order.map(at => choices[at].0) + ["No."]]
    + lines.map(picks => order.map(at => pick(choices[at].1, picks[at])) + ["n/a"])
  "Row A\n" + rows.map(cells => cells.map(cell => "\"{cell}\"").join(separator)).join("\n")
}

fn in_order(size: Size) -> List<Int> { List.filled_by(size, at => Int(at)) }

// A line that's the cause of a doubt is quoted as it was written.
fn told(register: Str) -> Report {
  found = report(register, drawn_walk)
  Report { ..found, results: found.results.map(result => Text(result.cut(':').0)) }
}

test "neither the order of the columns nor their separator changes a result" (
  lines: Lines,
  keys: [u8; 10],
) {
  one = written(lines, in_order(10), ",")
  other = written(lines, in_order(10).sorted_by(at => (keys[at], -at)), each(";", "\t"))
  expect told(one) == told(other)
  expect register_of(one).map(entry => entry.said) == register_of(other).map(entry => entry.said)
  expect register_of(other).size + strays_of(other).size == lines.size
}

fn matches(register: Str) -> List<Text> {
  results(register, drawn_walk).filter(result => result.lower_ascii().ends_with("match"))
}

test "a column that's only shown never makes or breaks a match" (lines: Lines) {
  expect matches(written(lines, in_order(10).reversed(), ","))
    == matches(written(lines, in_order(first_shown), ","))
}
