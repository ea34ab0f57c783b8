// Which plots the register leaves room for a burial in. The notes' causes are in gaps.tests and
// named_in_notes.tests.
import test_tabs { css }
import ./entries { Row }
import ./form
import ./helpers { column, open_with, pick, plots_of, report, someone }
import ./outcomes { Outcome, outcomes_of }

fn shown_at(label: Str, register: Str, walk: Str) -> List<Outcome> {
  plots_of(register, walk).filter(plot => plot.place.label() == label).flat_map(outcomes_of)
}

test "a plot isn't called empty when its burial was filed elsewhere, or nowhere" {
  start = each("A2a,", "A1-2,", "417, A2,", "North, A, 2,", "A1 & A2,", "A1-A3,")
  register = "{each("", "Row A\n", "A2 vacant\n")}{start} Ann Clark, 1873"
  expect shown_at("A2", register, "A2 no stone") == [:possible_burial]
}

test "the second plot of a double grave isn't empty, and nor is one with a long number" {
  expect shown_at("A4", "A3 & A4, Ann Clark, 1873", "A4 no stone") == [:possible_burial]
  expect shown_at("A1500", "A,1500,Ann Clark,1873", "A1500 no stone") == [:seen_unmarked]
  expect shown_at("3/1500", "3/1500 vacant\n3,1500,Ann Clark,1873", "") == [:possible_burial]
}

test "a burial with no row could be in any plot that the register doesn't list" {
  register =
    "A3 vacant\n{each("Ann Clark, 1873", "A?, Ann Clark", "2, A, Ann", "Plot 2, Row A, Ann")}"
  expect shown_at("A2", register, "A2 no stone") == [:possible_burial]
  expect shown_at("A3", register, "A3 no stone") == [:vacant]
}

test "a register that's plainly written leaves its empty plots empty" {
  (heading, row, label) =
    each(("", "A", "A"), ("", "2/", "2/"), ("Row A", "", "A"), ("Row 2", "2/", "2/"), ("", "", ""))
  said = each("Ann Clark, 2, 1873", "2 March 1873, Ann Clark", "Ann Clark, 2/3/1873")
  titles = each("Plot Name", "Plot, Name, Year")
  register = "{titles}\n# {label}2 is free\n{heading}\n{row}1, {said}\n{row}3, vacant"
  expect shown_at("{label}2", register, "{label}2 no stone") == [:no_record]
  expect shown_at("{label}3", register, "") == [:vacant]
}

// R stands for the row, and F and L for the first and the last plot.
const ways_to_write: List<Text> = [
  "R/L", "R-L", "R, L", "R L", "R/La", "R/L (north half)", "R/F-L", "R/F to L", "R/F & R/L",
  "R/F and L", "R/F, L", "R/F-R/L", "R, F-L", "row R, plots F-L", "plot L, row R",
]

test "however its place is written, a burial's plot is never empty" (way: u8, number: u16) {
  first = Int(number) % 2500 + 1
  row = each("A", "3")
  place =
    pick(ways_to_write, way).replace("R", row).replace("F", "{first}").replace("L", "{first + 1}")
  label = Place { row: Row { label: row }, number: first + 1 }.label()
  for before in ["", "417, ", "North, ", "Row {row}\n", "Row {row}\n417\t"] {
    shown = shown_at(label, "{before}{place}, Ann Clark, 1873", "{label} no stone")
    expect shown is [:seen_unmarked | :possible_burial]
  }
}

test "the form, the drawing, the tally and the revisit list all show the doubt" with test_tabs {
  set_time_limit(120s)
  tab = open_with("A1 vacant\nA2a, Ann Clark, 1873", "A2 no stone\nA3 no stone")
  expect column(tab, "A", ".status") == ["Empty plot", "Possible burial", "Possible burial"]
  expect column(tab, "A", "small") == [
    "Line 2 of the register may mean this plot: “A2a, Ann Clark, 1873”.",
    "Line 2 of the register could belong to any plot: “A2a, Ann Clark, 1873”.",
  ]
  expect tab.texts(css(".grave .caption")) == ["vacant", "possible", "burial", "possible", "burial"]
  expect tab.texts(css(".tally dd")) == ["0", "0", "1", "2"]
  tab.click("The revisit list")
  expect tab.texts(css(".revisits label")) == ["A2", "A3"]

  // A tick was for one line of the register, and not for whichever comes to take its place.
  tab.click("A2")
  tab.click("The two lists")
  tab.type("Burial register", "A1-2, Tom Dunn, 1880")
  tab.type("Headstone notes", "A2 no stone\nA3 no stone\nA4 no stone\nraining at A3")
  tab.click("The revisit list")
  expect tab.texts(css(".revisits label")) == ["A1", "A2", "A3"] and tab.count(css(".ticked")) == 0
}

test "a misread heading doesn't leave a burial's plot empty" {
  heading = each("Row B east", "Row B, 12 plots", "Row B, plot 1, Eve Crane, 1880")
  register = "B9 vacant\nRow A\n1, Ann Hale, 1890\n{heading}\n2, Tom Dunn, 1891"
  expect shown_at("B2", register, "B2 no stone") == [:possible_burial]
}

test "a burial under a continued heading is filed in its own plot" {
  register = "B9 vacant\nRow A\n1, Ann Hale, 1890\nRow B continued\n2, Tom Dunn, 1891"
  expect shown_at("B2", register, "B2 no stone") == [:seen_unmarked]
}

test "a burial with no name isn't taken for a heading" {
  expect shown_at("A4", "Row A,3,Ann Hale,1890\nRow A,4,,", "A4 no stone") == [:seen_unmarked]
}

// @ stands for the row.
const ways_to_begin_a_row: List<Text> = [
  "Row @", "ROW @:", "Row @ continued", "Row @, cont.", "Row @ (continued)", "Row @ east",
  "Row north @", "Row No. @", "Row @, 12 plots", "Row @: 1-20", "Row @ - 12 May 1920", "Row @,7,,",
  "Row @, plot 7, Eve Crane, 1880", "Row @, by the wall", "Section @", "The @ row",
]

test "however its row is begun, a burial's plot is never empty" (way: u8, number: u8) {
  row = each("b", "4")
  heading = pick(ways_to_begin_a_row, way).replace("@", row)
  plot = Place { row: Row { label: row.upper_ascii() }, number: Int(number) + 21 }.label()
  for above in ["", "Row A\n1, Ann Hale, 1890\n", "Row 3\n1, Ann Hale, 1890\n"] {
    register = "{row}/999 vacant\n{above}{heading}\n{Int(number) + 21}, Tom Dunn, 1891"
    expect shown_at(plot, register, "{plot} no stone") is [:seen_unmarked | :possible_burial]
  }
}

test "a gap isn't called empty when the notes have left out their heading" {
  register = "A1, Ann Hale, 1890\nA2, Tom Dunn, 1891"
  expect shown_at("2", register, "1 Ann Hale 1890\n2 no stone") == [:possible_burial]
  expect form.sheets_of(plots_of(register, "2 no stone"))[0].lines[0].explanation
    == "The register doesn't have this row, unless by another name."
}

test "whatever the two lists call a row, none of its graves is empty" (has_stone: [Bool; 4]) {
  headings: List<Text> = ["", "Row A", "Row 1", "Row I", "Row One", "Row A continued"]
  var burials = "", stones = ""
  for at, is_marked in has_stone {
    burials.add("\n{at + 1}, {someone(at)}")
    stones.add("\n{at + 1} {if is_marked { someone(at) } else { "no stone" }}")
  }

  for in_register in headings {
    for in_notes in headings {
      plots = plots_of(in_register + burials, in_notes + stones)
      expect not plots.flat_map(outcomes_of).any(shown => shown.looks_empty())
    }
  }
}

test "a plot inside a range, or just before a month, isn't empty" {
  start = each("A1 through A3", "A1...A3", "Row A plot 1 to Row A plot 3", "A1 & 2, March 1873")
  expect shown_at("A2", "{start}, Ann Clark", "A2 no stone") == [:possible_burial]
}

test "where a line of each list names a plot, only the register's is quoted" {
  found = report(
    "A1, Ann Hale, 1890, also A2\nA3, Tom Dunn, 1891",
    "A1 Ann Hale 1890\nA3 Tom Dunn 1891, kerb covers A2",
  )
  expect found.results[1]
    == "Possible burial. Line 1 of the register may mean this plot: “A1, Ann Hale, 1890, also A2”."
}
