// Follows the other plots that a note names through to what the clerk is told.
import test_tabs { css }
import ./helpers { column, open_with, plots_in_doubt, plots_of, questions, report }
import ./outcomes { Standing, standing }
import ./shifts { Shift }

const three_burials = "A1, Josiah Pennick, 1868\nA2, Ann Clark, 1873\nA5, Lydia Sowerby, 1876"

fn around(notes: Str) -> Text {
  "Row A\n1 Josiah Pennick 1868\n{notes}\n5 Lydia Sowerby 1876"
}

test "the second plot of a double grave is a possible burial" {
  note = "{each("2 & 3", "A2 & A3", "A2-3")} Ann Clark 1873"
  found = report("{three_burials}{each("", "\nA3, vacant")}", around(note))
  expect found.results == [
    "Match.",
    "Match.",
    "Possible burial. Line 3 of the notes may mean this plot: “{note}”.",
    "No stone, no record.",
    "Match.",
  ]
  expect found.revisits == ["A3"]
}

// What A3 and A4 come to, and the plots to revisit.
fn between(notes: Str) -> Text {
  found = report(three_burials, around(notes))
  (found.results[2..4].map(result => Text(result.cut('.').0)) + found.revisits).join("; ")
}

test between {
  "2 Ann Clark 1873\n3a Tom Dunn 1890"               => "Possible burial; No stone, no record; A3"
  "2 Ann Clark 1873\n3 & 4 no stone, two low mounds" => "Not registered here; Possible burial; A3; A4"
  "2 Ann Clark 3 May 1873, aged 4"                   => "No stone, no record; No stone, no record"
  "2 Ann Clark 1873\ngate needs oil"                 => "No stone, no record; No stone, no record"
}

test "a range of bare numbers is filed as a row and a plot, and still names both plots" {
  expect report(three_burials, around("2 Ann Clark 1873\n3-4 Tom Dunn 1890")).revisits
    == ["3/4", "A3", "A4"]
}

const slipped_register = """
  A1, Josiah Pennick, 1868
  A2, vacant
  A3, Lydia Sowerby, 1876
  A4, Enoch Thwaite, 1878
  A5, Harriet Lomas, 1879
  A6, vacant
  A7, vacant
  """

const slipped_walk = """
  Row A
  1 Josiah Pennick 1868
  2 Lydia Sowerby 1876
  3 Enoch Thwaite 1878
  4 & 5 Harriet Lomas 1879
  """

test "a second plot moves with its note's shift, and back again" with test_tabs {
  set_time_limit(120s)
  tab = open_with(slipped_register, slipped_walk)
  before = column(tab, "A", "tr")
  expect column(tab, "A", ".status")[5] == "Empty plot"
  expect tab.texts(css(".finding h3"))
    == ["Probably no stone at A2, and the next three then match."]

  tab.click("Accept the shift from stone A2")
  expect column(tab, "A", ".status")
    == ["Match", "Empty plot", "Match", "Match", "Match", "Possible burial", "Empty plot"]
  expect column(tab, "A", "small")
    == ["Line 5 of the notes, once shifted, may mean this plot: “4 & 5 Harriet Lomas 1879”."]
  expect tab.texts(css(".grave .caption")).join(" ").ends_with("1879 possible burial vacant")
  expect tab.texts(css(".tally dd")) == ["4", "0", "2", "1"]
  tab.click("The revisit list")
  expect tab.texts(css(".revisits label")) == ["A6"]

  tab.click("The ruled form")
  tab.click("Withdraw the shift from stone A2")
  expect column(tab, "A", "tr") == before
}

// F and L stand for the note's first plot and another.
table Way  | written: Str                   | has_place: Bool {
  pair     | "F & L Ann Clark 1873"         | true
  in_full  | "AF and AL Ann Cl?rk 187?"     | true
  range    | "AF-L Ann Clark, 3 May 1873"   | true
  later    | "F Ann Clark 1873, also AL"    | true
  mound    | "F no stone, a mound up to AL" | true
  joined   | "F gap\n& Tom, see plot L"     | true
  next_row | "F Ann Clark 1873, kerb at BL" | true
  half     | "La Tom Dunn 1890"             | false
  passing  | "a broken cross lies on AL"    | false
}

type Small = Int where 0 <= it <= 3
data Note { way: Way, first: Small, further: Small }
type Notes = List<Note> where it.size <= 4

test "the empty plots are just those that no note stands on or names, whatever the shift" (
  notes: Notes,
  shifted_from: Small,
  slip: Small,
) {
  shift = Shift { row: "A", first: 3 + shifted_from, last: 9, by: slip - 1 }
  var walk = "Row A\n1 no stone", used = List<Text>()
  for note in notes {
    (first, last) = (3 + note.first, 4 + note.first + note.further)
    walk.add("\n{note.way.written.replace("F", "{first}").replace("L", "{last}")}")
    by = if note.way.has_place and first >= shift.first { shift.by } else { 0 }
    if note.way.has_place { used.push("A{first + by}") }
    used.push(if note.way == :next_row { "B{last}" } else { "A{last + by}" })
    if note.way == :range {
      for number in first..last { used.push("A{number + by}") }
    }
  }

  all = ["A", "B"].flat_map(row => List.filled_by(12, at => "{row}{at + 1}"))
  plots = plots_of(all.map(label => "{label}, vacant").join("\n"), walk, in_force: [shift])
  expect plots.map(plot => plot.place.label()) == all
  expect plots.map(standing)
    == all.map(label => if used.has(label) { Standing.revisit } else { Standing.empty })
}

// Which of the vacant plots A3 and A4, in each section, these notes put in doubt once Old's first
// two stones have moved one place on.
fn named_by_notes(notes: Str) -> Text {
  register = ["New", "Old"].map(name => "Section {name}\nA3 vacant\nA4 vacant").join("\n")
  shift = Shift { section: "Old", row: "A", first: 1, last: 2, by: 1 }
  plots_in_doubt(register, notes, in_force: [shift])
}

test named_by_notes {
  "Section Old\nA2-3 Ann 1873"                    => "Old:A4"
  "Section Old\nA1 Ann 1873, moved to New A3"     => "New:A3 Old:A4"
  "Section Old\nA1 Ann 1873\nA3a Tom 1890"        => "Old:A3"
  "Section Old\nRow A\nAnn 1873\n3a Tom 1890"     => "Old:A4"
  "Section Old\nRow A\nAnn 1873\n3 May 1890, Tom" => ""
  "Section Old\nA9 Ann 1873, also A20"            => ""
  "A3a Tom 1890"                                  => "New:A3 Old:A3"
  "A3 Tom 1890"                                   => "New:A3 Old:A3"
  "A3 no stone"                                   => ""
}

test "a tick is for the note that named its plot, unless the plot has a remark of its own" {
  register = "A1 Ann Clark 1873\nA2 vacant"
  (double, mound) = ("A1-2 Ann Clark 1873", "\nA2 no stone, a mound")
  expect questions(register, double) == questions(register, "# Monday\n{double}")
  expect questions(register, double) != questions(register, "A1 Ann Clark 1873\nA2a Tom Dunn 1890")
  expect questions(register, "{double}{mound}") == questions(register, "A1 Ann Clark 1873{mound}")
}
