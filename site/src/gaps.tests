// Follows a gap's remark from the pasted notes through to what the clerk is told.
import test_tabs { css }
import ./findings
import ./helpers { column, open_with, pick, plots_of, register_of, report_on_one, someone, walk_of }
import ./outcomes { Standing, standing }

test "a vacant plot whose gap has a remark is a possible burial" {
  gap = each("no stone, a low mound", "unmarked grave", "unmarked kerb, vase says Ann Hale 1890")
  found = report_on_one("vacant", gap)
  expect found.results == ["Possible burial. The notes have a remark on this gap: “{gap}”."]
  expect found.revisits == ["A1"]
}

test "a gap with no remark leaves a vacant plot empty" {
  found = report_on_one("vacant", each("no stone", "unmarked", "No headstone.", "no marker,,"))
  expect found.results == ["Empty plot."] and found.revisits == []
}

test "a remark with no year leaves a burial settled as unmarked" {
  found = report_on_one("John Hale, 1890", "no stone, a low mound")
  expect found.results == ["Burial, unmarked."] and found.revisits == []
}

test "a remark with a year is no match, and puts a burial on the revisit list" {
  gap = each("no marker but kerb reads Tom Dunn 1870", "no stone, should be John Hale 1890")
  found = report_on_one("John Hale, 1890", gap)
  expect found.results == ["Burial, remark to check. The notes have a remark on this gap: “{gap}”."]
  expect found.revisits == ["A1"]
}

test "the page shows a mound as a possible burial, and says what to do" with test_tabs {
  set_time_limit(120s)
  tab = open_with(
    "A1, vacant\nA2, John Hale, 1890\nA3, vacant",
    "A1 no stone, a low mound\nA2 no marker but kerb reads Tom Dunn 1870\nA3 no stone",
  )
  expect column(tab, "A", ".status") == ["Possible burial", "Burial, remark to check", "Empty plot"]
  expect tab.texts(css(".grave .caption")).join(" ") == "possible burial John Hale 1890 vacant"
  expect tab.count(css(".headstone")) == 0
  expect tab.texts(css(".tally dd")) == ["0", "0", "1", "2"]
  tab.click("The revisit list")
  expect tab.texts(css(".revisits label")) == ["A1", "A2"]
  expect tab.texts(css(".question p:first-child")) == [
    "Possible burial. The notes have a remark on this gap: “no stone, a low mound”. "
      + "Settle that before this plot is used.",
    "Burial, remark to check. "
      + "The notes have a remark on this gap: “no marker but kerb reads Tom Dunn 1870”. "
      + "Check whose year that is, and who is buried here.",
  ]
}

const slipped_walk = """
  Row A
  Josiah Pennick 1868
  Lydia Sowerby 1876
  no stone, a low mound
  Enoch Thwaite 1878
  Harriet Lomas 1879
  """

test "a mound moves with its shift, and back again" with test_tabs {
  set_time_limit(120s)
  register = "A1, Josiah Pennick, 1868\nA2, Ann Clark, 1873\nA3, Lydia Sowerby, 1876\n"
    + "{each("A4, vacant\n", "")}A5, Enoch Thwaite, 1878\nA6, Harriet Lomas, 1879"
  tab = open_with(register, slipped_walk)
  before = column(tab, "A", "tr")
  expect tab.texts(css(".finding h3"))
    == ["Probably no stone at A2, and the next three then match."]

  tab.click("Accept the shift from stone A2")
  expect column(tab, "A", ".status")
    == ["Match", "Burial, no stone found", "Match", "Possible burial", "Match", "Match"]
  tab.click("The revisit list")
  expect tab.texts(css(".revisits label")) == ["A2", "A4"]

  tab.click("The ruled form")
  tab.click("Withdraw the shift from stone A2")
  expect column(tab, "A", "tr") == before
}

const gaps: List<Text> = ["no stone", "No headstone", "no marker", "UNMARKED"]
const joints: List<Text> = [" ", ", ", "\t", " - ", " (", "; "]

table Seen  | words: Str {
  nothing   | ""
  mound     | "a low mound"
  grave     | "grave"
  pegs      | "2 pegs"
  kerb      | "kerb reads Tom Dunn 1870"
  worn_kerb | "18?0 on a vase, broken"
  lost_year | "kerb reads Tom d. ????"
}

type Listed = buried | vacant | left_out

// A plot that has no stone, between two pairs that have.
data Gap { listed: Listed, gap: u8, joint: u8, seen: Seen, is_after_slip: Bool }
type Gaps = List<Gap> where it.size <= 6

table wanted(listed: Listed, seen: Seen) -> Standing {
  :buried | :kerb or :worn_kerb or :lost_year => :revisit
  :buried | _                                 => :unmarked
  _       | :nothing                          => :empty
  _       | _                                 => :revisit
}

test "a gap's remark decides its plot, changes no finding, and follows any shift" (row: Gaps) {
  set_time_limit(120s)
  var register = "", walk = "Row A", bare_walk = "Row A", places = List<Int>(), number = 0
  for it in row {
    if it.is_after_slip { number += 1 }
    gap = pick(gaps, it.gap)
    for step in 0..5 {
      number += 1
      if step != 2 or it.listed == :buried { register.add("A{number}, {someone(number)}\n") }
      if step == 2 and it.listed == :vacant { register.add("A{number}, vacant\n") }
      (note, remark) = if step == 2 {
        (gap, "{pick(joints, it.joint)}{it.seen.words}")
      } else {
        (someone(number), "")
      }

      walk.add("\n{note}{remark}")
      bare_walk.add("\n{note}")
    }

    places.push(number - 2)
  }

  found = findings.find(register_of(register), walk_of(walk))
  expect found == findings.find(register_of(register), walk_of(bare_walk))
  plots = plots_of(register, walk, in_force: found.map(finding => finding.shift))
  expect plots.filter(plot => places.has(plot.place.number)).map(standing)
    == row.map(it => wanted(it.listed, it.seen))
}

test "a dated remark unsettles everyone in a shared grave, whichever gap has it" {
  found = report_on_one(
    "John Hale, 1890\n& Ann Hale, 1895",
    "no stone, a dip\n& no stone\n& unmarked, 1870",
  )
  wanted = "Burial, remark to check. The notes have a remark on this gap: “unmarked, 1870”."
  expect found.results == [wanted, wanted, wanted] and found.revisits == ["A1"]
}

test "where both lists put a plot in doubt, the form gives both causes" {
  expect report_on_one("vacant\nA1a, Ann Hale, 1890", "unmarked grave").results == [
    "Possible burial. The notes have a remark on this gap: “unmarked grave”. "
      + "Line 2 of the register may mean this plot: “A1a, Ann Hale, 1890”.",
  ]
}
