// Follows the ways of writing a date from the pasted lists through to what the clerk is told.
import test_tabs { css }
import ./findings
import ./form
import ./helpers { column, open_with, register_of, walk_of }
import ./pairing
import ./visits
import ./wording

data Report { stones: List<Text>, results: List<Text>, findings: List<Text>, revisits: List<Text> }

fn report(register_text: Str, walk_text: Str) -> Report {
  (register, walk) = (register_of(register_text), walk_of(walk_text))
  sheets = form.sheets_of(pairing.lay_out(register, walk, []))
  lines = sheets.flat_map(sheet => sheet.lines)
  Report {
    stones: lines.map(line => line.stone),
    results: lines.map(line => Text("{line.outcome.label}. {line.remark}".trim())),
    findings: findings.find(register, walk).map(wording.headline),
    revisits: sheets.flat_map(visits.visits_in).map(visit => visit.place.label()),
  }
}

const four_burials = """
  A1, Josiah Pennick, 1868
  A2, Ann Clark, 1873
  A3, Lydia Sowerby, 1876
  A4, Enoch Thwaite, 1878
  """

fn four_stones(second: Str) -> Text {
  "Row A\nJosiah Pennick 1868\n{second}\nLydia Sowerby 1876\nEnoch Thwaite 1878"
}

test "a stone whose year is worn away is counted, and matched by its name" {
  expect report(four_burials, four_stones(each("Ann Clark ????", "Ann Clark d. ????"))) == Report {
    stones: ["1", "2", "3", "4"],
    results: ["Match.", "Close match. The year can't be checked.", "Match.", "Match."],
    findings: [],
    revisits: [],
  }
}

test "a stone that can't be read at all is counted, and is the only one to revisit" {
  unsure = "Uncertain. Too little of the name is known. The year can't be checked."
  expect report(four_burials, four_stones(each("????", "???? ???? ????"))) == Report {
    stones: ["1", "2", "3", "4"],
    results: ["Match.", unsure, "Match.", "Match."],
    findings: [],
    revisits: ["A2"],
  }
}

test "a worn name of four letters isn't taken for the year" {
  expect report(four_burials, four_stones("???? Clark 1873")).results[1]
    == "Close match. There's only one name to go by."
}

test "the page numbers a stone whose year is worn away, and offers no finding" with test_tabs {
  set_time_limit(120s)
  tab = open_with(four_burials, four_stones("Ann Clark ????"))
  expect tab.texts(css(".headstone .place")) == ["1", "2", "3", "4"]
  expect column(tab, "A", ".status") == ["Match", "Close match", "Match", "Match"]
  expect column(tab, "A", "small") == ["The year can't be checked."]
  expect tab.count(css(".finding")) == 0 and tab.count(css(".strays")) == 0
  tab.click("The revisit list")
  expect tab.is_visible("No plot that you've walked needs another look.")
}
