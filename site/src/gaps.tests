// Follows a gap's remark from the pasted notes through to what the clerk is told.
import test_tabs { css }
import ./helpers { column, open_with, report_on_one }

test "a vacant plot whose gap has a remark is a possible burial" {
  gap = each("no stone, a low mound", "unmarked grave", "unmarked kerb, vase says Ann Hale 1890")
  found = report_on_one("vacant", gap)
  expect found.results == ["Possible burial. The notes have a remark on this gap: “{gap}”."]
  expect found.revisits == ["A1"]
}

test "a gap with no remark leaves a vacant plot empty" {
  found = report_on_one("vacant", each("no stone", "unmarked", "No headstone.", "no marker,,"))
  expect found.results == ["Empty plot."] and found.revisits == []
}

test "a remark with no year leaves a burial settled as unmarked" {
  found = report_on_one("John Hale, 1890", "no stone, a low mound")
  expect found.results == ["Burial, unmarked."] and found.revisits == []
}

test "a remark with a year is no match, and puts a burial on the revisit list" {
  gap = each("no marker but kerb reads Tom Dunn 1870", "no stone, should be John Hale 1890")
  found = report_on_one("John Hale, 1890", gap)
  expect found.results == ["Burial, remark to check. The notes have a remark on this gap: “{gap}”."]
  expect found.revisits == ["A1"]
}

test "the page shows a mound as a possible burial, and says what to do" with test_tabs {
  set_time_limit(120s)
  tab = open_with(
    "A1, vacant\nA2, John Hale, 1890\nA3, vacant",
    "A1 no stone, a low mound\nA2 no marker but kerb reads Tom Dunn 1870\nA3 no stone",
  )
  expect column(tab, "A", ".status") == ["Possible burial", "Burial, remark to check", "Empty plot"]
  expect tab.texts(css(".grave .caption")).join(" ") == "possible burial John Hale 1890 vacant"
  expect tab.count(css(".headstone")) == 0
  expect tab.texts(css(".tally dd")) == ["0", "0", "1", "2"]
  tab.click("The revisit list")
  expect tab.texts(css(".revisits label")) == ["A1", "A2"]
  expect tab.texts(css(".question p:first-child")) == [
    "Possible burial. The notes have a remark on this gap: “no stone, a low mound”. "
      + "Settle that before this plot is used.",
    "Burial, remark to check. "
      + "The notes have a remark on this gap: “no marker but kerb reads Tom Dunn 1870”. "
      + "Check whose year that is, and who is buried here.",
  ]
}

const slipped_walk = """
  Row A
  Josiah Pennick 1868
  Lydia Sowerby 1876
  no stone, a low mound
  Enoch Thwaite 1878
  Harriet Lomas 1879
  """

test "a mound moves with its shift, and back again" with test_tabs {
  set_time_limit(120s)
  register = "A1, Josiah Pennick, 1868\nA2, Ann Clark, 1873\nA3, Lydia Sowerby, 1876\n"
    + "{each("A4, vacant\n", "")}A5, Enoch Thwaite, 1878\nA6, Harriet Lomas, 1879"
  tab = open_with(register, slipped_walk)
  before = column(tab, "A", "tr")
  expect tab.texts(css(".finding h3"))
    == ["Probably no stone at A2, and the next three then match."]

  tab.click("Accept the shift from stone A2")
  expect column(tab, "A", ".status")
    == ["Match", "Burial, no stone found", "Match", "Possible burial", "Match", "Match"]
  tab.click("The revisit list")
  expect tab.texts(css(".revisits label")) == ["A2", "A4"]

  tab.click("The ruled form")
  tab.click("Withdraw the shift from stone A2")
  expect column(tab, "A", "tr") == before
}
