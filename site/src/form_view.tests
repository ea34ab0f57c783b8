// No claim says what a view draws, so these read back what the proofs leave off at.
import test_tabs { BrowserTab, css }
import ./helpers { cells, column, open_with }

with test_tabs

fn open_odd_row() -> BrowserTab {
  open_with(
    "A1 Ann Hale 1890\nA1 Ann Hale 1890\nA2\nA3 vacant\nA3 Tom Dunn 1891\nA5 Eve Crane 1892",
    "A1 Ann H?le 1890\nA2 no stone\nA2 gap\nA4 no stone\nA5 Abe Crane 1892\nA6 Ivy Gale 1893",
  )
}

test "every cell of the form and the drawing is as the lists have it" {
  set_time_limit(120s)
  tab = open_odd_row()
  expect cells(tab, "A") == [
    "A1|Ann Hale 1890|1|Ann H?le 1890|Close match",
    "A1|Ann Hale 1890|||Burial, not on the stone",
    "A2|(no name given)|2|no stone|Burial, unmarked",
    "A2||2|gap|Burial, unmarked",
    "A3|vacant|||Entries conflict",
    "A3|Tom Dunn 1891|||Burial, no stone found",
    "A4||4|no stone|No stone, no record",
    "A5|Eve Crane 1892|5|Abe Crane 1892|Uncertain",
    "A6||6|Ivy Gale 1893|Not registered here",
  ]
  expect column(tab, "A", ".plot span:not(.sr-only)").join(" ") == "A1 A2 A3 A4 A5 A6"
  expect tab.texts(css(".grave .caption")).filter(line => line != "").join(" ")
    == "Ann Hale 1890 +1 ? ???? Tom Dunn 1891 no record Eve Crane 1892 no record"
  expect tab.texts(css(".headstone text")).join(" ")
    == "1 Ann H?le 1890 5 Abe Crane 1892 6 Ivy Gale 1893"
  expect tab.count(css(".mound")) == 2
}

test "the revisit list says what's wrong at each plot, and what to do there" {
  set_time_limit(120s)
  tab = open_odd_row()
  tab.click("The revisit list")
  expect tab.texts(css(".revisits label")) == ["A1", "A3", "A5", "A6"]
  expect tab.texts(css(".question p:first-child")) == [
    "Burial, not on the stone. Look for more names on the back and the base.",
    "Entries conflict. Find out which entry is right.",
    "Burial, no stone found. Look for a fallen or sunken stone.",
    "Uncertain. Only part of the name agrees. Read the stone again.",
    "Not registered here. Check where it stands, and whether it's only a memorial.",
  ]
}

test "a row with no name has the first sheet, and row Z comes before row AA" {
  set_time_limit(120s)
  list = "AA1, Tom Dunn, 1891\nZ1, Ann Hale, 1890\n7, Eve Crane, 1892"
  tab = open_with(list, list)
  sheets: List<Text> = ["Unnamed row", "Row Z", "Row AA"]
  expect tab.texts(css(".sheet h2")) == sheets
  for title in sheets {
    expect tab.texts(css("[aria-label='{title}'] .status")) == ["Match"]
  }
}
