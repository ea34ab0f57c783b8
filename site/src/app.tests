import test_tabs { css, open_tab }
import ./helpers { column }

with test_tabs

test "the page opens on the sample's form, and counts each plot once" {
  tab = open_tab("/")
  expect tab.texts(css(".sheet h2")) == ["Row A", "Row B", "Row C"]
  expect tab.texts(css(".sheet > header p")) == ["14 plots", "10 plots", "10 plots"]
  expect tab.texts(css(".tally dd")) == ["11", "2", "0", "21"]
}

test "each line says what it comes to, and why" {
  tab = open_tab("/")
  expect column(tab, "C", ".status") == [
    "Match", "Match", "Burial, unmarked", "Uncertain", "Match", "Names differ", "Names differ",
    "Match", "Uncertain", "Match",
  ]
  expect column(tab, "C", "small") == [
    "Too little of the name is known. The year can't be checked.",
    "The stone fits the burial at C7.",
    "The stone fits the burial at C6.",
    "The years differ.",
  ]
}
