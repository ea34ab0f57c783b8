import test_tabs { BrowserTab, css, open_tab }
import ./helpers { column, open_with }

with test_tabs

fn listed(tab: BrowserTab) -> Text { tab.texts(css(".revisits label")).join(" ") }

test "deciding the findings leaves a short list to revisit" {
  tab = open_tab("/")
  tab.click("The revisit list")
  expect tab.texts(css(".revisits header p")) == ["0 of 21 ticked off"]
  for stone in ["A5", "B4"] {
    tab.click(css(".undecided button"))
    expect tab.count(css(".finding:focus [aria-label='Accept the shift from stone {stone}']")) == 1
    tab.click("Accept the shift from stone {stone}")
  }

  tab.click("The revisit list")
  expect tab.count(css(".undecided")) == 0
  expect listed(tab) == "A5 B3 B4 C4 C6 C7 C9"
  expect tab.texts(css(".quote"))[..3] == [
    "Register Lydia Sowerby, 1876, an infant",
    "Stone 3 Samuel Dunnock 1896, lost at sea",
    "Register Arthur Quill, 1921",
  ]
  landmarks = tab.texts(css(".landmark"))
  expect landmarks[2] == "Nearest sure stone: Martha Quill 1899, at B4."
  expect landmarks[5] == "Nearest sure stone: Ivy Marchant 1922, at C8."
}

test "a rejected run stays on the list" {
  tab = open_tab("/")
  tab.click("Reject the shift from stone A5")
  expect tab.texts(css(".undecided strong")) == ["1 finding is undecided."]
  tab.click("The revisit list")
  expect listed(tab).starts_with("A5 A6 A7 A8 A9 A10 A11 A12 A13 A14 B3")
}

test "a tick is kept, but only while the plot has the same problem" {
  tab = open_tab("/")
  tab.click("The revisit list")
  for plot in ["A5", "C4", "C9", "C9"] { tab.click(plot) }
  expect tab.texts(css(".revisits header p")) == ["2 of 21 ticked off"]

  tab.reload()
  tab.click("Accept the shift from stone A5")
  tab.click("The revisit list")
  expect tab.texts(css(".ticked label")) == ["C4"]
}

test "a row that wasn't walked is named once, and its burials aren't called unmarked or empty" {
  set_time_limit(120s)
  tab = open_with(
    "A1 Ann Hale 1890\nA2 Tom Dunn 1891\nB1 Eve Crane 1892\nB2 Abe Gale 1893",
    "A1 Ann Hale 1890",
  )
  expect column(tab, "B", ".status") == ["Burial, row not walked", "Burial, row not walked"]
  expect tab.texts(css(".absent")) == ["no stone", "not seen", "not seen"]
  expect tab.texts(css(".tally dd")) == ["1", "0", "0", "2", "1"]
  tab.click("The revisit list")
  expect listed(tab) == "A2" and tab.is_visible("Still to walk: Row B.")
}

test "a possible burial stays ticked when a line is added above its cause" {
  set_time_limit(120s)
  tab = open_with("A1-2, Ann Clark, 1873", "A2 no stone")
  tab.click("The revisit list")
  tab.click("A2")
  tab.click("The two lists")
  tab.type("Burial register", "# Book 1\nA1-2, Ann Clark, 1873")
  tab.click("The revisit list")
  expect tab.texts(css(".ticked label")) == ["A2"]
}
