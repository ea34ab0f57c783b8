// Reads back what the page shows for the numbers that a row skips.
import test_tabs { BrowserTab, css, open_tab }
import ./helpers { cells, column, open_with }

with test_tabs

const blank = "|||No stone, no record"

fn listed(tab: BrowserTab, selector: Str) -> Text { tab.texts(css(selector)).join(" ") }

fn open_short_row() -> BrowserTab {
  open_with(
    "A1, Josiah Pennick, 1868\nA2, Ann Clark, 1873\nA5, Lydia Sowerby, 1876",
    "Row A\n1 Josiah Pennick 1868\n2 Ann Clark 1873\n5 Lydia Sowerby 1876",
  )
}

test "a skipped number has a blank line, and is counted, but isn't revisited" {
  set_time_limit(120s)
  tab = open_short_row()
  expect listed(tab, ".sheet > header p") == "5 plots"
  expect cells(tab, "A") == [
    "A1|Josiah Pennick, 1868|1|Josiah Pennick 1868|Match",
    "A2|Ann Clark, 1873|2|Ann Clark 1873|Match",
    "A3|{blank}",
    "A4|{blank}",
    "A5|Lydia Sowerby, 1876|5|Lydia Sowerby 1876|Match",
  ]
  expect listed(tab, ".grave .place") == "A1 A2 A3 A4 A5"
  expect listed(tab, ".tally dd") == "3 0 2 0" and tab.count(css(".finding")) == 0
  tab.click("The revisit list")
  expect tab.is_visible("No plot that you've walked needs another look.")
}

test "it has a plot's width of bare ground, and a line to write on, in print too" {
  set_time_limit(120s)
  tab = open_short_row()
  expect listed(tab, ".headstone .place") == "1 2 5" and tab.count(css(".mound, .absent")) == 0
  stones =
    ["1868", "1873", "1876"].map(year => tab.bounding_box(css(".headstone", showing: year)).x)
  expect (stones[2] - stones[1]).round() == (3.0 * (stones[1] - stones[0])).round()

  on_screen = cells(tab, "A")
  tab.set_printing(true)
  expect cells(tab, "A") == on_screen and listed(tab, ".grave .place") == "A1 A2 A3 A4 A5"
  expect tab.bounding_box(css(".ruled tbody tr:nth-child(3) .margin")).height > 20.0
}

test "the plot that a shift leaves keeps its line, in the preview and once it's accepted" {
  set_time_limit(120s)
  tab = open_with(
    "A1, Josiah Pennick, 1868\nA3, Lydia Sowerby, 1876\nA4, Enoch Thwaite, 1878\nA5, Harriet Lomas, 1879",
    "Row A\nJosiah Pennick 1868\nLydia Sowerby 1876\nEnoch Thwaite 1878\nHarriet Lomas 1879",
  )
  first_form = tab.screen()
  expect cells(tab, "A")[1] == "A2||2|Lydia Sowerby 1876|Not registered here"
  expect listed(tab, ".finding h3") == "Probably no stone at A2, and the next three then match."

  tab.click("Preview the pairings")
  expect listed(tab, ".preview tbody .plot") == "A2 A3 A4 A5"
  expect tab.texts(css(".preview .status")) == ["No stone, no record", "Match", "Match", "Match"]
  tab.click("Hide the preview")

  tab.click("Accept the shift from stone A2")
  expect cells(tab, "A")[1] == "A2|{blank}"
  expect column(tab, "A", ".status") == ["Match", "No stone, no record", "Match", "Match", "Match"]
  tab.click("Withdraw the shift from stone A2")
  expect tab.screen() == first_form
}

test "a preview has no skipped number that its stones don't leave, cross or land on" {
  set_time_limit(120s)
  tab = open_with(
    "A1 Ann Hale 1890\nA6 Tom Dunn 1891\nA7 Eve Crane 1892\nA10 Abe Gale 1893",
    "A1 Ann Hale 1890\nA3 Tom Dunn 1891\nA4 Eve Crane 1892",
  )
  tab.click("Preview the pairings")
  expect listed(tab, ".preview tbody .plot") == "A3 A4 A5 A6 A7"
}

test "a jump in the numbering isn't counted among the sheet's plots" {
  set_time_limit(120s)
  list = "A3, Ann Clark, 1873\nA14, Tom Dunn, 1950\nA26, Eve Crane, 1960"
  tab = open_with(list, list)
  expect column(tab, "A", ".plot").join(" ") == "A3 A4 A5 A6 A7 A8 A9 A10 A11 A12 A13 A14 A26"
  expect listed(tab, ".sheet > header p") == "13 plots"
}

test "the other plots keep their results, and a row with no notes gets no lines" {
  set_time_limit(120s)
  tab = open_with(
    "A1, Ann Clark, 1873\nA3, vacant\nB1, Tom Dunn, 1950\nB4, Eve Crane, 1960",
    "A1 Ann Clark 1873\nA5 Zebedee Quill 1901",
  )
  expect cells(tab, "A")[1..] == [
    "A2|{blank}",
    "A3|vacant|||Empty plot",
    "A4|{blank}",
    "A5||5|Zebedee Quill 1901|Not registered here",
  ]
  expect column(tab, "B", ".plot") == ["B1", "B4"]
  expect listed(tab, ".tally dd") == "1 0 3 2 1"
}

test "each section's row is taken by itself" {
  set_time_limit(120s)
  list = """
    Section Old
    A1, Josiah Pennick, 1868
    A3, Lydia Sowerby, 1876
    Section New
    A6, Tom Dunn, 1950
    """
  tab = open_with(list, list)
  (older, newer) = ("[aria-label='Section Old · Row A']", "[aria-label='Section New · Row A']")
  expect listed(tab, "{older} tbody .plot") == "A1 A2 A3"
  expect tab.texts(css("{older} .status")) == ["Match", "No stone, no record", "Match"]
  expect listed(tab, "{newer} tbody .plot") == "A6"
}

test "the sample gains no line, whichever of its findings are accepted" {
  set_time_limit(120s)
  (stones, sizes, tally, revisits) = each(
    ("", "14 plots 10 plots 10 plots", "11 2 0 21", 21),
    ("A5", "14 plots 10 plots 10 plots", "20 2 0 12", 12),
    ("B4", "14 plots 9 plots 10 plots", "15 1 1 16", 16),
    ("A5 B4", "14 plots 9 plots 10 plots", "24 1 1 7", 7),
  )
  tab = open_tab("/")
  for stone in stones.words() { tab.click("Accept the shift from stone {stone}") }
  expect listed(tab, ".sheet > header p") == sizes and listed(tab, ".tally dd") == tally
  expect not tab.is_visible("No stone, no record")
  tab.click("The revisit list")
  expect tab.count(css(".revisits label")) == revisits
}

test "a skipped number that may hold a burial is shown so, and is ticked by itself" {
  set_time_limit(120s)
  tab = open_with(
    "A1-3, Ann Clark, 1873\nA5, Tom Dunn, 1950",
    "A1 Ann Clark 1873\nA5 Tom Dunn 1950",
  )
  expect column(tab, "A", ".status")[1..4]
    == ["Possible burial", "Possible burial", "No stone, no record"]
  expect listed(tab, ".needs-visit text") == "A2 possible burial A3 possible burial"
  expect listed(tab, ".tally dd") == "2 0 1 2"
  tab.click("The revisit list")
  tab.click("A3")
  expect listed(tab, ".revisits label") == "A2 A3" and listed(tab, ".ticked label") == "A3"
}
