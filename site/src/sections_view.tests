import test_tabs { BrowserTab, css }
import ./helpers { open_with, two_grounds, two_walks }

with test_tabs

fn column_in(tab: BrowserTab, section: Str, selector: Str) -> List<Text> {
  tab.texts(css("[aria-label='{section} · Row A'] .ruled tbody {selector}"))
}

test "each section has its own sheets, findings and plots to revisit" {
  set_time_limit(120s)
  tab = open_with(two_grounds, two_walks)
  before = tab.screen()
  in_new = column_in(tab, "Section New", "tr")
  expect tab.texts(css(".sheet h2")) == ["Section New · Row A", "Section Old · Row A"]
  expect column_in(tab, "Section New", ".stone") == ["1", "2", "3"]
  expect column_in(tab, "Section New", ".status") == ["Match", "Empty plot", "Match"]
  expect tab.texts(css(".finding h3"))
    == ["Probably no stone at A2, and the next three then match."]
  expect tab.count(css("[aria-label='Section Old · Row A'] .finding")) == 1

  tab.click("Accept the shift from stone A2 in section Old")
  tab.reload()
  expect column_in(tab, "Section New", "tr") == in_new
  tab.click("The revisit list")
  expect tab.texts(css(".revisits label")) == ["A2 Section Old"]
  expect tab.texts(css(".landmark")) == ["Nearest sure stone: Josiah Pennick 1868, at A1."]
  tab.set_printing(true)
  expect tab.is_visible("Section Old")
  tab.set_printing(false)

  tab.click("The ruled form")
  tab.click("Withdraw the shift from stone A2 in section Old")
  expect tab.screen() == before
  tab.set_printing(true)
  expect tab.is_visible("Section Old · Row A")
    and tab.is_visible("Seen on the ground in section Old")
}

test "a burial with no section has a sheet that says so, and is quoted where it may lie" {
  set_time_limit(120s)
  tab = open_with("{two_grounds}\n,A,2,Eve Crane,1960", two_walks)
  expect column_in(tab, "No section", ".register") == ["Eve Crane, 1960"]
  expect column_in(tab, "No section", ".status") == ["Burial, row not walked"]
  expect column_in(tab, "Section New", "small")
    == ["Line 10 of the register (no section) may mean this plot: “,A,2,Eve Crane,1960”."]
  tab.click("The revisit list")
  expect tab.is_visible("Still to walk: No section · Row A.")
}

test "a tick is for one section's plot, though another's has the same words" {
  set_time_limit(120s)
  tab = open_with(
    "Section 10\nA1 Ann Hale 1890\nSection 9\nA1 Ann Hale 1890\nA2 Tom Dunn 1891",
    "Section 9\nA2 Tom Dunn 1891\nSection 10\nA2 gap",
  )
  tab.click("The revisit list")
  expect tab.texts(css(".revisits label")) == ["A1 Section 9", "A1 Section 10"]
  expect tab.count(css(".landmark")) == 1
  tab.click("A1 Section 10")
  expect tab.texts(css(".ticked label")) == ["A1 Section 10"]
}

test "a shift that has lapsed names its section" {
  set_time_limit(120s)
  tab = open_with(two_grounds, two_walks)
  tab.click("Accept the shift from stone A2 in section Old")
  tab.click("The two lists")
  tab.type("Headstone notes", "")
  tab.click("Compare the lists")
  expect tab.has_text(css(".lapsed"), "to A3–A5 in section Old.")
}

test "the page says when the notes give no section, and then nothing matches" {
  set_time_limit(120s)
  tab = open_with(two_grounds, two_walks.replace("Section old\n", "").replace("Section New\n", ""))
  expect tab.texts(css(".notice.sections")) == [
    "The notes give no section for 7 lines, starting at line 2, though the register has sections. Put a heading such as “Section Old” above each section's rows.",
  ]
  expect tab.texts(css(".tally-matched dd")) == ["0"] and tab.count(css(".finding")) == 0
  expect column_in(tab, "No section", ".status")[5] == "Possible burial"
}

test "the page says when the register lacks a section of the notes" {
  set_time_limit(120s)
  tab = open_with(two_grounds, two_walks)
  in_old = column_in(tab, "Section Old", "tr")
  expect tab.count(css(".notice.sections")) == 0
  tab.click("The two lists")
  tab.click(css("summary", text: "How sections are kept apart"))
  expect tab.screen().contains("No stone is matched or moved to another section")
  tab.type("Headstone notes", two_walks.replace("Section New", "Section Nwe"))
  tab.click("Compare the lists")
  expect tab.texts(css(".notice.sections"))
    == ["The register has no section Nwe, so nothing that's noted there can match."]
  expect column_in(tab, "Section Old", "tr") == in_old and tab.count(css(".finding")) == 1
  expect column_in(tab, "Section New", ".status")
    == ["Burial, row not walked", "Empty plot", "Burial, row not walked"]
  expect column_in(tab, "Section Nwe", ".status")
    == ["Not registered here", "Possible burial", "Not registered here"]
}
