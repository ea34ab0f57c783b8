import test_tabs { css, open_tab }
import ./helpers { column, open_with, row_of, someone }

with test_tabs

test "each slip in the sample is offered as one finding" {
  tab = open_tab("/")
  expect tab.texts(css(".finding h3")) == [
    "Probably no stone at A5, and the next nine then match.",
    "Stone 3 probably has no plot of its own, and the next six then match.",
  ]
  expect tab.texts(css(".finding p span"))
    == ["Stones 5–13, one place on, to A6–A14.", "Stones 4–10, one place back, to B3–B9."]
}

test "accepting moves the stones, and withdrawing puts back the very same form" {
  tab = open_tab("/")
  before = tab.screen()
  tab.click("Accept the shift from stone A5")
  expect column(tab, "A", ".stone").join(",") == "1,2,2,3,4,,5,6,7,8,9,9,10,11,12,13"
  expect column(tab, "A", ".shifted").size == 10
  expect column(tab, "A", ".unresolved .register") == ["Lydia Sowerby, 1876, an infant"]
  expect column(tab, "A", ".unresolved .status") == ["Burial, no stone found"]

  tab.click("Accept the shift from stone B4")
  tab.reload()
  expect tab.texts(css(".tally dd")) == ["24", "1", "1", "7"]

  tab.click("Withdraw the shift from stone A5")
  expect tab.texts(css(".tally dd")) == ["15", "1", "1", "16"]
  tab.click("Withdraw the shift from stone B4")
  expect tab.screen() == before
}

test "rejecting leaves the pairings alone, and can be reconsidered" {
  tab = open_tab("/")
  before = column(tab, "A", "tr")
  tab.click("Reject the shift from stone A5")
  expect tab.texts(css(".stamp")) == ["Rejected"] and column(tab, "A", "tr") == before
  tab.click("Reconsider the shift from stone A5")
  expect tab.is_visible("Accept the shift from stone A5")
}

test "a preview shows what accepting would give, and decides nothing" {
  tab = open_tab("/")
  tab.click(css("[aria-label='Row B'] .finding .link"))
  expect tab.texts(css(".preview tbody .plot")).join(" ") == "B3 B3 B4 B4 B5 B6 B7 B8 B9"
  expect tab.texts(css(".preview tbody .stone")).join(",") == "4,3,5,,6,7,8,9,10"
  expect tab.texts(css(".tally-revisit dd")) == ["21"]
}

test "a preview is just what the form then shows, beside another shift and a possible burial" {
  set_time_limit(120s)
  register = [1, 2, 3, 5, 6].map(plot => "A{plot} {someone(plot)}\n").join("")
  tab = open_with("{register}A4 vacant\nA4a {someone(4)}", row_of([2, 3, 5, 6]))
  tab.click("Accept the shift from stone A1")
  tab.click("Preview the pairings")
  previewed = tab.texts(css(".preview tbody tr"))
  expect tab.texts(css(".preview .status")) == ["Match", "Possible burial", "Match", "Match"]
  tab.click("Accept the shift from stone A3")
  expect column(tab, "A", "tr")[2..] == previewed
}

test "two tabs keep each other's decisions" {
  (one, other) = (open_tab("/"), open_tab("/"))
  one.click("Accept the shift from stone A5")
  other.click("Reject the shift from stone B4")
  expect each(one, other).texts(css(".stamp")) == ["Accepted", "Rejected"]
}

test "a double click on Accept or Reject doesn't undo itself" {
  set_time_limit(120s)
  tab = open_tab("/")
  answer = each("Accept", "Reject")
  button = tab.bounding_box("{answer} the shift from stone A5")
  card = css("[aria-label='Row A'] .finding")
  corner = tab.bounding_box(card)
  tab.point_at(card, button.x - corner.x + 5.0, button.y - corner.y + 5.0)
  for _ in 0..2 {
    tab.pointer_down()
    tab.pointer_up()
  }

  expect tab.texts(css(".stamp")) == ["{answer}ed"]
}
