import test_tabs { BrowserTab, css, open_blank_tab, open_tab, wait }
import ./helpers { open_with }

with test_tabs

fn part(row: Str, selector: Str, showing: Str = "") -> Text {
  css("[aria-label='Row {row}'] .drawing {selector}", showing: showing)
}

fn stands_over(tab: BrowserTab, row: Str, inscribed: Str, buried: Str) -> Bool {
  stone = tab.bounding_box(part(row, ".headstone .caption", inscribed))
  grave = tab.bounding_box(part(row, ".grave", buried))
  grave.x <= stone.x and stone.x + stone.width <= grave.x + grave.width
}

test "arrows show a shift until it's decided" {
  tab = open_tab("/")
  expect tab.count(part("A", ".arrow[d*='100 80 127']")) == 9
  expect tab.count(part("B", ".arrow[d*='100 -80 127']")) == 6
  tab.click("Reject the shift from stone A5")
  expect tab.count(part("A", ".arrow")) == 0
  expect tab.texts(part("A", ".matched .place")) == ["1", "2", "3", "4"]
}

test "a burial with no stone keeps its name and gets a mound, but a vacant plot gets none" {
  tab = open_tab("/")
  tab.click("Accept the shift from stone A5")
  tab.click("Accept the shift from stone B4")
  expect tab.texts(part("A", ".needs-visit text")) == ["no stone", "A5", "Lydia", "Sowerby", "1876"]
  expect tab.count(part("B", ".mound")) == 0
  expect tab.texts(part("B", ".matched .place")).join(" ") == "1 2 4 5 6 7 9 10"
  expect tab.texts(part("B", ".needs-visit .caption"))
    == ["Reuben", "Askew", "1897", "Martha", "Quill", "1899 +1"]
}

test "accepted stones stand over their own graves" {
  set_time_limit(120s)
  tab = open_tab("/")
  expect stands_over(tab, "A", "1878", "1876")
  tab.click("Accept the shift from stone A5")
  tab.click("Accept the shift from stone B4")
  wait(1s)
  expect stands_over(tab, "A", "1878", "1878")
  expect stands_over(tab, "B", "1896", "1897") and stands_over(tab, "B", "1897", "1897")
}

test "a row that's too long for the screen opens at its slip" {
  set_time_limit(120s)
  tab = open_blank_tab()
  tab.resize(360, 740)
  tab.visit("/")
  wait(1s)
  expect 100.0 < tab.bounding_box(part("A", ".grave", "1876")).x < 250.0
}

test "a drawing of 22 plots is printed, but one of 23 is only on the screen" {
  set_time_limit(120s)
  (last, is_printed) = each((22, true), (23, false))
  list = "A1, Ann Hale, 1890\nA12, Tom Dunn, 1891\nA{last}, Eve Crane, 1892"
  tab = open_with(list, list)
  expect tab.texts(css(".sheet > header p")) == ["{last} plots"]
  expect tab.is_visible(part("A", "svg"))
  tab.set_printing(true)
  expect tab.is_visible(part("A", "svg")) == is_printed and tab.is_visible("Row A")
}
