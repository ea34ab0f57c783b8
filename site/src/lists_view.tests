import test_tabs { css, open_tab, role }
import ./helpers { column, open_with, row_of }

with test_tabs

test "both lists stay exactly as entered, through a decision and a reload" {
  set_time_limit(120s)
  register = "a1\tZoë Hale\t1890  \n\nA2,Tom Dunn,1891\nA3 <b>Eve</b> Crane 1892\n"
  walk = "  row a\n1. Tom D?nn 1891\n2) Eve Crane 1892"
  tab = open_with(register, walk)
  tab.click("Accept the shift from stone A1")
  tab.reload()
  expect column(tab, "A", ".status") == ["Burial, no stone found", "Close match", "Close match"]
  tab.click("The two lists")
  expect tab.value("Burial register") == register and tab.value("Headstone notes") == walk
  expect tab.texts(css(".lists header p")) == ["3 entries", "2 entries"]
}

test "a line with no place is pointed out, and is still on the form" {
  set_time_limit(120s)
  tab = open_with("A1 Ann Hale 1890\nTom Dunn 1891", "by the yew, Eve Crane")
  expect tab.texts(css(".strays li"))
    == ["Burial register, line 2: Tom Dunn 1891", "Headstone notes, line 1: by the yew, Eve Crane"]
  tab.click("The two lists")
  expect tab.texts(css(".list-register .alert"))
    == ["1 line has no row and number that can be read, starting at line 2."]
}

test "the box of lines with no place says how to set a title aside, and that works" {
  set_time_limit(120s)
  tab = open_with("St Anne's, book 1\nA1 Ann Hale 1890", "")
  expect tab.has_text(css(".strays header"), "To set aside a title or a comment, begin it with # ")
  tab.click("The two lists")
  tab.type("Burial register", "# St Anne's, book 1\nA1 Ann Hale 1890")
  tab.click("Compare the lists")
  expect tab.count(css(".strays")) == 0
}

test "stones aren't moved twice when the clerk corrects her own numbering" {
  set_time_limit(120s)
  tab = open_with(row_of([1, 2, 3]), row_of([2, 3]))
  tab.click("Accept the shift from stone A1")
  tab.click("The two lists")
  tab.type("Headstone notes", row_of([1, 2, 3]))
  tab.click("Compare the lists")
  expect column(tab, "A", ".status") == ["Match", "Match", "Match"]
  expect tab.has_text(css(".lapsed"), "Stones 1–2, one place on, to A2–A3.")
  tab.click("Forget it")
  expect tab.count(css(".lapsed")) == 0
}

test "the clerk's own lists are replaced only if she agrees" {
  set_time_limit(120s)
  tab = open_with("A1 Ann Hale 1890", "")
  tab.click("The two lists")
  tab.click(each("Load the sample", "Clear both lists"))
  tab.click("Cancel")
  expect tab.value("Burial register") == "A1 Ann Hale 1890"

  tab.click("Clear both lists")
  tab.click("Discard")
  expect tab.value("Burial register") == ""
  tab.click("Compare the lists")
  expect tab.is_visible("There's nothing to compare yet.")
}

test "a list can come from a file, but not from one that isn't text" {
  set_time_limit(120s)
  tab = open_tab("/")
  tab.click("The two lists")
  tab.add_file(
    "register.csv",
    "text/csv",
    "\u{feff}Plot,Name,Year\r\nA1,\"Pennick, Josiah\",1868\r\n".bytes,
  )
  tab.type(css(".list-register input[type=file]"), "register.csv")
  tab.click("Replace")
  expect tab.texts(css(".tally-matched dd")) == ["1"] and tab.count(css(".lists .alert")) == 0

  tab.add_file("book.csv", "text/csv", [0xff, 0xc0, 0x80])
  tab.type(css(".list-register input[type=file]"), "book.csv")
  expect tab.has_text(css(".toast"), "couldn't be read")
  expect tab.texts(css(".list-register header p")) == ["1 entry"]
}

test "what's typed in one tab shows in another, whichever key typed it" {
  set_time_limit(120s)
  (one, other) = (open_tab("/"), open_tab("/"))
  one.click("Use my own lists")
  other.click(role(:tab, "The two lists"))
  one.type("Headstone notes", "  A1 Ann")
  one.press_in("Headstone notes", each("enter", "tab"))
  expect one.value("Headstone notes") != "  A1 Ann"
  expect other.value("Headstone notes") == one.value("Headstone notes")
}

test "a file whose lines end the old Macintosh way has an entry for each" {
  set_time_limit(120s)
  tab = open_tab("/")
  tab.click("Use my own lists")
  tab.add_file("old.csv", "text/csv", "A1,Ann Hale,1890\rA2,Tom Dunn,1891\r".bytes)
  tab.type(css(".list-register input[type=file]"), "old.csv")
  expect tab.texts(css(".list-register header p")) == ["2 entries"]
}

test "the page says which columns are compared, once for each set of titles" {
  set_time_limit(120s)
  titles = "No.,Surname,Forenames,Died,Date of burial,Row,Plot,Notes,"
  tab = open_with("# Book 1\n{titles}\n1,Hale,Ann,,,A,1\n{titles}\nGrave;Name", "")
  tab.click("The two lists")
  expect tab.texts(css(".list-register .titles")) == [
    "Line 2 has column titles. Compared: “Row”, “Plot” for the place; “Surname”, “Forenames” for the name; “Died” for the death; “Date of burial” for the burial. Only shown: “No.”, “Notes”.",
    "Line 5 has column titles. Compared: “Grave” for the place; “Name” for the name.",
  ]
  tab.type("Burial register", "A1 Ann Hale 1890")
  expect tab.count(css(".titles")) == 0
  tab.click(css("summary", text: "How a spreadsheet's columns are read"))
  expect tab.screen().contains("are shown, but never compared")
}

test "the page says why a line under titles has no place" {
  set_time_limit(120s)
  register = """
    Name,Abode,Buried,Plot
    Ann Clark,3, Mill Lane,1873,A2
    Tom Dunn,"High Farm,
    Leeds",1890,
    Name,Plot,Grave
    Ann Clark,A2,7
    """
  tab = open_with(register, "")
  expect tab.texts(css(".strays .reason")) == [
    "It has 5 cells, but there are only 4 titles.",
    "Its plot is blank.",
    "The titles give the plot twice, as “Plot” and “Grave”.",
  ]
  tab.click("The two lists")
  expect tab.has_text(css(".list-register .alert"), "at line 2. It has 5 cells")
  expect tab.texts(css(".titles"))[1].contains("the plot twice, as “Plot” and “Grave”. Rename one")
}
