import test_tabs { css, open_blank_tab, open_tab, role }
import ./helpers { column, open_with }

with test_tabs

test "the page opens on the sample's form, and counts each plot once" {
  tab = open_tab("/")
  expect tab.texts(css(".sheet h2")) == ["Row A", "Row B", "Row C"]
  expect tab.texts(css(".sheet > header p")) == ["14 plots", "10 plots", "10 plots"]
  expect tab.texts(css(".tally dd")) == ["11", "2", "0", "21"]
}

test "each line says what it comes to, and why" {
  tab = open_tab("/")
  expect column(tab, "C", ".status") == [
    "Match", "Match", "Burial, unmarked", "Uncertain", "Match", "Names differ", "Names differ",
    "Match", "Uncertain", "Match",
  ]
  expect column(tab, "C", "small") == [
    "Too little of the name is known. The year can't be checked.",
    "The stone fits the burial at C7.",
    "The stone fits the burial at C6.",
    "The years differ.",
  ]
}

test "the printed form has every line, and a column to write in" {
  set_time_limit(120s)
  tab = open_tab("/")
  on_screen = column(tab, "A", ".register")
  expect not tab.is_visible("Seen on the ground") and tab.is_visible("Print the form")
  tab.click("Print the form")
  tab.set_printing(true)
  expect tab.is_visible("Seen on the ground") and not tab.is_visible("Print the form")
  expect column(tab, "A", ".register") == on_screen
}

test "every step fits a phone" {
  set_time_limit(120s)
  tab = open_tab("/")
  tab.resize(360, 740)
  expect not tab.overflows_horizontally(css("[aria-label='Row A'] .ruled"))
  for item in Step.all {
    tab.click(role(:tab, item.label))
    expect not tab.overflows_horizontally(css("html"))
  }
}

test "no run of clicks and typing breaks the page" {
  set_time_limit(120s)
  open_tab("/").run_random_steps(60)
}

test "each close match gives its reason" {
  tab = open_tab("/")
  tab.click("Accept the shift from stone A5")
  expect column(tab, "A", "small") == [
    "The legible letters fit.",
    "One name is shortened.",
    "The spelling differs.",
    "One name is shortened.",
    "The legible letters fit. The worn year fits.",
    "The spelling differs.",
    "There's only one name to go by.",
    "The legible letters fit.",
    "The spelling differs.",
    "Buried the next year.",
  ]
}

// A clerk's browser may hold just this text, so a change that fails here would lose her work.
const saved_desk = [
  `{"register":"Section,Plot,Name,Buried\nOld,A1,Ann Hale,1890\nOld,A2,Tom Dunn,1891\n`,
  `Old,A3,Eve Crane,1892\nOld,A4,Abe Gale,1893\nOld,A5,vacant,",`,
  `"walk":"Section Old\nA1 Ann Hale 1850\nA2 Eve Crane 1892\nA3-4 Abe Gale 1893",`,
  `"accepted":[{"section":"Old","row":"A","first":2,"last":3,"by":1}],"rejected":[],`,
  `"ticked":["A1 in section Old|Ann Hale, 1890|Ann Hale 1850|uncertain",`,
  `"A2 in section Old|Tom Dunn, 1891||unmarked","A5 in section Old|vacant||A3-4 Abe Gale 1893"]}`,
].join("")

test "saved work opens with its decisions and its ticks" {
  set_time_limit(120s)
  tab = open_blank_tab()
  tab.store(:local, "desk", saved_desk)
  tab.visit("/")
  expect tab.count(css(".finding")) == 1 and tab.texts(css(".stamp")) == ["Accepted"]
  expect tab.texts(css(".ruled .status"))
    == ["Uncertain", "Burial, no stone found", "Match", "Match", "Possible burial"]
  tab.click("The revisit list")
  expect tab.texts(css(".revisits label")) == ["A1 Section Old", "A2 Section Old", "A5 Section Old"]
  expect tab.texts(css(".revisits header p")) == ["3 of 3 ticked off"]
}

test "the example in README.md runs as it's shown" {
  set_time_limit(120s)
  register = """
    A1, Josiah Pennick, 1868
    A2, Ann Clark, 1873
    A3, Lydia Sowerby, 1876
    A4, Enoch Thwaite, 1878
    A5, Harriet Lomas, 1879
    """
  walk = """
    Row A
    1 Josiah Pennick 1868
    2 Lydia Sow?rby 1876
    3 Enoch Thwaite 1878
    4 Harriet Lomas 1879
    """
  tab = open_with(register, walk)
  expect tab.texts(css(".finding h3"))
    == ["Probably no stone at A2, and the next three then match."]
  tab.click("Accept the shift from stone A2")
  tab.click("The revisit list")
  expect tab.texts(css(".revisits label")) == ["A2"]
  expect tab.texts(css(".question p"))
    == ["Burial, no stone found. Look for a fallen or sunken stone.", "Register Ann Clark, 1873"]
  expect tab.texts(css(".landmark")) == ["Nearest sure stone: Josiah Pennick 1868, at A1."]
}
