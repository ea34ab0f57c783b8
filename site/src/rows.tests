// A row may be written down in several goes, each under its own heading.
import ./helpers { Report, pick, register_of, report, someone, walk_of }
import ./entries { Place, Row }

const five_burials = """
  A1, Josiah Pennick, 1868
  A2, Ann Clark, 1873
  A3, Lydia Sowerby, 1876
  A4, Enoch Thwaite, 1878
  B1, George Maltby, 1894
  """

test "stones under a later heading go on from where their row stopped" {
  (one, two) = each(("", ""), ("1 ", "2 "))
  walk = """
    Row A
    {one}Josiah Pennick 1868
    {two}Ann Clark 1873
    Row B
    George Maltby 1894
    {each("Row A (continued)", "Row A", "Row A continued", "Row A cont.")}
    Lydia Sowerby 1876
    Enoch Thwaite 1878
    """
  expect report(five_burials, walk) == Report {
    stones: ["1", "2", "3", "4", "1"],
    results: List.filled(5, "Match."),
    findings: [],
    revisits: [],
  }
}

const rows: List<Text> = ["A", "3", "North 2"]

const heading_ends: List<Text> = [
  "",
  " (continued)",
  " continued",
  " cont.",
  ", cont.",
  " - CONTINUED",
  " (cont.)",
]

// A go has a heading and some graves. If they have numbers, they start at `first_number`.
type Few = Int where 0 <= it <= 4
data Go { row: u8, heading_end: u8, graves: Few, first_number: u8? }

fn Go.heading(self) -> Text { "Row {pick(rows, @row)}{pick(heading_ends, @heading_end)}" }

fn Go.place(self, number: Int) -> Place {
  Place { row: Row { label: pick(rows, @row).upper_ascii() }, number }
}

test "however the goes alternate, a counted stone comes after all its row has so far" (
  goes: List<Go>,
) {
  var walk = "", wanted = List<Place>()
  for go in goes {
    walk.add("{go.heading()}\n")
    for at in 0..go.graves {
      so_far = wanted.filter(place => place.row == go.place(0).row).map(place => place.number)
      number = go.first_number.map(first => Int(first) + at) else ((so_far.max() else 0) + 1)
      label = if go.first_number is none { "" } else { "{number} " }
      walk.add("{label}{if at == 1 { "no stone" } else { someone(at) }}\n")
      wanted.push(go.place(number))
    }
  }

  expect walk_of(walk).map(entry => entry.place) == wanted
}

test "however the register continues a row, its burials are filed there" (goes: List<Go>) {
  register = goes.map(go => "{go.heading()}\n{go.graves}, Ann Hale, 1890").join("\n")
  expect register_of(register).map(entry => entry.place) == goes.map(go => go.place(go.graves))
}

fn labels(walk: Str) -> Text { walk_of(walk).map(entry => entry.place.label()).join(" ") }

test "a row goes on from its highest number, wherever that was written" {
  expect labels("A7 Ann 1890\nA2 Tom 1891\nRow B\nA9 gap\nRow A\nEve 1892") == "A7 A2 A9 A10"
}

test "a date under a later heading is a stone's number only if its neighbors have numbers" {
  expect labels("Row A\nAnn 1890\nRow A cont.\n9 May 1890") == "A1 A2"
  expect labels("Row A\nAnn 1890\nRow A cont.\n9 May 1890\n10 Tom 1901") == "A1 A9 A10"
  expect labels("Row A\n1 Ann 1890\nRow A cont.\n9 May 1890") == "A1 A9"
  expect labels("Row A\n1 Ann 1890\nRow A cont.\n9 May 1890\nTom 1901") == "A1 A2 A3"
}
