// Follows the numbers that a row skips from the pasted lists through to the form.
import ./form { Line }
import ./helpers { lines_of, plots_of, register_of, report, shifts_offered, someone, walk_of }
import ./shifts
import ./visits

fn labels(register: Str, walk: Str) -> Text {
  lines_of(register, walk).map(line => line.place.label()).join(" ")
}

test "ten skipped numbers get lines, but eleven don't, and nor do those past the ends" {
  list = "A3, Ann Clark, 1873\nA14, Tom Dunn, 1950\nA26, Eve Crane, 1960"
  expect labels(list, list) == "A3 A4 A5 A6 A7 A8 A9 A10 A11 A12 A13 A14 A26"
}

test "the plots on either side may come from either list, in any order" {
  expect labels("A7 Ann\nA1 Tom", "A4 no stone") == "A1 A2 A3 A4 A5 A6 A7"
  expect labels("9 Ann\n7 Tom", "7 Tom") == "7 8 9"
  expect labels("A4294967295 Ann\nA0 Tom", "A4294967293 Eve")
    == "A0 A4294967293 A4294967294 A4294967295"
}

test "nothing is filled in between two rows, or in a row with no notes" {
  expect labels("A1 Ann\nB4 Tom\nC1 Eve\nC3 Abe", "A1 Ann\nB4 Tom") == "A1 B4 C1 C3"
}

test "a skipped number that the register may mean is a possible burial, and is revisited" {
  found = report("A1 & A2, Ann Clark, 1873\nA4, Tom Dunn, 1950", "A4 Tom Dunn 1950")
  expect found.results[1..] == [
    "Possible burial. Line 1 of the register may mean this plot: “A1 & A2, Ann Clark, 1873”.",
    "No stone, no record.",
    "Match.",
  ]
  expect found.revisits == ["A1", "A2"]
}

test "nor is one called empty for any other reason that puts a plot in doubt" {
  (register, cause) = each(
    ("A1 Ann\nA2a Tom", "Line 2 of the register may mean this plot: “A2a Tom”."),
    ("A1 Ann\nTom Dunn", "Line 2 of the register could belong to any plot: “Tom Dunn”."),
    (
      "A1 Ann\nSection Old\nA2 Tom",
      "Line 3 of the register (section Old) may mean this plot: “A2 Tom”.",
    ),
    ("B1 Ann", "The register doesn't have this row, unless by another name."),
  )
  expect report(register, "A1 Ann\nA3 Eve").results[1] == "Possible burial. {cause}"
}

// These are spread so that both short runs and jumps are common.
type Number = Int where 1 <= it <= 30
type Slip = Int where 0 <= it <= 3
data Jotting { is_old: Bool, is_in_row_a: Bool, number: Number, is_double: Bool }
type Jottings = List<Jotting> where it.size <= 12

fn written(jottings: [Jotting], slip: Int) -> Text {
  jottings
    .map(it => {
      row = if it.is_in_row_a { "A" } else { "B" }
      remark = if it.is_double { ", also {row}{it.number + 1}" } else { "" }
      "Section {if it.is_old { "Old" } else { "New" }}\n{row}{it.number + slip} {someone(it.number)}{remark}"
    })
    .join("\n")
}

// A number has a line if it's listed, or is among ten or fewer that a walked row skips.
fn is_wanted(listed: [Place], walked: [Row], place: Place) -> Bool {
  numbers = listed.filter(it => it.row == place.row).map(it => it.number)
  below = numbers.filter(it => it <= place.number).max() else return false
  above = numbers.filter(it => it >= place.number).min() else return false
  below == above or (walked.has(place.row) and above - below - 1 <= 10)
}

test "the form has just the lines that a plain model gives, and the others are as without them" (
  buried: Jottings,
  others: Jottings,
  slip: Slip,
  is_accepted: Bool,
) {
  register = written(buried, 0)
  seen = buried.filter(it => it.is_old) + others
  walk = written(seen, slip)
  in_force = shifts_offered(register, walk).filter(_ => is_accepted)
  noted = walk_of(walk).map(entry => shifts.plot_under(entry.place, in_force))
  listed = register_of(register).map(entry => entry.place) + noted

  var wanted = List<Place>()
  for section in ["New", "Old"] {
    for label in ["A", "B"] {
      whole_row = List.filled_by(60, at => Place { row: Row { section, label }, number: at - 10 })
      wanted.append(whole_row.filter(it => is_wanted(listed, noted.map(stone => stone.row), it)))
    }
  }

  plots = plots_of(register, walk, in_force)
  lines = lines_of(register, walk, in_force)
  expect lines.filter(line => line.begins_plot).map(line => line.place) == wanted
  for line in lines.filter(it => not listed.has(it.place)) {
    is_named = buried.any(
      it => it.is_double
        and it.number + 1 == line.place.number
        and it.is_old == (line.place.row.section == "Old")
        and it.is_in_row_a == (line.place.row.label == "A")
    )

    // A note's second plot moves as far as its stone has.
    is_noted = List
      .filled_by(seen.size, at => at)
      .any(
        at => seen[at].is_double
          and noted[at].row == line.place.row
          and noted[at].number - slip + 1 == line.place.number
      )
    is_row_unknown =
      not buried.is_empty() and not register_of(register).any(it => it.place.row == line.place.row)
    expect line.begins_plot and line.register + line.stone + line.inscription == ""
    expect line.outcome
      == if is_named or is_noted or is_row_unknown { :possible_burial } else { :no_record }
  }

  without = form.sheets_of(plots.filter(plot => listed.has(plot.place)))
  expect lines.filter(line => listed.has(line.place)) == without.flat_map(sheet => sheet.lines)
  expect form.sheets_of(plots).flat_map(visits.visits_in).filter(visit => listed.has(visit.place))
    == without.flat_map(visits.visits_in)
}
