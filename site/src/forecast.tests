import test_tabs { css }
import ./form
import ./helpers { column, open_with, plots_of, register_of, row_of, someone, up_to, walk_of }

// How many plots on the next stone's person lies. With 0, two stones name one person.
type Stride = Int where 0 <= it <= 2

test "the stones that are counted are those that the form then matches" (
  strides: [Stride; 9],
  is_accepted: [Bool; 9],
) {
  met = List.filled_by(9, at => 1 + strides[..at + 1].sum(stride => Int(stride)))
  (register, walk) = (row_of(up_to(19)), row_of(met))
  found = findings.find(register_of(register), walk_of(walk))
  in_force = found.map(finding => finding.shift).filter(shift => is_accepted[shift.first - 1])
  for finding in found {
    shown = form.sheets_of(plots_of(register, walk, in_force + [finding.shift]))[0].lines
      .filter(line => line.outcome.label is "Match" | "Close match")
      .filter_map(line => line.stone.to_int())
      .filter(number => finding.shift.first <= number <= finding.shift.last)
    expect matched_stones(finding, register_of(register), walk_of(walk), in_force) == shown
  }
}

test "two stones on a shared grave both count, if each has its own burial" {
  register = register_of("{row_of([1, 2])}A1 {someone(9)}")
  walk = walk_of(row_of([1, 9, 2]))
  expect findings.find(register, walk).map(found => matched_stones(found, register, walk, []))
    == [[2, 3]]
}

test "a finding's count follows another that puts a stone on its plot" with test_tabs {
  set_time_limit(120s)
  tab = open_with(row_of(up_to(6)), row_of([3, 4, 4, 5, 6]))
  cause = "Stones 2 and 3 probably share a plot"
  expect tab.texts(css(".finding h3"))[1] == "{cause}, and the next three then match."
  tab.click("Accept the shift from stone A1")
  expect tab.texts(css(".finding h3"))[1] == "{cause}, and two of the next three then match."
  tab.click("Accept the shift from stone A3")
  expect column(tab, "A", ".status")[2..]
    == ["Match", "Match", "Not registered here", "Match", "Match"]
}
