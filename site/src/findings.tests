import ./forecast { matched_stones }
import ./helpers { register_of, report, row_of, someone, up_to, walk_of }

fn found_in(walk: Str) -> List<Finding> { find(register_of(row_of(up_to(14))), walk_of(walk)) }

// The register has person 1 in plot 1, and so on. These are the people met on the walk.
fn slips(met: List<Int>) -> List<(Int, Int, Int, Cause)> {
  found_in(row_of(met))
    .map(found => (found.shift.first, found.shift.last, found.shift.by, found.cause))
}

test "one unmarked grave is one finding, however many stones it puts out" {
  expect slips([1, 2, 3, 4, 6, 7, 8, 9, 10, 11, 12, 13, 14]) == [(5, 13, 1, :unmarked(5, 5))]
  expect slips([3, 4, 5]) == [(1, 3, 2, :unmarked(1, 2))]
}

test "each of several slips in a row has its own finding" {
  expect slips([1, 3, 5, 6]) == [(2, 2, 1, :unmarked(2, 2)), (3, 4, 2, :unmarked(4, 4))]
  expect slips([1, 3, 4, 99, 5, 6]) == [(2, 4, 1, :unmarked(2, 2))]
}

test "the count can run ahead too" {
  expect slips([1, 99, 2, 3]) == [(3, 4, -1, :extra_stones(2, 2))]
  expect slips([1, 2, 2, 3]) == [(3, 4, -1, :shared_plot)]
  skipping = "A1 {someone(1)}\nA3 {someone(2)}\nA4 {someone(3)}"
  expect found_in(skipping).map(found => found.cause) == [:skipped_numbers(2, 2)]
}

test "nothing is offered for a good row, a lone stone, a swap or a row of strangers" {
  expect slips([]).is_empty()
  expect slips([1, 2, 3]).is_empty()
  expect slips([1, 2, 4]).is_empty()
  expect slips([1, 2, 4, 3]).is_empty()
  expect slips([91, 92, 93]).is_empty()
}

test "a stone that can't be read isn't counted as a match, and makes the gap unsure" {
  walk = "A1 {someone(1)}\nA2 ???\nA3 {someone(4)}\nA4 ???\nA5 no stone\nA6 {someone(7)}"
  [finding] = found_in(walk) else panic("there's one finding")
  matched = matched_stones(finding, register_of(row_of(up_to(14))), walk_of(walk), [])
  expect (matched.size, finding.witnesses.size, finding.unsure_stone) == (2, 3, some(2))
}

test "accepting every finding puts each stone back on its own grave" (is_marked: [Bool; 12]) {
  // The last two are marked, since one stone shows no slip. So are two more, to keep each in reach.
  met = up_to(14).filter(plot => plot > 12 or plot % 6 == 0 or is_marked[plot - 1])
  in_force = found_in(row_of(met)).map(found => found.shift)
  for at, plot in met {
    stone = Place { row: Row { label: "A" }, number: at + 1 }
    expect shifts.plot_under(stone, in_force).number == plot
    expect in_force.count(shift => shift.covers(stone)) <= 1
  }
}

test "a row's eleventh unmarked grave is found like the first" {
  met = up_to(50).filter(plot => plot % 4 != 0)
  found = find(register_of(row_of(up_to(50))), walk_of(row_of(met)))
  expect found.map(finding => finding.cause)
    == List.filled_by(12, at => Cause.unmarked(4 * at + 4, 4 * at + 4))
}

type Slip = Int where 0 <= it <= 10

test "slips are undone however far they add up, in either direction" (slips: [Slip; 6]) {
  // Each slip is followed by two stones that fit. The count either runs ahead or falls behind.
  is_ahead = each(false, true)
  var walk = "", plots = List<(Int, Int)>(), total = 0
  for at in 0..12 {
    if at % 2 == 0 { total += slips[at / 2] }
    (stone, plot) = if is_ahead { (at + 1 + total, at + 1) } else { (at + 1, at + 1 + total) }
    walk.add("A{stone} {someone(plot)}\n")
    plots.push((stone, plot))
  }

  in_force = find(register_of(row_of(up_to(72))), walk_of(walk)).map(found => found.shift)
  for (number, plot) in plots {
    expect shifts.plot_under(Place { row: Row { label: "A" }, number }, in_force).number == plot
  }
}

test "a slip of ten places is found, but one of eleven isn't" {
  walk = "A1 Ann Hale 1890\nA2 Tom Dunn 1891"
  expect report("A11, Ann Hale, 1890\nA12, Tom Dunn, 1891", walk).findings
    == ["Probably no stone at A1–A10, and the next two then match."]
  too_far = report("A12, Ann Hale, 1890\nA13, Tom Dunn, 1891", walk)
  expect too_far.findings == [] and too_far.revisits == ["A1", "A2", "A12", "A13"]
}
