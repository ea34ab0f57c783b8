import ./helpers { register_of, row_of, someone, up_to, walk_of }

fn headlines(met: List<Int>) -> List<Text> {
  (register, walk) = (register_of(row_of(up_to(14))), walk_of(row_of(met)))
  findings.find(register, walk).map(found => headline(found, register, walk, []))
}

test "a headline gives the cause and how many stones bear it out" {
  expect headlines([1, 4, 99, 6])
    == ["Probably no stone at A2–A3, and two of the next three then match."]
  expect headlines([1, 98, 99, 2, 3])
    == ["Stones 2–3 probably have no plots of their own, and the next two then match."]
  expect headlines([1, 1, 2])
    == ["Stones 1 and 2 probably share a plot, and one of the next two then matches."]
  expect headlines([2, 3, 5])[1] == "Probably no stone at A4, and the next one then matches."
}

test "a plot isn't said to have no stone if its stone comes later in the notes" {
  expect headlines([1, 2, 5, 6, 3, 4]) == [
    "The numbering probably slips at stone 3, and the next two then match.",
    "The numbering probably slips at stone 5, and the next two then match.",
  ]
}

test "a skipped number and an unsure gap name the right stones" {
  register = register_of(row_of(up_to(5)))
  skipping = walk_of("A1 {someone(1)}\nA3 {someone(2)}\nA4 {someone(3)}")
  expect findings.find(register, skipping).map(found => headline(found, register, skipping, []))
    == ["The count probably skipped 2, and the next two then match."]
  expect caveat(findings.find(register, walk_of(row_of([1, 99, 4, 5])))[0])
    == "Stone 2 has no sure match, so the gap may come before it."
}

test "a count is written in words up to ten, and then in figures" {
  expect List.filled_by(12, count => in_words(count)).join(" ")
    == "none one two three four five six seven eight nine ten 11"
  expect headlines(up_to(14)[1..]) == ["Probably no stone at A1, and the next 13 then match."]
}
