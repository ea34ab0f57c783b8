const slip = Shift { row: "A", first: 5, last: 13, by: 1 }

test "accepting twice takes just one withdrawal" {
  var desk = Desk("", "")
  desk.decide(slip, :accepted)
  desk.decide(slip, :accepted)
  expect desk.in_force([slip]) == [slip]
  desk.decide(slip, :open)
  expect desk == Desk("", "")
}

test "a shift that's no longer offered has lapsed" {
  var desk = Desk("", "")
  desk.decide(slip, :accepted)
  expect desk.lapsed([slip]).is_empty()
  expect desk.in_force([]).is_empty() and desk.lapsed([]) == [slip]
}

test "any two lists are saved exactly" (register: Text, walk: Text) {
  expect json.decode<Desk>(json.encode(Desk(register, walk))) == Desk(register, walk)
}

test "work that was saved before there were sections opens with its decisions" {
  desk = json.decode<Desk>("""
    \{"register":"","walk":"","accepted":[\{"row":"A","first":5,"last":13,"by":1}],
    "rejected":[\{"row":"B","first":4,"last":10,"by":-1}],"ticked":["C4"]}
    """)
  expect desk.answer(slip) == :accepted and desk.is_ticked("C4")
  expect desk.answer(Shift { row: "B", first: 4, last: 10, by: -1 }) == :rejected
  expect desk.answer(Shift { ..slip, section: "Old" }) == :open
}
