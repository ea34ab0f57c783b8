test "a question mark stands for one letter" {
  expect fit("ellwood", "ellw??d") == :worn
  expect fit("ellwood", "ellw?d") == :respelled
  expect fit("ellwood", "att??od") is none
  expect fit("joan", "joh?") is none
}

test "initials and masons' abbreviations fit the full name" {
  expect fit("william", "wm") == :shortened
  expect fit("t", "thomas") == :shortened
  expect fit("wm", "walter") is none
}

test "near spellings fit, but short names that differ by a letter don't" {
  expect fit("ann", "anne") == :respelled
  expect fit("smith", "smythe") == :respelled
  expect fit("catherine", "katharine") == :respelled
  expect fit("mary", "mark") is none
  expect fit("john", "joan") is none
  expect fit("harker", "barber") is none
}

test "it doesn't matter which list a word is from" (a: Text, b: Text) {
  expect fit(a, b) == fit(b, a)
}
