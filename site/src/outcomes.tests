import ./helpers { plots_of, report }

fn judge(register: Str, walk: Str) -> (List<Outcome>, Standing) {
  plot = plots_of(register, "{walk}\nA9 a stone further on")[0]
  (outcomes_of(plot), standing(plot))
}

test "a burial with no stone is looked for, unless the notes say that there's none" {
  expect judge("A1 Ann Hale 1890", "") == ([:unmarked], :revisit)
  expect judge("A1 Ann Hale 1890\n& Tom", "A1 no stone")
    == ([:seen_unmarked, :seen_unmarked], :unmarked)
}

test "a shared grave is matched only if everyone in it is" {
  register = "A1 Ann Hale 1890\nA1 Tom Hale 1901"
  expect judge(register, "A1 T. Hale 1901\n& Ann Hale 1890") == ([:agrees, :close], :matched)
  expect judge(register, "A1 Tom Hale 1901") == ([:not_on_stone, :agrees], :revisit)
  expect judge(register, "A1 Eve Dunn 1850\n& ??? 19??") == ([:different, :uncertain], :revisit)
}

test "a vacant plot is empty only if nothing says otherwise" {
  expect judge("A1 vacant", each("", "A1 no stone")) == ([:vacant], :empty)
  expect judge("A1 vacant", "A1 Ann Hale 1890") == ([:unregistered], :revisit)
  expect judge("A1 vacant\nA1 Ann Hale 1890", "") == ([:conflict, :unmarked], :revisit)
  expect judge("", "A1 no stone") == ([:no_record], :empty)
}

test "a gap that's noted beside a matched stone is a conflict, and is revisited" {
  found = report("A1, Ann Hale, 1890", "A1 Ann Hale 1890\nA1 no stone")
  expect found.results == ["Match.", "Entries conflict."] and found.revisits == ["A1"]
}
