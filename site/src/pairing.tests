import ./helpers { register_of, walk_of }

fn form(register: Str, walk: Str, in_force: List<Shift> = []) -> List<Text> {
  lay_out(register_of(register), [], walk_of(walk), in_force).flat_map(
    plot => plot.pairs.map(
      pair => "{plot.place.label()}: {pair.registered?.said else "-"} | {pair.noted?.said else "-"}"
    )
  )
}

test "plots are in walking order, whatever order the lists are in" {
  skipped = [4, 5, 6, 7, 8, 9].map(number => "9/{number}: - | -")
  expect form("10/1 Ann\n9/10 Bob\n9/2 Cis", "9/3 Dot\n9/2 Cis")
    == ["9/2: Cis | Cis", "9/3: - | Dot"] + skipped + ["9/10: Bob | -", "10/1: Ann | -"]
  expect form("", "").is_empty()
}

test "in a shared grave, a worn name doesn't take the burial that a clear one fits" {
  expect form("A1 John Hale 1891\nA1 Jane Hale 1895", "A1 J??? Hale 189?\nA1 John Hale 1891")
    == ["A1: John Hale 1891 | John Hale 1891", "A1: Jane Hale 1895 | J??? Hale 189?"]
}

test "a line that's entered twice appears twice" {
  expect form("A1 Ann\nA1 Ann", "A1 Ann") == ["A1: Ann | Ann", "A1: Ann | -"]
}

test "a shift moves its own stones, and may put two on one plot" {
  shift = Shift { row: "A", first: 1, last: 1, by: 1 }
  expect form("A1 Ann\nA2 Bob Hale 1900\nB1 Eve", "A1 Bob Hale 1900\nA2 Dot\nB1 Eve", [shift])
    == ["A1: Ann | -", "A2: Bob Hale 1900 | Bob Hale 1900", "A2: - | Dot", "B1: Eve | Eve"]
}

test "in a shared grave, a name that fits two burials leaves the one that another needs" {
  expect form("A1 John Hale 1891\nA1 Jane Hale 1895", "A1 J??? Hale 189?\nA1 J?hn Hale 1891")
    == ["A1: John Hale 1891 | J?hn Hale 1891", "A1: Jane Hale 1895 | J??? Hale 189?"]
}
