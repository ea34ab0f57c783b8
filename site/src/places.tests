fn place_in(line: Str) -> Text? { read_place(line, "Z").map(found => found.0.label()) }

test "a place can be written in the usual ways" {
  expect place_in(each("A12 Ann", "a-12, Ann", "A\t12\tAnn", "Row A, plot 12: Ann", `"A","12"`))
    == "A12"
  expect place_in(each("3/12 Ann", "03,12,Ann", "Row 3 grave 12 Ann")) == "3/12"
  expect place_in(each("12. Ann", "No. 12 Ann", "12) Ann", "12, , 1890")) == "Z12"
  expect place_in(each("Ann 1890", "Jo 1890", "A12b Ann", "99999999999999999999 Ann")) is none
}

test "a year after a short name or a plot isn't taken for a plot" {
  expect read_place(each("Jo 1890", "Jo, 1890, an infant", "J, 1890", "d. 1890 Ann"), "") is none
  expect place_in("J, 1890, leaning badly") is none
  expect read_place("5, 1890, Ann Hale", "")?.0 == Place { row: Row { label: "" }, number: 5 }
}

test "a plot's number is read whatever it is, even if it looks like a year" {
  number = each(0, 12, 1499, 1500, 1873, 2199, 2200)
  lettered = each("A", "A-", "A,", "a, ", "A\t", `"A","`, "Row A, ", "Row A, plot ")
  expect read_place("{lettered}{number},Ann Clark,1873", each("", "A"))?.0
    == Place { row: Row { label: "A" }, number }
  for numbered in ["3/", "3, plot ", "Row 3, "] {
    expect read_place("{numbered}{number}, vacant", "")?.0
      == Place { row: Row { label: "3" }, number }
  }
}
