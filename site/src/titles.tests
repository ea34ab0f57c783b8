// Some words aren't compared as part of a name. Leaving one out mustn't make a match.
import ./helpers { Report, matched, report_on_one, revisited }

fn close(reason: Str) -> Report { Report { ..matched, results: ["Close match. {reason}"] } }

test "a title and a surname don't match a man of that surname" {
  title = each("Widow", "Mrs", "Miss")
  expect report_on_one("John Hale, 1890", "{title} Hale 1890")
    == revisited("Uncertain. There's only one name to go by. Only one has the title “{title}”.")
}

test "a title before a fuller name makes a close match, and is its reason" {
  expect report_on_one("John Hale, 1890", "Mrs John Hale 1890")
    == close("Only one has the title “Mrs”.")
}

test "one word and a year still match where there's no title" {
  wanted = close("There's only one name to go by.")
  expect report_on_one("John Hale, 1890", "???? Hale 1890") == wanted
  expect report_on_one("Dorcas Wray, 1902", "Dorcas, their child 1902") == wanted
}

test "a widow or a child of someone is still herself" {
  expect report_on_one("Mary Hale, 1890", "Mary, {each("widow", "child")} of John Hale 1890")
    == matched
}

test "Child is a surname" {
  expect report_on_one("John Hale, 1890", "John Child 1890")
    == revisited("Uncertain. Only part of the name agrees.")
  expect report_on_one("Ann Child, 1890", "Ann Child 1890") == matched
}
