// "Mrs" and the like aren't compared as part of a name. Leaving one out mustn't make a match.
import ./helpers { close_match, judged, pick, report_on_one, revisited }
import ./outcomes { Outcome }

test "an honorific and a surname don't match a man of that surname" {
  honorific = each("Widow", "Mrs", "Miss")
  expect report_on_one("John Hale, 1890", "{honorific} Hale 1890")
    == revisited("Uncertain. There's only one name to go by. Only one has the title “{honorific}”.")
}

test "an honorific before a fuller name makes a close match, and is its reason" {
  expect report_on_one("John Hale, 1890", "Mrs John Hale 1890")
    == close_match("Only one has the title “Mrs”.")
}

test "one word and a year still match where there's no honorific" {
  wanted = close_match("There's only one name to go by.")
  expect report_on_one("John Hale, 1890", "???? Hale 1890") == wanted
  expect report_on_one("Dorcas Wray, 1902", "Dorcas, their child 1902") == wanted
}

const written_honorifics: List<Text> = [
  "Mrs", "Mrs.", "MISS", "Widow", "the widow", "In memory of Mrs",
]

const ways_to_name_mary: List<Text> = [
  "Mary Hale",
  "Hale, Mary",
  "M. Hale",
  "Mary Ann Hale",
  "M?ry H?le",
  "Mary, wife of John Hale",
]

test "an honorific on one side rules out a match on one word, and an exact one on more" (
  honorific: u8,
  way: u8,
) {
  (before, name) = (pick(written_honorifics, honorific), pick(ways_to_name_mary, way))
  expect judged("{before} {name}", "Mary Hale") == :close
  expect judged("Hale, {before} Mary", name) == :close
  for one_word in ["Hale", "???? Hale", "Mary ????"] {
    for date in ["1890", "March 1890"] {
      // Here both lines read as Mary March, since a wife takes the last word as her surname.
      is_mary_march = one_word == "Mary ????" and name.contains("wife of") and date != "1890"
      wanted: Outcome = if is_mary_march { :close } else { :uncertain }
      expect judged("{before} {one_word}", name, date: date) == wanted
      expect judged(one_word, "{before} {name}", date: date) == wanted
    }
  }
}

test "an honorific on both sides, after the name or on a relative changes nothing" (
  honorific: u8,
  way: u8,
) {
  (before, name) = (pick(written_honorifics, honorific), pick(ways_to_name_mary, way))
  for other in ["Mary Hale", "Hale", "Tom Dunn"] {
    expect judged("{before} {name}", "Mrs {other}") == judged(name, other)
    expect judged("Mary Hale, {each("widow", "Mrs", "daughter of Mrs Ann Hale")}", other)
      == judged("Mary Hale", other)
  }
}

test "a surname that's a month still makes a fuller name" {
  expect judged("Mrs Ann March", "Ann March") == :close
}

test "a rank is compared as part of a name, but Dr is left out" {
  expect report_on_one("John Hale, 1890", "Capt. John Hale 1890")
    == close_match("One name is shortened.")
  expect report_on_one("John Hale, 1890", "Dr Hale 1890")
    == close_match("There's only one name to go by.")
}
